// Which screen is showing, and what's on it.

pub type Screen = sound_key

pub data App { screen: Screen = :sound_key }
