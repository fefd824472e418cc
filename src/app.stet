// Which screen is showing, and what's on it.

pub type Screen = home | gallery

pub data App { screen: Screen = :home, gallery_at: Size = 0 }
