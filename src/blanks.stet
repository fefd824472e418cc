// What a guesser has been given of a message's words. Nothing here sees the message.

// What stands in a word's blanks.
pub type Filling = unfound | found(Text)
