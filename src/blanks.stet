// What a guesser has been given of a message's words. Nothing here sees the message.

// What stands in a word's blanks.
pub type Filling = unfound | found(Text)

// The row of blanks, as in "Where  ___  you".
pub fn line(lengths: [Size], fillings: [Filling]) -> Text {
  require fillings.size == lengths.size

  words = List.filled_by(lengths.size, at => match fillings[at] {
    :unfound => "_".repeat(lengths[at])
    :found(text) => text
  })

  words.join("  ")
}
