// What a guesser has been given of a message's words. Nothing here sees the message.

// What stands in a word's blanks.
pub type Filling = unfound | found(Text)

// The row of blanks, as in "Where  ___  you", or with numbers "1:Where  2:___  3:you".
pub fn line(lengths: [Size], fillings: [Filling], is_numbered: Bool) -> Text {
  require fillings.size == lengths.size

  words = List.filled_by(lengths.size, at => {
    word = match fillings[at] {
      :unfound => "_".repeat(lengths[at])
      :found(text) => text
    }

    if is_numbered { "{at + 1}:{word}" } else { word }
  })

  words.join("  ")
}
