// What a guesser has been given of a message's words. Nothing here sees the message.

// What stands in a word's blanks. One that's unfound has any letters that hints have shown.
pub type Filling = unfound(List<Text>) | found(Text)

// The word that a hint would show another letter of.
pub fn next_to_hint(lengths: [Size], fillings: [Filling]) -> Size? {
  require fillings.size == lengths.size

  claim is_next(result, lengths, fillings, fillings.size)

  var best: (Size, Size)? = none
  for at, filling in fillings {
    invariant is_next(best?.0, lengths, fillings, at)
    invariant if best is some((word, count)) {
      hinted_with_room(lengths[word], fillings[word]) == count
    }

    count = hinted_with_room(lengths[at], filling) else continue
    if best is none or best is some((_, fewest)) and count < fewest { best = (at, count) }
  }

  best?.0
}

// Of the first `end` words that may show another letter, this is the one that shows the fewest, and
// the leftmost of those.
pub spec fn is_next(word: Size?, lengths: [Size], fillings: [Filling], end: Int) -> Bool {
  if end > lengths.size or end > fillings.size { return false }
  chosen = word
    else return every at in 0..end { hinted_with_room(lengths[at], fillings[at]) is none }
  chosen < end
    and hinted_with_room(lengths[chosen], fillings[chosen]) is some(fewest)
    and every at in 0..end {
      if hinted_with_room(lengths[at], fillings[at]) is some(count) {
        fewest < count or fewest == count and chosen <= at
      }
    }
}

// How many letters a word shows, if it's unfound and may show another.
fn hinted_with_room(length: Size, filling: Filling) -> Size? {
  claim (result is not none) == (filling is :unfound(letters) and 2 * (letters.size + 1) <= length)
  claim if result is some(count) { filling is :unfound(letters) and count == letters.size }

  if filling is :unfound(letters) and letters.size < length / 2 { letters.size } else { none }
}

// The row of blanks, as in "Where  ___  y__", or with numbers "1:Where  2:___  3:y__".
pub fn line(lengths: [Size], fillings: [Filling], is_numbered: Bool) -> Text {
  require fillings.size == lengths.size

  words = List.filled_by(lengths.size, at => {
    word = match fillings[at] {
      :unfound(letters) => letters.join("") + "_".repeat(lengths[at] - letters.size)
      :found(text) => text
    }

    if is_numbered { "{at + 1}:{word}" } else { word }
  })

  words.join("  ")
}
