// Whether a picture's clue can be shown to a guesser.
import unicode
import ./spelling

pub type Clue = shown | withheld

// A clue is withheld if one of its words, or several in a row, has the `comparison_key` of the
// whole message.
pub fn of(clue: Str, message_key: Str) -> Clue {
  words =
    unicode.split_where(clue, char => not unicode.is_letter(char)).map(spelling.comparison_key)
  for end in 1..=words.size {
    for start in 0..end {
      if words[start..end].join("") == message_key { return :withheld }
    }
  }

  :shown
}
