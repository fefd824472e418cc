// Whether a picture's clue can be shown to a guesser.
import unicode
import ./message

pub type Clue = shown | withheld

// A clue is withheld if one of its words, or several in a row, has the whole message's `spelling`.
pub fn of(clue: Str, spelling: Str) -> Clue {
  words = unicode.split_where(clue, char => not unicode.is_letter(char)).map(message.spelling)
  for end in 1..=words.size {
    for start in 0..end {
      if words[start..end].join("") == spelling { return :withheld }
    }
  }

  :shown
}
