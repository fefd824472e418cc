// The Unicode rules for a text's letters. Three functions drop its accents, spaces and punctuation,
// and keep its letters, digits and vowel signs. They differ in case, and in apostrophes:
//
//     text            Zoë’s Straße!
//     dictionary_key  zoe'sstraße
//     lower_letters   zoesstraße
//     comparison_key  ZOESSTRASSE
import unicode

// What a word is looked up by. It keeps apostrophes, since we'll isn't said as well is.
pub fn dictionary_key(text: Str) -> Text {
  var kept = ""
  for char in unicode.nfd(unicode.lower(text)).chars {
    if is_apostrophe(char) {
      kept.push('\'')
    } else if is_in_word(char) and not is_accent(char) {
      kept.push_char(char)
    }
  }

  kept
}

pub fn lower_letters(text: Str) -> Text { dictionary_key(text).replace("'", "") }

// What two texts are compared by. Lower case won't do, since σ and ς are both Σ, and ß is SS.
pub fn comparison_key(text: Str) -> Text { unicode.upper(lower_letters(text)) }

// Dropping accents takes a Korean syllable apart, so this puts it back together.
pub fn letter_count(text: Str) -> Size {
  unicode.nfc(lower_letters(text)).char_list().count(is_word_start)
}

// The letters that `letter_count` counts, as the word has them, with their accents and vowel signs.
// The parts of a Korean syllable stay together, and apostrophes are left out.
pub fn split_letters(word: Str) -> List<Text> {
  var found = List<Text>()
  for char in word.chars {
    if is_apostrophe(char) { continue }

    if found.last() is some(last)
        and (not is_word_start(char) or letter_count("{last}{char}") == 1) {
      found[found.size - 1].push_char(char)
    } else {
      found.push("{char}")
    }
  }

  found
}

// A symbol is silent, like punctuation, but its writer may have meant it as a word.
pub fn first_symbol(written: Str) -> Char? { written.char_list().first_where(is_symbol) }

pub fn is_word_start(char: Char) -> Bool { unicode.is_letter(char) or unicode.is_digit(char) }
pub fn is_apostrophe(char: Char) -> Bool { char is '\'' | '’' }

fn is_mark(char: Char) -> Bool { unicode.category(char).label.starts_with("M") }

pub fn is_in_word(char: Char) -> Bool {
  is_word_start(char) or is_apostrophe(char) or is_mark(char)
}

fn is_symbol(char: Char) -> Bool {
  char is '&' | '@' | '#' | '%' or unicode.category(char).label.starts_with("S")
}

// A mark that a word can be written without. The vowel signs of Hindi or Thai aren't accents, and
// nor are the two marks that turn は (ha) into ば (ba) and ぱ (pa).
fn is_accent(char: Char) -> Bool {
  if not is_mark(char) or char is '\u{3099}' | '\u{309a}' { return false }
  unicode.is_default_ignorable(char)
    or unicode.script(char) is :inherited | :cyrillic | :hebrew | :arabic | :syriac
}
