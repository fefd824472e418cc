import ./message

test "the three forms of a text differ in case and apostrophes" {
  text = "Zoë’s Straße!"
  expect dictionary_key(text) == "zoe'sstraße"
  expect lower_letters(text) == "zoesstraße"
  expect comparison_key(text) == "ZOESSTRASSE"
}

expect lower_letters("Où es-tu, R2D2?") == "ouestur2d2"

test "no letter vanishes when it's simplified" {
  for code in 0..0x3_2400 {
    if Char.of(u32(code)) is some(char) and is_word_start(char) {
      expect not lower_letters("{char}").is_empty()
    }
  }
}

test "the symbols of ASCII are &, @, #, % and those that Unicode names" {
  ascii = List.filled_by(128, code => Char(u8(code)))
  expect ascii.filter_map(char => first_symbol("a{char}")).map(char => "{char}").join("")
    == "#$%&+<=>@^`|~"
}

test split_letters {
  "O’Clock"                    => ["O", "C", "l", "o", "c", "k"]
  "Ée\u{301}ß8"                => ["É", "e\u{301}", "ß", "8"]
  "किताब"                      => ["कि", "ता", "ब"]
  "사\u{1105}\u{1161}\u{11bc}" => ["사", "\u{1105}\u{1161}\u{11bc}"]
}

// These join up, come apart or vanish as they're simplified.
const odd_chars =
  "aİßᾳかक가'’\u{301}\u{345}\u{93f}\u{3099}\u{fe0f}\u{1100}\u{1161}\u{11a8}".char_list()

fn has_a_letter_for_each_blank(word: Str) -> Bool {
  split = split_letters(word)
  split.size == letter_count(word)
    and split.all(letter => letter_count(letter) == 1)
    and split.join("") == word.replace("'", "").replace("’", "")
}

test "a word splits into a letter for each blank" (text: Text) {
  for word in message.split_words(text) { expect has_a_letter_for_each_blank(word.text) }
}

test "so does every short word of awkward characters" {
  for first in odd_chars.filter(is_word_start) {
    for second in odd_chars {
      for third in odd_chars {
        for fourth in odd_chars {
          expect has_a_letter_for_each_blank("{first}{second}{third}{fourth}")
        }
      }
    }
  }
}
