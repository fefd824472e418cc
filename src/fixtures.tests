// Strips and words that the tests of several modules share. player.tests has the players.
import ./dictionary
import ./message
import ./strip { Strip }
import ./tile

// `names` has the pictures as a builder types them, as in "well ewe bear-b".
pub fn strip_of(written: Str, names: Str = "") -> Strip {
  Strip {
    message: message.parse(written),
    tiles: tile.parse_all(names) else panic("no such picture: {names}"),
  }
}

pub fn love_strip() -> Strip { strip_of("I love you", "eye glove ewe") }
pub fn ten_strip() -> Strip { strip_of("ten", "ten") }

// Those with an apostrophe are left out, so each of these has as many blanks as characters.
pub const stored_words: List<Text> = dictionary.words.keys().filter(word => not word.has('\''))
