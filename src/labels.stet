// Which words of a message each picture helps to say.
import ./strip { Match }

// The positions of the first and last words of which a picture covers a sound.
pub type Label = no_word | words(first: Size, last: Size)

pub fn Label.caption(self) -> Text {
  :words(first, last) = self else return "no word"
  if first == last { "word {first + 1}" } else { "words {first + 1}-{last + 1}" }
}

pub fn of(matches: [Match], tile_count: Size) -> List<Label> {
  claim result.size == tile_count
  claim every tile, label in result { is_right(label, tile, matches) }

  var found = List.filled(tile_count, Label.no_word)
  for done, each in matches {
    invariant every tile, label in found { is_right(label, tile, matches[..done]) }

    if each.tile is some(tile) and each.word is some(word) and each.is_covered() {
      found[tile] = match found[tile] {
        :no_word => :words(word, word)
        :words(first, last) => :words(min(first, word), max(last, word))
      }
    }
  }

  found
}

// The picture covers a sound of both words that its label names, and of none outside them.
pub spec fn is_right(label: Label, tile: Int, matches: [Match]) -> Bool {
  match label {
    :no_word => every each in matches { word_covered(each, tile) is none }
    :words(first, last) => (any each in matches { word_covered(each, tile) == first })
      and (any each in matches { word_covered(each, tile) == last })
      and every each in matches {
        if word_covered(each, tile) is some(word) { first <= word <= last }
      }
  }
}

spec fn word_covered(each: Match, tile: Int) -> Size? {
  if each.tile is some(own) and own == tile and each.is_covered() { each.word } else { none }
}
