// A picture as it's used in a strip, perhaps with one of its sounds taken away.
import ./gallery { PictureId, pictures }
import ./sounds { Sound }

// `without` is a position in the picture's sounds.
pub data Tile { picture: PictureId, without: Size? = none } where can_be_without(picture, without)

// A picture's only sound can't be taken away.
pub fn can_be_without(picture: PictureId, without: Size?) -> Bool {
  at = without else return true
  count = pictures[picture].sounds.size
  at < count and count > 1
}

pub fn Tile.name(self) -> Str { pictures[@picture].name }

// The picture's stored sounds, less the one that's taken away.
pub spec fn stored_sounds(tile: Tile) -> [Sound] {
  whole = pictures[tile.picture].sounds
  if tile.without is some(at) { whole.without(at) } else { whole }
}

pub fn Tile.sounds(self) -> List<Sound> {
  claim result == stored_sounds(self)

  // A picture always says something.
  claim result.size > 0

  stored = pictures[@picture].sounds
  if @without is some(at) { stored[..at] + stored[at + 1..] } else { stored }
}

pub fn Tile.removed(self) -> Sound? { pictures[@picture].sounds[try @without] }

// Such as "-b", or "-2nd k" if the picture has that sound twice. It's empty for a whole picture.
pub fn Tile.subtraction(self) -> Text {
  at = @without else return ""
  stored = pictures[@picture].sounds
  removed = stored[at]
  if stored.count(sound => sound == removed) == 1 { return "-{removed.name}" }
  if stored[..at].has(removed) { "-2nd {removed.name}" } else { "-1st {removed.name}" }
}

pub fn Tile.caption(self) -> Text { "{@name()}{@subtraction()}" }

// Every way to take one sound from a picture.
pub fn subtractions(picture: PictureId) -> List<Tile> {
  var found = List<Tile>()
  for at in 0..pictures[picture].sounds.size {
    if can_be_without(picture, at) { found.push(Tile { picture, without: at }) }
  }

  found
}

// Returns the tiles that begin with what's typed, such as "be" or "bear-b". An exact match is
// first.
pub fn matching(typed: Str) -> List<Tile> {
  (name, minus) = typed.cut('-')
  if minus is some(start) {
    found = subtractions(gallery.find(name) else return [])
      .filter(tile => tile.removed() is some(sound) and sound.name.starts_with(start))
    return found.sorted_by(
      tile => not start.is_empty() and tile.removed() != Sound.from_name(start)
    )
  }

  var named = List<Tile>()
  for picture, each in pictures {
    if each.name.starts_with(name) { named.push(Tile { picture }) }
  }

  named
}

// Reads exact names with spaces between them, as in "well ewe bear-b".
pub fn parse_all(written: Str) -> List<Tile>? {
  var tiles = List<Tile>()
  for typed in written.words() {
    tile = try matching(typed).first()
    if tile.caption() != typed { return none }
    tiles.push(tile)
  }

  tiles
}
