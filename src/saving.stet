// What has come of saving the strip that's being built. This goes from screen to screen with the
// strip, even to a friend's, so the message in it is private.
import ./album
import ./strip { Strip }
import ./tile { Tile }

data Save { path: Path, written: Text, tiles: List<Tile> }

pub type Saving {
  last: Save? = none,
  // Why the latest try failed, until that's dismissed.
  pub readonly failure: Text? = none,
}

pub fn Saving.new() -> Saving { Saving {} }

// Remembers where a strip was last saved, so that `find_file` knows where to look.
pub fn Saving.remembering(take path: Path, made: Strip) -> Saving {
  claim result.last is some(save)
    and identical(save.path, old path)
    and save.written == made.message.written
    and save.tiles == made.tiles

  Saving { last: Save { path, written: made.message.written, tiles: made.tiles } }
}

// The path of the file in which this typed message and these pictures count as saved. Anything
// outside the game may have changed that file, so each call reads it.
pub fn Saving.find_file(self, written: Str, tiles: [Tile]) -> Text? {
  claim if @last is not none { album.open called }

  // A strip counts as saved just when it was saved last, and its file has now opened as that strip.
  claim (result is not none)
    == (@last is some(save)
      and save.written == written
      and save.tiles == tiles
      and last album.open(path) returned held
      and identical(path, save.path)
      and held.message.written == written
      and held.tiles == tiles)

  claim if result is some(shown) { @last is some(save) and shown == save.path.display() }

  save = try @last
  held = album.open(save.path) catch _ { return none }
  was_saved_last = save.written == written and save.tiles == tiles
  is_in_file = held.message.written == written and held.tiles == tiles
  if was_saved_last and is_in_file { save.path.display() } else { none }
}

// Writes the strip unless it counts as saved already, and returns what `find_file` then finds.
pub fn Saving.save(edit self, folder: Path, made: Strip) -> Text? {
  @dismiss_failure()
  if @find_file(made.message.written, made.tiles) is some(found) { return found }

  path = album.save(folder, made) catch e {
    @failure = e.unquoted()
    return none
  }

  self = Saving.remembering(path, made)
  @find_file(made.message.written, made.tiles)
}

pub fn Saving.dismiss_failure(edit self) { @failure = none }
