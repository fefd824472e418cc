// What has come of saving the strip that's being built. This goes from screen to screen with the
// strip, even to a friend's, so the message in it is private.
import ./album
import ./strip { Strip }
import ./tile { Tile }

data Save { path: Path, written: Text, tiles: List<Tile> }

pub type Saving {
  last: Save? = none,
  // Whether the last save was in its file at the latest `check`.
  was_found: Bool = false,
  // Why the latest try failed, until that's dismissed.
  pub readonly failure: Text? = none,
}

pub fn Saving.new() -> Saving { Saving {} }

// The strip was last saved at this path. It counts as saved once `check` has found it there.
pub fn Saving.saved_as(take path: Path, made: Strip) -> Saving {
  claim not result.was_found
  claim result.last is some(save)
    and identical(save.path, old path)
    and save.written == made.message.written
    and save.tiles == made.tiles

  Saving { last: Save { path, written: made.message.written, tiles: made.tiles } }
}

// Looks for the last save in its file, which anything outside the game may have changed.
pub fn Saving.check(edit self) {
  claim identical(@last, old @last)
  claim if @last is not none { album.open called }

  // A strip counts as saved just when it was saved last, and its file has now opened as that strip.
  claim every written: Text, tiles: List<Tile> {
    (@path_of(written, tiles) is not none)
      == (@was_found and @last is some(save) and save.written == written and save.tiles == tiles)
  }

  claim @was_found
    == (@last is some(save)
      and last album.open(path) returned held
      and identical(path, save.path)
      and held.message.written == save.written
      and held.tiles == save.tiles)

  @was_found = false
  save = @last else return
  held = album.open(save.path) catch _ { return }
  @was_found = held.message.written == save.written and held.tiles == save.tiles
}

// Where this typed message and these pictures are saved, if they're the ones that were saved last,
// and the latest `check` found them there.
pub fn Saving.path_of(self, written: Str, tiles: [Tile]) -> Text? {
  claim if result is some(shown) { @last is some(save) and shown == save.path.display() }

  last = try @last
  if @was_found and last.written == written and last.tiles == tiles {
    last.path.display()
  } else {
    none
  }
}

pub fn Saving.save(edit self, folder: Path, made: Strip) {
  @dismiss_failure()
  @check()
  if @path_of(made.message.written, made.tiles) is not none { return }

  path = album.save(folder, made) catch e {
    @failure = e.unquoted()
    return
  }

  self = Saving.saved_as(path, made)
  @check()
}

pub fn Saving.dismiss_failure(edit self) { @failure = none }
