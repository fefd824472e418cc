// What has come of saving the strip that's being built. This goes from screen to screen with the
// strip, even to a friend's, so the message in it is private.
import ./album
import ./strip { Strip }
import ./tile { Tile }

data Save { path: Text, written: Text, tiles: List<Tile> }

pub type Saving {
  last: Save? = none,
  // Why the latest try failed, until that's dismissed.
  pub readonly failure: Text? = none,
}

pub fn Saving.new() -> Saving { Saving {} }

// As if the strip had just been saved at this path.
pub fn Saving.saved_as(take path: Text, made: Strip) -> Saving {
  claim every written: Text, tiles: List<Tile> {
    result.path_of(written, tiles)
      == if written == made.message.written and tiles == made.tiles { some(old path) } else { none }
  }

  Saving { last: Save { path, written: made.message.written, tiles: made.tiles } }
}

// Where this typed message and these pictures are saved, if they're the ones that were saved last.
pub fn Saving.path_of(self, written: Str, tiles: [Tile]) -> Text? {
  last = try @last
  if last.written == written and last.tiles == tiles { last.path } else { none }
}

pub fn Saving.save(edit self, folder: Path, made: Strip) {
  if @path_of(made.message.written, made.tiles) is not none { return }

  path = album.save(folder, made) catch e {
    @failure = e.unquoted()
    return
  }

  self = Saving.saved_as(path.display(), made)
}

pub fn Saving.dismiss_failure(edit self) { @failure = none }
