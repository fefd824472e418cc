// The folder of saved strips.
import io
import ./postcard
import ./strip { Strip }

const prefix = "strip-"
const suffix = ".txt"

// The screen is frozen during a save, so it gives up on another run that's stuck saving that name.
const max_wait = 5s

// Saves the strip under a name that's free, and returns its path. The name says nothing about the
// message.
pub fn save(folder: Path, made: Strip) -> Path {
  io.make_folders(folder)
  text = postcard.write(made)
  var number = 0
  loop {
    number += 1
    name = "{prefix}{number}{suffix}"
    path: Path = "{folder}/{name}"

    // One file that can't be looked at mustn't stop every save.
    is_taken = io.exists(path) catch _ { names(folder).has(name) }
    if is_taken { continue }

    // Another run may have just taken this name.
    io.save_new(path, text, wait: max_wait) catch io.Error { reason: :exists, .. } { continue }
    return path
  }
}

// The names of the text files, with strip-2 before strip-10.
pub fn names(folder: Path) -> List<Text> {
  all = io.list_names(folder) catch io.Error { reason: :missing, .. } { [] }
  all.filter(name => name.ends_with(suffix)).sorted_by(name => (name.size, name[..]))
}

pub data CantOpen { reason: Text }

pub fn open(path: Path) -> Strip {
  file = io.read(path) catch e { fail CantOpen { reason: e.unquoted() } }
  postcard.read(file) catch e { fail CantOpen { reason: e.reason } }
}
