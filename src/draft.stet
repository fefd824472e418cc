// A strip that's being built, and the name that's being typed into it.
import ./gallery
import ./ideas
import ./sounds
import ./strip { Strip }
import ./tile { Tile }

pub type Draft {
  pub readonly strip: Strip,
  // The next picture goes after this many.
  pub readonly cursor: Size,
  pub readonly typed: Text = "",
  // The tiles that what's typed could mean, or else some ideas, and which of them is chosen.
  pub readonly shelf: List<Tile> = [],
  pub readonly choice: Size = 0,
}
  claim @cursor <= @strip.tiles.size

pub fn Draft.new(take strip: Strip) -> Draft { Draft { cursor: strip.tiles.size, strip } }

pub fn Draft.chosen(self) -> Tile? { @shelf.get(@choice) }

// Whether a picture is being chosen, in which case keys act on that and not on the strip.
pub fn Draft.is_choosing(self) -> Bool { not @typed.is_empty() or not @shelf.is_empty() }

// The strip as it would be with the chosen tile.
pub fn Draft.preview(self) -> Strip {
  var shown = @strip
  if @chosen() is some(next) { shown.tiles.insert(@cursor, next) }
  shown
}

pub fn Draft.set_typed(edit self, take typed: Text) {
  @shelf = if typed.is_empty() { [] } else { tile.matching(typed) }
  @typed = typed
  @choice = 0
}

// Moves to the next gap, if there is one, and fills the shelf with pictures for it.
pub fn Draft.offer_ideas(edit self) {
  gap = ideas.next_gap(@strip.judge().matches, @cursor) else return
  if gap.after > @strip.tiles.size { panic("a gap is past the end of the strip") }

  @set_typed("")
  @cursor = gap.after
  @shelf = ideas.suggest(gap.sounds)
}

// A space adds the chosen tile, a minus sign completes its name, and ? asks for ideas.
pub fn Draft.type_char(edit self, char: Char) {
  match char.lower_ascii() {
    'a'..='z' => @set_typed("{@typed}{char.lower_ascii()}")
    '-' => if @chosen() is some(next) { @set_typed("{next.name()}-") }
    ' ' => @add_chosen()
    '?' => @offer_ideas()
    else => {}
  }
}

pub fn Draft.add_chosen(edit self) {
  @strip.tiles.insert(@cursor, @chosen() else return)
  @cursor += 1
  @set_typed("")
}

// Erases a letter, or if there's none, the picture before the cursor.
pub fn Draft.erase(edit self) {
  if @is_choosing() {
    var shorter = @typed
    _ = shorter.pop()
    @set_typed(shorter)
  } else if @cursor > 0 {
    @cursor -= 1
    @strip.tiles.remove(@cursor)
  }
}

// Moves along the shelf, or if no picture is being chosen, along the strip.
pub fn Draft.move(edit self, step: i8) {
  if not @is_choosing() {
    @cursor = (@cursor + step).clamp(0, @strip.tiles.size)
  } else if not @shelf.is_empty() {
    @choice = (@choice + step).floor_mod(@shelf.size)
  }
}

// Says why what's typed isn't any tile.
pub fn Draft.problem(self) -> Text? {
  if @typed.is_empty() or not @shelf.is_empty() { return none }

  (name, _) = @typed.cut('-')
  id = gallery.find(name) else return "No picture is called \"{name}\"."
  stored = gallery.pictures[id].sounds
  if stored.size == 1 {
    return "\"{name}\" has only one sound, so it has none to spare."
  }

  "Subtract one of the sounds of \"{name}\": {sounds.spell(stored)}"
}
