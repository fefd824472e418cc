// Lists the strips that can be guessed or edited: the saved ones, and then the samples.
import extra/term_ui as ui
import ./album
import ./app { Screen }
import ./guess_screen { Guessing }
import ./picture_rows
import ./revealed { Revealed }
import ./round { Round }
import ./samples
import ./saving { Saving }
import ./strip { Strip }
import ./unfinished { Unfinished }
import ./widgets { muted, warning }
import ./workshop_screen { Workshop }

// A strip is held as a Round, so this screen can't show its message.
type Contents = playable(Round) | unreadable(Text)

// A sample has no path.
data Entry { name: Text, path: Path? = none, contents: Contents }

pub type Choosing { entries: List<Entry>, selected: Size, problem: Text? }

const list_columns = 18

// Selects the entry that has this name, or else the first.
pub fn Choosing.load(folder: Path, selected_name: Str = "") -> Choosing {
  var entries = List<Entry>(), problem: Text? = none
  names = album.names(folder) catch e {
    problem = "Can't list the saved strips: {e.unquoted()}"
    []
  }

  for name in names {
    path: Path = "{folder}/{name}"
    entries.push(Entry { name, path, contents: open(path) })
  }

  for at, sample in samples.strips {
    entries.push(Entry { name: "Sample {at + 1}", contents: :playable(Round.new(sample)) })
  }

  selected = entries.find_where(entry => entry.name == selected_name) else 0
  Choosing { entries, selected, problem }
}

fn open(path: Path) -> Contents {
  :playable(Round.new(album.open(path) catch e { return :unreadable(e.reason) }))
}

// The builder's screen shows the message, so a strip can be edited only once it has been revealed,
// and not while someone is still guessing it here.
fn Entry.to_edit(self, unfinished: Unfinished, revealed: Revealed) -> Strip? {
  claim (result is not none)
    == (@contents is :playable(round) and revealed.has(round) and not unfinished.has(@name, round))
  claim if result is some(made) { @contents is :playable(round) and round.holds(made) }

  :playable(round) = @contents else return none
  if unfinished.has(@name, round) { none } else { revealed.answer(round) }
}

pub fn show(edit state: Choosing, edit unfinished: Unfinished, revealed: Revealed) -> Screen? {
  // The list never leads to the builder's screens with a message that's still a secret.
  claim result is not some(:compose(_))
  claim if result is some(:workshop(opened)) {
    state.entries[state.selected].contents is :playable(round)
      and revealed.has(round)
      and not unfinished.has(state.entries[state.selected].name, round)
      and round.holds(opened.strip())
  }

  ui.column(height: :fill, gap: 1, () => {
    widgets.title("Choose a strip to guess")
    ui.row(gap: 1, () => {
      state.selected = ui.list(
        "strips",
        state.entries.size,
        state.selected,
        width: :fixed(list_columns),
        at => ui.label(state.entries[at].name),
      )
      match state.entries[state.selected].contents {
        :playable(round) => picture_rows.show(round.tiles, none)
        :unreadable(reason) =>
          ui.text("Can't open this one: {reason}", style: warning, width: :fill)
      }
    })

    if state.problem is some(problem) { ui.text(problem, style: warning) }
    keys(state.entries[state.selected], unfinished, revealed)
  })

  entry = state.entries[state.selected]
  if entry.contents is :playable(round) and ui.is_pressed(:enter) {
    return :guessing(Guessing.new(unfinished.resume(entry.name, round), :album(entry.name)))
  }

  if entry.to_edit(unfinished, revealed) is some(made) and ui.is_pressed(:char('e')) {
    saving = if entry.path is some(path) { Saving.remembering(path, made) } else { Saving.new() }
    return :workshop(Workshop.new(made, saving))
  }

  if ui.is_pressed(:escape) { :home } else { none }
}

fn keys(chosen: Entry, unfinished: Unfinished, revealed: Revealed) {
  can_edit = chosen.to_edit(unfinished, revealed) is not none
  var shown: List<(Str, Str)> = [("↑↓", "choose"), ("Enter", "guess it")]
  if can_edit { shown.push(("e", "edit")) }
  ui.row(() => {
    widgets.keys(shown + [("Esc", "back")])
    if chosen.contents is :playable(_) and not can_edit {
      ui.label("To edit it, first solve it or give up.", style: muted, align: :right, width: :fill)
    }
  })
}
