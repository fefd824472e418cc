// Asks for the secret message, and shows how it will be said.
import extra/term_ui as ui
import extra/tui { Run, Style }
import ./app { Screen }
import ./message { Message }
import ./saving { Saving }
import ./sounds
import ./spelling
import ./strip { Strip }
import ./throw_away { ThrowAwayAnswer }
import ./tile { Tile }
import ./widgets { muted, warning }
import ./workshop_screen { Workshop }

pub const suggestions: List<Text> = [
  "will you marry me",
  "I believe in you",
  "happy birthday",
  "be my valentine",
  "meet me at noon",
  "I owe you one",
  "the key is in the car",
  "see you tomorrow",
  "never give up",
  "beware of the cat",
]

// `tiles` and `saving` are those of a strip whose message is being changed.
pub data Compose {
  written: Text = "",
  tiles: List<Tile> = [],
  saving: Saving = Saving.new(),
  // What's chosen in "Throw away this strip?", while that's open.
  answer: ThrowAwayAnswer? = none,
}

pub fn show(edit state: Compose) -> Screen? {
  // Pictures are left only if they've just been found in their file, or their builder throws them
  // away.
  claim if result is some(:home) and not state.tiles.is_empty() {
    last Saving.find_file(state.saving, state.written, state.tiles) returned some(_)
      or old state.answer is some(:throw_away) and throw_away.dialog returned true
  }

  var next: Screen? = none
  ui.intercept_keys(event => {
    if state.answer is not none or event is not :key(:tab, :plain) { return false }
    if next_suggestion(state.written) is some(suggested) { state.written = suggested }
    true
  })

  ui.column(height: :fill, gap: 1, () => {
    widgets.title("What do you want to say?", "No peeking, friends")
    is_entered =
      widgets.input("message", edit state.written, "type a message, or press Tab for one")
    ui.column(height: :fill, () => {
      if preview(state.written) is some(parsed) and is_entered {
        next = :workshop(Workshop.new(Strip { message: parsed, tiles: state.tiles }, state.saving))
      }

      if spelling.first_symbol(state.written) is some(symbol) {
        ui.text("\"{symbol}\" isn't said, so spell it out.", style: warning)
      }
    })

    ui.text("To change how a word is said, put its sounds in brackets: Sean[sh aw n]", style: muted)
    ui.column(() => widgets.sound_key())
    var keys: List<(Str, Str)> = [("Enter", "choose the pictures")]
    if next_suggestion(state.written) is not none { keys.push(("Tab", "suggest a message")) }
    widgets.keys(keys + [("↑↓", "scroll"), ("Esc", "back")])
  })

  if ui.is_pressed(:escape)
      and (state.tiles.is_empty()
        or throw_away.leave_or_ask(edit state.answer, state.saving, state.written, state.tiles)) {
    next = :home
  }

  if throw_away.dialog(edit state.answer) { next = :home }
  next
}

fn next_suggestion(current: Str) -> Text? {
  // Nothing that the builder wrote is replaced.
  claim (result is not none) == (current.is_empty() or suggestions.any(each => each == current))

  if current.is_empty() { return suggestions[0] }
  at = try suggestions.find_where(each => each == current)
  suggestions[(at + 1) % suggestions.size]
}

// Shows how the message is said and returns it, or else shows why it can't be.
fn preview(written: Str) -> Message? {
  parsed = message.parse(written) catch problem {
    if not written.is_empty() { ui.text(problem.explain(), style: warning) }
    return none
  }

  pronunciation(parsed)
  parsed
}

fn pronunciation(parsed: Message) {
  var runs = List<Run>()
  for word in parsed.words {
    // These spaces don't break, so a word stays on one line with its sounds.
    spoken =
      " {sounds.spell(word.sounds)}{if word.is_guessed { " ?" } else { "" }}".replace(" ", "\u{a0}")
    runs.push(Run { text: word.text, style: Style { bold: true } })
    runs.push(Run {
      text: "{spoken}   ",
      style: if word.is_guessed { warning } else { Style { color: :green } },
    })
  }

  ui.with_size(height: :fit, (columns, _) => {
    // The last column is for the scroll bar. The list stays at its end, where the typing is.
    rows = tui.wrap(runs, max(columns - 1, 1))
    ui.scroll_list(
      "sounds",
      rows.size,
      follows_end: true,
      takes_focus: false,
      height: :fit,
      at => ui.styled_text(rows[at], wraps: false),
    )
  })

  if ui.is_pressed(:up) { ui.scroll_by("sounds", -1) }
  if ui.is_pressed(:down) { ui.scroll_by("sounds", 1) }
  if parsed.words.any(word => word.is_guessed) {
    ui.text("A word with ? was sounded out from its spelling, so check it.", style: warning)
  }
}
