// Where a friend guesses a strip, and then sees how it works.
import extra/term_ui as ui
import extra/tui { Run }
import ./album_screen { Choosing }
import ./app { Screen }
import ./blanks
import ./clues { Clue }
import ./picture_rows
import ./question
import ./revealed { Revealed }
import ./round { Miss, Round }
import ./saving { Saving }
import ./strip { Strip }
import ./strip_view
import ./unfinished { Attempt, Unfinished }
import ./widgets { success, warning }
import ./workshop_screen { Workshop }

// Where the game goes after the round. `album` has the name of the entry that was chosen.
pub type Origin = home | album(Text) | workshop(Saving)

// A friend's answer to "Stuck?".
table StuckAnswer | label: Str {
  keep_guessing   | "keep guessing"
  hint            | "take a hint"
  give_up         | "give up"
  leave           | "leave it for later"
}

pub type Guessing {
  attempt: Attempt,
  origin: Origin,
  // One for each picture, while Tab has them showing.
  clues: List<Clue>? = none,
  // What's chosen in "Stuck?", while that's open.
  stuck_answer: StuckAnswer? = none,
}

pub fn Guessing.new(take attempt: Attempt, take origin: Origin) -> Guessing {
  Guessing { attempt, origin }
}

const all_words_notice = "That's all of its words. Now type the whole message."
const dialog_columns = 64
const misses_shown = 3
const scroll_rows = 3

pub fn show(
  edit state: Guessing,
  edit unfinished: Unfinished,
  edit revealed: Revealed,
  folder: Path,
) -> Screen? {
  // The solution is drawn only once the round is over, and so is the builder's screen. Until then,
  // only a hint looks at the line-up.
  claim if old state.attempt.round.stage is :guessing { solution never called }
  claim never uses Strip.judge except [solution, Round.take_hint]
  claim if result is some(:workshop(_)) { state.attempt.round.stage is not :guessing }

  // Giving up or a hint has to be chosen first, and neither is when the question opens.
  claim if old state.stuck_answer is not some(:hint) { Round.take_hint never called }
  claim if old state.stuck_answer is not some(:give_up) { Round.surrender never called }
  claim if old state.stuck_answer is none { state.stuck_answer is none | some(:keep_guessing) }

  if state.attempt.round.answer() is some(strip) {
    solution(state.attempt.round, strip)
    if not ui.is_pressed(:escape) { return none }
    return leave(state, edit unfinished, edit revealed, folder)
  }

  ui.intercept_keys(event => {
    if state.stuck_answer is not none or event is not :key(:tab, :plain) { return false }
    state.clues = if state.clues is none { state.attempt.round.clues() } else { none }
    true
  })

  ui.column(height: :fill, gap: 1, () => {
    widgets.title("What does this say?", "Name the pictures out loud")
    puzzle(state.attempt.round, state.clues)
    ui.column(() => {
      if widgets.input("guess", edit state.attempt.typed, "type your guess") {
        state.attempt.round.guess(replace(edit state.attempt.typed, ""))
      }

      // The notice has a row of its own, so it takes no room from the pictures.
      ui.label(
        if state.attempt.round.had_all_words { all_words_notice } else { "" },
        style: success,
      )
      ui.column(height: :fixed(misses_shown), () => {
        for miss in reverse state.attempt.round.misses.last_items(misses_shown) { show_miss(miss) }
      })
    })

    widgets.keys([
      ("Enter", "guess"),
      ("Tab", "clues"),
      ("↑↓", "scroll"),
      ("Esc", "hint or give up"),
    ])
  })

  if ui.is_pressed(:up) { picture_rows.scroll_by(-scroll_rows) }
  if ui.is_pressed(:down) { picture_rows.scroll_by(scroll_rows) }
  if stuck_dialog(edit state) { return leave(state, edit unfinished, edit revealed, folder) }
  if ui.is_pressed(:escape) { state.stuck_answer = :keep_guessing }
  none
}

// Returns true if the friend leaves with the round unfinished. That isn't offered when the way back
// is to the workshop, which shows the message.
fn stuck_dialog(edit state: Guessing) -> Bool {
  claim before Round.surrender(_) {
    old state.stuck_answer is some(:give_up) and last ui.is_pressed(:enter, _, _) returned true
  }

  claim before Round.take_hint(_) {
    old state.stuck_answer is some(:hint) and last ui.is_pressed(:enter, _, _) returned true
  }

  offered = StuckAnswer.all.filter(each => each is not :leave or state.origin is not :workshop(_))
  confirmed = question.ask("Stuck?", dialog_columns, offered, edit state.stuck_answer, each => {
    if each is :hint and not state.attempt.round.has_hint() { "no hints left" } else { each.label }
  })

  if confirmed is some(:hint) { state.attempt.round.take_hint() }
  if confirmed is some(:give_up) { state.attempt.round.surrender() }
  confirmed is some(:leave)
}

// Records how the round stands, and goes back to where it came from.
fn leave(
  state: Guessing,
  edit unfinished: Unfinished,
  edit revealed: Revealed,
  folder: Path,
) -> Screen? {
  round = state.attempt.round
  if round.stage is not :guessing {
    revealed.add(round)
  } else if state.origin is :album(name) {
    unfinished.keep(name, state.attempt)
  }

  match state.origin {
    :home => :home
    :album(name) => :album(Choosing.load(folder, name))
    :workshop(saving) => :workshop(Workshop.finished(try round.answer(), saving))
  }
}

// The blanks stay in view below the pictures. If they would crowd those out, they scroll with them.
fn puzzle(round: Round, clues: List<Clue>?) {
  line = blanks.line(round.lengths, round.fillings, round.labels is not none)
  ui.with_size((columns, rows) => ui.column(height: :fill, gap: 1, () => {
    if tui.wrap([Run { text: line }], columns).size <= rows / 3 {
      picture_rows.show(round.tiles, clues, round.labels)
      widgets.headline(line)
    } else {
      picture_rows.show(round.tiles, clues, round.labels, below: line)
    }
  }))
}

table warmth(closeness: Int) -> Str {
  80..=100 => "very warm"
  50..=79  => "warm"
  20..=49  => "cool"
  else     => "cold"
}

fn show_miss(miss: Miss) {
  verdict = match miss.closeness {
    :cant_say => "no"
    :score(percent) => "{warmth(percent)}, {percent}%"
    :same_sounds => "check spelling"
  }

  ui.styled_text(
    [Run { text: verdict.pad_end(16), style: warning }, Run { text: miss.guess }],
    wraps: false,
  )
}

fn solution(round: Round, strip: Strip) {
  guesses = (round.misses.size + 1).with_noun("guess", "guesses")
  help = if round.hints_taken > 0 {
    ", with {round.hints_taken.with_noun("hint", "hints")}"
  } else {
    ""
  }

  ui.column(height: :fill, gap: 1, () => {
    if round.stage is :solved {
      ui.label("You got it in {guesses}{help}!", style: success)
    } else {
      ui.label("Here's what it says.", style: warning)
    }

    strip_view.whole(strip, strip.judge(), above: "“{strip.message.text}”")
    strip_view.legend()
    widgets.keys([("↑↓", "scroll"), ("Esc", "back")])
  })
}
