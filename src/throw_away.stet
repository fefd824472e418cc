// How a builder leaves a strip for the first screen: at once if it's saved, and otherwise only by
// choosing to throw it away.
import extra/term_ui as ui
import ./question
import ./saving { Saving }
import ./tile { Tile }

// The builder's answer to "Throw away this strip?".
pub table ThrowAwayAnswer | label: Str {
  keep                    | "keep it"
  throw_away              | "throw it away"
}

const dialog_columns = 42

// Returns true if the strip is saved, and so can be left. Otherwise it opens the question.
pub fn leave_or_ask(
  edit answer: ThrowAwayAnswer?,
  saving: Saving,
  written: Str,
  tiles: [Tile],
) -> Bool {
  if saving.find_file(written, tiles) is not none { return true }
  answer = :keep
  false
}

// Asks while there's an `answer`, and returns true when the strip is thrown away.
pub fn dialog(edit answer: ThrowAwayAnswer?) -> Bool {
  claim if result {
    old answer is some(:throw_away) and ui.is_pressed(:enter, _, _) returned true
  }

  claim if answer is some(:throw_away) {
    old answer is some(:throw_away) or ui.is_pressed(:right, _, _) returned true
  }

  confirmed = question.ask(
    "Throw away this strip?",
    dialog_columns,
    ThrowAwayAnswer.all,
    edit answer,
    each => each.label,
  )
  confirmed is some(:throw_away)
}
