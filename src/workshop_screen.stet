// Where a strip is built.
import extra/term_ui as ui
import extra/tui { Event, Run, Style }
import ./app { Screen }
import ./cards { card_columns }
import ./compose_screen { Compose }
import ./draft { Draft }
import ./gallery { art_columns, art_rows, pictures }
import ./gallery_screen
import ./guess_screen { Guessing }
import ./round { Round }
import ./saving { Saving }
import ./sounds
import ./strip { Strip, Verdict, passing_score }
import ./strip_view
import ./throw_away { ThrowAwayAnswer }
import ./unfinished { Attempt }
import ./widgets { accent, muted, success, warning }

// `saved_in` is the file in which the strip was found when the game last looked.
type Mode = building | browsing(Size) | finished(saved_in: Text?)

pub type Workshop {
  draft: Draft,
  saving: Saving,
  mode: Mode = :building,
  // What's chosen in "Throw away this strip?", while that's open.
  answer: ThrowAwayAnswer? = none,
}

pub fn Workshop.new(take strip: Strip, take saving: Saving) -> Workshop {
  Workshop { draft: Draft.new(strip), saving }
}

pub fn Workshop.finished(take strip: Strip, take saving: Saving) -> Workshop {
  var state = Workshop.new(strip, saving)
  state.finish()
  state
}

fn Workshop.finish(edit self) {
  @mode = :finished(@saving.find_file(@draft.strip.message.written, @draft.strip.tiles))
}

pub spec fn Workshop.strip(self) -> Strip { @draft.strip }

const shelf_rows = art_rows + 2

pub fn show(edit state: Workshop, folder: Path) -> Screen? {
  // A strip is left only if it has just been found in its file, or its builder throws it away.
  claim if result is some(:home) {
    last Saving.find_file(
      state.saving,
      state.strip().message.written,
      state.strip().tiles,
    ) returned some(_) or old state.answer is some(:throw_away) and throw_away.dialog returned true
  }

  match state.mode {
    :building => build(edit state)
    :browsing(selected) => {
      browse(edit state, selected)
      none
    }
    :finished(saved_in) => admire(edit state, saved_in, folder)
  }
}

fn build(edit state: Workshop) -> Screen? {
  shown = state.draft.preview()
  verdict = shown.judge()
  strip_view.heading(shown, verdict)
  at = state.draft.cursor
  strip_view.around(
    shown,
    verdict,
    if state.draft.chosen() is none { :after(at) } else { :trying(at) },
  )
  ui.separator()
  prompt(state.draft)
  ui.column(height: :fixed(shelf_rows + 1), () => {
    if state.draft.is_choosing() { shelf(state.draft) } else { advice(shown, verdict) }
  })

  if state.draft.is_choosing() {
    widgets.keys([("Space", "add"), ("←→", "choose"), ("-", "subtract a sound"), ("Esc", "cancel")])
    if ui.is_pressed(:enter) { state.draft.add_chosen() }
    if ui.is_pressed(:escape) { state.draft.set_typed("") }
  } else {
    widgets.keys([
      ("Tab", "gallery"),
      ("?", "ideas"),
      ("←→", "move"),
      ("Bksp", "remove"),
      ("Esc", "message"),
    ])
    if verdict.is_finished() and ui.is_pressed(:enter) { state.finish() }
    if ui.is_pressed(:escape) {
      return :compose(Compose {
        written: shown.message.written,
        tiles: state.draft.strip.tiles,
        saving: state.saving,
      })
    }
  }

  if ui.is_pressed(:tab) { state.mode = :browsing(state.draft.chosen()?.picture else 0) }
  ui.on_event(event => edit_draft(edit state.draft, event))
  none
}

fn edit_draft(edit draft: Draft, event: Event) -> Bool {
  match event {
    :key(:char(char), :plain) => draft.type_char(char)
    :paste(text) => for char in text.chars {
      draft.type_char(if char.is_space() { ' ' } else { char })
    }
    :key(:backspace, _) => draft.erase()
    :key(:left, _) => draft.move(-1)
    :key(:right, _) => draft.move(1)
    else => return false
  }

  true
}

fn browse(edit state: Workshop, from: Size) {
  var selected = from
  gallery_screen.show(edit selected)
  state.mode = :browsing(selected)
  widgets.keys([
    ("Enter", "try this picture"),
    ("arrows", "move"),
    ("a-z", "jump"),
    ("Esc", "back"),
  ])
  if ui.is_pressed(:escape) { state.mode = :building }
  if ui.is_pressed(:enter) {
    state.draft.set_typed(pictures[selected].name)
    state.mode = :building
  }
}

table praise(score: Int) -> Str {
  100     => "★★★ Picture perfect!"
  90..=99 => "★★★ Clear as a bell."
  80..=89 => "★★☆ That sounds about right."
  else    => "★☆☆ A groaner, but it works."
}

fn admire(edit state: Workshop, saved_in: Text?, folder: Path) -> Screen? {
  made = state.draft.strip
  verdict = made.judge()
  strip_view.heading(made, verdict)
  strip_view.whole(made, verdict)
  ui.separator()
  ui.column(gap: 1, () => {
    ui.label(praise(verdict.score), style: success)
    if saved_in is some(path) {
      ui.text("Saved as {path}, which you can send to a friend.")
    } else if state.saving.failure is some(reason) {
      ui.text("Not saved: {reason}", style: warning)
    } else {
      ui.text("It isn't saved yet.", style: muted)
    }

    widgets.keys([
      ("f", "let a friend guess"),
      ("s", "save"),
      ("m", "menu"),
      ("Esc", "keep working"),
    ])
  })

  if ui.is_pressed(:char('s')) { state.mode = :finished(state.saving.save(folder, made)) }
  if ui.is_pressed(:escape) {
    state.saving.dismiss_failure()
    state.mode = :building
  }

  if ui.is_pressed(:char('f')) {
    return :guessing(Guessing.new(Attempt { round: Round.new(made) }, :workshop(state.saving)))
  }

  if ui.is_pressed(:char('m')) {
    if throw_away.leave_or_ask(edit state.answer, state.saving, made.message.written, made.tiles) {
      return :home
    }

    // It has just been looked for, and wasn't found.
    state.mode = :finished(none)
  }

  if throw_away.dialog(edit state.answer) { :home } else { none }
}

fn prompt(draft: Draft) {
  ui.canvas(height: :fixed(1), (edit frame) => {
    frame.put(0, 0, "Picture:", accent)
    frame.append(" {draft.typed}", Style {})
    frame.cursor = frame.write_position()
    if draft.shelf.size > 1 {
      place = "{draft.choice + 1} of {draft.shelf.size}"
      frame.put(frame.columns - place.size, 0, place, muted)
    }
  })
}

fn shelf(draft: Draft) {
  if draft.problem() is some(problem) { return ui.text(problem, style: warning) }

  ui.canvas((edit frame) => {
    per_page = max(frame.columns / card_columns, 1)
    first = draft.choice - draft.choice % per_page
    for place, each in draft.shelf[first..].first_items(per_page) {
      left = place * card_columns
      style = Style { bold: true, reverse: first + place == draft.choice }
      cards.draw(edit frame, left, 0, pictures[each.picture], each.caption(), style)
      cards.put_centered(
        edit frame,
        left,
        art_rows + 1,
        art_columns,
        sounds.spell(each.sounds()),
        muted,
      )
    }
  })
}

fn advice(shown: Strip, verdict: Verdict) {
  ui.column(gap: 1, padding: (0, 1), () => {
    ui.text("Type a picture's name, such as well or ewe. To subtract a sound, type bear-b.")
    strip_view.legend()
    if verdict.is_finished() {
      ui.text("That says it! Press Enter to finish, or keep polishing.", style: success)
    } else if verdict.score >= passing_score and verdict.silent_word is some(word) {
      ui.text("Nothing says \"{shown.message.words[word].text}\" yet.", style: warning)
    } else {
      ui.text("To finish, score {passing_score}% and say some of every word.", style: muted)
    }
  })
}
