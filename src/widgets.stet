// Pieces that several screens share.
import extra/term_ui as ui
import extra/tui { Run, Style }
import ./sounds { Sound }

pub const muted = Style { dim: true }
pub const accent = Style { color: :cyan, bold: true }
pub const success = Style { color: :green, bold: true }
pub const warning = Style { color: :yellow }

const sounds_per_row = 8

// Lists every sound, with a word that has it.
pub fn sound_key() {
  for row in Sound.all.chunks(sounds_per_row) {
    var runs = List<Run>()
    for sound in row {
      runs.push(Run { text: sound.name.pad_start(2), style: accent })
      runs.push(Run { text: " {sound.example.pad_end(6)}", style: muted })
    }

    ui.styled_text(runs, wraps: false)
  }
}

pub fn title(name: Str, detail: Str = "") {
  ui.row(gap: 2, () => {
    ui.label(name, style: accent)
    ui.label(detail, style: muted, align: :right, width: :fill)
  })
}

pub fn headline(text: Str) { ui.text(text, style: Style { bold: true }, align: :center) }

// One line of keys, each with what it does.
pub fn keys(entries: [(Str, Str)]) {
  var runs = List<Run>()
  for (key, action) in entries {
    runs.push(Run { text: key, style: accent })
    runs.push(Run { text: " {action}  ", style: muted })
  }

  ui.styled_text(runs, wraps: false)
}

// Returns true when Enter is pressed.
pub fn input(name: Str, edit value: Text, placeholder: Str) -> Bool {
  var is_entered = false
  ui.row(gap: 1, () => {
    ui.label(">", style: accent)
    is_entered = ui.text_input(name, edit value, placeholder: placeholder)
  })

  is_entered
}

// A question's choices and keys. Returns the position that's chosen after any arrow. The chosen one
// has brackets as well as a color, for those who can't see the color.
pub fn choices(labels: [Str], chosen: Size) -> Size {
  var runs = List<Run>()
  for at, label in labels {
    runs.push(
      if at == chosen {
        Run { text: "[{label}]", style: Style { ..accent, reverse: true } }
      } else {
        Run { text: " {label} " }
      }
    )
  }

  ui.styled_text(runs, wraps: false)
  keys([("←→", "choose"), ("Enter", "confirm"), ("Esc", "close")])
  var next = chosen
  if ui.is_pressed(:left) and chosen > 0 { next = chosen - 1 }
  if ui.is_pressed(:right) and chosen + 1 < labels.size { next = chosen + 1 }
  next
}
