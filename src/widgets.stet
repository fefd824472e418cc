// Pieces that several screens share.
import extra/term_ui as ui
import extra/tui { Run, Style }
import ./sounds { Sound }

pub const muted = Style { dim: true }
pub const accent = Style { color: :cyan, bold: true }
pub const success = Style { color: :green, bold: true }
pub const warning = Style { color: :yellow }

const sounds_per_row = 8

// Lists every sound, with a word that has it.
pub fn sound_key() {
  for row in Sound.all.chunks(sounds_per_row) {
    var runs = List<Run>()
    for sound in row {
      runs.push(Run { text: sound.name.pad_start(2), style: accent })
      runs.push(Run { text: " {sound.example.pad_end(6)}", style: muted })
    }

    ui.styled_text(runs, wraps: false)
  }
}

pub fn title(name: Str, detail: Str = "") {
  ui.row(gap: 2, () => {
    ui.label(name, style: accent)
    ui.label(detail, style: muted, align: :right, width: :fill)
  })
}

pub fn headline(text: Str) { ui.text(text, style: Style { bold: true }, align: :center) }

// One line of keys, each with what it does.
pub fn keys(entries: [(Str, Str)]) {
  var runs = List<Run>()
  for (key, action) in entries {
    runs.push(Run { text: key, style: accent })
    runs.push(Run { text: " {action}  ", style: muted })
  }

  ui.styled_text(runs, wraps: false)
}

// Returns true when Enter is pressed.
pub fn input(name: Str, edit value: Text, placeholder: Str) -> Bool {
  var is_entered = false
  ui.row(gap: 1, () => {
    ui.label(">", style: accent)
    is_entered = ui.text_input(name, edit value, placeholder: placeholder)
  })

  is_entered
}
