// Pieces that several screens share.
import extra/term_ui as ui
import extra/tui { Run, Style }
import ./sounds { Sound }

pub const muted = Style { dim: true }
pub const accent = Style { color: :cyan, bold: true }

const sounds_per_row = 8

// Lists every sound, with a word that has it.
pub fn sound_key() {
  for row in Sound.all.chunks(sounds_per_row) {
    var runs = List<Run>()
    for sound in row {
      runs.push(Run { text: sound.name.pad_start(2), style: accent })
      runs.push(Run { text: " {sound.example.pad_end(6)}", style: muted })
    }

    ui.styled_text(runs, wraps: false)
  }
}
