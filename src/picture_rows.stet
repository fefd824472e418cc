// Draws a strip's pictures as a guesser sees them, in rows that scroll.
import extra/term_ui as ui
import extra/tui { Run, Style }
import ./cards
import ./clues { Clue }
import ./gallery { art_columns, art_rows, pictures }
import ./labels { Label }
import ./tile { Tile }
import ./widgets { muted }

const clue_columns = 14
const label_style = Style { color: :cyan }
const list_name = "pictures"

// A picture's name could be a word of the message, so this shows a clue in its place.
pub fn show(tiles: [Tile], clues: List<Clue>?, labels: List<Label>? = none, below: Str? = none) {
  ui.with_size((columns, _) => {
    // Two columns are for the scroll bar and the gap before the first picture.
    per_row = max((columns - 2) / (clue_columns + 1), 1)
    rows = tiles.chunks(per_row).list()
    count = if below is none { rows.size } else { rows.size + 1 }
    ui.scroll_list(list_name, count, takes_focus: false, at => {
      if at == rows.size and below is some(text) { return widgets.headline(text) }

      ui.row(gap: 1, () => {
        ui.spacer()
        for place, each in rows[at] {
          label = labels.map(all => all[at * per_row + place])
          clue = clues.map(all => all[at * per_row + place])
          ui.column(width: :fixed(clue_columns), () => card(each, label, clue))
        }

        ui.spacer()
      })
    })
  })
}

pub fn scroll_by(rows: Int) { ui.scroll_by(list_name, rows) }

fn card(shown: Tile, label: Label?, clue: Clue?) {
  picture = pictures[shown.picture]
  ui.canvas(height: :fixed(art_rows + 1), (edit frame) => {
    cards.draw(
      edit frame,
      (clue_columns - art_columns) / 2,
      0,
      picture,
      shown.subtraction(),
      Style { bold: true },
    )
  })

  if label is some(words) { ui.text(words.caption(), style: label_style, align: :center) }
  match clue {
    none => {}
    some(:shown) => ui.text(picture.clue, style: muted, align: :center)
    // Its rows stay, so that nothing else moves.
    some(:withheld) => for _ in tui.wrap([Run { text: picture.clue }], clue_columns) {
      ui.label("")
    }
  }
}
