// The whole gallery, to look through.
import extra/term_ui as ui
import extra/tui { Style }
import ./cards { card_columns }
import ./gallery { art_columns, art_rows, pictures }
import ./sounds
import ./widgets { muted }

pub fn show(edit selected: Size) {
  widgets.title("Gallery", "{pictures.size} pictures")
  ui.with_size((columns, _) => {
    // The last column is for the scroll bar.
    across = ((columns - 1) / card_columns).clamp(1, pictures.size)
    selected = ui.grid("pictures", pictures.size, selected, across, gap: 0, id => card(id))
  })

  ui.label("{pictures[selected].name}: {pictures[selected].clue}")
  ui.on_event(event => {
    :key(:char(letter), :plain) = event else return false
    selected = pictures.find_where(picture => Char(picture.name[0]) == letter) else selected
    true
  })
}

fn card(id: Size) {
  picture = pictures[id]
  ui.canvas(height: :fixed(art_rows + 3), (edit frame) => {
    cards.draw(edit frame, 0, 0, picture, picture.name, Style { bold: true })
    cards.put_centered(
      edit frame,
      0,
      art_rows + 1,
      art_columns,
      sounds.spell(picture.sounds),
      muted,
    )
  })
}
