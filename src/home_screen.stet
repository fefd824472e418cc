// The first screen.
import extra/term_ui as ui
import extra/tui { Run }
import ./album_screen { Choosing }
import ./app { Screen }
import ./cards { card_columns }
import ./compose_screen { Compose }
import ./gallery { art_rows, pictures }
import ./tile { Tile }
import ./widgets { accent, muted }

const example: List<Tile> = tile.parse_all("eye can sea ewe") else panic("no such picture")
const menu_columns = 36

pub fn show(folder: Path) -> Screen? {
  var next: Screen? = none
  ui.spacer()
  ui.column(gap: 1, () => {
    ui.label("S A Y   I T   I N   P I C T U R E S", style: accent, align: :center)
    ui.canvas(height: :fixed(art_rows + 1), (edit frame) => {
      left = (frame.columns - example.size * card_columns) / 2
      for at, each in example {
        cards.draw(
          edit frame,
          left + at * card_columns,
          0,
          pictures[each.picture],
          each.name(),
          muted,
        )
      }
    })

    ui.label("Name little pictures until their sounds add up to a secret message.", align: :center)
    ui.column(() => {
      if menu_item('n', "Make a new strip") { next = :compose(Compose {}) }
      if menu_item('p', "Puzzle out a strip") { next = :album(Choosing.load(folder)) }
      if menu_item('g', "Look through the gallery") { next = :gallery(0) }
      if menu_item('q', "Quit") { ui.quit() }
    })
  })

  ui.spacer()
  next
}

fn menu_item(key: Char, title: Str) -> Bool {
  runs = [Run { text: "{key}  ", style: accent }, Run { text: title }]
  ui.row(() => {
    ui.spacer()
    ui.styled_text(runs, wraps: false, width: :fixed(menu_columns))
    ui.spacer()
  })

  ui.is_pressed(:char(key))
}
