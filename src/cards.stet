// Draws one picture, with a caption below it.
import extra/tui { Color, Frame, Style }
import ./gallery { Ink, Picture, art_columns, art_rows }

// A card has a blank column on its right, to keep it from its neighbor.
pub const card_columns = art_columns + 1

// These are mid-tones, which show on a light background and on a dark one.
table ink_color(ink: Ink) -> Color {
  :plain  => :usual
  :gray   => :numbered(245)
  :brown  => :numbered(137)
  :red    => :numbered(167)
  :orange => :numbered(208)
  :yellow => :numbered(178)
  :green  => :numbered(71)
  :blue   => :numbered(39)
  :purple => :numbered(135)
  :pink   => :numbered(211)
}

pub fn put_centered(edit frame: Frame, left: Int, row: Int, width: Int, text: Str, style: Style) {
  frame.put(left + max(width - text.char_count(), 0) / 2, row, text, style)
}

pub fn draw(edit frame: Frame, left: Int, top: Int, picture: Picture, caption: Str, style: Style) {
  ink = Style { color: ink_color(picture.ink) }
  for row, line in picture.art { frame.put(left, top + row, line, ink) }
  put_centered(edit frame, left, top + art_rows, art_columns, caption, style)
}
