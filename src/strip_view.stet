// Draws a strip: each picture above its sounds, and those above the message's sounds and words.
import extra/term_ui as ui
import extra/tui { Frame, Run, Style }
import ./cards { card_columns, put_centered }
import ./gallery { art_rows, pictures }
import ./strip { Mark, Match, Strip, Verdict }
import ./widgets { accent, muted }

const sound_columns = 3
const said_row = art_rows + 1
const mark_row = said_row + 1
const wanted_row = mark_row + 1
const word_row = wanted_row + 1
const band_rows = word_row + 1

// Each mark has a sign as well as a color, for those who can't see the color.
table look(mark: Mark) -> (Str, Style) {
  :exact     => ("=", Style { color: :green, bold: true })
  :near_miss => ("~", Style { color: :yellow, bold: true })
  :gap       => ("x", Style { color: :red, bold: true })
  :extra     => ("+", Style { color: :magenta })
}

// One picture with the matches below it, or else one gap between pictures.
data Piece { tile: Size?, matches: List<Match> }

// The pieces that fit across the screen.
type Band = List<Piece>

fn Piece.width(self) -> Size {
  if @tile is none { sound_columns } else { max(card_columns, @matches.size * sound_columns) }
}

fn pieces(matches: [Match]) -> List<Piece> {
  var found = List<Piece>()
  for each in matches {
    // A picture's piece takes in any gaps between its sounds.
    if each.tile is not none
        and found.find_last_where(piece => piece.tile is not none) is some(at)
        and found[at].tile == each.tile {
      between = found.split_off(at + 1).flat_map(piece => piece.matches)
      found[at].matches.append(between + [each])
    } else {
      found.push(Piece { tile: each.tile, matches: [each] })
    }
  }

  found
}

// The first column of each band is kept for the cursor.
fn bands(verdict: Verdict, columns: Size) -> List<Band> {
  var found = List<Band>(), used = 0
  for piece in pieces(verdict.matches) {
    if found.is_empty() or used + piece.width() > columns {
      found.push([])
      used = 1
    }

    used += piece.width()
    found[found.size - 1].push(piece)
  }

  found
}

// Where the builder is: trying out the tile at this position, or after this many tiles.
pub type Focus = trying(Size) | after(Size)

// Draws as much of the strip as fits, around the focus.
pub fn around(strip: Strip, verdict: Verdict, focus: Focus) {
  ui.canvas((edit frame) => {
    all = bands(verdict, frame.columns)
    in_view: Size? = match focus {
      :trying(at) => at
      :after(count) => Size.of(count - 1)
    }

    current = if in_view is none {
      0
    } else {
      all.find_where(band => band.any(piece => piece.tile == in_view))
        else panic("a tile has no piece")
    }

    per_page = max((frame.rows + 1) / (band_rows + 1), 1)
    first = current - current % per_page
    for place, band in all[first..].first_items(per_page) {
      top = place * (band_rows + 1)
      draw_band(edit frame, top, strip, band, focus)
      if focus == :after(0) and first + place == 0 { draw_cursor(edit frame, 0, top) }
    }

    if all.size > per_page {
      page = "page {first / per_page + 1} of {all.size.ceil_div(per_page)}"
      frame.put(frame.columns - page.size, max(frame.rows - 1, band_rows), page, muted)
    }
  })
}

// Draws the whole strip, which scrolls if it doesn't fit. Any text above it scrolls too.
pub fn whole(strip: Strip, verdict: Verdict, above: Str? = none) {
  ui.with_size((columns, _) => {
    // The last column is for the scroll bar.
    all = bands(verdict, max(columns - 1, 0))
    ui.scroll_list("strip", all.size, at => {
      if at == 0 and above is some(text) {
        widgets.headline(text)
        ui.label("")
      }

      ui.canvas(
        height: :fixed(band_rows + 1),
        (edit frame) => draw_band(edit frame, 0, strip, all[at], none),
      )
    })
  })
}

// The columns where a word's first and last sounds begin.
data WordSpan { word: Size, first: Int, last: Int }

fn draw_band(edit frame: Frame, top: Int, strip: Strip, band: [Piece], focus: Focus?) {
  var left = 1, spans = List<WordSpan>()
  for piece in band {
    if piece.tile is some(at) {
      used = strip.tiles[at]
      style = Style { bold: true, reverse: focus == :trying(at) }
      cards.draw(
        edit frame,
        left + (piece.width() - card_columns) / 2,
        top,
        pictures[used.picture],
        used.caption(),
        style,
      )
      if focus == :after(at + 1) { draw_cursor(edit frame, left + piece.width() - 1, top) }
    }

    var column = left + (piece.width() - piece.matches.size * sound_columns + 1) / 2
    for each in piece.matches {
      draw_match(edit frame, column, top, each)
      if each.word is some(word) {
        if spans.last()?.word != word { spans.push(WordSpan { word, first: column, last: column }) }
        spans[spans.size - 1].last = column
      }

      column += sound_columns
    }

    left += piece.width()
  }

  for span in spans {
    draw_word(edit frame, top + word_row, span, strip.message.words[span.word].text)
  }
}

fn draw_cursor(edit frame: Frame, column: Int, top: Int) {
  for row in 0..=art_rows { frame.put(column, top + row, "│", accent) }
}

fn draw_match(edit frame: Frame, column: Int, top: Int, each: Match) {
  (sign, style) = look(each.mark())
  if each.said is some(said) { frame.put(column, top + said_row, said.name, style) }
  frame.put(column, top + mark_row, sign, Style { ..style, bold: false })
  if each.wanted is some(wanted) { frame.put(column, top + wanted_row, wanted.name, style) }
}

fn draw_word(edit frame: Frame, row: Int, span: WordSpan, word: Str) {
  width = span.last - span.first + sound_columns - 1
  frame.put(span.first, row, "─".repeat(width), muted)
  put_centered(edit frame, span.first, row, width, tui.truncate(word, width), Style {})
}

const meter_columns = 20

// The message and the score, side by side.
pub fn heading(strip: Strip, verdict: Verdict) {
  filled = verdict.score * meter_columns / 100
  color: tui.Color = if verdict.is_finished() { :green } else { :yellow }
  meter = [
    Run { text: "█".repeat(filled), style: Style { color } },
    Run { text: "░".repeat(meter_columns - filled), style: muted },
    Run { text: "{verdict.score}%".pad_start(5), style: Style { color, bold: true } },
  ]

  ui.row(height: :fixed(2), gap: 1, () => {
    ui.styled_text(colored_message(strip, verdict), width: :fill)
    ui.styled_text(meter, wraps: false)
  })
}

// Each word has the color of its worst match.
fn colored_message(strip: Strip, verdict: Verdict) -> List<Run> {
  var worst = List.filled(strip.message.words.size, Mark.exact)
  for each in verdict.matches {
    if each.word is some(word) and Int(each.mark()) > Int(worst[word]) { worst[word] = each.mark() }
  }

  var runs = List<Run>()
  for at, word in strip.message.words {
    runs.push(Run { text: "{word.text} ", style: look(worst[at]).1 })
  }

  runs
}

pub fn legend() {
  names: [(Mark, Str)] = [
    (:exact, "exact"),
    (:near_miss, "near miss"),
    (:gap, "gap"),
    (:extra, "extra sound"),
  ]
  runs = names.map(((mark, name)) => Run { text: "{look(mark).0} {name}   ", style: look(mark).1 })
  ui.styled_text(runs, wraps: false)
}
