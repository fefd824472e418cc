import ./fixtures { strip_of }

fn drawn(text: Str, names: Str, focus: Focus, size: (Int, Int) = (80, 10)) -> Frame {
  made = strip_of(text, names)
  var session = ui.Session.new(size)
  session.render((edit provider) => with ui.View = edit provider {
    around(made, made.judge(), focus)
  })
}

fn text_in(frame: Frame, row: Size, color: tui.Color) -> Text {
  runs = frame.runs()[row].filter(run => run.style.color == color)
  runs.map(run => run.text.trim()).join(" ")
}

test "each picture stands over its sounds, and those over the message's" {
  frame = drawn("will you marry me", "well ewe mare knee", :after(4))
  expect frame.text().lines()[art_rows - 1..band_rows] == [
    "  [#_#_#_#]     || ||        ||-||        (___>    │",
    "    well         ewe        mare           knee    │",
    "   w  e  l      y  oo      m  e  r         n  ee",
    "   =  ~  =      =  =       =  =  =   x     ~  =",
    "   w  i  l      y  oo      m  e  r   ee    m  ee",
    "   ──will──     ─you─      ───marry────    ─me──",
  ]
}

test "exact matches are green, near misses yellow, gaps red and extras magenta" {
  frame = drawn("will you marry me", "swan-n ewe mare", :after(3))
  expect text_in(frame, wanted_row, :green) == "w y oo m e r"
  expect text_in(frame, wanted_row, :red) == "i l ee m ee"
  expect text_in(frame, said_row, :magenta) == "s"
  expect text_in(drawn("me", "knee", :after(1)), said_row, :yellow) == "n"
}

test "a gap inside a picture stays below that picture" {
  frame = drawn("store", "sea-ee oar", :after(0))
  expect frame.text().lines()[wanted_row].words().list() == ["s", "t", "aw", "r"]
  expect drawn("black", "bat", :after(0)).text().lines()[mark_row].trim() == "=  x  =  ~"
}

test "a long strip shows the page that has the focus" {
  names = "one two four eight ten eye sea ewe"
  text = "one two four eight ten I see you"
  first = drawn(text, names, :after(0)).text()
  expect first.contains("four") and not first.contains("ewe") and first.contains("page 1 of 2")
  expect drawn(text, names, :trying(7)).text().contains("ewe")

  tall = drawn(text, names, :after(8), (80, 20)).text()
  expect tall.contains("four") and tall.contains("ewe") and not tall.contains("page")
}
