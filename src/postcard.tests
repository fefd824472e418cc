import ./fixtures { love_strip, strip_of, ten_strip }
import ./round { Round }

fn proposal_strip() -> Strip { strip_of("Will you marry me?", "well ewe bear-b knee") }

test "a postcard shows the pictures, but not their names or the message" {
  text = write(proposal_strip())
  expect text.contains("[#_#_#_#]") and text.contains(" -b\n")
  for word in ["Will", "marry", "well", "ewe"] { expect not text.contains(word) }
}

test "a strip reads back as it was made" (tiles: List<Tile>, ending: Text) {
  secret = message.parse("Sean[sh aw n] {ending}") catch _ { message.parse("Où[oo] \"es\" tu") }
  made = Strip { message: secret, tiles }
  expect read(write(made)) == made
}

test "a postcard survives being mailed" {
  mailed = "Look at this!\r\n{write(proposal_strip()).replace("\n", "\r\n")}\r\n\r\n"
  expect read(mailed) == proposal_strip()
}

fn seeing_strip() -> Strip { strip_of("I see you", "eye sea ewe") }

test "a postcard opens with a signature below it" {
  signature = each("\nLove, Ann\n", "Ann\n", "-- \nAnn\n")
  expect read("Hi!\n{write(seeing_strip())}{signature}") == seeing_strip()
}

test "a signature doesn't make up for a missing line" {
  lines = write(seeing_strip()).trim_end().lines()
  expect read("{lines[..lines.size - 1].join("\n")}\nAnn\n") fails :damaged
}

// Over 57 lengths of message, the last sealed line has every length and every kind of padding.
fn lengthened(extra: Size) -> Strip { strip_of("I see you{"!".repeat(extra)}", "eye sea ewe") }

// Most of these could be more base64.
const signatures: List<Text> = [
  "",
  "Ann",
  "Anne\nAnne",
  "\nLove, Ann",
  "==",
  "-".repeat(76),
  write(proposal_strip()),
]

test "whatever follows a postcard is skipped, wherever its last line ends" (after: List<u8>) {
  for extra in 0..57 {
    made = lengthened(extra)
    expect read(concat([write(made), after])) == made
  }
}

test "a postcard with a signature opens however its lines were wrapped, padded or ended" {
  made = lengthened(each(0..57))
  (above, some(encoded)) = write(made).cut_text(seal) else panic("no seal")
  letters = encoded.replace("\n", "")
  for kept in [letters, letters.replace("=", "")] {
    for (width, ending) in [(76, "\n"), (76, "\r\n"), (70, " \n\n\t"), (1, "\n"), (999, "\n")] {
      lines = kept.bytes.chunks(width).map(line => concat([line, ending])).flat_map(line => line)
      for signature in signatures {
        expect read(concat([above, seal, ending, lines, signature])) == made
      }
    }
  }
}

test "a sealed line that's lost, cut or changed is refused, whatever follows" {
  (above, some(encoded)) = write(lengthened(each(0..57))).cut_text("{seal}\n") else panic("no seal")
  lines = encoded.trim_end().lines().map(line => "{line}")
  for at, line in lines {
    for damaged in ["", "{line[1..]}", "_{line[1..]}", "{line}Ann", "{line} Love, Ann"] {
      var changed = copy lines
      changed[at] = damaged
      for signature in signatures {
        file = "{above}{seal}\n{changed.join("\n")}\n{signature}"
        if signature == write(proposal_strip()) {
          expect read(file) == proposal_strip()
        } else {
          expect read(file) fails :damaged
        }
      }
    }
  }
}

fn quoted(text: Str) -> Text { text.lines().map(line => "> {line}\n").join("") }
fn without_last_line(text: Str) -> Text { "{text.trim_end().cut_last('\n').0}\n" }

test "a postcard opens below a mention of its seal, or one that's quoted or cut" {
  expect read("Don't peek below the -- sealed -- line!\n{write(love_strip())}") == love_strip()
  expect read(quoted(write(love_strip())) + write(ten_strip())) == ten_strip()
  expect read(without_last_line(write(love_strip())) + write(ten_strip())) == ten_strip()
}

test "of two whole postcards the first opens, and one that's quoted isn't whole" {
  expect read(write(love_strip()) + write(ten_strip())) == love_strip()
  expect read(quoted(write(love_strip()))) fails :damaged
}

// Things that a mail may have, none of which is a whole postcard.
type Clutter = bytes(List<u8>) | line_end | seal | half_seal | quotation | cut(u16) | changed(u8)
type Clutters = List<Clutter> where it.size <= 8

fn Clutter.contents(self) -> List<u8> {
  whole = write(proposal_strip())

  // A cut or a change comes before the last group of four, whose padding isn't needed.
  end = whole.size - 5
  text: Text = match self {
    :bytes(any_bytes) => return any_bytes
    :line_end => "\n"
    :seal => seal
    :half_seal => "-- sealed "
    :quotation => quoted(whole)
    :cut(less) => "{whole[..end - less % end]}\n"
    :changed(back) => "{whole[..end - back % 64]}Anne{whole[end - back % 64..]}"
  }

  text.into_bytes()
}

test "the first whole postcard opens, whatever comes before it" (clutter: Clutters, extra: u8) {
  before = clutter.flat_map(each => each.contents())
  made = lengthened(extra % 57)
  whole = write(made)
  for kept in [whole[..], whole[whole.cut_text(seal).0.size..]] {
    expect read(concat([before, kept])) == made
    expect read(concat([before, kept, before, write(ten_strip())])) == made
  }

  if before.contains(seal) {
    expect read(before) fails :damaged
  } else {
    expect read(before) fails :not_a_strip
  }
}

test "a whole postcard that needs another version isn't passed over" {
  newer = sealed(`{"message":"hi","tiles":[{"name":"unicorn"}]}`)
  expect read("{seal}\n{newer}{write(ten_strip())}") fails :too_new
}

test "a changed or missing byte never gives a different strip" {
  text = write(proposal_strip()).into_bytes()
  for at in 0..text.size {
    var changed = text
    changed[at] = if changed[at] == 'A' { 'B' } else { 'A' }
    for damaged in [changed, text[..at] + text[at + 1..], copy text[..at]] {
      made = read(damaged) catch _ { continue }
      expect made == proposal_strip()
    }
  }
}

test "what isn't a strip of this gallery is refused" {
  expect read("shopping list") fails :not_a_strip
  expect read("{seal}\n") fails :damaged
  contents = each(
    `[]`,
    `{"message":"","tiles":[]}`,
    `{"message":"hi","tiles":[{"name":"unicorn"}]}`,
    `{"message":"hi","tiles":[{"name":"eye","without":0}]}`,
    `{"message":"hi","tiles":[{"name":"bee","without":2}]}`,
    `{"message":"hi","tiles":[{"name":"bee","without":-1}]}`,
  )
  expect read(sealed(contents)) fails :too_new
}

test "a postcard from the first release still opens" {
  sent = read("""
    -- sealed --
    vUnqU3sibWVzc2FnZSI6IldoZXJlIGFyZSB0aGUgY2FyIGtleXMsIEthdGU/IiwidGlsZXMiOlt7
    Im5hbWUiOiJ3ZWIiLCJ3aXRob3V0IjoyfSx7Im5hbWUiOiJlYXIiLCJ3aXRob3V0IjowfSx7Im5h
    bWUiOiJhcm0iLCJ3aXRob3V0IjoyfSx7Im5hbWUiOiJkdWNrIn0seyJuYW1lIjoiYXJtIiwid2l0
    aG91dCI6Mn0seyJuYW1lIjoia2V5In0seyJuYW1lIjoic29jayIsIndpdGhvdXQiOjF9LHsibmFt
    ZSI6ImVpZ2h0In1dfQ==
    """)
  expect sent.message.text == "Where are the car keys, Kate?"
  expect sent.tiles == tile.parse_all("web-b ear-ee arm-m duck arm-m key sock-ah eight")
}

test "an older postcard is judged by how its message is said today" {
  // This scored 100% when it was saved.
  sent = read("""
    -- sealed --
    c/9M1XsibWVzc2FnZSI6InNvdWwgbWF0ZXMiLCJ0aWxlcyI6W3sibmFtZSI6InNlYSIsIndpdGhv
    dXQiOjF9LHsibmFtZSI6Im1vbGUiLCJ3aXRob3V0IjowfSx7Im5hbWUiOiJtYXQifSx7Im5hbWUi
    OiJpY2UiLCJ3aXRob3V0IjowfV19
    """)
  expect sent.message.text == "soul mates"
  expect sent.tiles == tile.parse_all("sea-ee mole-m mat ice-ie")
  expect sent.judge().score == 75

  var round = Round.new(sent)
  round.guess("soul mats")
  expect round.stage is :guessing
  round.guess("soul mates")
  expect round.stage is :solved
}

test "a postcard that was saved when an ending after brackets was a word still opens" {
  sent = read("""
    -- sealed --
    m1O2tHsibWVzc2FnZSI6IlNlYW5bc2ggYXcgbl0ncyBjYXIiLCJ0aWxlcyI6W3sibmFtZSI6InNo
    b2UiLCJ3aXRob3V0IjoxfSx7Im5hbWUiOiJ5YXduIiwid2l0aG91dCI6MH0seyJuYW1lIjoiem9v
    Iiwid2l0aG91dCI6MX0seyJuYW1lIjoiY2FyIn1dfQ==
    """)
  expect sent.message.written == "Sean[sh aw n]'s car" and sent.judge().score == 100
}

test "above its seal, a postcard is the same for any message" (tiles: List<Tile>, ending: Text) {
  secret = message.parse("Sean[sh aw n] {ending}") catch _ { message.parse("no") }
  open_parts = [secret, proposal_strip().message].map(
    each => "{write(Strip { message: each, tiles }).cut_text(seal).0}"
  )
  expect open_parts[0] == open_parts[1]
}

test "every picture reads back, whole or with any sound taken away" {
  for picture in 0..pictures.size {
    made = Strip { ..proposal_strip(), tiles: [Tile { picture }] + tile.subtractions(picture) }
    expect read(write(made)) == made
  }
}
