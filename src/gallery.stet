// The built-in pictures. Each is written in a file in gallery/, as a heading and then its drawing:
//
//     == name | sounds | ink | clue
import ./sounds { Sound, Sounds }

pub const art_columns = 11
pub const art_rows = 4

pub type Ink = plain | gray | brown | red | orange | yellow | green | blue | purple | pink

// The clue helps someone who's guessing, and so leaves out the name.
pub data Picture { name: Text, sounds: Sounds, ink: Ink, clue: Text, art: List<Text> }

const files = embed "gallery/"

// In order of name.
pub const pictures: List<Picture> = read_all()

pub type PictureId = Size where it < pictures.size

pub fn find(name: Str) -> PictureId? { try pictures.find_where(picture => picture.name == name) }

// These run when the program is built, so a mistake in a file stops the build.
fn read_all() -> List<Picture> {
  var found = List<Picture>()
  for (_, contents) in files {
    text = contents.utf8() else panic("a gallery file isn't UTF-8")
    for line in text.lines() {
      if line.strip_prefix("== ") is some(heading) {
        found.push(read_heading(heading))
      } else {
        found[found.size - 1].art.push(line)
      }
    }
  }

  for edit picture in found { picture.art = framed(picture.art) }
  found.sorted_by(picture => picture.name[..])
}

fn read_heading(heading: Str) -> Picture {
  [name, spoken, ink, clue] = heading.split_text(" | ").list() else panic("bad heading: {heading}")
  Picture {
    name,
    sounds: sounds.parse(spoken) catch _ { panic("bad sounds: {heading}") },
    ink: Ink.from_name(ink) else panic("bad ink: {heading}"),
    clue,
    art: [],
  }
}

// Centers a drawing, and stands it on the bottom of its frame.
fn framed(drawing: [Text]) -> List<Text> {
  indent = drawing.map(line => line.size - line.trim_start().size).min() else panic("no drawing")
  width = drawing.map(line => line.size - indent).max() else panic("no drawing")
  if width > art_columns or drawing.size > art_rows { panic("too large: {drawing}") }

  margin = " ".repeat((art_columns - width) / 2)
  lines =
    List.filled(art_rows - drawing.size, Text()) + drawing.map(line => "{margin}{line[indent..]}")
  lines.map(line => line.pad_end(art_columns))
}
