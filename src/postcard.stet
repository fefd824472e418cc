// A strip as a text file that can be sent to a friend. It shows the pictures, and ends with the
// strip in base64, so the message isn't seen by accident. That's an envelope, and not a lock.
import codec
import crc
import json { Json }
import unicode
import ./gallery { art_columns, art_rows, pictures }
import ./message
import ./strip { Strip }
import ./tile { Tile }

const heading = "Say It in Pictures. What does this say?"
const seal = "-- sealed --"
const pictures_per_row = 6
const checksum_size = 4

// Pictures are saved by name, so that the gallery can grow.
data Saved { message: Text, tiles: List<SavedTile> }
data SavedTile { name: Text, without: Size? = none }
Saved is Json { is_saved = true }

pub table Unreadable | reason: Str {
  not_a_strip        | "it isn't a strip"
  damaged            | "it's damaged"
  too_new            | "it needs another version of the game"
}

pub fn write(made: Strip) -> Text {
  var text = "{heading}\n\n"
  for row in made.tiles.chunks(pictures_per_row) {
    for line in 0..art_rows {
      add_line(edit text, row.map(each => pictures[each.picture].art[line]))
    }

    add_line(edit text, row.map(each => unicode.center(each.subtraction(), art_columns)))
    text.add("\n")
  }

  tiles = made.tiles.map(each => SavedTile { name: each.name(), without: each.without })
  "{text}{sealed(json.encode(Saved { message: made.message.written, tiles }))}"
}

fn add_line(edit text: Text, cells: [Text]) { text.add("{cells.join("  ").trim_end()}\n") }

// Without the checksum, one wrong letter could make a different message that nobody can guess.
fn sealed(contents: [u8]) -> Text {
  checked = concat([crc.crc32(0, contents).be_bytes(), contents])
  "{seal}\n{codec.base64_wrapped(checked, line_ending: "\n").trim_end()}\n"
}

// The contents of the first sealed part that's whole.
fn first_unsealed(file: [u8]) -> List<u8> {
  start = file.find_bytes(seal) else fail Unreadable.not_a_strip
  var line_start = start
  for line in file[start..].split('\n') {
    if line.find_last_bytes(seal) is some(at)
        and unsealed(file[line_start + at + seal.size..]) is some(contents) {
      return contents
    }

    line_start += line.size + 1
  }

  fail Unreadable.damaged
}

// Nothing marks the end of the sealed part, and a signature such as Ann could be more base64. So it
// ends with the first line at which the checksum is right.
fn unsealed(encoded: [u8]) -> List<u8>? {
  var checked = List<u8>(), sum: u32 = 0, summed = checksum_size, left_over = List<u8>()
  for line in encoded.split('\n') {
    // A seal could be base64 too. Stopping at the next one means that no line is decoded twice.
    if line.contains(seal) { break }

    // Mail may have wrapped a line inside one of base64's groups of four.
    letters = left_over + line.filter(letter => not letter.is_space())
    in_groups = letters.size - letters.size % 4
    checked.append(codec.from_base64(letters[..in_groups]) else break)
    left_over = letters[in_groups..]

    checksum = checked.be32(0) else continue
    sum = crc.crc32(sum, checked[summed..])
    summed = checked.size
    if codec.from_base64(left_over) is some(unpadded) and crc.crc32(sum, unpadded) == checksum {
      return checked[checksum_size..] + unpadded
    }
  }

  none
}

// A failure never quotes the file, since that could give the message away.
pub fn read(file: [u8]) -> Strip {
  contents = first_unsealed(file)
  saved = json.decode<Saved>(contents) catch _ { fail Unreadable.too_new }
  secret = message.parse(saved.message) catch _ { fail Unreadable.too_new }
  var tiles = List<Tile>()
  for each in saved.tiles {
    picture = gallery.find(each.name) else fail Unreadable.too_new
    if not tile.can_be_without(picture, each.without) { fail Unreadable.too_new }
    tiles.push(Tile { picture, without: each.without })
  }

  Strip { message: secret, tiles }
}
