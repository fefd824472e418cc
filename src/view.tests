import system { FakeDisk }
import ./compose_screen { Compose }
import ./fixtures { stored_words, strip_of }
import ./gallery
import ./player { Player, down, escape, left, page_down, right, up }
import ./round { Round }
import ./sounds
import ./strip { Strip }
import ./tile { Tile }

with Fs, Disk, FileInfo, FileControl = FakeDisk.new()

test "the gallery opens from the first screen, and Esc goes back" {
  var player = Player.new()
  expect player.press("g").contains("Gallery")
  expect player.press(escape).contains("Make a new strip")
}

type Step = key(u8) | text(Text) | resize(u8, u8)

const phrases = [
  "n",
  "p",
  "g",
  "f",
  "s",
  "m",
  "y",
  "l",
  "?",
  "? ",
  "-",
  "\t",
  "\r",
  "\x7f",
  escape,
  left,
  right,
  down,
  "eye ",
  "b",
  "love\r",
  "{right}\r",
  "e",
]

test "no keys and no size of screen make the game panic" (steps: List<Step>) {
  set_time_limit(120s)
  var player = Player.new()
  _ = player.press(
    each(
      "",
      "n\t\rwell ewe ",
      "nI\reye \r",
      "p\r",
      "p\rI love you too\r",
      "p\rI love you too\r{escape}",
    )
  )
  for step in steps.first_items(30) {
    match step {
      :key(choice) => player.session.send_keys(phrases[choice % phrases.size])
      :text(text) => player.session.send_keys(text)
      :resize(columns, rows) => player.session.resize((columns % 100, rows % 40))
    }

    expect player.frame() succeeds
  }
}

// The rows of the screen, as a key is pressed until it changes nothing.
fn Player.scroll(edit self, key: Str) -> List<List<Text>> {
  var screens = [@press("")].map(each => copy each)
  loop {
    next = @press(key)
    if next == screens[screens.size - 1] { break }
    screens.push(next)
  }

  screens.map(screen => screen.replace("┃", "").lines().map(line => "{line.trim()}"))
}

// The words of the rows that are wanted, with each row counted where it's first seen.
fn words_seen(screens: [List<Text>], is_wanted: fn(Str) -> Bool) -> List<Text> {
  rows = Set.of(screens.flat_map(rows => rows.filter(row => is_wanted(row)))).keys()
  rows.flat_map(row => row.words().map(word => "{word}"))
}

fn shows_whole(screens: [List<Text>], shown: Tile) -> Bool {
  art = gallery.pictures[shown.picture].art
  screens.any(rows => art.all(line => rows.any(row => row.contains(line.trim()))))
}

const blank_letters = ascii_set("_ ")

fn is_blanks(row: Str) -> Bool { row.trim_chars(blank_letters).is_empty() }

fn is_message(row: Str) -> Bool {
  row.trim_prefix("“").trim_suffix("”").bytes.all(letter => letter is 'A'..='Z' | ' ')
}

type Extra = u8 where it <= 40
type Sizes { seed: u16, extra_words: Extra, extra_columns: Extra, extra_rows: Extra }

fn Sizes.player(self) -> Player { Player.new((80 + @extra_columns, 24 + @extra_rows)) }

// No word comes twice, and they're in capitals, as nothing else on a screen is.
fn Sizes.strip(self, least_words: Size) -> Strip {
  count = least_words + @extra_words
  words =
    List.filled_by(count, at => stored_words[(@seed + at * 3) % stored_words.size].upper_ascii())
  strip_of("{words.join(" ")} KATE", "well {"eye ".repeat(count / 10)}sea")
}

test "however long a message is, its builder can see every word's sounds and mark" (sizes: Sizes) {
  set_time_limit(120s)
  secret = sizes.strip(each(1, 50, 150, 400)).message
  var player = sizes.player()
  player.app.screen = :compose(Compose { written: secret.written })
  _ = player.scroll(up)
  said = words_seen(player.scroll(down), row => row.contains("\u{a0}"))
  expected = secret.words.map(word => "{word.text} {sounds.spell(word.sounds)}")
  expect said.join(" ").replace("\u{a0}", " ") == "{expected.join(" ")} ?"
}

test "however long a message is, a guesser can see every picture and blank" (sizes: Sizes) {
  set_time_limit(120s)
  made = sizes.strip(each(1, 50, 150, 400))
  var player = sizes.player()
  player.start_guessing(Round.new(made))
  screens = player.scroll(down)
  expect made.tiles.all(each => shows_whole(screens, each))
  expect words_seen(screens, is_blanks)
    == made.message.words.map(word => "_".repeat(word.text.size))
}

test "however long a message is, a guesser can see its hints and found words" (sizes: Sizes) {
  set_time_limit(120s)
  (least_words, clues_key) = each((1, ""), (1, "\t"), (50, "\t"), (400, ""))
  made = sizes.strip(least_words)
  var player = sizes.player(), round = Round.new(made)
  round.guess("Kate")
  round.take_hint()
  player.start_guessing(round)
  _ = player.press(clues_key)
  screens = player.scroll(down)
  for label in round.labels else panic("no labels") {
    expect screens.any(rows => rows.any(row => row.contains(label.caption())))
  }

  words = made.message.words
  blanks = List.filled_by(words.size - 1, at => "{at + 1}:{"_".repeat(words[at].text.size)}")
  expect words_seen(screens, row => row.contains(":_") or row.contains(":KATE"))
    == blanks + ["{words.size}:KATE"]
}

test "however long a message is, its solution has all of it, and every picture" (sizes: Sizes) {
  set_time_limit(120s)
  made = sizes.strip(each(1, 50, 150, 400))
  var player = sizes.player(), round = Round.new(made)
  round.guess(made.message.text)
  player.start_guessing(round)

  // This goes a page at a time, so a picture may be split between two.
  rows = player.scroll(page_down).flat_map(screen => screen)
  expect words_seen([rows], is_message).join(" ") == "“{made.message.text}”"
  expect made.tiles.all(each => shows_whole([rows], each))
}
