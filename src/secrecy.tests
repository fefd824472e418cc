// Guards the secret. Two friends are given different messages that have the same pictures and
// blanks, and press the same keys. Their screens have to look alike, but for what each has earned.
import system { FakeDisk }
import extra/tui { Run }
import ./fixtures { stored_words, strip_of }
import ./guess_screen {
  Origin, closeness_shown, frame_with_every_clue, friend_handed_proposal, notice,
}
import ./labels { Label }
import ./message
import ./picture_rows { is_part_of_label }
import ./player { Player, escape, friend_sent, has_row, left, right }
import ./round { Round }
import ./saving { Saving }
import ./strip { Strip }
import ./tile { Tile }

with Fs, Disk, FileInfo, FileControl = FakeDisk.new()

// Puts `mask` wherever the screen has this text.
fn cover(edit rows: List<List<Run>>, text: Str, mask: Str) {
  for edit row in rows {
    for edit run in row { run.text = run.text.replace(text, mask) }
  }
}

// This leaves alone a picture that has the same text in it, as |__A__| has A__.
fn cover_blanks(edit rows: List<List<Run>>, filled: Str, empty: Str) {
  for edit row in rows {
    for edit run in row {
      if run.text.trim() == filled { run.text = run.text.replace(filled, empty) }
    }
  }
}

fn cover_labels(edit rows: List<List<Run>>, given: [Label]) {
  for edit row in rows {
    for edit run in row {
      if is_part_of_label(run, given) { run.text = "#".repeat(run.text.size) }
    }
  }
}

// The choice is two columns wider when no hints are left, which takes from the room before the
// border.
fn cover_no_hints(edit rows: List<List<Run>>) {
  for edit row in rows {
    if not row.any(run => run.text.contains("no hints left")) { continue }
    border = row.find_last_where(run => run.text == "│") else panic("no border")
    row[border - 1].text.add("  ")
  }

  cover(edit rows, "no hints left", "take a hint")
}

// The screen, with its colors, but without what the round has earned: how close each miss was, the
// words that were found, the notice and the hints. Only exactly those are covered, so anything more
// shows.
fn Player.apart_from_earned(edit self) -> List<List<Run>> {
  // A clue that's withheld may differ too, so it's put back for this frame.
  var rows = frame_with_every_clue(edit self).runs()
  round = @round() else return rows
  for miss in round.misses {
    if closeness_shown(miss) is some(shown) { cover(edit rows, shown.pad_end(16), "#".repeat(16)) }
  }

  var filled = List<Text>(), empty = List<Text>()
  for at, count in round.lengths {
    number = if round.labels is none { "" } else { "{at + 1}:" }
    blank = "_".repeat(count)
    empty.push("{number}{blank}")
    filled.push(
      number + match round.fillings[at] {
        :found(text) => text
        :unfound(letters) => letters.join("") + blank[letters.size..]
      }
    )
  }

  cover_blanks(edit rows, filled.join("  "), empty.join("  "))
  if round.labels is some(given) { cover_labels(edit rows, given) }
  if not round.has_hint() { cover_no_hints(edit rows) }
  if round.had_all_words { cover(edit rows, notice, " ".repeat(notice.size)) }
  rows
}

const tried_keys = [
  "\t",
  escape,
  "y",
  "n",
  "a",
  "l",
  " ",
  "\x1b[6~",
  "\x1b[5~",
  "\x1b[A",
  "\x7f",
  "f",
  "s",
  left,
  right,
  "{right}{right}",
]

// This one starts from the builder's screen, and enters no guess, so Enter is only for the
// question.
test "two messages with the same pictures and blanks look alike until the end" (choices: List<u8>) {
  var first = friend_handed_proposal(), second = Player.new()
  other = strip_of("Fill two berry pi", "well ewe bear-b knee")
  second.start_guessing(Round.new(other), :workshop(Saving.new()))
  _ = second.frame()

  for choice in choices.first_items(30) {
    was_chosen = first.chosen()
    presses_enter = not was_chosen.is_empty() and choice >= 192
    keys = if presses_enter { "\r" } else { tried_keys[choice % tried_keys.size] }
    screen = first.press(keys)
    if screen.contains("Here's what it says.") {
      expect keys == "\r" and was_chosen == "[give up]"
      return
    }

    _ = second.press(keys)
    expect first.apart_from_earned() == second.apart_from_earned()
  }
}

// Two messages that have words of the same lengths, and may have nothing else in common.
fn twins(picks: [(u16, u16)]) -> (Text, Text) {
  var first = "", second = "“"
  for (one, other) in picks {
    word = stored_words[one % stored_words.size]
    as_long = stored_words.filter(each => each.size == word.size)
    first.add("{word} ")
    second.add(as_long[other % as_long.size].upper_ascii())
    second.add(if other % 3 == 0 { "[zh oy]-" } else { "’, " })
  }

  (first, second)
}

// A near guess is the first message with a stored word in place of one of its own.
type Move =
  | key(u8)
  | guess(u16)
  | near_guess(u8, u16)
  | type_message
  | erase_all
  | ask
  | answer
  | hint

type Moves = List<Move> where it.size <= 12
type Picks = List<(u16, u16)> where 1 <= it.size <= 4
type Tiles = List<Tile> where it.size <= 8

fn Move.keys(self, secret: Str) -> Text {
  match self {
    :key(choice) => tried_keys[choice % tried_keys.size]
    :guess(word) => "{stored_words[word % stored_words.size]}\r"
    :near_guess(at, word) => {
      var words = secret.words().map(each => "{each}")
      words[at % words.size] = stored_words[word % stored_words.size]
      "{words.join(" ")}\r"
    }
    :type_message => secret
    :erase_all => "\x15"
    :ask => escape
    :answer => "{right}{right}\r"
    :hint => "{left.repeat(3)}{right}\r"
  }
}

test "any two messages with the same blanks look alike, but for what each guess earns" (
  picks: Picks,
  tiles: Tiles,
  moves: Moves,
  origin: Origin,
) {
  set_time_limit(120s)
  (one, other) = twins(picks)
  var players = [one, other].map(text => {
    var player = Player.new()
    secret = message.parse(text)
    player.start_guessing(Round.new(Strip { message: secret, tiles }), origin)
    player
  })

  hints = List.filled(each(0, 1, 4), Move.hint)
  for move in [Move.erase_all, :near_guess(0, 1)] + hints + moves {
    keys = move.keys(one)
    for edit player in players {
      was_chosen = player.chosen()
      if move is :hint and was_chosen.is_empty() { _ = player.press(escape) }
      _ = player.press(keys)
      if player.round()?.stage is some(:solved) { return }
      if player.round()?.stage is some(:surrendered) {
        expect if move is :answer {
          not was_chosen.is_empty()
        } else {
          was_chosen == "[give up]" and keys.ends_with("\r")
        }

        return
      }
    }

    expect players[0].apart_from_earned() == players[1].apart_from_earned()
  }
}

test "two messages' labels are all that differs behind the question" {
  var players = ["Will you marry me?", "Fill two berry pi"].map(
    text => friend_sent(text, "well ewe bear-b knee")
  )
  for edit player in players {
    _ = player.take_hint()
    _ = player.press(escape)
  }

  expect players[0].press("") != players[1].press("")
  expect players[0].apart_from_earned() == players[1].apart_from_earned()
}

test "two messages' clues are all that differs when one is withheld" {
  var players = ["honey", "money"].map(text => friend_sent(text, "hen bee-b"))
  expect players[0].press("\t") != players[1].press("\t")
  expect players[0].apart_from_earned() == players[1].apart_from_earned()
}

test "a picture that looks like a hinted word is compared as it's drawn" {
  var player = friend_sent("Ann", "lock")
  expect has_row(player.take_hint(), "A__")
  expect player.apart_from_earned().any(row => row.any(run => run.text.contains("|__A__|")))
}
