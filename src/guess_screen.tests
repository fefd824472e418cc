// secrecy.tests checks that this screen gives nothing of the message away.
import system { FakeDisk }
import ./gallery { pictures }
import ./picture_rows { labels_shown }
import ./player {
  Player, Typing, Typings, builder_who_saved, down, escape, friend_handed, friend_sent, has_row,
  left, right,
}
import ./samples

with Fs, Disk, FileInfo, FileControl = FakeDisk.new()

pub fn friend_handed_proposal() -> Player {
  friend_handed("Will you marry me?", "well ewe bear-b knee")
}

test "a friend sees the pictures, what's subtracted and blanks, but no names or sounds" {
  var player = friend_handed_proposal()
  screen = player.press("")
  expect screen.contains("[#_#_#_#]")
    and screen.contains("-b")
    and screen.contains("____  ___  _____  __")
  for word in ["Will", "marry", "well", "ewe", "knee", "oo"] { expect not screen.contains(word) }
}

test "Tab shows a clue for each picture" {
  var player = friend_handed_proposal()
  expect player.press("\t").contains("lamb's mother")
  expect not player.press("\t").contains("lamb's mother")
}

test "a wrong guess is told how warm it is, and a right one reveals the line-up" {
  var player = friend_handed_proposal()
  screen = player.press("will you carry me\r")
  expect screen.contains("very warm, 84%  will you carry me") and not screen.contains("marry")

  solved = player.press("will you marry me\r\r")
  expect solved.contains("You got it in 2 guesses!") and solved.contains("“Will you marry me?”")
  expect solved.contains("bear-b")
}

test "a guess with a short vowel in place of a long one is a miss" {
  var player = friend_handed("soul mates", "sea-ee mole-m mow-oh eight ice-ie")
  screen = player.press("soul mats\r")
  expect screen.contains("warm, 75%       soul mats") and not screen.contains("very warm")
  expect player.press("soul mates\r").contains("You got it in 2 guesses!")
}

test "a miss that the game hears as the message says to check its spelling, and has no score" {
  var player = friend_handed("sweet dreams", "sea-ee wheat duck-k ring-ng mow-oh zoo-oo")
  screen = player.press("sweat dreams\r")
  expect screen.contains("check spelling  sweat dreams") and not screen.contains("%")
  expect player.press("sweat dream\r").contains("very warm, 88%  sweat dream\n")
  expect player.press("SWEET-DREAMS!\r").contains("You got it in 3 guesses!")
}

test "maid doesn't solve made, since it isn't stored" {
  var player = friend_handed("you made my day", "ewe mow-oh eight mow-oh eye duck-k weigh-w")
  expect player.press("you maid my day\r").contains("check spelling  you maid my day")
}

pub const notice = "That's all of its words. Now type the whole message."

// Has opened the sample "Where are the car keys?" from the list.
fn friend_at_car_keys() -> Player {
  var player = Player.new()
  _ = player.press("p{down.repeat(6)}\r")
  player
}

test "a miss fills in the words that it finds, but never the last of them" {
  var player = friend_at_car_keys()
  first = player.press("where are my car keys\r")
  expect first.contains("warm, 73%") and has_row(first, "Where  are  ___  car  keys")
  expect not first.contains(notice)

  second = player.press("the\r")
  expect second.contains("cold, 11%") and has_row(second, "Where  are  ___  car  keys")
  expect has_row(second, notice)
  expect player.press("where are the car keys\r").contains("You got it in 3 guesses!")
}

test "a miss finds words by their letters or their sure sounds, whatever its score" {
  (secret, guess, verdict, shown) = each(
    ("I love you", "eye glove ewe", "very warm, 88%", "I  ____  you"),
    ("sweet dreams", "sweat dreams", "check spelling", "_____  dreams"),
    ("see you at noon", "see me at 12", "no", "see  ___  at  ____"),
    ("No, no, you're mine", "NO youre", "cool, 48%", "No  no  you're  ____"),
  )
  var player = friend_sent(secret)
  screen = player.press("{guess}\r")
  expect has_row(screen, "{verdict.pad_end(16)}{guess}") and has_row(screen, shown)
}

test "a word with an ending after its brackets has one run of blanks, and is guessed as one" {
  var player = Player.new()
  expect player.press("nSean[sh aw n]'s car\rshoe-oo yawn-y zoo-oo car ").contains("100%")
  expect has_row(player.press("\rf"), "_____  ___")
  expect has_row(player.press("Sean's cat\r"), "Sean's  ___")

  player = friend_sent("Sean[sh aw n]'s here")
  expect player.press("Sean's hear\r").contains("You got it in 1 guess!")
}

test "a guess's word with an ending after its brackets is found, even in a miss that can't be said" {
  var player = friend_sent("Sean[sh aw n]'s car")
  screen = player.press("Shawn[sh aw n]'s 12\r")
  expect has_row(screen, "{"no".pad_end(16)}Shawn[sh aw n]'s 12") and has_row(screen, "Sean's  ___")
  expect player.press("Shawn[sh aw n]'s car\r").contains("You got it in 2 guesses!")
}

test "a miss with every word finds none, and says so until the next miss" {
  var player = friend_sent("I love you")
  first = player.press("I don't love you\r")
  expect first.contains("warm, 53%") and has_row(first, "_  ____  ___") and has_row(first, notice)
  expect has_row(player.press("love"), notice)

  second = player.press("\r")
  expect has_row(second, "_  love  ___") and not second.contains(notice)

  _ = player.take_hint()
  expect has_row(player.take_hint(), "1:_  2:love  3:y__")
  expect player.press(escape).contains("no hints left")
  expect player.press("\rI love you\r").contains("You got it in 3 guesses, with 2 hints!")
}

test "the first hint numbers the words, and says which of them each picture helps to say" {
  var player = friend_at_car_keys()
  _ = player.press("wh")
  screen = player.take_hint()
  expect has_row(screen, "1:_____  2:___  3:___  4:___  5:____") and has_row(screen, "> wh")
  expect labels_shown(edit player) == "word 1, word 1, word 2, word 3, word 4, word 5, word 5"
  expect not screen.contains("Stuck?")
  expect player.press("ere are the car keys\r").contains("You got it in 1 guess, with 1 hint!")
}

test "labels show with the clues too, and a strip that's handed over again has none" {
  var player = friend_handed("I see you", "ice sea-s ewe bee")
  _ = player.take_hint()
  expect labels_shown(edit player) == "words 1-2, word 2, word 3, no word"
  expect player.press("\t").contains("lamb's mother")
  expect labels_shown(edit player) == "words 1-2, word 2, word 3, no word"
  expect not player.press(escape).contains("later")

  _ = player.press(escape)
  expect player.give_up().contains("Here's what it says.")
  _ = player.press(escape)
  expect has_row(player.press("f"), "_  ___  ___") and labels_shown(edit player) == ""
}

test "later hints spread letters over the words, until half of each is shown" {
  var player = friend_at_car_keys()
  for _ in 0..6 { _ = player.take_hint() }
  expect has_row(player.take_hint(), "1:Wh___  2:a__  3:t__  4:c__  5:k___")

  last = player.take_hint()
  expect has_row(last, "1:Wh___  2:a__  3:t__  4:c__  5:ke__")
  expect player.press(escape).contains("no hints left")
  expect player.press("{right}\r") == last and player.round()?.hints_taken == 8
  expect player.give_up().contains("Here's what it says.")
}

test "a message of one word gets letters at once, with no number or labels" {
  var player = friend_sent("honey")
  screen = player.press("my honey\r")
  expect has_row(screen, "_____") and has_row(screen, notice)
  expect has_row(player.take_hint(), "h____") and labels_shown(edit player) == ""

  second = player.take_hint()
  expect has_row(second, "ho___") and has_row(second, notice)
  expect player.take_hint() == second
  expect player.press("honey\r").contains("You got it in 2 guesses, with 2 hints!")
}

test "with no hint to give, its choice says so, and only closes the question" {
  var player = friend_sent("I")
  before = player.press("")
  expect player.press(escape).contains("[keep guessing] no hints left  give up  leave it for later")
  expect player.press("{right}\r") == before
  expect player.press("I\r").contains("You got it in 1 guess!")
}

// Has opened a saved strip from the list, so the round can be left for later.
fn friend_at_saved_love() -> Player {
  var player = builder_who_saved("I love you", "eye glove-g ewe")
  _ = player.press("mp\r")
  player
}

test "typing at the question does nothing, and Enter goes back to the half-typed guess" {
  var player = friend_at_saved_love()
  before = player.press("I l")
  asked = player.press(escape)
  expect player.press("lovely you") == asked
  expect player.press("\r") == before and before.contains("> I l\n")
  expect player.round()?.misses == []

  expect player.give_up().contains("Here's what it says.")
}

test "the question shows its choices and keys, and the arrows choose without wrapping" {
  var player = friend_at_saved_love()
  expect player.press("").contains("Esc hint or give up")
  screen = player.press(escape)
  expect screen.contains("╭ Stuck? ─")
  expect screen.contains("[keep guessing] take a hint  give up  leave it for later")
  expect screen.contains("←→ choose  Enter confirm  Esc close")
  for (key, chosen) in [
    (left, "keep guessing"),
    (right, "take a hint"),
    (right, "give up"),
    (right, "leave it for later"),
    (right, "leave it for later"),
    (left, "give up"),
  ] {
    _ = player.press(key)
    expect player.chosen() == "[{chosen}]"
  }
}

test "Esc closes the question, which opens on keep guessing every time" {
  var player = friend_at_saved_love()
  before = player.press("I l")
  _ = player.press(escape)
  _ = player.press(right.repeat(each(1, 2, 3)))
  expect player.press(escape) == before
  _ = player.press(escape)
  expect player.chosen() == "[keep guessing]"
  expect player.press("\rove you\r").contains("You got it in 1 guess!")
}

test "a friend who overlooks the question and types a guess isn't shown the message" {
  var player = friend_handed_proposal()
  _ = player.press(escape)
  expect not player.press("is it you").contains("marry")
}

test "no text that's typed or pasted takes a hint, gives up or leaves" (
  typings: Typings,
  origin: Origin,
) {
  var player = Player.new()
  player.start_guessing(Round.new(samples.strips[0]), origin)
  for typing in [Typing.ask] + typings {
    player.send(typing)
    expect player.round()?.stage == :guessing and player.round()?.hints_taken == 0
  }
}

test "no character answers the question, or changes the guess behind it" {
  var player = friend_handed_proposal()
  _ = player.press("wi")
  _ = player.press(escape)
  _ = player.press(right.repeat(each(0..4)))
  asked = player.frame().runs()
  for code in 0x20..0x7f {
    char = Char(u8(code))
    player.send(:typed("{char}\t"))
    player.send(:pasted("{char}"))
    expect player.frame().runs() == asked
  }
}

test "the pictures' names aren't shown, even with clues, when they spell the message" {
  var player = friend_handed("sun rose", "sun rose")
  screen = player.press("\t")
  expect screen.contains("it rises at")
    and not screen.contains("sun")
    and not screen.contains("rose")
}

test "a clue that has the whole message isn't shown" {
  var player = friend_handed("Honey!", "hen bee-b")
  screen = player.press("\t")
  expect has_row(screen, "it clucks") and not screen.lower_ascii().contains("honey")
}

test "a clue is shown if it has only part of the message, or has it inside a word" {
  var player = friend_handed("honey bee", "hen bee-b bee")
  expect player.press("\t").count("makes honey") == 2

  player = friend_handed("I", "eye")
  expect player.press("\t").contains("it blinks")
}

// The screen with its clues showing, for a message of one word with these letters.
fn with_clues(letters: Str, names: Str) -> Text {
  var player = friend_sent("{letters}[zh oy]", names)
  player.press("\t")
}

const non_letters = ascii_set_where(byte => not byte.is_letter())

fn only_letters(text: Str) -> Text { text.split_in(non_letters).join("") }

test "any picture loses its clue if some of its words in a row are the message" {
  set_time_limit(120s)
  for picture in pictures {
    words = picture.clue.split_in(non_letters)
    for end in 1..=words.size {
      for start in 0..end {
        run = words[start..end].join("")
        other = only_letters(with_clues("q".repeat(run.size), picture.name))
        expect other.count(only_letters(picture.clue)) == 1
        expect only_letters(with_clues(run, picture.name))
          == other.replace(only_letters(picture.clue), "")
      }
    }
  }
}

test "a clue and the message are compared as a guess is, and by whole words" {
  (text, is_shown) = each(
    ("“MÓTHER!”", false),
    ("moth, er", false),
    ("Lamb’s mother", false),
    ("lamb", false),
    ("smother", false),
    ("other", true),
    ("moth", true),
    ("mothers", true),
    ("lamb mother", true),
    ("mother lamb", true),
    ("mother 2[t oo]", true),
    ("lam", true),
  )
  var player = friend_sent(text, "ewe")
  expect player.press("\t").contains("lamb's mother") == is_shown
}

test "the place of a clue that isn't shown is left empty, and nothing else moves" {
  names = "hen swan-s hen hen hen hen"
  hidden = with_clues("duckling", names).lines().map(row => "{row.trim_end()}")
  var other = with_clues("dumpling", names)
  for line in ["grown-up ugly", "duckling"] {
    expect other.count(line) == 1
    other = other.replace(line, " ".repeat(line.size))
  }

  expect hidden == other.lines().map(row => "{row.trim_end()}")
}

test "the screen's own wording stays, even if it has the message" {
  expect with_clues("guess", "hen") == with_clues("chess", "hen")
}

test "the arrows scroll to pictures that don't fit" {
  var player = friend_handed("{"I ".repeat(20)}see", "{"eye ".repeat(20)}sea")
  expect not player.press("").contains("><>")
  expect player.press(down.repeat(5)).contains("><>")
}

test "no editing key brings back what the builder typed, or an earlier friend" {
  // Ctrl-U cuts a line, Ctrl-Y pastes it back, and Ctrl-_ undoes.
  var player = Player.new()
  _ = player.press("nwill you marry me\x15\x19\rwell ewe mare knee \rf")
  recall = each("\x19", "\x1f", "\x1b[A", "\x10")
  expect not player.press(recall).contains("marry")
  expect player.press("will you marry me\x15\x19\r").contains("You got it")
  _ = player.press(escape)
  screen = player.press("f{recall}")
  expect screen.contains("What does this say?") and not screen.contains("marry")
}

test "a friend can't leave for the builder's screen without giving up" {
  var player = friend_handed_proposal()
  _ = player.press(escape)
  screen = player.press("l{right}{right}{right}")
  expect screen.contains("keep guessing  take a hint [give up]") and not screen.contains("later")
  expect not screen.contains("marry")
  expect player.press("\r").contains("“Will you marry me?”")
  expect player.press(escape).contains("let a friend guess")
}

test "a message of 400 words leaves room for its pictures, before the round is over and after" {
  var player = friend_sent(
    "{"will you marry me ".repeat(99)}will you marry Kate",
    "well ewe mare knee ".repeat(100),
  )

  expect player.press("").contains("[#_#_#_#]")
  _ = player.give_up()
  screen = player.press(down.repeat(15))
  expect screen.contains("marry Kate”") and screen.contains("[#_#_#_#]")
}

// The rest is for secrecy.tests, which can't reach this screen's private parts.

// The screen as it would be if no clue were withheld.
pub fn frame_with_every_clue(edit player: Player) -> tui.Frame {
  as_played = copy player.app
  if edit player.app.screen is :guessing(state) and state.clues is some(given) {
    expect given == state.attempt.round.clues()
    state.clues = List.filled(given.size, Clue.shown)
  }

  frame = player.frame()
  player.app = as_played
  frame
}

// What's shown of how close a miss was, unless it couldn't be said.
pub fn closeness_shown(miss: Miss) -> Text? {
  match miss.closeness {
    :cant_say => none
    :score(percent) => "{warmth(percent)}, {percent}%"
    :same_sounds => "check spelling"
  }
}
