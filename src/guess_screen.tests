import ./message
import ./player { Player, down, escape }

fn guessing(text: Str, names: Str) -> Player {
  var player = Player.new()
  _ = player.press("n{text}\r{names} \rf")
  player
}

fn proposal() -> Player { guessing("Will you marry me?", "well ewe bear-b knee") }

test "a friend sees the pictures, what's subtracted and blanks, but no names or sounds" {
  var player = proposal()
  screen = player.press("")
  expect screen.contains("[#_#_#_#]")
    and screen.contains("-b")
    and screen.contains("____  ___  _____  __")
  for word in ["Will", "marry", "well", "ewe", "knee", "oo"] { expect not screen.contains(word) }
}

test "Tab shows a clue for each picture" {
  var player = proposal()
  expect player.press("\t").contains("lamb's mother")
  expect not player.press("\t").contains("lamb's mother")
}

test "a wrong guess is told how warm it is, and a right one reveals the line-up" {
  var player = proposal()
  screen = player.press("will you carry me\r")
  expect screen.contains("very warm, 84%  will you carry me") and not screen.contains("marry")

  solved = player.press("will you marry me\r\r")
  expect solved.contains("You got it in 2 guesses!") and solved.contains("“Will you marry me?”")
  expect solved.contains("bear-b")
}

test "a guess with a short vowel in place of a long one is a miss" {
  var player = guessing("soul mates", "sea-ee mole-m mow-oh eight ice-ie")
  screen = player.press("soul mats\r")
  expect screen.contains("warm, 75%       soul mats") and not screen.contains("very warm")
  expect player.press("soul mates\r").contains("You got it in 2 guesses!")
}

test "giving up takes a y" {
  var player = proposal()
  expect not player.press(escape).contains("marry")
  expect not player.press("\r\tn").contains("marry")
  _ = player.press(escape)
  expect player.press("y").contains("“Will you marry me?”")
  expect player.press(escape).contains("let a friend guess")
}

test "the pictures' names aren't shown, even with clues, when they spell the message" {
  var player = guessing("sun rose", "sun rose")
  screen = player.press("\t")
  expect screen.contains("it rises at")
    and not screen.contains("sun")
    and not screen.contains("rose")
}

test "the arrows scroll to pictures that don't fit" {
  var player = guessing("{"I ".repeat(20)}see", "{"eye ".repeat(20)}sea")
  expect not player.press("").contains("><>")
  expect player.press(down.repeat(5)).contains("><>")
}

const tried_keys = [
  "\t",
  escape,
  "y",
  "n",
  "a",
  "l",
  " ",
  "\x1b[6~",
  "\x1b[5~",
  "\x1b[A",
  "\x7f",
  "f",
  "s",
]

// Only the warmth of a wrong guess may depend on the message, so no guess is entered here.
test "two messages with the same pictures and blanks look alike until the end" (choices: List<u8>) {
  var first = proposal(), second = Player.new()
  tiles = tile.parse_all("well ewe bear-b knee") else panic("no such picture")
  other = Strip { message: message.parse("Fill two berry pi"), tiles }
  second.app.screen = :guessing(Guessing.new(Round.new(other), :workshop(:unsaved)))
  _ = second.frame()

  for choice in choices.first_items(30) {
    keys = tried_keys[choice % tried_keys.size]
    screen = first.press(keys)
    if screen.contains("Here's what it says.") {
      expect keys == "y"
      return
    }

    _ = second.press(keys)
    expect first.frame().runs() == second.frame().runs()
  }
}
