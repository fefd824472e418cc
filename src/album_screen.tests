import system { FakeDisk }
import ./album
import ./fixtures { love_strip, strip_of }
import ./message
import ./player { Player, backspace, builder_who_saved, down, escape, has_row, left, right, up }
import ./postcard
import ./strip { Strip }
import ./tile { Tile }

with Fs, Disk, FileInfo, FileControl = FakeDisk.new()

test "a saved strip is listed by its pictures alone, and can be guessed" {
  var player = Player.new()
  screen = player.press("nwill you marry me\rwell ewe mare knee \rsmp")
  expect screen.contains("strip-1.txt") and screen.contains("[#_#_#_#]")
  expect not screen.contains("marry") and not screen.contains("well")
  expect player.press("\rwill you marry me\r").contains("You got it in 1 guess!")
}

test "a round can be left for later, with its message unseen and its place in the list kept" {
  var player = Player.new()
  _ = player.press("p{down}\r")
  screen = player.leave()
  expect screen.contains("Choose a strip") and not screen.contains("Before")
  expect player.chosen() == "Sample 2"
}

test "a damaged file is explained, and doesn't hide the others" {
  Fs.files["strips/strip-1.txt"] = copy "-- sealed --\nAAAAAAA=".bytes
  var player = Player.new()
  expect player.press("p\r").contains("Can't open this one: it's damaged")
  expect player.press("{down}\r").contains("What does this say?")
}

test "the samples can be played when the folder can't be read" {
  Fs.files["strips"] = []
  var player = Player.new()
  expect player.press("p").contains("Can't list the saved strips")
  expect player.press("\rI love you too\r").contains("You got it")
}

test "a round that's left resumes as it was, until it's solved, and the list shows none of it" {
  var player = Player.new()
  list = player.press("p{down.repeat(6)}")
  fresh = player.press("\r")
  _ = player.press("my car\r")
  _ = player.take_hint()
  _ = player.take_hint()
  as_left = player.press("wh")
  expect has_row(as_left, "1:W____  2:___  3:___  4:car  5:____") and has_row(as_left, "> wh")
  expect as_left.contains("my car") and as_left.contains("word 5")
  expect player.leave() == list

  other = player.press("{up.repeat(6)}\r")
  expect has_row(other, "_  ____  ___  ___") and has_row(other, "> type your guess")
  expect not other.contains("my car") and not other.contains("word 1")
  _ = player.leave()

  expect player.press("{down.repeat(6)}\r") == as_left
  expect player.press("ere are the car keys\r").contains("You got it in 2 guesses, with 2 hints!")
  _ = player.press(escape)
  expect player.press("\r") == fresh and Fs.files.is_empty()
}

fn write_strip(name: Str, text: Str, names: Str) {
  Fs.files["strips/{name}"] = postcard.write(strip_of(text, names)).into_bytes()
}

test "a save takes the first free name, and the list has the .txt files and then the samples" {
  for name in ["strip-1.txt", "strip-3.txt", "A.TXT"] { write_strip(name, "ten", "ten") }
  var player = builder_who_saved("I love you", "eye glove ewe")
  expect player.press("").contains("Saved as strips/strip-2.txt")
  expect album.open("strips/strip-2.txt") == love_strip()
  expect not player.press("mp").contains("A.TXT")
  for name in ["strip-1.txt", "strip-2.txt", "strip-3.txt", "Sample 1", "Sample 2"] {
    expect player.chosen() == name
    _ = player.press(down)
  }
}

test "the last three misses show, and a round resumes with those but without its clues" {
  var player = builder_who_saved("I love you", "eye glove ewe")
  before_tab = player.press("mp\rdog\rcat\rfish\rpig\r")
  last_words = before_tab.lines().filter_map(row => row.words().last()).map(word => "{word}")
  expect last_words.filter(word => word is "dog" | "cat" | "fish" | "pig") == ["pig", "fish", "cat"]
  expect player.press("\t").contains("it blinks")
  _ = player.leave()
  expect player.press("\r") == before_tab
  expect player.press("I love you\r").contains("You got it in 5 guesses!")
}

test "a strip below a mention of its seal opens from the list" {
  write_strip("mail.txt", "I love you", "eye glove ewe")
  edit file = Fs.files["strips/mail.txt"]
  file = concat(["Don't peek below the -- sealed -- line!\n", file])
  var player = Player.new()
  expect player.press("p\rI love you\r").contains("You got it in 1 guess!")
}

// Has guessed "love" in strip-1.txt, left it for later, and gone to the first screen.
fn after_leaving() -> Player {
  write_strip("strip-1.txt", "I love you", "eye glove-g ewe")
  var player = Player.new()
  _ = player.press("p\rlove\r")
  _ = player.leave()
  _ = player.press(escape)
  player
}

test "an entry starts afresh if its file now has another message or other pictures" {
  (text, names, shown) = each(
    ("I glove you", "eye glove-g ewe", "_  _____  ___"),
    ("I dove you", "eye glove-g ewe", "_  ____  ___"),
    ("I love[l oh v] you", "eye glove-g ewe", "_  ____  ___"),
    ("I love you", "eye glove ewe", "_  ____  ___"),
  )
  var player = after_leaving()
  write_strip("strip-1.txt", text, names)
  screen = player.press("p\r")
  expect has_row(screen, shown) and not screen.contains("love")
}

test "a round stays with its entry as the list changes, and a copy of its file has its own" {
  var player = after_leaving()
  write_strip("a.txt", "I love you", "eye glove-g ewe")
  expect has_row(player.press("p\r"), "_  ____  ___")
  _ = player.press("you\r")
  _ = player.leave()
  expect has_row(player.press("{down}\r"), "_  love  ___")
  _ = player.leave()
  expect has_row(player.press("{up}\r"), "_  ____  you")
}

test "a round that's surrendered starts afresh" {
  var player = after_leaving()
  _ = player.press("p\r")
  _ = player.give_up()
  _ = player.press(escape)
  screen = player.press("\r")
  expect has_row(screen, "_  ____  ___") and not screen.contains("love")
}

test "a strip that's handed over starts afresh, and leaves the list's round alone" {
  var player = after_leaving()
  expect has_row(player.press("nI love you\reye glove-g ewe \rf"), "_  ____  ___")
  _ = player.give_up()
  _ = player.press(escape)
  expect has_row(player.press("m{right}\rp\r"), "_  love  ___")
}

test "the notice comes back with its round" {
  var player = after_leaving()
  as_left = player.press("p\ryou and I\r")
  _ = player.leave()
  expect player.press("\r") == as_left and as_left.contains("That's all of its words.")
}

// Opens the chosen entry, solves it, and goes back to the list.
fn Player.solve(edit self, guess: Str) -> Text {
  expect @press("\r{guess}\r").contains("You got it")
  @press(escape)
}

// Opens the chosen entry, gives up, and goes back to the list.
fn Player.reveal_chosen(edit self) -> Text {
  _ = @press("\r")
  _ = @give_up()
  @press(escape)
}

// The list says why the chosen strip can't be edited, and e changes nothing.
fn Player.expect_locked(edit self) {
  list = @press("")
  expect list.contains("To edit it, first solve it or give up.") and not list.contains("e edit")
  expect @press("e") == list
}

fn Player.expect_editable(edit self) {
  list = @press("")
  expect has_row(list, "↑↓ choose  Enter guess it  e edit  Esc back")
  expect has_row(@press("e"), "Picture:")
}

test "a sample can be edited, and isn't saved until s is pressed" {
  var player = Player.new()
  _ = player.press("p{down.repeat(6)}")
  _ = player.solve("Where are the car keys?")
  screen = player.press("e")
  expect screen.contains("Where are the car keys") and screen.contains(" 93%")
  expect has_row(player.press(escape), "> Where are the car keys?")
  expect player.press("\r") == screen
  expect player.press("\r").contains("It isn't saved yet.") and Fs.files.is_empty()
  expect player.press("m").contains("Throw away this strip?")
  expect player.press("\rs").contains("Saved as strips/strip-1.txt")
  expect album.open("strips/strip-1.txt") == samples.strips[6]
  expect samples.strips[6].tiles.size == 7

  list = player.press("mp")
  expect list.contains("strip-1.txt")
  for number in 1..=8 { expect list.contains("Sample {number}") }
}

test "a sample stays as it is when it's edited" {
  var player = Player.new()
  _ = player.press("p")
  list = player.solve("I love you too")
  fresh = player.press("e")
  expect player.press("bee \rs").contains("Saved as strips/strip-1.txt")
  _ = player.press("m")
  Fs.files.clear()
  expect player.press("p") == list and player.press("e") == fresh
}

test "an entry that can't be opened can't be edited" {
  Fs.files["strips/junk.txt"] = copy "hello".bytes
  var player = Player.new()
  list = player.press("p")
  expect player.chosen() == "junk.txt" and not list.contains("edit")
  expect player.press("e") == list and Fs.files["strips/junk.txt"] == "hello"
}

test "a strip that hasn't been solved or surrendered can't be edited, even if it was just saved" {
  var player = Player.new()
  _ = player.press("nI see you\reye sea ewe \rsmp")
  player.expect_locked()
  _ = player.press(down)
  player.expect_locked()
}

test "a strip that's left for later can't be edited until that round is over" {
  write_strip("strip-1.txt", "I love you", "eye glove-g ewe")
  var player = Player.new()
  _ = player.press("p")
  if each(false, true) { _ = player.solve("I love you") }
  _ = player.press("\rlove\r")
  _ = player.leave()
  player.expect_locked()
  _ = player.reveal_chosen()
  player.expect_editable()
}

test "solving a strip lets it be edited until the game quits, and no other" {
  var player = Player.new()
  _ = player.press("p")
  _ = player.solve("I love you too")
  _ = player.press(down)
  player.expect_locked()
  _ = player.reveal_chosen()
  _ = player.press(escape)
  _ = player.press("p")
  player.expect_editable()

  player = Player.new()
  _ = player.press("p")
  player.expect_locked()
}

test "a solved entry can't be edited if its file now has another message or other pictures" {
  (text, names) = each(
    ("I dove you", "eye glove-g ewe"),
    ("I love[l oh v] you", "eye glove-g ewe"),
    ("I love you", "eye glove ewe"),
  )
  write_strip("strip-1.txt", "I love you", "eye glove-g ewe")
  var player = Player.new()
  _ = player.press("p\r")
  write_strip("strip-1.txt", text, names)
  _ = player.press("I love you\r")
  _ = player.press(escape)
  player.expect_locked()
}

test "a strip that was handed over and given up on can be edited from the list" {
  var player = Player.new()
  _ = player.press("nI see you\reye sea ewe \rsf")
  _ = player.give_up()
  _ = player.press(escape)
  _ = player.press("mp")
  player.expect_editable()
}

test "a strip from the command line can be edited once it's solved, and not if it's left" {
  write_strip("strip-1.txt", "I love you", "eye glove-g ewe")
  var player = Player.new()
  sent = Round.new(album.open("strips/strip-1.txt"))
  player.start_guessing(sent)
  _ = player.leave()
  _ = player.press("p")
  player.expect_locked()

  player.start_guessing(sent)
  _ = player.press("I love you\r")
  _ = player.press(escape)
  _ = player.press("p")
  player.expect_editable()
}

test "a strip that's changed is saved under a new name, and its file stays as it was" {
  write_strip("strip-1.txt", "I love you", "eye glove ewe")
  before = copy Fs.files["strips/strip-1.txt"]
  var player = Player.new()
  _ = player.press("p")
  expect player.solve("I love you").contains("e edit")
  screen = player.press("e")
  expect ["eye", "glove", "ewe", " 88%"].all(shown => screen.contains(shown))
  expect player.press("{left}{backspace}glove-g ").contains("100%")
  expect player.press("\r").contains("It isn't saved yet.")
  expect player.press("s").contains("Saved as strips/strip-2.txt")
  expect album.open("strips/strip-2.txt").tiles == tile.parse_all("eye glove-g ewe")
  expect Fs.files["strips/strip-1.txt"] == before
}

test "a strip that isn't changed counts as saved in its file" {
  name = each("strip-1.txt", "from Zoë.txt")
  write_strip(name, "I love you", "eye glove ewe")
  before = copy Fs.files
  var player = Player.new()
  _ = player.press("p")
  _ = player.reveal_chosen()
  expect player.press("e\r").contains("Saved as strips/{name},")
  expect player.press("sm").contains("Make a new strip") and Fs.files == before
}

test "a strip whose file went while the list was up isn't saved" {
  write_strip("strip-1.txt", "I love you", "eye glove ewe")
  var player = Player.new()
  _ = player.press("p")
  _ = player.solve("I love you")
  Fs.files.clear()
  expect player.press("e\r").contains("It isn't saved yet.")
}

test "a message comes up for editing as it was typed" {
  write_strip("strip-1.txt", "Sean[sh aw n] is 8[ay t]", "shoe-oo yawn-y inn-n zoo-oo eight")
  var player = Player.new()
  _ = player.press("p")
  _ = player.solve("Sean is eight")
  expect player.press("e").contains("100%")
  expect has_row(player.press(escape), "> Sean[sh aw n] is 8[ay t]")
  expect player.press(escape).contains("Make a new strip")
}

test "a picture comes up for editing without the very sound that it lost" {
  var player = Player.new()
  _ = player.press("nten\rtent-t{right} \rsmp")
  expect album.open("strips/strip-1.txt").tiles[0].caption() == "tent-2nd t"
  _ = player.solve("ten")
  screen = player.press("e")
  expect has_row(screen, "t  e  n") and screen.contains("100%")
  expect not player.press("bee ").contains("100%")
  expect player.press("{backspace}\r").contains("Saved as strips/strip-1.txt")
}

test "a strip whose message is changed isn't saved, and leaving it asks" {
  write_strip("strip-1.txt", "I love you", "eye glove ewe")
  var player = Player.new()
  _ = player.press("p")
  _ = player.solve("I love you")
  _ = player.press("e{escape}")
  expect player.press("!{escape}").contains("Throw away this strip?")
  expect player.press("\r\r\rs").contains("Saved as strips/strip-2.txt")
  expect album.open("strips/strip-1.txt").message.written == "I love you"
  expect album.open("strips/strip-2.txt").message.written == "I love you!"
}

test "of two files with the same strip, it counts as saved in the one that was chosen" {
  for name in ["a.txt", "b.txt"] { write_strip(name, "I love you", "eye glove ewe") }
  var player = Player.new()
  _ = player.press("p")
  _ = player.solve("I love you")
  expect player.press("{down}e\r").contains("Saved as strips/b.txt")
}

test "any saved strip comes up for editing exactly, with the cursor at its end" (
  tiles: List<Tile>,
  ending: Text,
) {
  // A file that was sent may have characters that can't be typed.
  odd = message.parse(" Où[oo]\t\"es\"\r\ntu\x1b? ")
  secret = if each(true, false) {
    odd
  } else {
    message.parse("Sean[sh aw n] {ending}") catch _ { odd }
  }

  made = Strip { message: secret, tiles }
  _ = album.save("strips", made)
  var player = Player.new()
  _ = player.press("p")
  _ = player.reveal_chosen()
  _ = player.press("e")
  expect player.app.screen is :workshop(state)
    and state.draft.strip == made
    and state.draft.cursor == tiles.size
    and not state.draft.is_choosing()

  // A look at its message doesn't change it.
  _ = player.press(escape)
  _ = player.press("\r")
  expect player.app.screen is :workshop(back) and back.draft.strip == made
  _ = player.press(escape)
  expect player.press(escape).contains("Make a new strip")
}

const editing_keys = [
  "\r",
  "\rs",
  "s",
  "m",
  "y",
  "{right}\r",
  "mpe",
  "bee ",
  "!",
  backspace,
  left,
  escape,
]

type Presses = List<u8> where it.size <= 20

test "whatever is pressed while editing, no file is changed or removed" (presses: Presses) {
  set_time_limit(120s)
  write_strip("strip-1.txt", "I love you", "eye glove-g ewe")
  var player = Player.new()
  _ = player.press("p")
  _ = player.solve("I love you")
  _ = player.press(each("e", "ebee \rs"))
  for choice in presses {
    before = copy Fs.files
    _ = player.press(editing_keys[choice % editing_keys.size])
    for path, contents in before { expect Fs.files.get(path) == contents }
  }
}

// Giving up takes the right arrow, and none of these is the answer.
const guessing_keys = ["e", "e\r", "\r", "p", "\t", "y", up, down, escape, "\x1b[200~e\x1b[201~"]

test "a friend who neither solves nor gives up never gets the message from the list" (
  presses: Presses,
) {
  set_time_limit(120s)
  write_strip("strip-1.txt", "Marry me", "mare knee")
  var player = Player.new()
  _ = player.press("p")
  if each(false, true) {
    _ = player.press("\rwhat\r")
    _ = player.leave()
  }

  for choice in presses {
    screen = player.press(guessing_keys[choice % guessing_keys.size])
    expect not screen.contains("Marry") and player.app.screen is not :workshop(_)
  }
}
