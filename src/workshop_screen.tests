import system { FakeDisk }
import ./album
import ./fixtures { love_strip, strip_of, ten_strip }
import ./player {
  Player, Typing, Typings, backspace, builder_who_saved, escape, has_row, left, right,
}
import ./postcard

with Fs, Disk, FileInfo, FileControl = FakeDisk.new()

fn proposing() -> Player {
  var player = Player.new()
  _ = player.press("nwill you marry me\r")
  player
}

test "the score grows as pictures are added" {
  var player = proposing()
  expect player.press("").contains(" 0%")
  expect player.press("well ewe\r").contains(" 43%")
  screen = player.press("mare knee ")
  expect screen.contains(" 86%") and screen.contains("That says it!")
}

test "the shelf shows what a name could be, and the strip tries the chosen one" {
  var player = proposing()
  screen = player.press("we")
  expect screen.contains("web") and screen.contains("weigh") and screen.contains("1 of 3")
  expect player.press("{right}{right}").contains(" 25%")
  expect player.press(escape).contains(" 0%")
}

test "a missing picture can be put in the middle, and a wrong one removed" {
  var player = proposing()
  expect player.press("well ewe mare knee {left}key-k ").contains(" 96%")
  expect player.press(backspace).contains(" 86%")
}

test "an unknown name is explained" {
  var player = proposing()
  expect player.press("will ").contains(`No picture is called "will".`)
}

test "a picture can be fetched from the gallery, and have a sound subtracted" {
  var player = proposing()
  expect player.press("\tz").contains("zip: toothed fastener")
  expect player.press("\r-z ").contains("zip-z")
}

test "pasted names are added" {
  var player = proposing()
  expect player.press("\x1b[200~well ewe\rmare knee\r\x1b[201~").contains(" 86%")
}

test "it names a word that nothing says" {
  var player = Player.new()
  expect player.press("nI would not see you\reye wood sea ewe ").contains(`Nothing says "not" yet.`)
}

test "it doesn't name a word that a picture could say for the same cost" {
  var player = Player.new()
  screen = player.press("nbye I see you\rbee-ee eye sea ewe ")
  expect screen.contains(" 84%") and screen.contains("That says it!")

  player = Player.new()
  missing = player.press("nI see you\rsea ewe ")
  expect missing.contains(" 78%") and missing.contains(`Nothing says "I" yet.`)
}

test "? offers pictures for the next gap, wherever it is" {
  var player = proposing()
  expect player.press("well ewe mare knee ?").contains("bee-b")
  expect player.press(" ").contains(" 96%")
}

test "Enter finishes a strip only once it says the message" {
  var player = proposing()
  expect player.press("well ewe \r").contains("To finish, score 70%")
  expect player.press("mare knee\r\r").contains("★★☆")
  expect player.press(escape).contains("Picture:")
}

test "a finished strip is praised by its score" {
  (text, names, score, words) = each(
    ("will you marry me", "well ewe mare bee-b knee", " 96%", "★★★ Clear as a bell."),
    ("I see you", "eye sea ewe bee", " 72%", "★☆☆ A groaner, but it works."),
  )
  var player = Player.new()
  screen = player.press("n{text}\r{names} \r")
  expect screen.contains(score) and has_row(screen, words)
}

test "s saves a finished strip once, even after a friend has had a go" {
  var player = proposing()
  expect player.press("well ewe mare knee \rss").contains("Saved as strips/strip-1.txt")
  expect player.press("fwill you marry me\r{escape}").contains("Saved as strips/strip-1.txt")
  expect player.press("sm").contains("Make a new strip")
  expect album.names("strips") == ["strip-1.txt"]
  names = album.open("strips/strip-1.txt").tiles.map(each => each.caption())
  expect names == ["well", "ewe", "mare", "knee"]
}

// Presses Esc this many times, and then the keys.
fn Player.back(edit self, times: Size, keys: Str) -> Text {
  for _ in 0..times { _ = @press(escape) }
  @press(keys)
}

test "a strip is saved whenever its pictures are those that were saved" {
  var player = builder_who_saved("I see you", "eye sea ewe")
  expect player.back(1, "\rs").contains("Saved as strips/strip-1.txt")
  expect player.back(1, "bee \r").contains("It isn't saved yet.")
  expect player.back(1, "{backspace}\r").contains("Saved as strips/strip-1.txt")
  expect player.press("m").contains("Make a new strip")
  expect album.names("strips") == ["strip-1.txt"]
}

test "a strip is saved whenever its typed message is the one that was saved" {
  added = each("!", " ", "[y oo]")
  var player = builder_who_saved("I see you", "eye sea ewe")
  expect player.back(2, "{added}\r\r").contains("It isn't saved yet.")
  expect player.press("fI see you\r{escape}").contains("It isn't saved yet.")
  expect player.back(2, "{backspace.repeat(added.size)}\r\rs")
    .contains("Saved as strips/strip-1.txt")
  expect album.names("strips") == ["strip-1.txt"]
}

test "only the last save counts, and one that fails isn't a save" {
  var player = builder_who_saved("I see you", "eye sea ewe")
  Fs.free_bytes = 0
  expect player.back(1, "bee \rs").contains("Not saved: ")
  expect player.back(1, "\r").contains("It isn't saved yet.")
  expect player.back(1, "{backspace}\r").contains("Saved as strips/strip-1.txt")

  Fs.free_bytes = 1 << 20
  expect player.back(1, "bee \rs").contains("Saved as strips/strip-2.txt")
  expect player.back(1, "{backspace}\r").contains("It isn't saved yet.")
}

test "the message's screen asks before it's left only if the strip isn't saved" {
  var player = builder_who_saved("I see you", "eye sea ewe")
  expect player.back(2, "!{escape}").contains("Throw away this strip?")
  expect player.press("\r{backspace}{escape}").contains("Make a new strip")

  // A new strip has never been saved, even if it's the same.
  expect player.press("nI see you\reye sea ewe \r").contains("It isn't saved yet.")
}

const first_file = "strips/strip-1.txt"

test "a strip whose file is gone isn't saved, so leaving asks and s writes it again" {
  var player = builder_who_saved("I love you", "eye glove ewe")
  Fs.files.clear()
  expect player.press("m").contains("Throw away this strip?")
  expect player.press("\r").contains("It isn't saved yet.")
  expect player.press("s").contains("Saved as strips/strip-1.txt")
  expect album.open("strips/strip-1.txt") == love_strip()

  expect player.back(2, "").contains("> I love you")
  Fs.files.clear()
  expect player.press(escape).contains("Throw away this strip?")
}

test "a strip whose file was renamed isn't saved, and s leaves the renamed file alone" {
  var player = builder_who_saved("I love you", "eye glove ewe")
  ours = Fs.files.swap_remove(first_file) else panic("it wasn't saved")
  Fs.files["strips/ours.txt"] = ours
  expect player.press("m").contains("Throw away this strip?")
  expect player.press("\r").contains("It isn't saved yet.")
  expect player.press("s").contains("Saved as strips/strip-1.txt")
  expect album.open("strips/strip-1.txt") == love_strip() and Fs.files["strips/ours.txt"] == ours
}

test "a strip whose file has another is saved anew, but text below it makes no difference" {
  var player = builder_who_saved("I love you", "eye glove ewe")
  ten = postcard.write(ten_strip())
  Fs.files[first_file] = copy ten.bytes
  expect player.press("s").contains("Saved as strips/strip-2.txt") and Fs.files[first_file] == ten

  Fs.files["strips/strip-2.txt"].extend("Love, Ann\n")
  before = copy Fs.files
  expect player.press("s").contains("Saved as strips/strip-2.txt") and Fs.files == before
  expect player.press("m").contains("Make a new strip")
}

// What can happen to a strip's file outside the game.
table Mishap    | keeps_strip: Bool {
  nothing       | true
  mailed        | true
  other_below   | true
  other_above   | false
  removed       | false
  denied        | false
  emptied       | false
  cut           | false
  retyped       | false
  other_picture | false
}

fn Mishap.befall(self) {
  love = postcard.write(love_strip())
  ten = postcard.write(ten_strip())
  contents: Text = match self {
    :nothing | :removed | :denied => love
    :mailed => "Hi!\n{love}Ann\n".replace("\n", "\r\n")
    :other_below => love + ten
    :other_above => ten + love
    :emptied => ""
    :cut => love[..love.size - 9]
    :retyped => postcard.write(strip_of("I love[l uh v] you", "eye glove ewe"))
    :other_picture => postcard.write(strip_of("I love you", "eye glove-g ewe"))
  }

  Fs.files[first_file] = contents.into_bytes()
  if self is :removed { Fs.files.clear() }
  Fs.denied = if self is :denied { [first_file] } else { [] }
}

// At the finished screen of the love strip, which was just saved or else opened from the list.
fn saved_or_opened() -> Player {
  var player = builder_who_saved("I love you", "eye glove ewe")
  if each(false, true) {
    _ = player.press("mp\rI love you\r")
    _ = player.back(1, "e\r")
  }

  expect player.press("").contains("Saved as {first_file},")
  player
}

test "however the finished screen comes up, it says saved just if the file has the strip" {
  mishap = each(Mishap.all)
  (away, back) = each((escape, "\r"), ("fI love you\r", escape))
  var player = saved_or_opened()
  for now in [mishap, :nothing] {
    _ = player.press(away)
    now.befall()
    said = if now.keeps_strip { "Saved as {first_file}," } else { "It isn't saved yet." }
    expect player.press(back).contains(said)
  }
}

test "however a strip is left, that asks just if its file doesn't have it" {
  mishap = each(Mishap.all)
  (escapes, leave) = each((0, "m"), (2, escape))
  var player = saved_or_opened()
  _ = player.back(escapes, "")
  mishap.befall()
  said = if mishap.keeps_strip { "Make a new strip" } else { "Throw away this strip?" }
  expect player.press(leave).contains(said)
}

test "whatever befell its file, s names one that has the strip, and writes only if it must" {
  mishap = each(Mishap.all)
  var player = saved_or_opened()
  mishap.befall()
  before = copy Fs.files
  path = if mishap.keeps_strip or mishap is :removed { first_file } else { "strips/strip-2.txt" }
  expect player.press("s").contains("Saved as {path},")
  expect postcard.read(Fs.files[path]) == love_strip()
  expect (Fs.files == before) == mishap.keeps_strip
  for name, contents in before { expect Fs.files.get(name) == contents }
}

test "a save that fails says so, keeps the strip, and can be tried again" {
  var player = proposing()
  Fs.free_bytes = 0
  expect player.press("well ewe mare knee \rs").contains("Not saved: ")
  expect player.press("m").contains("Throw away this strip?")
  Fs.free_bytes = 1 << 20
  expect player.press("\rs").contains("Saved as strips/strip-1.txt")
}

test "a finished strip that isn't saved is thrown away only by choice" {
  var player = proposing()
  expect player.press("well ewe mare knee \rm\rmsf").contains("Throw away this strip?")
  expect player.press("{right}\r").contains("Make a new strip") and album.names("strips").is_empty()
}

test "a strip whose pictures were all removed is left without a question" {
  var player = Player.new()
  _ = player.press("nI love you\reye glove ewe {backspace.repeat(3)}")
  screen = player.back(2, "")
  expect screen.contains("Make a new strip") and not screen.contains("Throw away")
  expect Fs.files.is_empty()
}

test "typing after one Esc too many doesn't throw a strip away" {
  var player = Player.new()
  built = player.press("nI love you\reye glove ewe ")
  expect has_row(player.back(2, " today\x1b[200~y\x1b[201~\r"), "> I love you")
  expect player.press("\r") == built

  finished = player.press("\r")
  expect player.press("m{right}{escape}") == finished and player.press("m\r") == finished
  expect player.press("m{right}{right}\r").contains("Make a new strip")
}

// Is being asked whether to throw a strip away, on the finished screen or on the message's.
fn asked() -> Player {
  (escapes, keys) = each((0, "\rm"), (2, ""))
  var player = Player.new()
  _ = player.press("nI love you\reye glove ewe ")
  expect player.back(escapes, keys).contains("Throw away this strip?")
  player
}

fn Player.ask_again(edit self) -> Text {
  @press(if @app.screen is :workshop(_) { "m" } else { escape })
}

test "the question shows its choices and keys, and the arrows choose without wrapping" {
  var player = asked()
  first = player.press("")
  expect first.contains("[keep it] throw it away")
  expect first.contains("│ ←→ choose  Enter confirm  Esc close    │")
  expect player.press(left) == first
  second = player.press(right)
  expect second.contains("keep it [throw it away]") and player.press(right) == second
  expect player.press(left) == first
  expect player.press("{right}\r").contains("Make a new strip")
}

test "Esc closes the question, which opens on keep it every time" {
  var player = asked()
  first = player.press("")
  behind = player.press("{right}{escape}")
  expect not behind.contains("Throw away") and player.ask_again() == first
  expect player.press("\r") == behind
}

test "no text that's typed or pasted throws a strip away" (typings: Typings) {
  // With the disk full, an s in the text can't make the strip safe to leave.
  Fs.free_bytes = 0
  var player = asked()
  for typing in typings + [Typing.enter] {
    player.send(typing)
    expect player.app.screen is not :home
  }
}

test "no character answers the question, or changes what's behind it" {
  var player = asked()
  behind = player.press(escape)
  _ = player.ask_again()
  _ = player.press(each("", right))
  question = player.frame().runs()
  for code in 0x20..0x7f {
    char = Char(u8(code))
    player.send(:typed("{char}\t"))
    player.send(:pasted("{char}"))
    expect player.frame().runs() == question
  }

  expect player.press(escape) == behind and Fs.files.is_empty()
}

test "Enter doesn't finish a strip that scores well but leaves out a word" {
  var player = Player.new()
  expect player.press("nI would not see you\reye wood sea ewe \r").contains("Picture:")
}

type Edit = enter | escape | erase | left | idea | tab | eye | sea | ewe | paw
type Edits = List<Edit> where it.size <= 16

table keys_for(step: Edit) -> Str {
  :enter  => "\r"
  :escape => escape
  :erase  => backspace
  :left   => left
  :idea   => "?"
  :tab    => "\t"
  :eye    => "eye"
  :sea    => "sea "
  :ewe    => "ewe"
  :paw    => "paw "
}

test "whatever is pressed, a strip can be saved or handed over only if it's finished" (
  steps: Edits,
) {
  var player = Player.new()
  _ = player.press("nI see you\r{each("eye sea ", "eye sea ewe ")}")
  for step in steps + [:enter, :enter] {
    _ = player.press(keys_for(step))
    if player.app.screen is :workshop(state) and state.mode is :finished(_) {
      expect state.draft.strip.judge().is_finished()
    }
  }
}
