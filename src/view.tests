import system { FakeDisk }
import ./player { Player, down, escape, left, right }

with Fs, Disk, FileInfo, FileControl = FakeDisk.new()

test "the gallery opens from the first screen, and Esc goes back" {
  var player = Player.new()
  expect player.press("g").contains("Gallery")
  expect player.press(escape).contains("Make a new strip")
}

type Step = key(u8) | text(Text) | resize(u8, u8)

const phrases = [
  "n",
  "p",
  "g",
  "f",
  "s",
  "m",
  "y",
  "l",
  "?",
  "? ",
  "-",
  "\t",
  "\r",
  "\x7f",
  escape,
  left,
  right,
  down,
  "eye ",
  "b",
]

test "no keys and no size of screen make the game panic" (steps: List<Step>) {
  set_time_limit(120s)
  var player = Player.new()
  _ = player.press(each("", "n\t\rwell ewe ", "nI\reye \r", "p\r", "p\rI love you too\r"))
  for step in steps.first_items(30) {
    match step {
      :key(choice) => player.session.send_keys(phrases[choice % phrases.size])
      :text(text) => player.session.send_keys(text)
      :resize(columns, rows) => player.session.resize((columns % 100, rows % 40))
    }

    expect player.frame() succeeds
  }
}
