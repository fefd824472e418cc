import system { FakeDisk }
import ./player { Player, down }

with Fs, Disk, FileInfo, FileControl = FakeDisk.new()

test "a saved strip is listed by its pictures alone, and can be guessed" {
  var player = Player.new()
  screen = player.press("nwill you marry me\rwell ewe mare knee \rsmp")
  expect screen.contains("strip-1.txt") and screen.contains("[#_#_#_#]")
  expect not screen.contains("marry") and not screen.contains("well")
  expect player.press("\rwill you marry me\r").contains("You got it in 1 guess!")
}

test "a round can be left for later, with its message unseen and its place in the list kept" {
  var player = Player.new()
  _ = player.press("p{down}\r")
  screen = player.leave()
  expect screen.contains("Choose a strip") and not screen.contains("Before")
  expect ui.highlighted_text(player.frame()).trim() == "Sample 2"
}

test "a damaged file is explained, and doesn't hide the others" {
  Fs.files["strips/strip-1.txt"] = copy "-- sealed --\nAAAAAAA=".bytes
  var player = Player.new()
  expect player.press("p\r").contains("Can't open this one: it's damaged")
  expect player.press("{down}\r").contains("What does this say?")
}

test "the samples can be played when the folder can't be read" {
  Fs.files["strips"] = []
  var player = Player.new()
  expect player.press("p").contains("Can't list the saved strips")
  expect player.press("\rI love you too\r").contains("You got it")
}
