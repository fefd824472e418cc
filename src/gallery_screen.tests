import ./player { Player, right }

test "a letter jumps to a picture, with its drawing, sounds and clue" {
  var player = Player.new()
  screen = player.press("gy")
  expect screen.contains(`WW""WW`)
    and screen.contains("y a k")
    and screen.contains("yak: shaggy ox")
}

test "the arrows move through the pictures" {
  var player = Player.new()
  expect player.press("g{right}").contains("{pictures[1].name}: {pictures[1].clue}")
}
