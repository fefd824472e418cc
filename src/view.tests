import ./player { Player, escape }

test "the gallery opens from the first screen, and Esc goes back" {
  var player = Player.new()
  expect player.press("g").contains("Gallery")
  expect player.press(escape).contains("Make a new strip")
}
