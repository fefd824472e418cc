import ./player { Player, backspace, escape, has_row, right }

test "the message's sounds show as it's typed, with a guess marked" {
  var player = Player.new()
  screen = player.press("nhi Kate").replace("\u{a0}", " ")
  expect screen.contains("hi h ie   Kate k ay t ?") and screen.contains("so check it")
  expect screen.contains("ie pie") and screen.contains("zh Asia")
}

test "a word that's worked out from a stored one is marked too, unless it just adds an s" {
  var player = Player.new()
  screen = player.press("nstarred stars").replace("\u{a0}", " ")
  expect screen.contains("starred s t ah r d ?   stars s t ah r z\n")
    and screen.contains("so check it")
}

test "a message that can't be said is explained, and Enter doesn't take it" {
  var player = Player.new()
  expect player.press("nsee you at 8\r").contains(`How is "8" said?`)
  expect player.press("[ay t]\r").contains("Picture:")
}

test "Tab goes through the suggestions, whose words are all stored" {
  var player = Player.new()
  expect player.press("n\t").contains("> will you marry me")
  expect player.press("\t").contains("> I believe in you")
  for each in suggestions {
    expect message.parse(each).words.all(word => not word.is_guessed)
  }
}

test "Tab goes back to the first suggestion after the last" {
  var player = Player.new()
  expect has_row(player.press("n{"\t".repeat(10)}"), "> beware of the cat")
  expect has_row(player.press("\t"), "> will you marry me")
}

test "Tab leaves a message that was typed, and is shown only when it does something" {
  var player = Player.new()
  expect player.press("n").contains("Tab suggest")
  expect player.press("\t\t").contains("Tab suggest")
  typed = player.press(" too")
  expect typed.contains("> I believe in you too\n") and not typed.contains("Tab")
  expect player.press("\t") == typed
  expect player.press(backspace.repeat(4)).contains("Tab suggest")
  expect player.press("\t").contains("> happy birthday\n")
}

test "Tab doesn't replace what's only nearly empty, or nearly a suggestion" {
  var player = Player.new()
  typed = player.press("n{each(" ", "Happy birthday", "happy birthday ", "happy", "8")}")
  expect player.press("\t") == typed and not typed.contains("Tab")
}

test "the pictures are kept while the message is changed, and thrown away only by choice" {
  var player = Player.new()
  expect player.press("nI see\reye sea {escape}").contains("> I see")
  expect player.press(escape).contains("Throw away this strip?")
  expect player.press("\r you\rewe ").contains("100%")
  _ = player.press(escape)
  _ = player.press(escape)
  expect player.press("{right}\r").contains("Make a new strip")
}

test "a marked word shows at the end of a message that doesn't fit" {
  var player = Player.new()
  screen = player.press("n{"will you marry me ".repeat(16)}Kate").replace("\u{a0}", " ")
  expect screen.contains("Kate k ay t ?") and screen.contains("so check it")
}

test "the first symbol is warned of, beside any ?, and the message is still accepted" {
  var player = Player.new()
  screen = player.press("n{"will you marry me ".repeat(each(0, 100))}you & me + Zorp")
  expect screen.contains(`"&" isn't said, so spell it out.`) and not screen.contains(`"+"`)
  expect screen.contains("A word with ? was sounded out from its spelling, so check it.")
  expect screen.replace("\u{a0}", " ").contains("Zorp z aw r p ?")
  expect player.press("\r").contains("Picture:")
}

test "a symbol is warned of whether or not the message can be said" {
  var player = Player.new()
  expect player.press("n{each("I ❤ you", "❤", "❤ 8")}").contains(`"❤" isn't said, so spell it out.`)
}

test "punctuation and brackets aren't symbols" {
  var player = Player.new()
  screen = player.press("n{each("Well, you're mine - aren't you?!", "Sean[sh aw n]")}")
  expect not screen.contains("isn't said")
}
