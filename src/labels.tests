import ./fixtures { strip_of }

fn captions(text: Str, names: Str) -> Text {
  made = strip_of(text, names)
  of(made.judge().matches, made.tiles.size).map(label => label.caption()).join(", ")
}

test captions {
  "I see you", "ice sea-s ewe bee"             => "words 1-2, word 2, word 3, no word"
  "Will you marry me?", "well ewe bear-b knee" => "word 1, word 2, word 3, word 4"
  "k[k] a[a] t[t]", "cat"                      => "words 1-3"
  "I see you", ""                              => ""
}

test "a sound that's lined up with an unrelated one doesn't put its word in the label" {
  expect captions("k[k] a[a] m[m]", "cat") == "words 1-2"
}
