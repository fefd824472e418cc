fn offered(typed: Str) -> List<Text> {
  matching(typed).map(tile => "{tile.caption()}: {sounds.spell(tile.sounds())}")
}

expect offered("ea") == ["ear: ee r", "earth: er th"]
expect offered("bear-b") == ["bear-b: e r"]
expect offered("bee-") == ["bee-b: ee", "bee-ee: b"]
expect offered("cake-k") == ["cake-1st k: ay k", "cake-2nd k: k ay"]
expect offered("tooth-t") == ["tooth-t: oo th", "tooth-th: t oo"]

test "a sound is subtracted, and not a letter" {
  expect offered("knee-k") == [] and offered("knee-n") == ["knee-n: ee"]
}

test "a picture keeps its only sound, and loses one at most" {
  expect offered("eye-") == [] and offered("star-s-t") == []
}

test "a picture's whole name finds it first" {
  for id, picture in pictures { expect matching(picture.name)[0] == Tile { picture: id } }
}

test "a caption says which sound is gone" {
  for id in 0..pictures.size {
    captions = subtractions(id).map(tile => tile.caption())
    expect Set.of(captions).size == captions.size
  }
}

expect parse_all("eye bear-b")?.size == 2
expect parse_all(each("ey", "bear-", "you")) is none
