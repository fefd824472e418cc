fn judged(text: Str, names: Str) -> Verdict {
  Strip {
    message: message.parse(text),
    tiles: tile.parse_all(names) else panic("no such picture"),
  }.judge()
}

fn marks(verdict: Verdict) -> Text {
  verdict.matches
    .map(each => match each.mark() {
      :exact => "="
      :near_miss => "~"
      :gap => "_"
      :extra => "+"
    })
    .join("")
}

test "well, ewe, mare, knee says will you marry me" {
  verdict = judged("will you marry me", "well ewe mare knee")
  expect marks(verdict) == "=~======_~=" and verdict.score == 86 and verdict.is_finished()
  expect verdict.matches[9] == Match { said: :n, tile: 3, wanted: :m, word: 3 }
}

test "sounds are judged, and not spellings" {
  expect judged("I see you", "eye sea ewe").score == 100
  expect marks(judged("one", "bone-b")) == "_~="
}

test "a mat is only most of a mate" {
  expect judged("soul mates", "sea-ee mole-m mow-oh eight ice-ie").score == 100
  expect judged("soul mates", "sea-ee mole-m mat ice-ie").score == 75
}

test "subtracting a sound gets rid of an extra" {
  expect marks(judged("air", "bear")) == "+==" and judged("air", "bear").score == 65
  expect judged("air", "bear-b").score == 100
}

test "a second picture can't cover the same sounds again" {
  verdict = judged("you", "ewe ewe")
  expect marks(verdict) == "==++" and verdict.score == 30
}

test "an unrelated picture covers nothing" {
  verdict = judged("me", "paw")
  expect marks(verdict) == "__" and verdict.score == 0 and verdict.silent_word == 0
}

test "a strip that leaves out a word isn't finished, whatever it scores" {
  verdict = judged("I would not see you", "eye wood sea ewe")
  expect verdict.score >= passing_score and verdict.silent_word == 2 and not verdict.is_finished()
}

test "the matches hold each sound of the message and of the pictures once, in order" (
  tiles: List<Tile>,
) {
  text = each("will you marry me", "a", "no no no")
  strip = Strip { message: message.parse(text), tiles }
  matches = strip.judge().matches
  expect matches.filter_map(each => each.wanted) == strip.message.sounds
  for at, used in tiles {
    expect matches.filter(each => each.tile == at).filter_map(each => each.said) == used.sounds()
  }
}

test "a sound that two words could share goes to the one that nothing else says" {
  verdict = judged("bye I see you", "bee-ee eye sea ewe")
  expect marks(verdict) == "=_=====" and verdict.score == 84 and verdict.is_finished()
  expect verdict.matches[2] == Match { said: :ie, tile: 1, wanted: :ie, word: 1 }
}
