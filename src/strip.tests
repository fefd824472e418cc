import ./fixtures { strip_of }

fn judged(text: Str, names: Str) -> Verdict { strip_of(text, names).judge() }

fn marks(verdict: Verdict) -> Text {
  verdict.matches
    .map(each => match each.mark() {
      :exact => "="
      :near_miss => "~"
      :gap => "_"
      :extra => "+"
    })
    .join("")
}

test "well, ewe, mare, knee says will you marry me" {
  verdict = judged("will you marry me", "well ewe mare knee")
  expect marks(verdict) == "=~======_~=" and verdict.score == 86 and verdict.is_finished()
  expect verdict.matches[9] == Match { said: :n, tile: 3, wanted: :m, word: 3 }
}

test "sounds are judged, and not spellings" {
  expect judged("I see you", "eye sea ewe").score == 100
  expect marks(judged("one", "bone-b")) == "_~="
}

test "a mat is only most of a mate" {
  expect judged("soul mates", "sea-ee mole-m mow-oh eight ice-ie").score == 100
  expect judged("soul mates", "sea-ee mole-m mat ice-ie").score == 75
}

test "subtracting a sound gets rid of an extra" {
  expect marks(judged("air", "bear")) == "+==" and judged("air", "bear").score == 65
  expect judged("air", "bear-b").score == 100
}

test "a second picture can't cover the same sounds again" {
  verdict = judged("you", "ewe ewe")
  expect marks(verdict) == "==++" and verdict.score == 30
}

test "an unrelated picture covers nothing" {
  verdict = judged("me", "paw")
  expect marks(verdict) == "__" and verdict.score == 0 and verdict.silent_word == 0
}

test "a strip that leaves out a word isn't finished, whatever it scores" {
  verdict = judged("I would not see you", "eye wood sea ewe")
  expect verdict.score >= passing_score and verdict.silent_word == 2 and not verdict.is_finished()
}

test "the matches hold each sound of the message and of the pictures once, in order" (
  tiles: List<Tile>,
) {
  text = each("will you marry me", "a", "no no no")
  strip = Strip { message: message.parse(text), tiles }
  matches = strip.judge().matches
  expect matches.filter_map(each => each.wanted) == strip.message.sounds
  for at, used in tiles {
    expect matches.filter(each => each.tile == at).filter_map(each => each.said) == used.sounds()
  }
}

test "a sound that two words could share goes to the one that nothing else says" {
  verdict = judged("bye I see you", "bee-ee eye sea ewe")
  expect marks(verdict) == "=_=====" and verdict.score == 84 and verdict.is_finished()
  expect verdict.matches[2] == Match { said: :ie, tile: 1, wanted: :ie, word: 1 }
}

// A whole line-up, with a step written as = for a pair, + for an extra and _ for a gap.
data Way { steps: Text, cost: Int, heard: List<Size> }

// Every way to line these up, with pairs first and gaps last. A wanted sound comes with its word.
fn all_ways(said: [Spoken], wanted: [(Sound, Size)]) -> List<Way> {
  if said.is_empty() and wanted.is_empty() { return [Way { steps: "", cost: 0, heard: [] }] }

  var firsts = List<Way>()
  if said.first() is some(first) and wanted.first() is some((sound, word)) {
    cost = sounds.cost(first.sound, sound)
    firsts.push(Way { steps: "=", cost, heard: if cost < 17 { [word] } else { [] } })
  }

  if not said.is_empty() { firsts.push(Way { steps: "+", cost: 7, heard: [] }) }
  if not wanted.is_empty() {
    cost = if said.is_empty() { 10 } else if said[0].starts_picture { 11 } else { 14 }
    firsts.push(Way { steps: "_", cost, heard: [] })
  }

  firsts.flat_map(
    first => all_ways(
      said[if first.steps == "_" { 0 } else { 1 }..],
      wanted[if first.steps == "+" { 0 } else { 1 }..],
    )
      .map(rest => Way {
        steps: first.steps + rest.steps,
        cost: first.cost + rest.cost,
        heard: first.heard + rest.heard,
      })
  )
}

// These share so many sounds that ties are common.
const tied_words = ["I", "bye", "be", "ee[ee]", "pie", "aye[ie ie]"]
const tied_names = ["eye", "bee-ee", "bee-b", "bee", "pie"]

type Picks = List<u8> where 1 <= it.size <= 3

test "a cheapest line-up that covers every word is shown if there's one, and else the first" (
  words: Picks,
  names: Picks,
) {
  made = strip_of(
    words.map(pick => tied_words[pick % tied_words.size]).join(" "),
    names.map(pick => tied_names[pick % tied_names.size]).join(" "),
  )

  var wanted = List<(Sound, Size)>()
  for at, word in made.message.words { wanted.append(word.sounds.map(sound => (sound, at))) }
  ways = all_ways(lineup.spoken(made.tiles.map(each => each.sounds())), wanted)
  least = ways.map(way => way.cost).min()
  cheapest = ways.filter(way => way.cost == least)
  covering = cheapest.filter(way => Set.of(way.heard).size == words.size).map(way => way.steps)

  verdict = made.judge()
  shown = verdict.matches
    .map(each => if each.said is none { "_" } else if each.wanted is none { "+" } else { "=" })
    .join("")
  expect (verdict.silent_word is none) == (not covering.is_empty())
  if covering.is_empty() or covering.has(cheapest[0].steps) {
    expect shown == cheapest[0].steps
  } else {
    expect covering.has(shown)
  }
}
