// Pictures have commas between them, as in "w e l, y oo".
fn said_by(pictures: Str) -> List<Spoken> {
  var groups = List<List<Sound>>()
  for picture in pictures.split(',') { groups.push(sounds.parse(picture)) }
  spoken(groups)
}

// Writes = for a pair, _ for a gap and + for an extra.
fn shape(pictures: Str, wanted: Str) -> (Text, Int) {
  lined_up = line_up(said_by(pictures), sounds.parse(wanted))
  marks = lined_up.columns.map(column => match column.step {
    :pair => "="
    :gap => "_"
    :extra => "+"
  })

  (marks.join(""), lined_up.cost)
}

const proposal_sounds = "w i l y oo m e r ee m ee"

expect shape("w e l, y oo, m e r, n ee", proposal_sounds) == ("========_==", 15)
expect shape("", "") == ("", 0)
expect shape("", "m ee") == ("__", 20)
expect shape("m ee", "") == ("++", 14)
expect shape("b e r", "e r") == ("+==", 7)

test "a picture goes to the part of the message that it says" {
  expect shape("y oo", proposal_sounds) == ("___==______", 93)
}

test "of two equal places, a picture takes the first" {
  expect shape("m ee", "m ee m ee") == ("==__", 20)
}

test "a picture's sounds stay together" {
  expect shape("b ee", "b a t p ee").0 == "___=="
  expect shape("b, ee", "b a t p ee").0 == "=___="
}

// Tries every way to line the sounds up, and returns the lowest cost.
fn cheapest_by_search(said: [Spoken], wanted: [Sound]) -> Int {
  if said.is_empty() { return 10 * wanted.size }
  if wanted.is_empty() { return 7 * said.size }

  paired = sounds.cost(said[0].sound, wanted[0]) + cheapest_by_search(said[1..], wanted[1..])
  dropped = 7 + cheapest_by_search(said[1..], wanted)
  skipped = (if said[0].starts_picture { 11 } else { 14 }) + cheapest_by_search(said, wanted[1..])
  min(paired, min(dropped, skipped))
}

type Few<T> = List<T> where it.size <= 6

test "the cost is the lowest that a full search finds" (said: Few<Spoken>, wanted: Few<Sound>) {
  expect line_up(said, wanted).cost == cheapest_by_search(said, wanted)
}

test "amid other sounds, a similar one still scores better than an unrelated one" {
  wanted = each(Sound.all)
  var worst_similar = 0, best_unrelated = Int.max_value()
  for said in Sound.all {
    cost = line_up(spoken([[:m, said, :ee]]), [:m, wanted, :ee]).cost
    if sounds.likeness(said, wanted) is :unrelated {
      best_unrelated = min(best_unrelated, cost)
    } else {
      worst_similar = max(worst_similar, cost)
    }
  }

  expect worst_similar < best_unrelated
}
