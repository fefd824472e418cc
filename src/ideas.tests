import ./compose_screen
import ./dictionary
import ./draft { Draft }
import ./fixtures { strip_of }
import ./strip { Strip }

fn gap_in(text: Str, names: Str, cursor: Size) -> (Size, Text)? {
  gap = try next_gap(strip_of(text, names).judge().matches, cursor)
  (gap.after, sounds.spell(gap.sounds))
}

test "the gap is the first from the cursor on, or else the first of all" {
  expect gap_in("will you marry me", "ewe", 1) == (1, "m e r ee m ee")
  expect gap_in("will you marry me", "ewe", 0) == (0, "w i l")
  expect gap_in("will you marry me", "well ewe mare knee", 4) == (3, "ee")
  expect gap_in("black", "bat", 1) is none and gap_in("you", "ewe", 0) is none
}

test "the best idea comes first" {
  expect suggest(sounds.parse("y oo m e r"))[0].caption() == "ewe"
  expect suggest(sounds.parse("m e r ee"))[0].caption() == "mare"
  expect suggest([:ee])[0].sounds() == [:ee]
}

fn by_first_ideas(text: Str) -> Strip {
  var built = Draft.new(strip_of(text))
  for _ in built.strip.message.sounds {
    built.offer_ideas()
    built.add_chosen()
  }

  built.strip
}

test "taking the first idea each time finishes every suggested message" {
  for text in compose_screen.suggestions { expect by_first_ideas(text).judge().is_finished() }
}

test "taking the first idea each time finishes every stored word" {
  set_time_limit(120s)
  for word, _ in dictionary.words { expect by_first_ideas(word).judge().is_finished() }
}
