fn said(word: Str) -> Text? { sounds.spell(try (look_up(word) else guess_from_stem(word))) }

test "words that sound alike have the same sounds, however they're spelled" {
  (first, second) = each(
    ("you", "ewe"),
    ("i", "eye"),
    ("would", "wood"),
    ("write", "right"),
    ("won", "one"),
    ("marry", "merry"),
  )
  expect said(first) is not none and said(first) == said(second)
}

test "every word has a vowel" {
  for _, spoken in words { expect spoken.any(sound => sound.is_vowel) }
}

test "everyday words with an ending are stored themselves" {
  for word in "going having thinking coming getting married loved kisses wishes".words() {
    expect words.has(word)
  }
}

test "an ending is said to suit its stem" {
  (word, expected) = each(
    ("cats", "k a t s"),
    ("dogs", "d aw g z"),
    ("kisses", "k i s i z"),
    ("roses", "r oh z i z"),
    ("walked", "w aw k t"),
    ("loved", "l uh v d"),
    ("wanted", "w ah n t i d"),
    ("i'm", "ie m"),
    ("it's", "i t s"),
    ("we'll", "w ee l"),
    ("could've", "k uu d uh v"),
    ("finally", "f ie n uh l ee"),
    ("wonderful", "w uh n d er f uh l"),
    ("bosses", "b aw s i z"),
    ("blacked", "b l a k t"),
    ("gloved", "g l uh v d"),
    ("nested", "n e s t i d"),
    ("coolly", "k oo l ee"),
    ("wishful", "w i sh f uh l"),
  )
  expect said(word) == expected
}

test "a stem is found when its ending has changed it" {
  (word, expected) = each(
    ("hating", "h ay t i ng"),
    ("running", "r uh n i ng"),
    ("married", "m e r ee d"),
    ("happiest", "h a p ee i s t"),
    ("doing", "d oo i ng"),
    ("singing", "s i ng i ng"),
    ("proving", "p r oo v i ng"),
    ("napping", "n a p i ng"),
    ("buried", "b e r ee d"),
    ("silliest", "s i l ee i s t"),
    ("mowing", "m oh i ng"),
    ("springing", "s p r i ng i ng"),
  )
  expect said(word) == expected
}

test "a stem whose last letter needn't be doubled is still found" {
  (word, expected) = each(
    ("busing", "b uh s i ng"),
    ("boxing", "b ah k s i ng"),
    ("sawed", "s aw d"),
    ("ohed", "oh d"),
    ("oked", "oh k ay d"),
  )
  expect said(word) == expected
}

// No word that ends in t takes "es", however many syllables it has.
expect said("secretes") is none

expect said("xylophone") is none and said("") is none and said("ing") is none
expect said("shed") is none and said("hiss") is none

test "any text can be looked up" (word: Text) {
  if (look_up(word) else guess_from_stem(word)) is some(spoken) { expect not spoken.is_empty() }
}
