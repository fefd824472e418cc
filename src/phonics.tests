test "regular spellings are sounded out" {
  (word, expected) = each(
    ("kate", "k ay t"),
    ("mike", "m ie k"),
    ("sally", "s a l ee"),
    ("knack", "n a k"),
    ("phoned", "f oh n d"),
    ("juggle", "j uh g uh l"),
    ("fraction", "f r a k sh uh n"),
    ("slices", "s l ie s i z"),
    ("hiss", "h i s"),
    ("shed", "sh e d"),
    ("fright", "f r ie t"),
    ("ratings", "r ay t i ng z"),
    ("openings", "oh p e n i ng z"),
    ("fixings", "f i k s i ng z"),
  )
  expect sounds.spell(sound_out(word)) == expected
}

test "the rules get most of the dictionary's sounds right" {
  var right = 0, total = 0
  for word, listed in dictionary.words {
    guessed = sound_out(word.replace("'", ""))
    right += listed.count(sound => guessed.has(sound))
    total += max(listed.size, guessed.size)
  }

  expect right * 100 >= total * 80
}

type Letter = u8 where 'a' <= it <= 'z'

test "any letters have a sound" (first: Letter, rest: List<Letter>) {
  var word = ""
  for letter in [first] + rest { word.push(letter) }
  expect not sound_out(word).is_empty()
}
