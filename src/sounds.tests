test "sounds are graded as a listener would grade them" {
  expect likeness(:e, :i) is :close and likeness(:n, :m) is :close and likeness(:b, :p) is :close
  expect likeness(:t, :k) is :near and likeness(:l, :r) is :near and likeness(:ee, :y) is :near
  expect likeness(:k, :m) is :unrelated and likeness(:ee, :oo) is :unrelated
}

// The proofs take these from the code.
expect [cost(:n, :n), cost(:n, :m), cost(:t, :k), cost(:k, :m)] == [0, 2, 5, 17]

test "only r, w and y can stand in for a vowel" {
  vowel = each(Sound.all.filter(sound => sound.is_vowel))
  for sound in Sound.all {
    if not sound.is_vowel and sound is not :r | :w | :y {
      expect likeness(sound, vowel) is :unrelated
    }
  }
}

test "sounds read back as they're spelled" (spoken: List<Sound>) {
  expect parse(spell(spoken)) == spoken
}

expect parse(" w e  l") == [:w, :e, :l]
expect parse("c a t") fails UnknownSound { name: "c" }
