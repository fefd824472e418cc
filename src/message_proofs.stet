// How a message is written, and what's promised of how its words are said.
part of message

// A word as it was typed, what's in the brackets after it, and any ending after those.
spec data Typed { text: Str, given: Str?, joined: Joined? = none }

// `whole` is the word with its ending.
spec data Joined { whole: [u8], ending: Ending }

// The words of a message, as far as its first bracket that's out of place.
spec fn typed_words(written: Str) -> [Typed] {
  decreases written.size
  claim every typed in result { typed.text.size <= written.size }
  claim every typed in result {
    if typed.given is some(given) { given.size <= written.size }
  }

  (between, run, after) = next_run(written)
  if run.is_empty() or between.has('[') or between.has(']') { return [] }

  text = without_quotes(run)
  if not after.starts_with("[") { return [Typed { text, given: none }] + typed_words(after) }
  end = after.find(']') else return []
  (given, following) = (after[1..end], after[end + 1..])
  (apostrophe, tail, remaining) = next_run(following)
  ending = joined_ending(apostrophe, tail, remaining)
    else return [Typed { text, given }] + typed_words(following)
  joined = Joined { whole: run + apostrophe + without_quotes(tail), ending }
  [Typed { text, given, joined }] + typed_words(remaining)
}

// Every bracket is in a pair that comes right after a word.
spec fn has_good_brackets(written: Str) -> Bool {
  decreases written.size

  (between, run, after) = next_run(written)
  if between.has('[') or between.has(']') { return false }
  if run.is_empty() { return true }
  if not after.starts_with("[") { return has_good_brackets(after) }
  after.find(']') is some(end) and has_good_brackets(after[end + 1..])
}

spec fn without_brackets(written: Str) -> [u8] {
  decreases written.size

  (between, run, after) = next_run(written)
  if run.is_empty() { return between }
  if after.starts_with("[") and after.find(']') is some(end) {
    return between + run + without_brackets(after[end + 1..])
  }

  between + run + without_brackets(after)
}

// These two put what `cut_word` found in the terms above, for its claims.
spec fn Cut.typed(self) -> Typed {
  (text, given) = (without_quotes(@run), @given)
  ending = @ending else return Typed { text, given }
  whole = @run + ending.apostrophe + without_quotes(ending.run)
  Typed { text, given, joined: Joined { whole, ending: ending.kind } }
}

spec fn Cut.unbracketed(self) -> [u8] {
  ending = @ending else return @before + @run
  @before + @run + ending.apostrophe + ending.run
}

spec fn can_be_said(typed: Typed) -> Bool {
  if typed.given is some(given) {
    names_sounds(given)
  } else {
    is_a_to_z(lower_letters(typed.text))
  }
}

spec fn names_sounds(given: Str) -> Bool {
  names = given.lower_ascii().word_list()
  names.size > 0 and every name in names { sounds.is_name(name) }
}

spec fn is_a_to_z(word: [u8]) -> Bool {
  word.size > 0 and every letter in word { letter is 'a'..='z' }
}

// A word with brackets is said as they say, and then any ending as after a stored word. A known one
// is said as it's known, and a stored one as it's stored. None is marked. Any other is marked,
// unless it's a stored word with a plain ending.
spec fn is_said_rightly(word: Word, typed: Typed, known: Vocabulary) -> Bool {
  if typed.joined is some(joined) {
    return word.text == joined.whole
      and not word.is_guessed
      and typed.given is some(given)
      and read_sounds(given) returns stem
      and word.sounds == stem + joined.ending.sounds_after(stem)
  }

  if word.text != typed.text { return false }
  if typed.given is some(given) {
    return sounds.are_named(word.sounds, given.lower_ascii()) and not word.is_guessed
  }

  if known.get(comparison_key(word.text)) is some(given) {
    return word.sounds == given and not word.is_guessed
  }

  if dictionary.words.get(dictionary_key(word.text)) is some(stored) {
    return word.sounds == stored and not word.is_guessed
  }

  word.is_guessed or is_vouched_for(dictionary_key(word.text), word.sounds)
}

// Whether this is a stored word with its stored sounds, or that and an ending that can't change it.
spec fn is_vouched_for(word: Str, spoken: [Sound]) -> Bool {
  dictionary.words.get(word) == spoken
    or ["s", "'s", "'ll", "'ve", "'d", "'m"].any(
      ending => word.strip_suffix(ending) is some(base)
        and dictionary.words.get(base) is some(stem)
        and stem.size < spoken.size
        and spoken[..stem.size] == stem
    )
}
