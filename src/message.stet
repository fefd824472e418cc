// A secret message, and how it's said. A word's sounds can be given after it: Sean[sh aw n].
part message_proofs

import unicode
import ./dictionary { Ending }
import ./phonics
import ./sounds { Sound, Sounds }
import ./spelling {
  comparison_key, dictionary_key, is_apostrophe, is_in_word, is_word_start, lower_letters,
}

// `is_guessed` means that the sounds were worked out from the spelling, and may be wrong.
pub data Word { text: Text, sounds: Sounds, is_guessed: Bool }

pub type Message {
  // As it was typed.
  pub readonly written: Text,
  // Without the sounds in brackets.
  pub readonly text: Text,
  pub readonly words: List<Word>,
  // Those of all the words.
  pub readonly sounds: Sounds,
}
  claim @sounds == @words.flat_map(word => word.sounds)

pub type Problem = no_words | cant_say(Text) | unknown_sound(Text) | bad_brackets

pub fn Problem.explain(self) -> Text {
  match self {
    :no_words => "Type a few words."
    :cant_say(word) => "How is \"{word}\" said? Spell it out, or add its [sounds]."
    :unknown_sound(name) => "There's no sound \"{name}\"."
    :bad_brackets => "Put sounds in brackets right after a word: Sean[sh aw n]"
  }
}

// The sounds of some words, by their `comparison_key`.
pub type Vocabulary = Map<Text, Sounds>

// How the message says its words. One that it says in two ways is left out.
pub fn Message.vocabulary(self) -> Vocabulary {
  claim every key, spoken in result {
    any word in @words { comparison_key(word.text) == key and word.sounds == spoken }
  }

  var found = Vocabulary(), in_doubt = Set<Text>()
  for word in @words {
    key = comparison_key(word.text)
    if found.get(key) is some(earlier) and earlier != word.sounds { in_doubt.add(key) }
    found[key] = word.sounds
  }

  found.retain((key, _) => not in_doubt.has(key))
  found
}

// A word that's `known` is said that way, unless it has brackets.
pub fn parse(written: Str, known: Vocabulary = Map()) -> Message {
  claim if succeeds { result.written == written and has_good_brackets(written) }
  claim if succeeds { result.text == without_brackets(written).trim() }
  claim if succeeds {
    result.words.size == typed_words(written).size
      and every at, word in result.words { is_said_rightly(word, typed_words(written)[at], known) }
  }

  // A message that can be said is never refused.
  claim if has_good_brackets(written)
      and typed_words(written).size > 0
      and every typed in typed_words(written) { can_be_said(typed) } {
    succeeds
  }

  var text = "", words = List<Word>(), rest = written
  while not rest.is_empty() {
    invariant has_good_brackets(written) == has_good_brackets(rest)
    invariant without_brackets(written) == text + without_brackets(rest)
    invariant words.size <= typed_words(written).size
      and typed_words(written)[words.size..] == typed_words(rest)

    // Each word so far is said as the claim above promises.
    invariant every at, word in words { is_said_rightly(word, typed_words(written)[at], known) }

    cut = cut_word(rest)
    if cut.has_stray_bracket() { fail Problem.bad_brackets }

    text.add("{cut.before}{cut.run}")
    if cut.ending is some(ending) { text.add("{ending.apostrophe}{ending.run}") }
    rest = cut.rest
    if cut.run.is_empty() { break }

    words.push(say(cut, known))
  }

  spoken = Sounds.of(words.flat_map(word => word.sounds)) else fail Problem.no_words
  Message { written, text: text.trim(), words, sounds: spoken }
}

fn say(cut: Cut, known: Vocabulary) -> Word {
  claim if succeeds { is_said_rightly(result, cut.typed(), known) }
  claim if can_be_said(cut.typed()) { succeeds }

  text = cut.word()
  if cut.given is some(given) {
    stem = read_sounds(given)
    ending = cut.ending else return Word { text, sounds: stem, is_guessed: false }
    return Word { text, sounds: stem + ending.kind.sounds_after(stem), is_guessed: false }
  }

  spoken = known.get(comparison_key(text)) else return pronounce(text)
  Word { text, sounds: spoken, is_guessed: false }
}

// One word, and that word as it was written, with any brackets.
pub data WrittenWord { text: Text, written: Str }

// Splits a text into its words, even if it can't be said. A bracket that's out of place is skipped,
// like other punctuation.
pub fn split_words(text: Str) -> List<WrittenWord> {
  var found = List<WrittenWord>(), rest = text
  loop {
    cut = cut_word(rest)
    if cut.run.is_empty() { return found }

    written = rest[cut.before.size..rest.size - cut.rest.size]
    found.push(WrittenWord { text: cut.word(), written })
    rest = cut.rest
  }
}

// A text, cut around its first word. The comments go by `- Sean[sh aw n]'s car`.
type Cut {
  before: Str,                   // "- "
  run: Str,                      // "Sean", and empty if the text has no word
  given: Str? = none,            // "sh aw n"
  ending: JoinedEnding? = none,  // "'" and "s"
  rest: Str,                     // " car"
}
  claim if @ending is not none { @given is not none }

data JoinedEnding { kind: Ending, apostrophe: Str, run: Str }

fn cut_word(text: Str) -> Cut {
  claim never panics
  claim if result.run.is_empty() { result.rest.is_empty() and result.ending is none }
  claim has_good_brackets(text)
    == (not result.has_stray_bracket() and has_good_brackets(result.rest))
  claim without_brackets(text) == result.unbracketed() + without_brackets(result.rest)
  claim if not result.has_stray_bracket() {
    typed_words(text)
      == if result.run.is_empty() { [] } else { [result.typed()] + typed_words(result.rest) }
  }

  (before, run, after) = next_run(text)
  (given, following) = cut_brackets(after) else return Cut { before, run, rest: after }
  prove after.find(']') is some(end) and given == after[1..end] and following == after[end + 1..]
  prove has_good_brackets(text)
    == (not before.has('[') and not before.has(']') and has_good_brackets(following))
  prove without_brackets(text) == before + run + without_brackets(following)
  (apostrophe, tail, rest) = next_run(following)
  kind = joined_ending(apostrophe, tail, rest)
    else return Cut { before, run, given, rest: following }
  prove has_good_brackets(following) == has_good_brackets(rest)
  prove without_brackets(following) == apostrophe + tail + without_brackets(rest)
  Cut { before, run, given, ending: JoinedEnding { kind, apostrophe, run: tail }, rest }
}

// The word with any ending, and without its brackets or a closing quote.
fn Cut.word(self) -> Text {
  ending = @ending else return without_quotes(@run)
  "{@run}{ending.apostrophe}{without_quotes(ending.run)}"
}

// Whether a bracket comes before the word, or one opens right after it and never closes.
fn Cut.has_stray_bracket(self) -> Bool {
  @before.has('[') or @before.has(']') or @given is none and @rest.starts_with("[")
}

// Returns what's before the first run of letters and apostrophes, that run, and what's after it.
fn next_run(text: Str) -> (Str, Str, Str) {
  claim never panics
  claim terminates
  claim result.0 + result.1 + result.2 == text
  claim if result.1.is_empty() { result.2.is_empty() }
  claim if result.1.chars.first() is some(char) { is_word_start(char) }
  claim if result.2.chars.first() is some(char) { not is_in_word(char) }

  (between, from_word) = unicode.split_prefix_where(text, char => not is_word_start(char))
  (run, after) = unicode.split_prefix_where(from_word, is_in_word)
  (between, run, after)
}

// If this text starts with a pair of brackets, returns what's in them and what follows them.
fn cut_brackets(text: Str) -> (Str, Str)? {
  opened = try text.strip_prefix("[")
  (inside, following) = opened.cut(']')
  (inside, try following)
}

// Takes the `next_run` after a word's brackets. That belongs to the word if it comes at once, is
// just a plain ending, and has no brackets of its own.
fn joined_ending(between: Str, run: Str, after: Str) -> Ending? {
  claim never panics
  claim terminates
  claim if result is not none {
    not run.is_empty()
      and not between.has('[')
      and not between.has(']')
      and not (after.starts_with("[") and after.find(']') is not none)
  }

  if run.is_empty() or between is not "" | "'" | "’" or cut_brackets(after) is not none {
    return none
  }

  typed = dictionary_key(between) + dictionary_key(without_quotes(run))
  Ending.all.first_where(ending => ending.is_plain and ending.letters == typed)
}

// An apostrophe at the end closes a quotation, or else isn't heard.
fn without_quotes(run: Str) -> Str {
  claim never panics
  claim terminates
  claim result.size <= run.size

  unicode.trim_where(run, is_apostrophe)
}

fn read_sounds(given: Str) -> Sounds {
  claim succeeds == names_sounds(given)
  claim if succeeds { sounds.are_named(result, given.lower_ascii()) }

  spoken = sounds.parse(given.lower_ascii()) catch e { fail Problem.unknown_sound(e.name) }
  Sounds.of(spoken) else fail Problem.bad_brackets
}

fn pronounce(text: Str) -> Word {
  claim never panics
  claim if succeeds { result.text == text }
  claim if is_a_to_z(lower_letters(text)) { succeeds }

  // A guess is always marked.
  claim if succeeds and not result.is_guessed {
    is_vouched_for(dictionary_key(text), result.sounds)
  }

  // A stored word is said exactly so, and isn't marked.
  claim if dictionary.words.get(dictionary_key(text)) is some(stored) {
    succeeds and result.sounds == stored and not result.is_guessed
  }

  if dictionary.look_up(dictionary_key(text)) is some(stored) {
    return Word { text, sounds: stored, is_guessed: false }
  }

  plain = lower_letters(text)
  if plain.is_empty() or not plain.bytes.all(letter => letter is 'a'..='z') {
    fail Problem.cant_say(text)
  }

  guessed = dictionary.guess_from_stem(dictionary_key(text)) else phonics.sound_out(plain)
  Word { text, sounds: guessed, is_guessed: true }
}
