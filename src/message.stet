// A secret message, and how it's said. A word's sounds can be given after it: Sean[sh aw n].
part message_proofs

import unicode
import ./dictionary { Ending }
import ./phonics
import ./sounds { Sound, Sounds }
import ./spelling {
  comparison_key, dictionary_key, is_apostrophe, is_in_word, is_word_start, lower_letters,
}

// `is_guessed` means that the sounds were worked out from the spelling, and may be wrong.
pub data Word { text: Text, sounds: Sounds, is_guessed: Bool }

pub type Message {
  // As it was typed.
  pub readonly written: Text,
  // Without the sounds in brackets.
  pub readonly text: Text,
  pub readonly words: List<Word>,
  // Those of all the words.
  pub readonly sounds: Sounds,
}
  claim @sounds == @words.flat_map(word => word.sounds)

pub type Problem = no_words | cant_say(Text) | unknown_sound(Text) | bad_brackets

pub fn Problem.explain(self) -> Text {
  match self {
    :no_words => "Type a few words."
    :cant_say(word) => "How is \"{word}\" said? Spell it out, or add its [sounds]."
    :unknown_sound(name) => "There's no sound \"{name}\"."
    :bad_brackets => "Put sounds in brackets right after a word: Sean[sh aw n]"
  }
}

// The sounds of some words, by their `comparison_key`.
pub type Vocabulary = Map<Text, Sounds>

// How the message says its words. One that it says in two ways is left out.
pub fn Message.vocabulary(self) -> Vocabulary {
  claim every key, spoken in result {
    any word in @words { comparison_key(word.text) == key and word.sounds == spoken }
  }

  var found = Vocabulary(), in_doubt = Set<Text>()
  for word in @words {
    key = comparison_key(word.text)
    if found.get(key) is some(earlier) and earlier != word.sounds { in_doubt.add(key) }
    found[key] = word.sounds
  }

  found.retain((key, _) => not in_doubt.has(key))
  found
}

// A word that's `known` is said that way, unless it has brackets.
pub fn parse(written: Str, known: Vocabulary = Map()) -> Message {
  claim if succeeds { result.written == written and has_good_brackets(written) }
  claim if succeeds { result.text == without_brackets(written).trim() }
  claim if succeeds {
    result.words.size == typed_words(written).size
      and every at, word in result.words { is_said_rightly(word, typed_words(written)[at], known) }
  }

  // A message that can be said is never refused.
  claim if has_good_brackets(written)
      and typed_words(written).size > 0
      and every typed in typed_words(written) { can_be_said(typed) } {
    succeeds
  }

  var text = "", words = List<Word>(), rest = written
  while not rest.is_empty() {
    invariant has_good_brackets(written) == has_good_brackets(rest)
    invariant without_brackets(written) == text + without_brackets(rest)
    invariant words.size <= typed_words(written).size
      and typed_words(written)[words.size..] == typed_words(rest)
    invariant every at, word in words { is_said_rightly(word, typed_words(written)[at], known) }

    (between, run, after) = next_word(rest)
    if between.has('[') or between.has(']') { fail Problem.bad_brackets }

    text.add("{between}{run}")
    rest = after
    if run.is_empty() { break }

    word = without_quotes(run)
    if after.strip_prefix("[") is some(opened) {
      (given, some(following)) = opened.cut(']') else fail Problem.bad_brackets
      prove typed_words(written).get(words.size) is some(typed) and typed.given == given
      stem = read_sounds(given)
      if joined_ending(following) is some(ending) {
        (apostrophe, tail, remaining) = next_word(following)
        text.add("{apostrophe}{tail}")
        whole = "{run}{apostrophe}{without_quotes(tail)}"
        words.push(Word {
          text: whole,
          sounds: stem + ending.sounds_after(stem),
          is_guessed: false,
        })

        rest = remaining
      } else {
        words.push(Word { text: word, sounds: stem, is_guessed: false })
        rest = following
      }
    } else if known.get(comparison_key(word)) is some(given) {
      words.push(Word { text: word, sounds: given, is_guessed: false })
    } else {
      words.push(pronounce(word))
    }
  }

  spoken = Sounds.of(words.flat_map(word => word.sounds)) else fail Problem.no_words
  Message { written, text: text.trim(), words, sounds: spoken }
}

// One word, and that word as it was written, with any brackets.
pub data WrittenWord { text: Text, written: Str }

// Splits a text into its words, even if it can't be said. A bracket that's out of place is skipped,
// like other punctuation.
pub fn split_words(text: Str) -> List<WrittenWord> {
  var found = List<WrittenWord>(), rest = text
  loop {
    (between, run, after) = next_word(rest)
    if run.is_empty() { return found }

    var whole: Text = run, following = after
    if past_brackets(after) is some(past) {
      following = past
      if joined_ending(past) is not none {
        (apostrophe, tail, remaining) = next_word(past)
        whole.add("{apostrophe}{tail}")
        following = remaining
      }
    }

    written = rest[between.size..rest.size - following.size]
    found.push(WrittenWord { text: without_quotes(whole), written })
    rest = following
  }
}

// Returns what's before the first word, that word, and what's after it.
fn next_word(text: Str) -> (Str, Str, Str) {
  claim never panics
  claim terminates
  claim result.0 + result.1 + result.2 == text
  claim if result.1.is_empty() { result.2.is_empty() }
  claim if result.1.chars.first() is some(char) { is_word_start(char) }
  claim if result.2.chars.first() is some(char) { not is_in_word(char) }

  (between, from_word) = unicode.split_prefix_where(text, char => not is_word_start(char))
  (run, after) = unicode.split_prefix_where(from_word, is_in_word)
  (between, run, after)
}

// What follows the pair of brackets that this text starts with.
fn past_brackets(text: Str) -> Str? {
  if text.starts_with("[") { text.cut(']').1 } else { none }
}

// Takes what follows a word's brackets. Its `next_word` belongs to that word if it comes at once,
// is just a plain ending, and has no brackets of its own.
fn joined_ending(following: Str) -> Ending? {
  claim never panics
  claim terminates

  (between, run, after) = next_word(following)
  if run.is_empty() or between is not "" | "'" | "’" or past_brackets(after) is not none {
    return none
  }

  typed = dictionary_key(between) + dictionary_key(without_quotes(run))
  Ending.all.first_where(ending => ending.is_plain and ending.letters == typed)
}

// An apostrophe at the end closes a quotation, or else isn't heard.
fn without_quotes(run: Str) -> Str {
  claim never panics
  claim terminates
  claim result.size <= run.size

  unicode.trim_where(run, is_apostrophe)
}

fn read_sounds(given: Str) -> Sounds {
  claim succeeds == names_sounds(given)
  claim if succeeds { sounds.are_named(result, given.lower_ascii()) }

  spoken = sounds.parse(given.lower_ascii()) catch e { fail Problem.unknown_sound(e.name) }
  Sounds.of(spoken) else fail Problem.bad_brackets
}

fn pronounce(text: Str) -> Word {
  claim never panics
  claim if succeeds { result.text == text }
  claim if is_a_to_z(lower_letters(text)) { succeeds }

  // A guess is always marked.
  claim if succeeds and not result.is_guessed {
    is_vouched_for(dictionary_key(text), result.sounds)
  }

  // A stored word is said exactly so, and isn't marked.
  claim if dictionary.words.get(dictionary_key(text)) is some(stored) {
    succeeds and result.sounds == stored and not result.is_guessed
  }

  if dictionary.look_up(dictionary_key(text)) is some(stored) {
    return Word { text, sounds: stored, is_guessed: false }
  }

  plain = lower_letters(text)
  if plain.is_empty() or not plain.bytes.all(letter => letter is 'a'..='z') {
    fail Problem.cant_say(text)
  }

  guessed = dictionary.guess_from_stem(dictionary_key(text)) else phonics.sound_out(plain)
  Word { text, sounds: guessed, is_guessed: true }
}
