// Compares a guess with a message: whether it's right, which words it finds and how close it
// sounds. A Round passes its message in, and nothing here can ask for it.
part comparison_proofs

import ./blanks { Filling }
import ./lineup
import ./message { Message, Vocabulary, Word, WrittenWord }
import ./sounds { Sounds }
import ./spelling { comparison_key }

// A score is a percentage. A miss has the same sounds if the game had to guess some of them.
pub type Closeness = cant_say | score(Int) | same_sounds

// The letters count as well as the sounds, since a word may have been given sounds in brackets. A
// word of the message can be meant as the message says it, or as it's usually said.
pub fn is_right(guess: Str, secret: Message) -> Bool {
  claim never panics
  claim result
    == (comparison_key(guess) == comparison_key(secret.text)
      or message.parse(guess) returns plainly and is_sure_match(plainly, secret)
      or message.parse(guess, secret.vocabulary()) returns said and is_sure_match(said, secret))

  comparison_key(guess) == comparison_key(secret.text)
    or sounds_right(guess, Map(), secret)
    or sounds_right(guess, secret.vocabulary(), secret)
}

fn sounds_right(guess: Str, known: Vocabulary, secret: Message) -> Bool {
  said = heard(guess, known) else return false
  said.sounds == secret.sounds and has_sure_sounds(said, secret)
}

// Sounds that were guessed from a word's spelling count only where the message says it that way.
fn has_sure_sounds(said: Message, secret: Message) -> Bool {
  said.words.all(word => not word.is_guessed or says(secret, word))
}

fn says(secret: Message, word: Word) -> Bool {
  secret.words.any(
    own => own.sounds == word.sounds and comparison_key(own.text) == comparison_key(word.text)
  )
}

pub fn with_words_found(fillings: [Filling], guess: Str, secret: Message) -> List<Filling> {
  require fillings.size == secret.words.size

  claim result.size == fillings.size
  claim every at, filling in result {
    if finds(guess, secret.words[at], secret) {
      filling is :found(text) and text == secret.words[at].text
    } else {
      filling == fillings[at]
    }
  }

  is_found = words_found(guess, secret)
  List.filled_by(fillings.size, at => if is_found[at] {
    Filling.found(secret.words[at].text)
  } else {
    fillings[at]
  })
}

// Each of the guess's words is heard alone, in both of the ways that could solve the round.
fn words_found(guess: Str, secret: Message) -> List<Bool> {
  claim result.size == secret.words.size
  claim every at, is_found in result { is_found == finds(guess, secret.words[at], secret) }

  typed = message.split_words(guess)
  keys = Set.of(typed.map(each => comparison_key(each.text)))
  usual = sure_sounds(typed, Map(), secret)
  as_known = sure_sounds(typed, secret.vocabulary(), secret)
  prove every word in secret.words {
    if keys.has(comparison_key(word.text)) { finds(guess, word, secret) }
  }

  prove every word in secret.words {
    if usual.has(word.sounds) { finds(guess, word, secret) }
  }

  prove every word in secret.words {
    if as_known.has(word.sounds) { finds(guess, word, secret) }
  }

  secret.words.map(
    word => keys.has(comparison_key(word.text))
      or usual.has(word.sounds)
      or as_known.has(word.sounds)
  )
}

fn sure_sounds(typed: [WrittenWord], known: Vocabulary, secret: Message) -> Set<Sounds> {
  claim every spoken: Sounds {
    result.has(spoken) == any each in typed { is_surely(each.written, spoken, known, secret) }
  }

  var found = Set<Sounds>()
  for done, each in typed {
    invariant every spoken: Sounds {
      found.has(spoken)
        == any earlier in typed[..done] { is_surely(earlier.written, spoken, known, secret) }
    }

    said = heard(each.written, known) else continue
    if has_sure_sounds(said, secret) { found.add(said.sounds) }
  }

  found
}

pub fn closeness(guess: Str, secret: Message) -> Closeness {
  // It's the score that the guess's words would get if they were pictures, unless that's 100%.
  claim if message.parse(guess, secret.vocabulary()) returns said {
    percent = lineup.percent(least_cost(said, secret), secret.sounds.size)
    if percent == 100 {
      result is :same_sounds
    } else {
      result is :score(shown) and shown == percent
    }
  } else {
    result is :cant_say
  }

  claim (result is :same_sounds)
    == (message.parse(guess, secret.vocabulary()) returns said and said.sounds == secret.sounds)

  words = heard(guess, secret.vocabulary())?.words else return :cant_say
  said = lineup.spoken(words.map(word => word.sounds))
  proof words_run_together(words)
  proof lineup.free_from(said, secret.sounds, 0)

  score = lineup.score(lineup.line_up(said, secret.sounds).cost, secret.sounds.size)
  if score == 100 { :same_sounds } else { :score(score) }
}

fn heard(guess: Str, known: Vocabulary) -> Message? {
  message.parse(guess, known) catch _ { return none }
}
