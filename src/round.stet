// A friend's try at guessing a strip. The message is private to this module, which gives it out
// only through `answer`, so keep this module small.
part round_proofs

import ./lineup
import ./message { Message, Vocabulary, Word }
import ./strip { Strip }
import ./tile { Tile }

pub type Stage = guessing | solved | surrendered

// A score is a percentage. A miss has the same sounds if the game had to guess some of them.
pub type Closeness = cant_say | score(Int) | same_sounds

pub data Miss { guess: Text, closeness: Closeness }

pub type Round {
  secret: Message,
  pub readonly tiles: List<Tile>,
  // How many letters each word has.
  pub readonly blanks: List<Size>,
  pub readonly misses: List<Miss> = [],
  pub readonly stage: Stage = :guessing,
}
  claim @blanks.size == @secret.words.size
  claim every at, count in @blanks { count == message.letter_count(@secret.words[at].text) }

  // The message never changes, and a round that's over stays as it ended.
  claim every method {
    @secret == old @secret and (old @stage is :guessing or @stage == old @stage)
  }

pub fn Round.new(strip: Strip) -> Round {
  claim result.stage is :guessing and result.secret == strip.message
  claim result.tiles == strip.tiles and result.misses.is_empty()

  blanks: List<Size> = strip.message.words.map(word => message.letter_count(word.text))
  Round { secret: strip.message, tiles: strip.tiles, blanks }
}

pub fn Round.answer(self) -> Strip? {
  claim (result is none) == (@stage is :guessing)
  claim if result is some(strip) { strip.message == @secret and strip.tiles == @tiles }

  if @stage is :guessing { none } else { Strip { message: @secret, tiles: @tiles } }
}

pub fn Round.guess(edit self, text: Str) {
  claim if old @stage is :guessing {
    @stage == if is_right(text, @secret) { Stage.solved } else { Stage.guessing }
  }

  // A wrong guess adds one miss, which tells nothing about the message but how close it was.
  claim identical(self, Round { ..old self, stage: @stage, misses: @misses })
  claim if @stage is :guessing and not text.is_blank() {
    @misses == old @misses + [Miss { guess: text.trim(), closeness: closeness(text, @secret) }]
  } else {
    @misses == old @misses
  }

  if @stage is not :guessing { return }
  if is_right(text, @secret) {
    @stage = :solved
  } else if not text.is_blank() {
    @misses.push(Miss { guess: text.trim(), closeness: closeness(text, @secret) })
  }
}

pub fn Round.surrender(edit self) {
  claim if old @stage is :guessing { @stage is :surrendered }
  claim identical(self, Round { ..old self, stage: @stage })

  if @stage is :guessing { @stage = :surrendered }
}

// The letters count as well as the sounds, since a word may have been given sounds in brackets. A
// word of the message can be meant as the message says it, or as it's usually said.
fn is_right(guess: Str, secret: Message) -> Bool {
  claim never panics
  claim result
    == (message.spelling(guess) == message.spelling(secret.text)
      or message.parse(guess) returns plainly and is_sure_match(plainly, secret)
      or message.parse(guess, secret.vocabulary()) returns said and is_sure_match(said, secret))

  message.spelling(guess) == message.spelling(secret.text)
    or sounds_right(guess, Map(), secret)
    or sounds_right(guess, secret.vocabulary(), secret)
}

// Sounds that were guessed from a word's spelling count only where the message says it that way.
fn sounds_right(guess: Str, known: Vocabulary, secret: Message) -> Bool {
  said = heard(guess, known) else return false
  said.sounds == secret.sounds and said.words.all(word => not word.is_guessed or says(secret, word))
}

fn says(secret: Message, word: Word) -> Bool {
  secret.words.any(
    own => own.sounds == word.sounds and message.spelling(own.text) == message.spelling(word.text)
  )
}

fn closeness(guess: Str, secret: Message) -> Closeness {
  // It's the score that the guess's words would get if they were pictures, unless that's 100%.
  claim if message.parse(guess, secret.vocabulary()) returns said {
    percent = lineup.percent(least_cost(said, secret), secret.sounds.size)
    if percent == 100 {
      result is :same_sounds
    } else {
      result is :score(shown) and shown == percent
    }
  } else {
    result is :cant_say
  }

  claim (result is :same_sounds)
    == (message.parse(guess, secret.vocabulary()) returns said and said.sounds == secret.sounds)

  words = heard(guess, secret.vocabulary())?.words else return :cant_say
  said = lineup.spoken(words.map(word => word.sounds))
  proof words_run_together(words)
  proof lineup.free_from(said, secret.sounds, 0)

  score = lineup.score(lineup.line_up(said, secret.sounds).cost, secret.sounds.size)
  if score == 100 { :same_sounds } else { :score(score) }
}

fn heard(guess: Str, known: Vocabulary) -> Message? {
  message.parse(guess, known) catch _ { return none }
}
