// A friend's try at guessing a strip. The message is private to this module, which gives it out
// only through `answer`, so keep this module small.
part round_proofs

import ./lineup
import ./message { Message, Vocabulary, Word }
import ./strip { Strip }
import ./tile { Tile }

pub type Stage = guessing | solved | surrendered

// `closeness` is a percentage, and is none for a guess that can't be said.
pub data Miss { guess: Text, closeness: Int? }

pub type Round {
  secret: Message,
  pub readonly tiles: List<Tile>,
  // How many letters each word has.
  pub readonly blanks: List<Size>,
  pub readonly misses: List<Miss> = [],
  pub readonly stage: Stage = :guessing,
}
  claim @blanks.size == @secret.words.size
  claim every at, count in @blanks { count == message.letter_count(@secret.words[at].text) }

  // The message never changes, and a round that's over stays as it ended.
  claim every method {
    @secret == old @secret and (old @stage is :guessing or @stage == old @stage)
  }

pub fn Round.new(strip: Strip) -> Round {
  claim result.stage is :guessing and result.secret == strip.message
  claim result.tiles == strip.tiles and result.misses.is_empty()

  blanks: List<Size> = strip.message.words.map(word => message.letter_count(word.text))
  Round { secret: strip.message, tiles: strip.tiles, blanks }
}

pub fn Round.answer(self) -> Strip? {
  claim (result is none) == (@stage is :guessing)
  claim if result is some(strip) { strip.message == @secret and strip.tiles == @tiles }

  if @stage is :guessing { none } else { Strip { message: @secret, tiles: @tiles } }
}

pub fn Round.guess(edit self, text: Str) {
  claim if old @stage is :guessing {
    @stage == if is_right(text, @secret) { Stage.solved } else { Stage.guessing }
  }

  // A wrong guess adds one miss, which tells nothing about the message but how close it was.
  claim identical(self, Round { ..old self, stage: @stage, misses: @misses })
  claim if @stage is :guessing and not text.is_blank() {
    @misses == old @misses + [Miss { guess: text.trim(), closeness: closeness(text, @secret) }]
  } else {
    @misses == old @misses
  }

  if @stage is not :guessing { return }
  if is_right(text, @secret) {
    @stage = :solved
  } else if not text.is_blank() {
    @misses.push(Miss { guess: text.trim(), closeness: closeness(text, @secret) })
  }
}

pub fn Round.surrender(edit self) {
  claim if old @stage is :guessing { @stage is :surrendered }
  claim identical(self, Round { ..old self, stage: @stage })

  if @stage is :guessing { @stage = :surrendered }
}

// The letters count as well as the sounds, since a word may have been given sounds in brackets. A
// word of the message can be meant as the message says it, or as it's usually said.
fn is_right(guess: Str, secret: Message) -> Bool {
  claim result
    == (message.spelling(guess) == message.spelling(secret.text)
      or message.parse(guess) returns plainly and plainly.sounds == secret.sounds
      or message.parse(guess, secret.vocabulary()) returns said and said.sounds == secret.sounds)

  message.spelling(guess) == message.spelling(secret.text)
    or heard(guess, Map())?.sounds == secret.sounds
    or heard(guess, secret.vocabulary())?.sounds == secret.sounds
}

fn closeness(guess: Str, secret: Message) -> Int? {
  // It's the score that the guess's words would get if they were pictures.
  claim if message.parse(guess, secret.vocabulary()) returns said {
    result == lineup.percent(least_cost(said, secret), secret.sounds.size)
  } else {
    result is none
  }

  said = lineup.spoken((try heard(guess, secret.vocabulary())).words.map(word => word.sounds))
  lineup.score(lineup.line_up(said, secret.sounds).cost, secret.sounds.size)
}

fn heard(guess: Str, known: Vocabulary) -> Message? {
  message.parse(guess, known) catch _ { return none }
}
