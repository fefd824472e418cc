// A friend's try at guessing a strip. The message is private to this module, which gives out the
// whole of it only through `answer`, so keep this module small.
part round_proofs

import ./blanks { Filling }
import ./clues { Clue }
import ./gallery { pictures }
import ./labels { Label }
import ./lineup
import ./message { Message, Vocabulary, Word, WrittenWord }
import ./sounds { Sounds }
import ./strip { Strip }
import ./tile { Tile }

pub type Stage = guessing | solved | surrendered

// A score is a percentage. A miss has the same sounds if the game had to guess some of them.
pub type Closeness = cant_say | score(Int) | same_sounds

pub data Miss { guess: Text, closeness: Closeness }

pub type Round {
  secret: Message,
  pub readonly tiles: List<Tile>,
  // How many letters each word has.
  pub readonly blanks: List<Size>,
  pub readonly fillings: List<Filling>,
  pub readonly misses: List<Miss> = [],
  // Whether the latest miss had every word that was left to find, and so found none.
  pub readonly had_all_words: Bool = false,
  // One for each picture, once a hint has numbered the words.
  pub readonly labels: List<Label>? = none,
  pub readonly hints_taken: Size = 0,
  pub readonly stage: Stage = :guessing,
}
  claim @blanks.size == @secret.words.size
  claim every at, count in @blanks { count == message.letter_count(@secret.words[at].text) }

  claim @fillings.size == @secret.words.size
  claim every at, filling in @fillings { is_part_of(filling, @secret.words[at].text, @blanks[at]) }

  // Some word is always at least half hidden.
  claim any at, filling in @fillings {
    filling is :unfound(shown) and 2 * shown.size <= @blanks[at]
  }

  // No letter is filled in unless a miss found its word, or a hint was taken for it.
  claim every at, filling in @fillings {
    if filling is :found(_) {
      any miss in @misses { finds(miss.guess, @secret.words[at], @secret) }
    }
  }
  claim @fillings.sum(hinted_letters) <= @hints_taken

  claim if @labels is some(each) { each.size == @tiles.size and @hints_taken > 0 }

  // The message never changes, and a round that's over stays as it ended.
  claim every method {
    @secret == old @secret and (old @stage is :guessing or @stage == old @stage)
  }

pub fn Round.new(strip: Strip) -> Round {
  claim result.stage is :guessing and result.secret == strip.message
  claim result.tiles == strip.tiles and result.misses.is_empty()
  claim not result.had_all_words and every filling in result.fillings { filling is :unfound([]) }
  claim result.labels is none and result.hints_taken == 0

  blanks: List<Size> = strip.message.words.map(word => message.letter_count(word.text))
  fillings = List.filled(blanks.size, Filling.unfound([]))
  Round { secret: strip.message, tiles: strip.tiles, blanks, fillings }
}

pub fn Round.answer(self) -> Strip? {
  claim (result is none) == (@stage is :guessing)
  claim if result is some(strip) { strip.message == @secret and strip.tiles == @tiles }

  if @stage is :guessing { none } else { @strip() }
}

pub fn Round.has_same_strip(self, other: Round) -> Bool {
  claim result == (@strip() == other.strip())

  @secret == other.secret and @tiles == other.tiles
}

pub spec fn Round.holds(self, made: Strip) -> Bool { @strip() == made }

fn Round.strip(self) -> Strip { Strip { message: @secret, tiles: @tiles } }

pub fn Round.guess(edit self, text: Str) {
  claim if old @stage is :guessing {
    @stage == if is_right(text, @secret) { Stage.solved } else { Stage.guessing }
  }

  // A wrong guess adds one miss, which tells nothing about the message but how close it was, and
  // which words it has.
  claim identical(self, Round {
    ..old self,
    stage: @stage,
    misses: @misses,
    fillings: @fillings,
    had_all_words: @had_all_words,
  })

  claim if @stage is :guessing and not text.is_blank() {
    @misses == old @misses + [Miss { guess: text.trim(), closeness: closeness(text, @secret) }]
      and @had_all_words == every at, word in @secret.words {
        (old @fillings)[at] is :found(_) or finds(text.trim(), word, @secret)
      }
      and every at, word in @secret.words {
        if finds(text.trim(), word, @secret) and not @had_all_words {
          @fillings[at] is :found(_)
        } else {
          @fillings[at] == (old @fillings)[at]
        }
      }
  } else {
    @misses == old @misses and @fillings == old @fillings and @had_all_words == old @had_all_words
  }

  if @stage is not :guessing { return }
  if is_right(text, @secret) {
    @stage = :solved
  } else if not text.is_blank() {
    @misses.push(Miss { guess: text.trim(), closeness: closeness(text, @secret) })
    filled = with_words_found(@fillings, text.trim(), @secret)
    @had_all_words = filled.all(filling => filling is :found(_))
    if not @had_all_words { @fillings = filled }
  }
}

// One for each picture.
pub fn Round.clues(self) -> List<Clue> {
  spelling = message.spelling(@secret.text)
  @tiles.map(each => clues.of(pictures[each.picture].clue, spelling))
}

// `letter` has the position of its word.
type Hint = labels | letter(Size)

fn Round.next_hint(self) -> Hint? {
  claim (result is some(:labels))
    == (@stage is :guessing and @labels is none and @secret.words.size > 1)
  claim if result is some(:letter(word)) { blanks.is_next(word, @blanks, @fillings, @blanks.size) }
  claim if result is none and @stage is :guessing {
    blanks.is_next(none, @blanks, @fillings, @blanks.size)
  }

  if @stage is not :guessing { return none }
  if @labels is none and @blanks.size > 1 { return :labels }
  :letter(try blanks.next_to_hint(@blanks, @fillings))
}

pub fn Round.has_hint(self) -> Bool { @next_hint() is not none }

pub fn Round.take_hint(edit self) {
  // A hint gives just one thing, and isn't a guess.
  claim match (old self).next_hint() {
    none => identical(self, old self)
    some(:labels) => identical(self, Round {
      ..old self,
      labels: @labels,
      hints_taken: old @hints_taken + 1,
    })
      and @labels is some(given)
      and every at, label in given { labels.is_right(label, at, @strip().judge().matches) }
    some(:letter(word)) => identical(self, Round {
      ..old self,
      fillings: @fillings,
      hints_taken: old @hints_taken + 1,
    })
      and every at, filling in old @fillings {
        if at == word {
          filling is :unfound(before)
            and @fillings[at] is :unfound(after)
            and after.size == before.size + 1
        } else {
          @fillings[at] == filling
        }
      }
  }

  hint = @next_hint() else return
  match hint {
    :labels => @labels = labels.of(@strip().judge().matches, @tiles.size)
    :letter(word) => {
      :unfound(shown) = @fillings[word] else panic("a found word gets no hint")
      @fillings[word] = :unfound(message.split_letters(@secret.words[word].text)[..shown.size + 1])
    }
  }

  @hints_taken += 1
}

pub fn Round.surrender(edit self) {
  claim if old @stage is :guessing { @stage is :surrendered }
  claim identical(self, Round { ..old self, stage: @stage })

  if @stage is :guessing { @stage = :surrendered }
}

// The letters count as well as the sounds, since a word may have been given sounds in brackets. A
// word of the message can be meant as the message says it, or as it's usually said.
fn is_right(guess: Str, secret: Message) -> Bool {
  claim never panics
  claim result
    == (message.spelling(guess) == message.spelling(secret.text)
      or message.parse(guess) returns plainly and is_sure_match(plainly, secret)
      or message.parse(guess, secret.vocabulary()) returns said and is_sure_match(said, secret))

  message.spelling(guess) == message.spelling(secret.text)
    or sounds_right(guess, Map(), secret)
    or sounds_right(guess, secret.vocabulary(), secret)
}

fn sounds_right(guess: Str, known: Vocabulary, secret: Message) -> Bool {
  said = heard(guess, known) else return false
  said.sounds == secret.sounds and said.words.all(word => counts_as_unmarked(word, secret))
}

// Sounds that were guessed from a word's spelling count only where the message says it that way.
fn counts_as_unmarked(word: Word, secret: Message) -> Bool {
  not word.is_guessed or says(secret, word)
}

fn says(secret: Message, word: Word) -> Bool {
  secret.words.any(
    own => own.sounds == word.sounds and message.spelling(own.text) == message.spelling(word.text)
  )
}

fn with_words_found(fillings: [Filling], guess: Str, secret: Message) -> List<Filling> {
  require fillings.size == secret.words.size

  claim result.size == fillings.size
  claim every at, filling in result {
    if finds(guess, secret.words[at], secret) {
      filling is :found(text) and text == secret.words[at].text
    } else {
      filling == fillings[at]
    }
  }

  is_found = words_found(guess, secret)
  List.filled_by(fillings.size, at => if is_found[at] {
    Filling.found(secret.words[at].text)
  } else {
    fillings[at]
  })
}

// Each of the guess's words is heard alone, in both of the ways that could solve the round.
fn words_found(guess: Str, secret: Message) -> List<Bool> {
  claim result.size == secret.words.size
  claim every at, is_found in result { is_found == finds(guess, secret.words[at], secret) }

  typed = message.split_words(guess)
  spellings = Set.of(typed.map(each => message.spelling(each.text)))
  usual = sure_sounds(typed, Map(), secret)
  as_known = sure_sounds(typed, secret.vocabulary(), secret)
  prove every word in secret.words {
    if spellings.has(message.spelling(word.text)) { finds(guess, word, secret) }
  }

  prove every word in secret.words {
    if usual.has(word.sounds) { finds(guess, word, secret) }
  }

  prove every word in secret.words {
    if as_known.has(word.sounds) { finds(guess, word, secret) }
  }

  secret.words.map(
    word => spellings.has(message.spelling(word.text))
      or usual.has(word.sounds)
      or as_known.has(word.sounds)
  )
}

fn sure_sounds(typed: [WrittenWord], known: Vocabulary, secret: Message) -> Set<Sounds> {
  claim every spoken: Sounds {
    result.has(spoken) == any each in typed { is_surely(each.written, spoken, known, secret) }
  }

  var found = Set<Sounds>()
  for done, each in typed {
    invariant every spoken: Sounds {
      found.has(spoken)
        == any earlier in typed[..done] { is_surely(earlier.written, spoken, known, secret) }
    }

    said = heard(each.written, known) else continue
    if said.words.all(word => counts_as_unmarked(word, secret)) { found.add(said.sounds) }
  }

  found
}

fn closeness(guess: Str, secret: Message) -> Closeness {
  // It's the score that the guess's words would get if they were pictures, unless that's 100%.
  claim if message.parse(guess, secret.vocabulary()) returns said {
    percent = lineup.percent(least_cost(said, secret), secret.sounds.size)
    if percent == 100 {
      result is :same_sounds
    } else {
      result is :score(shown) and shown == percent
    }
  } else {
    result is :cant_say
  }

  claim (result is :same_sounds)
    == (message.parse(guess, secret.vocabulary()) returns said and said.sounds == secret.sounds)

  words = heard(guess, secret.vocabulary())?.words else return :cant_say
  said = lineup.spoken(words.map(word => word.sounds))
  proof words_run_together(words)
  proof lineup.free_from(said, secret.sounds, 0)

  score = lineup.score(lineup.line_up(said, secret.sounds).cost, secret.sounds.size)
  if score == 100 { :same_sounds } else { :score(score) }
}

fn heard(guess: Str, known: Vocabulary) -> Message? {
  message.parse(guess, known) catch _ { return none }
}
