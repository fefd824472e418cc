// A friend's try at guessing a strip. The message is private to this module, which gives out the
// whole of it only through `answer`, so keep this module small.
part round_proofs

import ./blanks { Filling }
import ./clues { Clue }
import ./comparison { Closeness, finds }
import ./gallery { pictures }
import ./labels { Label }
import ./message { Message }
import ./spelling
import ./strip { Strip }
import ./tile { Tile }

pub type Stage = guessing | solved | surrendered

pub data Miss { guess: Text, closeness: Closeness }

pub type Round {
  secret: Message,
  pub readonly tiles: List<Tile>,
  // How many letters each word has.
  pub readonly lengths: List<Size>,
  pub readonly fillings: List<Filling>,
  pub readonly misses: List<Miss> = [],
  // Whether the latest miss had every word that was left to find, and so found none.
  pub readonly had_all_words: Bool = false,
  // One for each picture, once a hint has numbered the words.
  pub readonly labels: List<Label>? = none,
  pub readonly hints_taken: Size = 0,
  pub readonly stage: Stage = :guessing,
}
  claim @lengths.size == @secret.words.size
  claim every at, count in @lengths { count == spelling.letter_count(@secret.words[at].text) }

  claim @fillings.size == @secret.words.size
  claim every at, filling in @fillings { is_part_of(filling, @secret.words[at].text, @lengths[at]) }

  // Some word is always at least half hidden.
  claim any at, filling in @fillings {
    filling is :unfound(shown) and 2 * shown.size <= @lengths[at]
  }

  // No letter is filled in unless a miss found its word, or a hint was taken for it.
  claim every at, filling in @fillings {
    if filling is :found(_) {
      any miss in @misses { finds(miss.guess, @secret.words[at], @secret) }
    }
  }
  claim @fillings.sum(hinted_letters) <= @hints_taken

  claim if @labels is some(each) { each.size == @tiles.size and @hints_taken > 0 }

  // The message never changes, and a round that's over stays as it ended.
  claim every method {
    @secret == old @secret and (old @stage is :guessing or @stage == old @stage)
  }

pub fn Round.new(strip: Strip) -> Round {
  claim result.stage is :guessing and result.secret == strip.message
  claim result.tiles == strip.tiles and result.misses.is_empty()
  claim not result.had_all_words and every filling in result.fillings { filling is :unfound([]) }
  claim result.labels is none and result.hints_taken == 0

  lengths: List<Size> = strip.message.words.map(word => spelling.letter_count(word.text))
  fillings = List.filled(lengths.size, Filling.unfound([]))
  Round { secret: strip.message, tiles: strip.tiles, lengths, fillings }
}

pub fn Round.answer(self) -> Strip? {
  claim (result is none) == (@stage is :guessing)
  claim if result is some(strip) { strip.message == @secret and strip.tiles == @tiles }

  if @stage is :guessing { none } else { @strip() }
}

pub fn Round.has_same_strip(self, other: Round) -> Bool {
  claim result == (@strip() == other.strip())

  @secret == other.secret and @tiles == other.tiles
}

pub spec fn Round.holds(self, made: Strip) -> Bool { @strip() == made }

fn Round.strip(self) -> Strip { Strip { message: @secret, tiles: @tiles } }

pub fn Round.guess(edit self, text: Str) {
  claim if old @stage is :guessing {
    @stage == if comparison.is_right(text, @secret) { Stage.solved } else { Stage.guessing }
  }

  // A wrong guess adds one miss, which tells nothing about the message but how close it was, and
  // which words it has.
  claim identical(self, Round {
    ..old self,
    stage: @stage,
    misses: @misses,
    fillings: @fillings,
    had_all_words: @had_all_words,
  })

  claim if @stage is :guessing and not text.is_blank() {
    @misses
        == old @misses
          + [Miss { guess: text.trim(), closeness: comparison.closeness(text, @secret) }]
      and @had_all_words == every at, word in @secret.words {
        (old @fillings)[at] is :found(_) or finds(text.trim(), word, @secret)
      }
      and every at, word in @secret.words {
        if finds(text.trim(), word, @secret) and not @had_all_words {
          @fillings[at] is :found(_)
        } else {
          @fillings[at] == (old @fillings)[at]
        }
      }
  } else {
    @misses == old @misses and @fillings == old @fillings and @had_all_words == old @had_all_words
  }

  if @stage is not :guessing { return }
  if comparison.is_right(text, @secret) {
    @stage = :solved
  } else if not text.is_blank() {
    @misses.push(Miss { guess: text.trim(), closeness: comparison.closeness(text, @secret) })
    filled = comparison.with_words_found(@fillings, text.trim(), @secret)
    @had_all_words = filled.all(filling => filling is :found(_))
    if not @had_all_words { @fillings = filled }
  }
}

// One for each picture.
pub fn Round.clues(self) -> List<Clue> {
  message_key = spelling.comparison_key(@secret.text)
  @tiles.map(each => clues.of(pictures[each.picture].clue, message_key))
}

// `letter` has the position of its word.
type Hint = labels | letter(Size)

fn Round.next_hint(self) -> Hint? {
  claim (result is some(:labels))
    == (@stage is :guessing and @labels is none and @secret.words.size > 1)
  claim if result is some(:letter(word)) {
    blanks.is_next(word, @lengths, @fillings, @lengths.size)
  }

  claim if result is none and @stage is :guessing {
    blanks.is_next(none, @lengths, @fillings, @lengths.size)
  }

  if @stage is not :guessing { return none }
  if @labels is none and @lengths.size > 1 { return :labels }
  :letter(try blanks.next_to_hint(@lengths, @fillings))
}

pub fn Round.has_hint(self) -> Bool { @next_hint() is not none }

pub fn Round.take_hint(edit self) {
  // A hint gives just one thing, and isn't a guess.
  claim match (old self).next_hint() {
    none => identical(self, old self)
    some(:labels) => identical(self, Round {
      ..old self,
      labels: @labels,
      hints_taken: old @hints_taken + 1,
    })
      and @labels is some(given)
      and every at, label in given { labels.is_right(label, at, @strip().judge().matches) }
    some(:letter(word)) => identical(self, Round {
      ..old self,
      fillings: @fillings,
      hints_taken: old @hints_taken + 1,
    })
      and every at, filling in old @fillings {
        if at == word {
          filling is :unfound(before)
            and @fillings[at] is :unfound(after)
            and after.size == before.size + 1
        } else {
          @fillings[at] == filling
        }
      }
  }

  hint = @next_hint() else return
  match hint {
    :labels => @labels = labels.of(@strip().judge().matches, @tiles.size)
    :letter(word) => {
      :unfound(shown) = @fillings[word] else panic("a found word gets no hint")
      @fillings[word] = :unfound(spelling.split_letters(@secret.words[word].text)[..shown.size + 1])
    }
  }

  @hints_taken += 1
}

pub fn Round.surrender(edit self) {
  claim if old @stage is :guessing { @stage is :surrendered }
  claim identical(self, Round { ..old self, stage: @stage })

  if @stage is :guessing { @stage = :surrendered }
}
