// A row of pictures, and how well it says its message.
part strip_proofs

import ./lineup { Column, Spoken }
import ./message { Message, Word }
import ./sounds { Sound }
import ./tile { Tile }

pub const passing_score = 70

pub data Strip { message: Message, tiles: List<Tile> = [] }

// A wanted sound is a gap if nothing says it, or if what's said there is unrelated.
pub type Mark = exact | near_miss | gap | extra

// One column of the line-up. `tile` and `word` say where its sounds come from.
pub data Match { said: Sound?, tile: Size?, wanted: Sound?, word: Size? }

pub fn Match.mark(self) -> Mark {
  claim (result is :exact) == (@said is not none and @said == @wanted)
  claim (result is :exact | :near_miss) == covers(self)
  claim (result is :extra) == (@wanted is none)

  wanted = @wanted else return :extra
  said = @said else return :gap
  match sounds.likeness(said, wanted) {
    :same => :exact
    :close | :near => :near_miss
    :unrelated => :gap
  }
}

pub fn Match.is_covered(self) -> Bool { @mark() is :exact | :near_miss }

// `silent_word` is the first word that has no sound covered.
pub data Verdict { matches: List<Match>, score: Int, silent_word: Size? }

// A good score isn't enough, since "I love you" scores well for "I don't love you".
pub fn Verdict.is_finished(self) -> Bool { @score >= passing_score and @silent_word is none }

pub fn Strip.judge(self) -> Verdict {
  // Each sound of the pictures and of the message is shown once, in order, and in its own picture
  // or word.
  claim said_row(result.matches) == placed(@picture_sounds())
  claim wanted_row(result.matches) == placed(@word_sounds())
  claim every each in result.matches { is_whole(each) }

  // What's shown is the cheapest line-up, and that's what is scored.
  claim shown_cost(@said(), @message.sounds, result.matches) == @least_cost()
  claim result.score == lineup.percent(@least_cost(), @message.sounds.size)

  // It's finished just when it scores 70% and a sound of every word is covered.
  claim is_first_silent(result.matches, @message.words.size, result.silent_word)
  claim result.is_finished()
    == (result.score >= 70
      and every word in 0..@message.words.size { is_word_heard(result.matches, word) })

  // A tie never leaves a word out.
  claim if lineup.can_hear_all(@said(), @message.sounds, @word_of()) { result.silent_word is none }

  groups = @tiles.map(tile => tile.sounds())
  said = lineup.spoken(groups)
  tile_of = owners(groups)
  word_of = owners(@message.words.map(word => word.sounds))
  lined_up = lineup.line_up(said, @message.sounds, word_of)

  matches = lined_up.columns.map(column => {
    is_said = column.step is not :gap
    is_wanted = column.step is not :extra
    Match {
      said: if is_said { said[column.said_at].sound } else { none },
      tile: if is_said { tile_of[column.said_at] } else { none },
      wanted: if is_wanted { @message.sounds[column.wanted_at] } else { none },
      word: if is_wanted { word_of[column.wanted_at] } else { none },
    }
  })

  prove groups == @picture_sounds()
  proof placed_as_said(groups)
  proof placed_as_wanted(@message.words)

  proof matches_follow_columns(
    said,
    @message.sounds,
    placed(groups),
    placed(@word_sounds()),
    lined_up.columns,
    matches,
    said.size,
    @message.sounds.size,
  )

  proof words_are_numbered(@message.words)
  prove word_of == @word_of()
  prove if lineup.hears_all(said, @message.sounds, word_of, lined_up.columns) {
    every word in 0..@message.words.size { is_word_heard(matches, word) }
  } by {
    lineup.heard_is_covered(said, @message.sounds, word_of, lined_up.columns, @message.words.size)
  }

  Verdict {
    matches,
    score: lineup.score(lined_up.cost, @message.sounds.size),
    silent_word: first_silent_word(matches, @message.words.size),
  }
}

// For each sound of these groups in turn, the group that it's in.
fn owners(groups: [List<Sound>]) -> List<Size> {
  claim result.size == placed(groups).size
  claim every at, owner in result { owner == placed(groups)[at].owner }

  var found = List<Size>()
  for at, group in groups {
    invariant found.size == placed(groups[..at]).size

    found.grow_by(group.size, at)
  }

  found
}

fn first_silent_word(matches: [Match], word_count: Size) -> Size? {
  claim is_first_silent(matches, word_count, result)

  var is_heard = List.filled(word_count, false)
  for done, each in matches {
    invariant every word, heard in is_heard { heard == is_word_heard(matches[..done], word) }

    if each.word is some(word) and each.is_covered() { is_heard[word] = true }
  }

  is_heard.find(false)
}
