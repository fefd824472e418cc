// What's promised of a strip's verdict.
part of strip

// A strip is never finished while it has a word that no picture sounds at all like.
pub proof fn no_word_is_left_out(strip: Strip, word: Size) {
  require word < strip.message.words.size

  claim if strip.judge() returns verdict and verdict.is_finished() {
    any each in strip.tiles {
      has_similar(tile.stored_sounds(each), strip.message.words[word].sounds)
    }
  }

  if strip.judge() returns verdict and verdict.is_finished() {
    prove is_word_heard(verdict.matches, word)
    if verdict.matches.first_where(each => each.word == word and covers(each)) is some(each) {
      rows_have(verdict.matches, each)
      placed_is_owned(strip.picture_sounds())
      placed_is_owned(strip.word_sounds())
      prove each.tile is some(at)
        and at < strip.tiles.size
        and each.said is some(said)
        and tile.stored_sounds(strip.tiles[at]).has(said)
      prove each.wanted is some(wanted) and strip.message.words[word].sounds.has(wanted)
    }
  }
}

spec fn has_similar(first: [Sound], second: [Sound]) -> Bool {
  any said in first {
    any wanted in second { sounds.likeness(said, wanted) is not :unrelated }
  }
}

// A strip scores 100% just when its pictures have exactly the message's sounds, and then it's
// finished.
pub proof fn a_perfect_strip_is_finished(strip: Strip) {
  claim if strip.judge() returns verdict {
    (verdict.score == 100)
      == (strip.tiles.flat_map(each => tile.stored_sounds(each)) == strip.message.sounds)
  }

  claim if strip.judge() returns verdict and verdict.score == 100 { verdict.is_finished() }

  if strip.judge() returns verdict {
    lineup.free_from(strip.said(), strip.message.sounds, 0)
    prove (verdict.score == 100) == (strip.least_cost() == 0)
    said_in_order(strip.tiles)
    if verdict.score == 100 {
      placed_as_said(strip.picture_sounds())
      placed_as_wanted(strip.message.words)
      free_matches_cover(strip.said(), strip.message.sounds, verdict.matches)
      prove every word in 0..strip.message.words.size { is_word_heard(verdict.matches, word) } by {
        every_group_is_placed(strip.word_sounds(), word)
        wanted_is_in_a_match(verdict.matches, word)
      }
    }
  }
}

// If any of the cheapest line-ups covers a sound of every word, so does the verdict.
pub proof fn a_tie_leaves_no_word_out(strip: Strip, other: [Column]) {
  require lineup.is_lineup(
    strip.said(),
    strip.message.sounds,
    other,
    strip.said().size,
    strip.message.sounds.size,
  )
  require lineup.total_cost(strip.said(), strip.message.sounds, other) == strip.least_cost()
  require lineup.covers_up_to(
    strip.said(),
    strip.message.sounds,
    strip.word_of(),
    other,
    strip.message.words.size,
  )

  claim if strip.judge() returns verdict { verdict.silent_word is none }

  words_are_numbered(strip.message.words)
  lineup.no_covering_lineup_is_missed(strip.said(), strip.message.sounds, strip.word_of(), other)
}

// A sound, and the position of the picture or word that it's in.
spec data Placed { sound: Sound, owner: Int }

spec fn placed(groups: [List<Sound>]) -> [Placed] {
  last = groups.last() else return []
  placed(groups[..groups.size - 1]) + last.map(sound => Placed { sound, owner: groups.size - 1 })
}

spec fn Strip.picture_sounds(self) -> [List<Sound>] { @tiles.map(each => tile.stored_sounds(each)) }
spec fn Strip.word_sounds(self) -> [List<Sound>] { @message.words.map(word => word.sounds) }

spec fn Strip.word_of(self) -> [Size] { word_numbers(@message.words) }

// For each sound of these words in turn, the word that it's in.
spec fn word_numbers(words: [Word]) -> [Size] {
  last = words.last() else return []
  word_numbers(words[..words.size - 1]) + last.sounds.map(_ => Size(words.size - 1))
}

// What the matches have above the marks, and what they have below them.
spec fn said_row(matches: [Match]) -> [Placed] {
  last = matches.last() else return []
  said_row(matches[..matches.size - 1]) + cell(last.said, last.tile)
}

spec fn wanted_row(matches: [Match]) -> [Placed] {
  last = matches.last() else return []
  wanted_row(matches[..matches.size - 1]) + cell(last.wanted, last.word)
}

spec fn cell(sound: Sound?, owner: Size?) -> [Placed] {
  if (sound, owner) is (some(heard), some(at)) { [Placed { sound: heard, owner: at }] } else { [] }
}

// It has a sound, and each sound that it has comes from somewhere.
spec fn is_whole(each: Match) -> Bool {
  (each.said is not none or each.wanted is not none)
    and (each.said is none) == (each.tile is none)
    and (each.wanted is none) == (each.word is none)
}

spec fn step_of(each: Match) -> lineup.Step {
  if each.said is none { :gap } else if each.wanted is none { :extra } else { :pair }
}

// The cost of the line-up that these matches show.
spec fn shown_cost(said: [Spoken], wanted: [Sound], matches: [Match]) -> Int {
  last = matches.last() else return 0
  earlier = matches[..matches.size - 1]
  shown_cost(said, wanted, earlier) + lineup.step_cost(
    said,
    wanted,
    said_row(earlier).size,
    wanted_row(earlier).size,
    step_of(last),
  )
}

spec fn Strip.said(self) -> [Spoken] { lineup.run_together(@picture_sounds()) }
spec fn Strip.least_cost(self) -> Int { lineup.least_cost(@said(), @message.sounds, 0, 0) }

// Its wanted sound is lined up with the same sound, or a similar one.
spec fn covers(each: Match) -> Bool {
  each.said is some(said)
    and each.wanted is some(wanted)
    and sounds.likeness(said, wanted) is not :unrelated
}

spec fn is_word_heard(matches: [Match], word: Int) -> Bool {
  any each in matches { each.word == word and covers(each) }
}

spec fn is_first_silent(matches: [Match], word_count: Int, silent: Size?) -> Bool {
  word = silent else return every each in 0..word_count { is_word_heard(matches, each) }
  word < word_count
    and not is_word_heard(matches, word)
    and every earlier in 0..word { is_word_heard(matches, earlier) }
}

spec fn shows(each: Match, column: Column, said: [Placed], wanted: [Placed]) -> Bool {
  is_whole(each)
    and step_of(each) == column.step
    and (column.step is :gap
      or column.said_at < said.size and cell(each.said, each.tile) == [said[column.said_at]])
    and (column.step is :extra
      or column.wanted_at < wanted.size
        and cell(each.wanted, each.word) == [wanted[column.wanted_at]])
}

proof fn matches_follow_columns(
  said: [Spoken],
  wanted: [Sound],
  above: [Placed],
  below: [Placed],
  columns: [Column],
  matches: [Match],
  said_end: Int,
  wanted_end: Int,
) {
  require lineup.is_lineup(said, wanted, columns, said_end, wanted_end)
  require above.size == said.size and below.size == wanted.size and matches.size == columns.size
  require every at, each in matches { shows(each, columns[at], above, below) }

  claim 0 <= said_end <= above.size and said_row(matches) == above[..said_end]
  claim 0 <= wanted_end <= below.size and wanted_row(matches) == below[..wanted_end]
  claim shown_cost(said, wanted, matches) == lineup.total_cost(said, wanted, columns)

  if columns.last() is some(last) {
    count = columns.size - 1
    matches_follow_columns(
      said,
      wanted,
      above,
      below,
      columns[..count],
      matches[..count],
      last.said_at,
      last.wanted_at,
    )
  }
}

proof fn placed_as_said(groups: [List<Sound>]) {
  claim placed(groups).map(each => each.sound)
    == lineup.run_together(groups).map(each => each.sound)
}

proof fn placed_as_wanted(words: [Word]) {
  claim placed(words.map(word => word.sounds)).map(each => each.sound)
    == words.flat_map(word => word.sounds)
}

proof fn words_are_numbered(words: [Word]) {
  claim word_numbers(words) == placed(words.map(word => word.sounds)).map(each => each.owner)
  claim lineup.is_in_order(word_numbers(words))
    and every word in word_numbers(words) { word < words.size }
  claim lineup.words_in(word_numbers(words)) == words.size

  if not words.is_empty() { words_are_numbered(words[..words.size - 1]) }
}

proof fn rows_have(matches: [Match], each: Match) {
  require matches.has(each)

  claim every item in cell(each.said, each.tile) { said_row(matches).has(item) }
  claim every item in cell(each.wanted, each.word) { wanted_row(matches).has(item) }
}

proof fn placed_is_owned(groups: [List<Sound>]) {
  claim every each in placed(groups) {
    0 <= each.owner < groups.size and groups[each.owner].has(each.sound)
  }
}

proof fn said_in_order(tiles: [Tile]) {
  claim lineup.run_together(tiles.map(each => tile.stored_sounds(each))).map(each => each.sound)
    == tiles.flat_map(each => tile.stored_sounds(each))
}

proof fn free_matches_cover(said: [Spoken], wanted: [Sound], matches: [Match]) {
  require every each in matches { is_whole(each) }
  require said_row(matches).size <= said.size and wanted_row(matches).size <= wanted.size
  require every at, each in said_row(matches) { each.sound == said[at].sound }
  require every at, each in wanted_row(matches) { each.sound == wanted[at] }

  claim shown_cost(said, wanted, matches) >= 0
  claim if shown_cost(said, wanted, matches) == 0 {
    every each in matches { covers(each) }
  }

  if not matches.is_empty() {
    free_matches_cover(said, wanted, matches[..matches.size - 1])
  }
}

proof fn every_group_is_placed(groups: [List<Sound>], at: Int) {
  require 0 <= at < groups.size and groups[at].size > 0

  claim placed(groups).has(Placed { sound: groups[at][0], owner: at })
}

proof fn wanted_is_in_a_match(matches: [Match], word: Int) {
  require any each in wanted_row(matches) { each.owner == word }

  claim any each in matches { each.word == word }
}
