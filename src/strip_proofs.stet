// What's promised of a strip's verdict.
part of strip

// A sound, and the position of the picture or word that it's in.
spec data Placed { sound: Sound, owner: Int }

spec fn placed(groups: [List<Sound>]) -> [Placed] {
  last = groups.last() else return []
  placed(groups[..groups.size - 1]) + last.map(sound => Placed { sound, owner: groups.size - 1 })
}

spec fn Strip.picture_sounds(self) -> [List<Sound>] { @tiles.map(each => tile.stored_sounds(each)) }
spec fn Strip.word_sounds(self) -> [List<Sound>] { @message.words.map(word => word.sounds) }

// What the matches have above the marks, and what they have below them.
spec fn said_row(matches: [Match]) -> [Placed] {
  last = matches.last() else return []
  said_row(matches[..matches.size - 1]) + cell(last.said, last.tile)
}

spec fn wanted_row(matches: [Match]) -> [Placed] {
  last = matches.last() else return []
  wanted_row(matches[..matches.size - 1]) + cell(last.wanted, last.word)
}

spec fn cell(sound: Sound?, owner: Size?) -> [Placed] {
  if (sound, owner) is (some(heard), some(at)) { [Placed { sound: heard, owner: at }] } else { [] }
}

// It has a sound, and each sound that it has comes from somewhere.
spec fn is_whole(each: Match) -> Bool {
  (each.said is not none or each.wanted is not none)
    and (each.said is none) == (each.tile is none)
    and (each.wanted is none) == (each.word is none)
}

spec fn step_of(each: Match) -> lineup.Step {
  if each.said is none { :gap } else if each.wanted is none { :extra } else { :pair }
}

// The cost of the line-up that these matches show.
spec fn shown_cost(said: [Spoken], wanted: [Sound], matches: [Match]) -> Int {
  last = matches.last() else return 0
  earlier = matches[..matches.size - 1]
  shown_cost(said, wanted, earlier) + lineup.step_cost(
    said,
    wanted,
    said_row(earlier).size,
    wanted_row(earlier).size,
    step_of(last),
  )
}

spec fn Strip.said(self) -> [Spoken] { lineup.run_together(@picture_sounds()) }
spec fn Strip.least_cost(self) -> Int { lineup.least_cost(@said(), @message.sounds, 0, 0) }

spec fn shows(each: Match, column: Column, said: [Placed], wanted: [Placed]) -> Bool {
  is_whole(each)
    and step_of(each) == column.step
    and (column.step is :gap
      or column.said_at < said.size and cell(each.said, each.tile) == [said[column.said_at]])
    and (column.step is :extra
      or column.wanted_at < wanted.size
        and cell(each.wanted, each.word) == [wanted[column.wanted_at]])
}

proof fn matches_follow_columns(
  said: [Spoken],
  wanted: [Sound],
  above: [Placed],
  below: [Placed],
  columns: [Column],
  matches: [Match],
  said_end: Int,
  wanted_end: Int,
) {
  require lineup.is_lineup(said, wanted, columns, said_end, wanted_end)
  require above.size == said.size and below.size == wanted.size and matches.size == columns.size
  require every at, each in matches { shows(each, columns[at], above, below) }

  claim 0 <= said_end <= above.size and said_row(matches) == above[..said_end]
  claim 0 <= wanted_end <= below.size and wanted_row(matches) == below[..wanted_end]
  claim shown_cost(said, wanted, matches) == lineup.total_cost(said, wanted, columns)

  if columns.last() is some(last) {
    count = columns.size - 1
    matches_follow_columns(
      said,
      wanted,
      above,
      below,
      columns[..count],
      matches[..count],
      last.said_at,
      last.wanted_at,
    )
  }
}

proof fn placed_as_said(groups: [List<Sound>]) {
  claim placed(groups).map(each => each.sound)
    == lineup.run_together(groups).map(each => each.sound)
}

proof fn placed_as_wanted(words: [Word]) {
  claim placed(words.map(word => word.sounds)).map(each => each.sound)
    == words.flat_map(word => word.sounds)
}
