// What a line-up is, and what's promised of the one that `line_up` finds.
part of lineup

// Each wanted sound is in exactly one column, so none is covered twice and none goes missing. Nor
// does one said sound do two jobs.
pub proof fn each_sound_has_one_column(said: [Spoken], wanted: [Sound], word_of: [Size]) {
  claim has_each_once(line_up(said, wanted, word_of).columns, said.size, wanted.size)

  counts_are_one(said, wanted, line_up(said, wanted, word_of).columns, said.size, wanted.size)
}

// No other way to line up the same sounds costs less.
pub proof fn no_lineup_is_cheaper(
  said: [Spoken],
  wanted: [Sound],
  word_of: [Size],
  other: [Column],
) {
  require is_lineup(said, wanted, other, said.size, wanted.size)

  claim line_up(said, wanted, word_of).cost <= total_cost(said, wanted, other)

  least_is_least(said, wanted, other, said.size, wanted.size)
}

// A line-up is free, and so scores 100%, just when the right sounds are said in the right order.
pub proof fn only_the_same_sounds_are_free(said: [Spoken], wanted: [Sound], word_of: [Size]) {
  claim (line_up(said, wanted, word_of).cost == 0) == is_same_from(said, wanted, 0)

  free_from(said, wanted, 0)
}

// If the best line-up pairs a sound with an unrelated one, then saying a similar sound in its place
// makes the whole line-up cheaper, whatever is around it.
pub proof fn a_similar_sound_is_cheaper(
  said: [Spoken],
  wanted: [Sound],
  word_of: [Size],
  column: Column,
  better: [Spoken],
) {
  require line_up(said, wanted, word_of).columns.has(column) and column.step is :pair
  require column.said_at < said.size and column.wanted_at < wanted.size
  require differs_only_at(said, better, column.said_at)
  require sounds.likeness(said[column.said_at].sound, wanted[column.wanted_at]) is :unrelated
  require sounds.likeness(better[column.said_at].sound, wanted[column.wanted_at]) is not :unrelated

  claim line_up(better, wanted, word_of).cost < line_up(said, wanted, word_of).cost

  columns = line_up(said, wanted, word_of).columns
  cost_of_one_change(said, better, wanted, columns, column, said.size, wanted.size)
  least_is_least(better, wanted, columns, said.size, wanted.size)
}

// Saying a whole message with one sound wrong costs just what that pair of sounds does. So a
// similar sound beats an unrelated one there too, and no way of lining up can get round that.
pub proof fn one_wrong_sound_costs_its_price(
  said: [Spoken],
  wanted: [Sound],
  word_of: [Size],
  wrong: Size,
) {
  require said.size == wanted.size and wrong < said.size
  require every at, each in said { at == wrong or each.sound == wanted[at] }

  claim line_up(said, wanted, word_of).cost == sounds.cost(said[wrong].sound, wanted[wrong])

  one_wrong_from(said, wanted, wrong, 0)
}

// No cheapest line-up that covers a sound of every word is missed.
pub proof fn no_covering_lineup_is_missed(
  said: [Spoken],
  wanted: [Sound],
  word_of: [Size],
  other: [Column],
) {
  require is_in_order(word_of)
  require is_lineup(said, wanted, other, said.size, wanted.size)
  require total_cost(said, wanted, other) == least_cost(said, wanted, 0, 0)
  require covers_up_to(said, wanted, word_of, other, words_in(word_of))

  claim can_hear_all(said, wanted, word_of)

  covered_is_heard(said, wanted, word_of, other, said.size, wanted.size, words_in(word_of))
  best_is_best(said, wanted, word_of, other, said.size, wanted.size, words_in(word_of))
}

// The score is rounded, so in a long message a small saving may not show. But it never counts
// against you.
pub proof fn cheaper_never_scores_less(cheaper: Size, dearer: Size, wanted_count: Size) {
  require cheaper <= dearer

  claim percent(cheaper, wanted_count) >= percent(dearer, wanted_count)
}

spec fn differs_only_at(said: [Spoken], other: [Spoken], changed: Int) -> Bool {
  said.size == other.size and every at, each in said {
    each.starts_picture == other[at].starts_picture
      and (at == changed or each.sound == other[at].sound)
  }
}

// The pictures' sounds in order, with the first of each picture marked.
pub spec fn run_together(pictures: [List<Sound>]) -> [Spoken] {
  last = pictures.last() else return []
  run_together(pictures[..pictures.size - 1]) + one_picture(last)
}

spec fn one_picture(picture: [Sound]) -> [Spoken] {
  range_list(0, picture.size).map(at => Spoken { sound: picture[at], starts_picture: at == 0 })
}

// 100% less the cost's share of 10 for each wanted sound, rounded down, and never below 0.
pub spec fn percent(cost: Int, wanted_count: Int) -> Int {
  if wanted_count <= 0 { return 0 }
  max(10 * wanted_count - cost, 0) * 100 / (10 * wanted_count)
}

pub spec fn is_same_from(said: [Spoken], wanted: [Sound], start: Int) -> Bool {
  said.size == wanted.size and every at in max(start, 0)..said.size { said[at].sound == wanted[at] }
}

pub proof fn free_from(said: [Spoken], wanted: [Sound], start: Int) {
  require 0 <= start <= said.size and start <= wanted.size
  decreases said.size - start

  claim (least_cost(said, wanted, start, start) == 0) == is_same_from(said, wanted, start)

  if start < said.size and start < wanted.size { free_from(said, wanted, start + 1) }
}

spec fn has_each_once(columns: [Column], said_count: Int, wanted_count: Int) -> Bool {
  (every at: Int {
    columns.count(column => column.step is not :extra and column.wanted_at == at)
      == if 0 <= at < wanted_count { 1 } else { 0 }
  })
    and (every at: Int {
      columns.count(column => column.step is not :gap and column.said_at == at)
        == if 0 <= at < said_count { 1 } else { 0 }
    })
}

spec fn next_said(step: Step, at: Int) -> Int {
  if step is :gap { at } else { at + 1 }
}

spec fn next_wanted(step: Step, at: Int) -> Int {
  if step is :extra { at } else { at + 1 }
}

spec fn can_step(
  said: [Spoken],
  wanted: [Sound],
  said_at: Int,
  wanted_at: Int,
  step: Step,
) -> Bool {
  said_at >= 0
    and next_said(step, said_at) <= said.size
    and wanted_at >= 0
    and next_wanted(step, wanted_at) <= wanted.size
}

// Whether the columns begin with the first sounds, go on in order, and stop at these positions.
pub spec fn is_lineup(
  said: [Spoken],
  wanted: [Sound],
  columns: [Column],
  said_end: Int,
  wanted_end: Int,
) -> Bool {
  last = columns.last() else return said_end == 0 and wanted_end == 0
  can_step(said, wanted, last.said_at, last.wanted_at, last.step)
    and next_said(last.step, last.said_at) == said_end
    and next_wanted(last.step, last.wanted_at) == wanted_end
    and is_lineup(said, wanted, columns[..columns.size - 1], last.said_at, last.wanted_at)
}

pub spec fn step_cost(
  said: [Spoken],
  wanted: [Sound],
  said_at: Int,
  wanted_at: Int,
  step: Step,
) -> Int {
  if not can_step(said, wanted, said_at, wanted_at, step) { return 0 }
  match step {
    :pair => sounds.cost(said[said_at].sound, wanted[wanted_at])
    :extra => extra_cost
    :gap if said_at == said.size => unreached_cost
    :gap => if said[said_at].starts_picture { skipped_cost } else { split_cost }
  }
}

pub spec fn total_cost(said: [Spoken], wanted: [Sound], columns: [Column]) -> Int {
  last = columns.last() else return 0
  total_cost(said, wanted, columns[..columns.size - 1])
    + step_cost(said, wanted, last.said_at, last.wanted_at, last.step)
}

// The lowest cost of lining up the sounds from these positions on.
pub spec fn least_cost(said: [Spoken], wanted: [Sound], said_at: Int, wanted_at: Int) -> Int {
  decreases said.size - said_at + wanted.size - wanted_at
  claim result >= 0

  if not (0 <= said_at <= said.size and 0 <= wanted_at <= wanted.size) { return 0 }
  if said_at == said.size and wanted_at == wanted.size { return 0 }
  if wanted_at == wanted.size {
    return extra_cost + least_cost(said, wanted, said_at + 1, wanted_at)
  }

  by_gap = step_cost(said, wanted, said_at, wanted_at, :gap)
    + least_cost(said, wanted, said_at, wanted_at + 1)
  if said_at == said.size { return by_gap }

  by_extra = extra_cost + least_cost(said, wanted, said_at + 1, wanted_at)
  by_pair = step_cost(said, wanted, said_at, wanted_at, :pair)
    + least_cost(said, wanted, said_at + 1, wanted_at + 1)
  min(by_pair, min(by_extra, by_gap))
}

// Whether this column pairs a sound of this word with the same sound, or a similar one.
pub spec fn covers_word(
  said: [Spoken],
  wanted: [Sound],
  word_of: [Size],
  column: Column,
  word: Int,
) -> Bool {
  covers_at(said, wanted, word_of, column.said_at, column.wanted_at, column.step, word)
}

// Whether the columns cover a sound of each of the first words.
pub spec fn covers_up_to(
  said: [Spoken],
  wanted: [Sound],
  word_of: [Size],
  columns: [Column],
  count: Int,
) -> Bool {
  every word in 0..count {
    any column in columns { covers_word(said, wanted, word_of, column, word) }
  }
}

spec fn covers_at(
  said: [Spoken],
  wanted: [Sound],
  word_of: [Size],
  said_at: Int,
  wanted_at: Int,
  step: Step,
  word: Int,
) -> Bool {
  step is :pair
    and can_step(said, wanted, said_at, wanted_at, step)
    and wanted_at < word_of.size
    and word_of[wanted_at] == word
    and sounds.likeness(said[said_at].sound, wanted[wanted_at]) is not :unrelated
}

// Where the words that are heard begin, if those from `after` on are heard after these columns.
pub spec fn heard_from(
  said: [Spoken],
  wanted: [Sound],
  word_of: [Size],
  columns: [Column],
  after: Int,
) -> Int {
  decreases columns.size

  last = columns.last() else return after
  next = if covers_word(said, wanted, word_of, last, after - 1) { after - 1 } else { after }
  heard_from(said, wanted, word_of, columns[..columns.size - 1], next)
}

// Whether one of the cheapest ways on from these positions begins with this step.
spec fn is_cheapest(
  said: [Spoken],
  wanted: [Sound],
  said_at: Int,
  wanted_at: Int,
  step: Step,
) -> Bool {
  rest = least_cost(said, wanted, next_said(step, said_at), next_wanted(step, wanted_at))
  can_step(said, wanted, said_at, wanted_at, step)
    and step_cost(said, wanted, said_at, wanted_at, step) + rest
      == least_cost(said, wanted, said_at, wanted_at)
}

// The lowest `heard_from` of the cheapest ways on from these positions.
pub spec fn best_heard_from(
  said: [Spoken],
  wanted: [Sound],
  word_of: [Size],
  said_at: Int,
  wanted_at: Int,
) -> Int {
  decreases said.size - said_at + wanted.size - wanted_at
  claim 0 <= result <= words_in(word_of)

  var lowest = words_in(word_of)
  if is_cheapest(said, wanted, said_at, wanted_at, :pair) {
    after = best_heard_from(said, wanted, word_of, said_at + 1, wanted_at + 1)
    lowest = if covers_at(said, wanted, word_of, said_at, wanted_at, :pair, after - 1) {
      after - 1
    } else {
      after
    }
  }

  if is_cheapest(said, wanted, said_at, wanted_at, :extra) {
    lowest = min(lowest, best_heard_from(said, wanted, word_of, said_at + 1, wanted_at))
  }

  if is_cheapest(said, wanted, said_at, wanted_at, :gap) {
    lowest = min(lowest, best_heard_from(said, wanted, word_of, said_at, wanted_at + 1))
  }

  lowest
}

pub spec fn hears_all(said: [Spoken], wanted: [Sound], word_of: [Size], columns: [Column]) -> Bool {
  heard_from(said, wanted, word_of, columns, words_in(word_of)) == 0
}

pub spec fn can_hear_all(said: [Spoken], wanted: [Sound], word_of: [Size]) -> Bool {
  best_heard_from(said, wanted, word_of, 0, 0) == 0
}

pub spec fn is_in_order(word_of: [Size]) -> Bool {
  every later, word in word_of {
    every earlier in 0..later { word_of[earlier] <= word }
  }
}

pub spec fn words_in(word_of: [Size]) -> Int {
  if word_of.size == 0 { 0 } else { word_of[word_of.size - 1] + 1 }
}

spec fn is_best(
  said: [Spoken],
  wanted: [Sound],
  word_of: [Size],
  tiebreak: Tiebreak,
  said_at: Int,
  wanted_at: Int,
  step: Step,
) -> Bool {
  if said_at == said.size and wanted_at == wanted.size { return true }
  if not is_cheapest(said, wanted, said_at, wanted_at, step) { return false }

  after =
    best_heard_from(said, wanted, word_of, next_said(step, said_at), next_wanted(step, wanted_at))
  is_heard = covers_at(said, wanted, word_of, said_at, wanted_at, step, after - 1)
  tiebreak is :soonest
    or best_heard_from(said, wanted, word_of, said_at, wanted_at)
      == if is_heard { after - 1 } else { after }
}

spec fn is_best_row(
  said: [Spoken],
  wanted: [Sound],
  word_of: [Size],
  tiebreak: Tiebreak,
  said_at: Int,
  row: [Step],
) -> Bool {
  row.size == wanted.size + 1
    and every at, step in row { is_best(said, wanted, word_of, tiebreak, said_at, at, step) }
}

spec fn is_best_rest(
  said: [Spoken],
  wanted: [Sound],
  word_of: [Size],
  said_at: Int,
  wanted_at: Int,
  rest: Rest,
) -> Bool {
  rest.cost == least_cost(said, wanted, said_at, wanted_at)
    and rest.heard_from == best_heard_from(said, wanted, word_of, said_at, wanted_at)
}

spec fn is_rest_row(
  said: [Spoken],
  wanted: [Sound],
  word_of: [Size],
  said_at: Int,
  row: [Rest],
) -> Bool {
  row.size == wanted.size + 1
    and every at, rest in row { is_best_rest(said, wanted, word_of, said_at, at, rest) }
}

proof fn least_is_least(
  said: [Spoken],
  wanted: [Sound],
  columns: [Column],
  said_end: Int,
  wanted_end: Int,
) {
  require is_lineup(said, wanted, columns, said_end, wanted_end)

  claim least_cost(said, wanted, 0, 0)
    <= total_cost(said, wanted, columns) + least_cost(said, wanted, said_end, wanted_end)

  if columns.last() is some(last) {
    least_is_least(said, wanted, columns[..columns.size - 1], last.said_at, last.wanted_at)
  }
}

proof fn best_is_best(
  said: [Spoken],
  wanted: [Sound],
  word_of: [Size],
  columns: [Column],
  said_end: Int,
  wanted_end: Int,
  after: Int,
) {
  require is_lineup(said, wanted, columns, said_end, wanted_end)
  require total_cost(said, wanted, columns) + least_cost(said, wanted, said_end, wanted_end)
    == least_cost(said, wanted, 0, 0)
  require best_heard_from(said, wanted, word_of, said_end, wanted_end) <= after
  decreases columns.size

  claim best_heard_from(said, wanted, word_of, 0, 0)
    <= heard_from(said, wanted, word_of, columns, after)

  if columns.last() is some(last) {
    earlier = columns[..columns.size - 1]
    least_is_least(said, wanted, earlier, last.said_at, last.wanted_at)
    next = if covers_word(said, wanted, word_of, last, after - 1) { after - 1 } else { after }
    best_is_best(said, wanted, word_of, earlier, last.said_at, last.wanted_at, next)
  }
}

// The words come in order, so a line-up that covers them all covers them in that order.
proof fn covered_is_heard(
  said: [Spoken],
  wanted: [Sound],
  word_of: [Size],
  columns: [Column],
  said_end: Int,
  wanted_end: Int,
  after: Int,
) {
  require is_in_order(word_of) and is_lineup(said, wanted, columns, said_end, wanted_end)
  require covers_up_to(said, wanted, word_of, columns, after)
  decreases columns.size

  claim heard_from(said, wanted, word_of, columns, after) <= 0

  if columns.last() is some(last) {
    earlier = columns[..columns.size - 1]
    columns_are_in_range(said, wanted, earlier, last.said_at, last.wanted_at)
    next = if covers_word(said, wanted, word_of, last, after - 1) { after - 1 } else { after }
    covered_is_heard(said, wanted, word_of, earlier, last.said_at, last.wanted_at, next)
  }
}

pub proof fn heard_is_covered(
  said: [Spoken],
  wanted: [Sound],
  word_of: [Size],
  columns: [Column],
  after: Int,
) {
  decreases columns.size

  claim every word in heard_from(said, wanted, word_of, columns, after)..after {
    any column in columns { covers_word(said, wanted, word_of, column, word) }
  }

  if columns.last() is some(last) {
    next = if covers_word(said, wanted, word_of, last, after - 1) { after - 1 } else { after }
    heard_is_covered(said, wanted, word_of, columns[..columns.size - 1], next)
  }
}

proof fn columns_are_in_range(
  said: [Spoken],
  wanted: [Sound],
  columns: [Column],
  said_end: Int,
  wanted_end: Int,
) {
  require is_lineup(said, wanted, columns, said_end, wanted_end)

  claim every column in columns {
    can_step(said, wanted, column.said_at, column.wanted_at, column.step)
      and column.wanted_at <= wanted_end
  }

  if columns.last() is some(last) {
    columns_are_in_range(said, wanted, columns[..columns.size - 1], last.said_at, last.wanted_at)
  }
}

proof fn counts_are_one(
  said: [Spoken],
  wanted: [Sound],
  columns: [Column],
  said_end: Int,
  wanted_end: Int,
) {
  require is_lineup(said, wanted, columns, said_end, wanted_end)

  claim has_each_once(columns, said_end, wanted_end)

  if columns.last() is some(last) {
    counts_are_one(said, wanted, columns[..columns.size - 1], last.said_at, last.wanted_at)
  }
}

// The same columns line up both, and only the changed one's cost differs.
proof fn cost_of_one_change(
  said: [Spoken],
  other: [Spoken],
  wanted: [Sound],
  columns: [Column],
  changed: Column,
  said_end: Int,
  wanted_end: Int,
) {
  require is_lineup(said, wanted, columns, said_end, wanted_end)
  require differs_only_at(said, other, changed.said_at) and changed.step is :pair
  require columns.has(changed) or said_end <= changed.said_at

  claim is_lineup(other, wanted, columns, said_end, wanted_end)
  claim if columns.has(changed) { changed.said_at < said_end }
  claim total_cost(other, wanted, columns) - total_cost(said, wanted, columns)
    == if columns.has(changed) {
      step_cost(other, wanted, changed.said_at, changed.wanted_at, :pair)
        - step_cost(said, wanted, changed.said_at, changed.wanted_at, :pair)
    } else {
      0
    }

  if columns.last() is some(last) {
    cost_of_one_change(
      said,
      other,
      wanted,
      columns[..columns.size - 1],
      changed,
      last.said_at,
      last.wanted_at,
    )
  }
}

proof fn one_wrong_from(said: [Spoken], wanted: [Sound], wrong: Size, start: Int) {
  require said.size == wanted.size and wrong < said.size and 0 <= start <= said.size
  require every at, each in said { at == wrong or each.sound == wanted[at] }
  decreases said.size - start

  claim least_cost(said, wanted, start, start)
    == if start <= wrong { sounds.cost(said[wrong].sound, wanted[wrong]) } else { 0 }

  if start < said.size {
    one_wrong_from(said, wanted, wrong, start + 1)
    uneven_ends_cost(said, wanted, start + 1, start)
    uneven_ends_cost(said, wanted, start, start + 1)
  }
}

// If more sounds are left on one side, there has to be an extra or a gap.
proof fn uneven_ends_cost(said: [Spoken], wanted: [Sound], said_at: Int, wanted_at: Int) {
  require 0 <= said_at <= said.size and 0 <= wanted_at <= wanted.size
  decreases said.size - said_at + wanted.size - wanted_at

  claim if said.size - said_at > wanted.size - wanted_at {
    least_cost(said, wanted, said_at, wanted_at) >= extra_cost
  }

  claim if said.size - said_at < wanted.size - wanted_at {
    least_cost(said, wanted, said_at, wanted_at) >= unreached_cost
  }

  if said_at < said.size and wanted_at < wanted.size {
    uneven_ends_cost(said, wanted, said_at + 1, wanted_at + 1)
    uneven_ends_cost(said, wanted, said_at + 1, wanted_at)
    uneven_ends_cost(said, wanted, said_at, wanted_at + 1)
  }
}
