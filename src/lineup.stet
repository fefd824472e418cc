// Lines up the sounds that were said against the sounds that were wanted, as cheaply as can be.
part lineup_proofs

import ./sounds { Sound }

// Costs are in tenths of a sound, as in ./sounds.
pub const extra_cost = 7
const unreached_cost = 10
const skipped_cost = 11
const split_cost = 14

pub data Spoken { sound: Sound, starts_picture: Bool }

// Runs together the sounds of several pictures.
pub fn spoken(pictures: [List<Sound>]) -> List<Spoken> {
  claim result == run_together(pictures)

  var said = List<Spoken>()
  for done, picture in pictures {
    invariant said == run_together(pictures[..done])

    for at, sound in picture { said.push(Spoken { sound, starts_picture: at == 0 }) }
  }

  said
}

// A gap is a wanted sound that nothing says, and an extra is a said sound that isn't wanted.
pub type Step = pair | gap | extra

// The positions count the sounds in earlier columns, so they're also where this column's sounds
// are.
pub data Column { step: Step, said_at: Size, wanted_at: Size }

pub data Lineup { columns: List<Column>, cost: Int }

// A gap is cheapest after the last picture, so a strip that's half built stays at the start of its
// message. It's dearest inside a picture, so a picture's sounds stay together.
fn gap_cost(said: [Spoken], said_at: Size) -> Int {
  next = said.get(said_at) else return unreached_cost
  if next.starts_picture { skipped_cost } else { split_cost }
}

// The best that the end of a line-up can come to. At this cost, it can cover a sound of every word
// from `heard_from` on.
data Rest { cost: Int, heard_from: Int }

fn word_count(word_of: [Size]) -> Int {
  if word_of.last() is some(last) { last + 1 } else { 0 }
}

// Where the words that are heard begin, once this pair is put before a rest.
fn heard_with(said: Sound, wanted: Sound, word: Size?, heard_from: Int) -> Int {
  if word is some(own)
      and own + 1 == heard_from
      and sounds.likeness(said, wanted) is not :unrelated {
    own
  } else {
    heard_from
  }
}

// Which of two equally cheap steps is taken: the one that was tried first, or the one that has more
// words heard.
type Tiebreak = soonest | fullest

// Whichever step is taken, the rest that's returned is the better of the two.
fn better(best: (Step, Rest)?, step: Step, rest: Rest, tiebreak: Tiebreak) -> (Step, Rest) {
  (earlier_step, earlier) = best else return (step, rest)
  if rest.cost < earlier.cost { return (step, rest) }
  if rest.cost > earlier.cost or rest.heard_from >= earlier.heard_from {
    return (earlier_step, earlier)
  }

  (if tiebreak is :fullest { step } else { earlier_step }, rest)
}

fn Rest.plus(self, cost: Int) -> Rest { Rest { ..self, cost: @cost + cost } }

// For each pair of positions, finds the first step of the best way on from there. Returns those
// steps, and what's possible from the start.
fn best_steps(
  said: [Spoken],
  wanted: [Sound],
  word_of: [Size],
  tiebreak: Tiebreak,
) -> (List<List<Step>>, Rest) {
  claim is_best_rest(said, wanted, word_of, 0, 0, result.1)
  claim result.0.size == said.size + 1
  claim every at, row in result.0 { is_best_row(said, wanted, word_of, tiebreak, at, row) }

  var steps = List.filled(said.size + 1, List<Step>()), below = List<Rest>()
  for said_at in reverse 0..said.size + 1 {
    (row, rests) = best_row(said, wanted, word_of, tiebreak, said_at, below)
    steps[said_at] = row
    below = rests
  }

  (steps, below[0])
}

// Finds the best steps and what they come to for one said position, from those for the next.
fn best_row(
  said: [Spoken],
  wanted: [Sound],
  word_of: [Size],
  tiebreak: Tiebreak,
  said_at: Size,
  below: [Rest],
) -> (List<Step>, List<Rest>) {
  proved require said_at <= said.size
  proved require if said_at < said.size { is_rest_row(said, wanted, word_of, said_at + 1, below) }

  claim is_best_row(said, wanted, word_of, tiebreak, said_at, result.0)
  claim is_rest_row(said, wanted, word_of, said_at, result.1)

  // It's much quicker to look these up than to work one out for each pair.
  pair_costs = if said.get(said_at) is some(own) {
    Sound.all.map(other => sounds.cost(own.sound, other))
  } else {
    []
  }

  nothing = Rest { cost: 0, heard_from: word_count(word_of) }
  var row = List.filled(wanted.size + 1, Step.pair), rests = List.filled(wanted.size + 1, nothing)
  for wanted_at in reverse 0..wanted.size + 1 {
    invariant every at in 0..wanted_at { rests[at] == nothing }
    invariant every at in wanted_at..rests.size {
      is_best_rest(said, wanted, word_of, said_at, at, rests[at])
    }

    invariant every at in wanted_at..row.size {
      is_best(said, wanted, word_of, tiebreak, said_at, at, row[at])
    }

    var best: (Step, Rest)? = none
    if said_at < said.size and wanted_at < wanted.size {
      (sound, next) = (said[said_at].sound, below[wanted_at + 1])
      best = (
        :pair,
        Rest {
          cost: pair_costs[Int(wanted[wanted_at])] + next.cost,
          heard_from: heard_with(sound, wanted[wanted_at], word_of.get(wanted_at), next.heard_from),
        },
      )
    }

    if said_at < said.size {
      best = better(best, :extra, below[wanted_at].plus(extra_cost), tiebreak)
    }

    if wanted_at < wanted.size {
      best = better(best, :gap, rests[wanted_at + 1].plus(gap_cost(said, said_at)), tiebreak)
    }

    if best is some((step, rest)) { (row[wanted_at], rests[wanted_at]) = (step, rest) }
  }

  (row, rests)
}

// Also returns whether any of the cheapest line-ups covers a sound of every word.
fn best_lineup(
  said: [Spoken],
  wanted: [Sound],
  word_of: [Size],
  tiebreak: Tiebreak,
) -> (Lineup, Bool) {
  claim is_lineup(said, wanted, result.0.columns, said.size, wanted.size)
  claim result.0.cost == total_cost(said, wanted, result.0.columns)
  claim result.0.cost == least_cost(said, wanted, 0, 0)
  claim result.1 == can_hear_all(said, wanted, word_of)
  claim if tiebreak is :fullest and result.1 { hears_all(said, wanted, word_of, result.0.columns) }

  (steps, whole) = best_steps(said, wanted, word_of, tiebreak)
  var columns = List<Column>(), said_at: Size = 0, wanted_at: Size = 0
  while said_at < said.size or wanted_at < wanted.size {
    invariant is_lineup(said, wanted, columns, said_at, wanted_at)
    invariant total_cost(said, wanted, columns) + least_cost(said, wanted, said_at, wanted_at)
      == whole.cost
    invariant if tiebreak is :fullest {
      after = best_heard_from(said, wanted, word_of, said_at, wanted_at)
      heard_from(said, wanted, word_of, columns, after) == whole.heard_from
    }

    step = steps[said_at][wanted_at]
    columns.push(Column { step, said_at, wanted_at })
    if step is not :gap { said_at += 1 }
    if step is not :extra { wanted_at += 1 }
  }

  (Lineup { columns, cost: whole.cost }, whole.heard_from == 0)
}

fn covers_every_word(said: [Spoken], wanted: [Sound], word_of: [Size], columns: [Column]) -> Bool {
  proved require every column in columns {
    can_step(said, wanted, column.said_at, column.wanted_at, column.step)
  }

  claim result == hears_all(said, wanted, word_of, columns)

  var from = word_count(word_of)
  for at, column in reverse columns {
    invariant heard_from(said, wanted, word_of, columns[..at], from)
      == heard_from(said, wanted, word_of, columns, word_count(word_of))

    if column.step is :pair {
      from = heard_with(
        said[column.said_at].sound,
        wanted[column.wanted_at],
        word_of.get(column.wanted_at),
        from,
      )
    }
  }

  from == 0
}

// Of the cheapest line-ups, this is the one that pairs its sounds soonest. But if that leaves a
// word with no sound covered, and another leaves none, it's that other. `word_of` has the position
// of each wanted sound's word, and can be left out where words don't matter.
pub fn line_up(said: [Spoken], wanted: [Sound], word_of: [Size] = []) -> Lineup {
  claim is_lineup(said, wanted, result.columns, said.size, wanted.size)
  claim result.cost == total_cost(said, wanted, result.columns)
  claim result.cost == least_cost(said, wanted, 0, 0)
  claim if can_hear_all(said, wanted, word_of) { hears_all(said, wanted, word_of, result.columns) }

  (soonest, can_cover) = best_lineup(said, wanted, word_of, :soonest)
  proof columns_are_in_range(said, wanted, soonest.columns, said.size, wanted.size)
  if not can_cover or covers_every_word(said, wanted, word_of, soonest.columns) { return soonest }
  best_lineup(said, wanted, word_of, :fullest).0
}

// Turns a cost into a percentage. Saying nothing scores 0, and so does anything worse.
pub fn score(cost: Size, wanted_count: Size) -> Int {
  require wanted_count > 0

  claim result == percent(cost, wanted_count)
  claim 0 <= result <= 100
  claim (result == 100) == (cost == 0)

  worst = unreached_cost * wanted_count
  if cost >= worst { 0 } else { (worst - cost) * 100 / worst }
}
