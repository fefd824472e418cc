// Lines up the sounds that were said against the sounds that were wanted, as cheaply as can be.
part lineup_proofs

import ./sounds { Sound }

// Costs are in tenths of a sound, as in ./sounds.
pub const extra_cost = 7
const unreached_cost = 10
const skipped_cost = 11
const split_cost = 14

pub data Spoken { sound: Sound, starts_picture: Bool }

// Runs together the sounds of several pictures.
pub fn spoken(pictures: [List<Sound>]) -> List<Spoken> {
  claim result == run_together(pictures)

  var said = List<Spoken>()
  for done, picture in pictures {
    invariant said == run_together(pictures[..done])

    for at, sound in picture { said.push(Spoken { sound, starts_picture: at == 0 }) }
  }

  said
}

// A gap is a wanted sound that nothing says, and an extra is a said sound that isn't wanted.
pub type Step = pair | gap | extra

// The positions count the sounds in earlier columns, so they're also where this column's sounds
// are.
pub data Column { step: Step, said_at: Size, wanted_at: Size }

pub data Lineup { columns: List<Column>, cost: Int }

// A gap is cheapest after the last picture, so a strip that's half built stays at the start of its
// message. It's dearest inside a picture, so a picture's sounds stay together.
fn gap_cost(said: [Spoken], said_at: Size) -> Int {
  next = said.get(said_at) else return unreached_cost
  if next.starts_picture { skipped_cost } else { split_cost }
}

// A tie goes to the step that was tried first.
fn cheaper(best: (Step, Int)?, step: Step, cost: Int) -> (Step, Int) {
  if best is some(earlier) and earlier.1 <= cost { earlier } else { (step, cost) }
}

// For each pair of positions, finds the first step of the cheapest way on from there. Returns those
// steps, and the cost from the start.
fn best_steps(said: [Spoken], wanted: [Sound]) -> (List<List<Step>>, Int) {
  claim result.1 == least_cost(said, wanted, 0, 0)
  claim result.0.size == said.size + 1
  claim every at, row in result.0 { is_best_row(said, wanted, at, row) }

  var steps = List.filled(said.size + 1, List<Step>()), below = List<Int>()
  for said_at in reverse 0..said.size + 1 {
    (row, costs) = best_row(said, wanted, said_at, below)
    steps[said_at] = row
    below = costs
  }

  (steps, below[0])
}

// Finds the best steps and their costs for one said position, from the costs for the next.
fn best_row(
  said: [Spoken],
  wanted: [Sound],
  said_at: Size,
  below: [Int],
) -> (List<Step>, List<Int>) {
  proved require said_at <= said.size
  proved require if said_at < said.size { is_cost_row(said, wanted, said_at + 1, below) }

  claim is_best_row(said, wanted, said_at, result.0)
  claim is_cost_row(said, wanted, said_at, result.1)

  var row = List.filled(wanted.size + 1, Step.pair), costs = List.filled(wanted.size + 1, 0)
  for wanted_at in reverse 0..wanted.size + 1 {
    invariant every at in 0..wanted_at { costs[at] == 0 }
    invariant every at in wanted_at..costs.size {
      costs[at] == least_cost(said, wanted, said_at, at)
    }

    invariant every at in wanted_at..row.size { is_best(said, wanted, said_at, at, row[at]) }

    var best: (Step, Int)? = none
    if said_at < said.size and wanted_at < wanted.size {
      best = (:pair, sounds.cost(said[said_at].sound, wanted[wanted_at]) + below[wanted_at + 1])
    }

    if said_at < said.size { best = cheaper(best, :extra, extra_cost + below[wanted_at]) }
    if wanted_at < wanted.size {
      best = cheaper(best, :gap, gap_cost(said, said_at) + costs[wanted_at + 1])
    }

    if best is some((step, cost)) { (row[wanted_at], costs[wanted_at]) = (step, cost) }
  }

  (row, costs)
}

pub fn line_up(said: [Spoken], wanted: [Sound]) -> Lineup {
  claim is_lineup(said, wanted, result.columns, said.size, wanted.size)
  claim result.cost == total_cost(said, wanted, result.columns)
  claim result.cost == least_cost(said, wanted, 0, 0)

  (steps, cost) = best_steps(said, wanted)
  var columns = List<Column>(), said_at: Size = 0, wanted_at: Size = 0
  while said_at < said.size or wanted_at < wanted.size {
    invariant is_lineup(said, wanted, columns, said_at, wanted_at)
    invariant total_cost(said, wanted, columns) + least_cost(said, wanted, said_at, wanted_at)
      == cost

    step = steps[said_at][wanted_at]
    columns.push(Column { step, said_at, wanted_at })
    if step is not :gap { said_at += 1 }
    if step is not :extra { wanted_at += 1 }
  }

  Lineup { columns, cost }
}

// Turns a cost into a percentage. Saying nothing scores 0, and so does anything worse.
pub fn score(cost: Size, wanted_count: Size) -> Int {
  require wanted_count > 0

  claim result == percent(cost, wanted_count)
  claim 0 <= result <= 100
  claim (result == 100) == (cost == 0)

  worst = unreached_cost * wanted_count
  if cost >= worst { 0 } else { (worst - cost) * 100 / worst }
}
