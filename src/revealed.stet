// The strips whose message a guesser has been shown, by solving them or giving up. They last until
// the game quits.
import ./round { Round }
import ./strip { Strip }

// One round that's over for each strip.
pub type Revealed { rounds: List<Round> = [] }

pub fn Revealed.new() -> Revealed { Revealed {} }

// A round that isn't over reveals nothing.
pub fn Revealed.add(edit self, played: Round) {
  if played.stage is not :guessing and @answer(played) is none { @rounds.push(played) }
}

// The strip that `fresh` holds, if it has been revealed.
pub fn Revealed.answer(self, fresh: Round) -> Strip? {
  over = try @rounds.first_where(each => each.has_same_strip(fresh))
  over.answer()
}
