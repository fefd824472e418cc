// The strips whose message a guesser has been shown, by solving them or giving up. They last until
// the game quits.
import ./round { Round }
import ./strip { Strip }

// One round that's over for each strip.
pub type Revealed { rounds: List<Round> = [] }
  claim every over in @rounds { over.stage is not :guessing }

pub spec fn Revealed.has(self, fresh: Round) -> Bool {
  any over in @rounds { over.has_same_strip(fresh) }
}

pub fn Revealed.new() -> Revealed {
  claim every fresh: Round { not result.has(fresh) }

  Revealed {}
}

pub fn Revealed.add(edit self, played: Round) {
  // A round reveals its own strip, if it's over, and no other. None is forgotten.
  claim every fresh: Round {
    @has(fresh)
      == ((old self).has(fresh) or (played.stage is not :guessing and played.has_same_strip(fresh)))
  }

  if played.stage is not :guessing and @answer(played) is none { @rounds.push(played) }
}

// The strip that `fresh` holds, if it has been revealed.
pub fn Revealed.answer(self, fresh: Round) -> Strip? {
  claim (result is not none) == @has(fresh)
  claim if result is some(made) { fresh.holds(made) }

  over = try @rounds.first_where(each => each.has_same_strip(fresh))
  over.answer()
}
