// The rounds that were opened from the list and left for later. They last until the game quits.
import ./round { Round }

// A round, and the guess that's half typed.
pub data Attempt { round: Round, typed: Text = "" }

// By the name of the list's entry.
pub type Unfinished { attempts: Map<Text, Attempt> = Map() }
  // A round that's over is never resumed.
  claim every _, attempt in @attempts { attempt.round.stage is :guessing }

pub fn Unfinished.new() -> Unfinished { Unfinished {} }

pub fn Unfinished.keep(edit self, name: Str, take attempt: Attempt) {
  proved require attempt.round.stage is :guessing

  claim identical(@attempts.get(name), old attempt)
  claim @has(name, (old attempt).round)
  claim every other: Text {
    if other != name { identical(@attempts.get(other), (old @attempts).get(other)) }
  }

  @attempts[name] = attempt
}

// Whether a round of the strip that this entry now holds was left for later.
pub fn Unfinished.has(self, name: Str, fresh: Round) -> Bool {
  @attempts.get(name) is some(left) and left.round.has_same_strip(fresh)
}

// Takes out the attempt that was left at this entry, or starts with `fresh` if there's none for the
// strip that the entry now holds.
pub fn Unfinished.resume(edit self, name: Str, fresh: Round) -> Attempt {
  claim result.round.has_same_strip(fresh)
  claim if (old @attempts).get(name) is some(left) and left.round.has_same_strip(fresh) {
    identical(result, left)
  } else {
    identical(result, Attempt { round: fresh })
  }

  claim not @attempts.has(name)
  claim every other: Text {
    if other != name { identical(@attempts.get(other), (old @attempts).get(other)) }
  }

  if @attempts.swap_remove(name) is some(left) and left.round.has_same_strip(fresh) { return left }
  Attempt { round: fresh }
}
