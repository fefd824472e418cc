// Suggests pictures for a gap, for a builder who's stuck.
import ./gallery { pictures }
import ./lineup { extra_cost }
import ./sounds { Sound }
import ./strip { Match }
import ./tile { Tile }

const max_ideas = 12

// This is well below what a gap costs, since a sound that's left can be said by the next picture.
// With more, a long, sloppy picture would beat a short, exact one.
const reward_per_sound = 3

// Sounds in a row that nothing says, which come after this many pictures.
pub data Gap { after: Size, sounds: List<Sound> }

// Finds the first gap from the cursor on, or else the first of all. One in the middle of a picture
// doesn't count, since nothing can be put there.
pub fn next_gap(matches: [Match], cursor: Size) -> Gap? {
  var gaps = List<Gap>(), open = Gap { after: 0, sounds: [] }
  for each in matches {
    if each.tile is some(at) {
      if at >= open.after and not open.sounds.is_empty() { gaps.push(open) }
      open = Gap { after: at + 1, sounds: [] }
    } else if each.wanted is some(sound) {
      open.sounds.push(sound)
    }
  }

  if not open.sounds.is_empty() { gaps.push(open) }
  try (gaps.first_where(gap => gap.after >= cursor) else gaps.first())
}

// The tiles that best say the start of these sounds, with the best first.
pub fn suggest(wanted: [Sound]) -> List<Tile> {
  var tiles = List<Tile>()
  for picture in 0..pictures.size {
    // Only the best form of each picture is offered, and the whole one wins a tie.
    forms = [Tile { picture }] + tile.subtractions(picture)
    ranked = forms.sorted_by(each => -gain(each, wanted))
    if gain(ranked[0], wanted) > 0 { tiles.push(ranked[0]) }
  }

  tiles.sort_by(each => (-gain(each, wanted), each.without is not none))
  tiles.truncate(max_ideas)
  tiles
}

fn gain(candidate: Tile, wanted: [Sound]) -> Int {
  var total = 0
  for at, said in candidate.sounds() {
    total += if wanted.get(at) is some(sound) {
      reward_per_sound - sounds.cost(said, sound)
    } else {
      -extra_cost
    }
  }

  total
}
