// Strips that come with the game, so there's something to guess from the start.
import ./message
import ./strip { Strip }
import ./tile

const written = [
  ("I love you too", "eye glove-g ewe two"),
  ("Before you go", "bee four ewe goat-t"),
  ("Time to eat!", "tie ma-ah two wheat-w"),
  ("Can you hear me?", "can ewe hay-ay ear knee"),
  ("Wait for me!", "weigh tea-ee four knee"),
  ("Nice to meet you", "knee-ee ice two mitt ewe"),
  ("Where are the car keys?", "weigh bear-b jar-j duck-k car key zoo-oo"),
  ("Welcome home", "well cow-ow thumb-th hoe mow-oh"),
]

pub const strips: List<Strip> = written.map(((text, names)) => Strip {
  message: message.parse(text) catch _ { panic("can't say: {text}") },
  tiles: tile.parse_all(names) else panic("no such picture: {names}"),
})

test "every sample is a finished strip" {
  for sample in strips { expect sample.judge().is_finished() }
}

test "no sample has a word whose sounds are a guess" {
  for sample in strips { expect sample.message.words.all(word => not word.is_guessed) }
}
