test "every name can be typed, and belongs to one picture" {
  for id, picture in pictures {
    expect picture.name.bytes.all(letter => letter is 'a'..='z') and find(picture.name) == id
  }
}

test "every picture has a vowel, and a drawing of its own that fills its frame" {
  for picture in pictures {
    expect picture.sounds.any(sound => sound.is_vowel)
    expect picture.art.size == art_rows and picture.art.all(line => line.size == art_columns)
    expect pictures.count(other => other.art == picture.art) == 1
  }
}

test "no clue gives away its picture's name" {
  for picture in pictures {
    expect not picture.clue.lower_ascii().words().has(picture.name)
  }
}

expect pictures[find("ewe") else panic("no ewe")].sounds == [:y, :oo]
expect find("you") is none
expect framed(["  o", " /|\\"])[1..] == ["           ", "     o     ", "    /|\\    "]

// So any message can be said, if only one sound at a time.
test "every sound, or a close one, is left when one sound is taken from some picture" {
  wanted = each(Sound.all)
  expect pictures.any(picture => {
    picture.sounds.size <= 2
      and picture.sounds.any(sound => sounds.likeness(sound, wanted) is :same | :close)
  })
}

// A saved file has a picture's name, and the position of the sound that's taken from it. So add a
// line for each new picture, and never change or remove one.
const released: [u8] = embed "golden/pictures.txt"

test "every picture keeps the name and the sounds that saved strips rely on" {
  lines = (released.utf8() else panic("it isn't UTF-8")).lines()
  expect pictures.map(picture => "{picture.name}={sounds.spell(picture.sounds)}")
    == lines.map(line => "{line}")
}
