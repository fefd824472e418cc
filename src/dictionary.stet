// The stored sounds of words: those in words.txt, the pictures' names, and those with an ending.
import ./gallery
import ./sounds { Sound, Sounds }

const word_list: [u8] = embed "words.txt"

pub const words: Map<Text, Sounds> = read_words()

// The sounds of a stored word, alone or with a plain ending. Takes a word in lower case.
pub fn look_up(word: Str) -> Sounds? {
  if words.get(word) is some(listed) { return listed }

  // "Hiss" doesn't come from "his".
  if word.ends_with("ss") { return none }
  for ending in Ending.all {
    if not ending.is_plain { continue }
    base = word.strip_suffix(ending.letters) else continue
    if words.get(base) is some(stem) { return stem + ending.sounds_after(stem) }
  }

  none
}

// Takes a word to be a stored one with some other ending, which is wrong for some, like "hissed".
pub fn guess_from_stem(word: Str) -> Sounds? {
  for ending in Ending.all {
    if ending.is_plain { continue }
    base = word.strip_suffix(ending.letters) else continue
    if find_stem(base, ending) is some(stem) { return stem + ending.sounds_after(stem) }
  }

  none
}

// A stored word with an ending that `is_plain` counts as stored too. `starts_with_vowel` marks the
// endings that can change their stem, as in "baking" and "running".
pub table Ending | letters: Str | is_plain: Bool | starts_with_vowel: Bool {
  owner          | "'s"         | true           | false
  will           | "'ll"        | true           | false
  have           | "'ve"        | true           | false
  would          | "'d"         | true           | false
  am             | "'m"         | true           | false
  s              | "s"          | true           | false
  es             | "es"         | false          | true
  ed             | "ed"         | false          | true
  ing            | "ing"        | false          | true
  er             | "er"         | false          | true
  est            | "est"        | false          | true
  ly             | "ly"         | false          | false
  ful            | "ful"        | false          | false
  less           | "less"       | false          | false
  ness           | "ness"       | false          | false
}

fn find_stem(base: Str, ending: Ending) -> Sounds? {
  if not could_be_stem(base) { return none }

  var spellings: List<Text> = [base]
  if ending.starts_with_vowel {
    if shows_long_vowel(base, ending) { return try words.get("{base}e") }

    // With no doubled letter, "breathing" is more likely to come from "breathe" than from "breath".
    spellings.insert(if ends_with_consonant(base) { 0 } else { 1 }, "{base}e")
    if base.is_ascii() and base[base.size - 1] == base[base.size - 2] {
      spellings.push(base[..base.size - 1])
    }
  }

  if base.strip_suffix("i") is some(start) { spellings.push("{start}y") }
  try words.get(try spellings.first_where(spelling => words.has(spelling)))
}

// "Shed" doesn't come from "she".
fn could_be_stem(base: Str) -> Bool {
  base.size >= 2 and base.bytes.any(letter => letter is 'a' | 'e' | 'i' | 'o' | 'u' | 'y')
}

// Whether the ending makes the stored word's last vowel long, so that it isn't that word any more.
// "Mat" would give "mats" and "matted", and never "mates" or "mated".
fn shows_long_vowel(base: Str, ending: Ending) -> Bool {
  spoken = words.get(base) else return false
  spelling = base.replace("qu", "q")
  [.., vowel, last] = spelling.bytes else return false

  // The last letter is never doubled in "box" or "saw", and needn't be in "bus".
  if not "aeiou".has(vowel) or "aeiouhswxy".has(last) { return false }

  // Nor need it be in a word with more vowels, as in "opened" and "rained".
  is_short = spelling.bytes.count(letter => "aeiou".has(letter)) == 1
    and spoken.count(sound => sound.is_vowel) == 1
  is_short or ending is :es
}

fn ends_with_consonant(base: Str) -> Bool { not "aeiou".bytes.has(base[base.size - 1]) }

pub fn Ending.sounds_after(self, stem: Sounds) -> List<Sound> {
  last = stem[stem.size - 1]
  match self {
    :owner | :s | :es => plural_after(last)
    :ed => past_after(last)
    :will => if last.is_vowel { [:l] } else { [:uh, :l] }
    :have => if last.is_vowel { [:v] } else { [:uh, :v] }
    :would => if last.is_vowel { [:d] } else { [:uh, :d] }
    :am => [:m]
    :ing => [:i, :ng]
    :er => [:er]
    :est => [:i, :s, :t]
    :ly => if last is :l { [:ee] } else { [:l, :ee] }
    :ful => [:f, :uh, :l]
    :less => [:l, :i, :s]
    :ness => [:n, :i, :s]
  }
}

pub fn plural_after(last: Sound) -> List<Sound> {
  match last {
    :s | :z | :sh | :zh | :ch | :j => [:i, :z]
    :p | :t | :k | :f | :th => [:s]
    else => [:z]
  }
}

pub fn past_after(last: Sound) -> List<Sound> {
  match last {
    :t | :d => [:i, :d]
    :p | :k | :f | :th | :s | :sh | :ch => [:t]
    else => [:d]
  }
}

// This runs when the program is built, so a mistake in the list stops the build.
fn read_words() -> Map<Text, Sounds> {
  var found: Map<Text, Sounds> = Map.of(gallery.pictures, picture => (picture.name, picture.sounds))
  text = word_list.utf8() else panic("words.txt isn't UTF-8")
  for line in text.lines() {
    for entry in line.split_text(", ") {
      (word, some(written)) = entry.cut('=') else panic("bad entry: {entry}")
      if found.has(word) { panic("listed twice: {word}") }
      found[word] = sounds.parse(written) catch _ { panic("bad sounds: {entry}") }
    }
  }

  found
}
