// The stored sounds of words: those in words.txt, the pictures' names, and those with an ending.
import ./gallery
import ./sounds { Sound }

const word_list: [u8] = embed "words.txt"

pub const words: Map<Text, List<Sound>> = read_words()

// Takes a word in lower case.
pub fn look_up(word: Str) -> List<Sound>? {
  if words.get(word) is some(listed) { return listed }
  for ending in Ending.all {
    base = word.strip_suffix(ending.letters) else continue
    if find_stem(base, ending) is some(stem) { return stem + ending.sounds_after(stem) }
  }

  none
}

// `starts_with_vowel` marks the endings that can change their stem, as in "baking" and "running".
table Ending | letters: Str | starts_with_vowel: Bool {
  owner      | "'s"         | false
  will       | "'ll"        | false
  have       | "'ve"        | false
  would      | "'d"         | false
  am         | "'m"         | false
  s          | "s"          | false
  es         | "es"         | true
  ed         | "ed"         | true
  ing        | "ing"        | true
  er         | "er"         | true
  est        | "est"        | true
  ly         | "ly"         | false
  ful        | "ful"        | false
  less       | "less"       | false
  ness       | "ness"       | false
}

fn find_stem(base: Str, ending: Ending) -> List<Sound>? {
  if not could_be_stem(base, ending) { return none }

  var spellings: List<Text> = [base]
  if ending.starts_with_vowel {
    if shows_long_vowel(base, ending) { return try words.get("{base}e") }

    // With no doubled letter, "breathing" is more likely to come from "breathe" than from "breath".
    spellings.insert(if ends_with_consonant(base) { 0 } else { 1 }, "{base}e")
    if base.is_ascii() and base[base.size - 1] == base[base.size - 2] {
      spellings.push(base[..base.size - 1])
    }
  }

  if base.strip_suffix("i") is some(start) { spellings.push("{start}y") }
  try words.get(try spellings.first_where(spelling => words.has(spelling)))
}

// "Shed" doesn't come from "she", nor "hiss" from "his", nor "is" from "I".
fn could_be_stem(base: Str, ending: Ending) -> Bool {
  if not base.bytes.any(letter => letter is 'a' | 'e' | 'i' | 'o' | 'u' | 'y') { return false }
  if ending is :s and base.ends_with("s") { return false }
  base.size >= 2 or ending.letters.starts_with("'")
}

// Whether the ending makes the stored word's last vowel long, so that it isn't that word any more.
// "Mat" would give "mats" and "matted", and never "mates" or "mated".
fn shows_long_vowel(base: Str, ending: Ending) -> Bool {
  spoken = words.get(base) else return false
  spelling = base.replace("qu", "q")
  [.., vowel, last] = spelling.bytes else return false

  // The last letter is never doubled in "box" or "saw", and needn't be in "bus".
  if not "aeiou".has(vowel) or "aeiouhswxy".has(last) { return false }

  // Nor need it be in a word with more vowels, as in "opened" and "rained".
  is_short = spelling.bytes.count(letter => "aeiou".has(letter)) == 1
    and spoken.count(sound => sound.is_vowel) == 1
  is_short or ending is :es
}

fn ends_with_consonant(base: Str) -> Bool { not "aeiou".bytes.has(base[base.size - 1]) }

fn Ending.sounds_after(self, stem: [Sound]) -> List<Sound> {
  last = stem[stem.size - 1]
  match self {
    :owner | :s | :es => plural_after(last)
    :ed => past_after(last)
    :will => if last.is_vowel { [:l] } else { [:uh, :l] }
    :have => if last.is_vowel { [:v] } else { [:uh, :v] }
    :would => if last.is_vowel { [:d] } else { [:uh, :d] }
    :am => [:m]
    :ing => [:i, :ng]
    :er => [:er]
    :est => [:i, :s, :t]
    :ly => if last is :l { [:ee] } else { [:l, :ee] }
    :ful => [:f, :uh, :l]
    :less => [:l, :i, :s]
    :ness => [:n, :i, :s]
  }
}

pub fn plural_after(last: Sound) -> List<Sound> {
  match last {
    :s | :z | :sh | :zh | :ch | :j => [:i, :z]
    :p | :t | :k | :f | :th => [:s]
    else => [:z]
  }
}

pub fn past_after(last: Sound) -> List<Sound> {
  match last {
    :t | :d => [:i, :d]
    :p | :k | :f | :th | :s | :sh | :ch => [:t]
    else => [:d]
  }
}

// This runs when the program is built, so a mistake in the list stops the build.
fn read_words() -> Map<Text, List<Sound>> {
  var found = Map.of(gallery.pictures, picture => (picture.name, picture.sounds))
  text = word_list.utf8() else panic("words.txt isn't UTF-8")
  for line in text.lines() {
    for entry in line.split_text(", ") {
      (word, some(written)) = entry.cut('=') else panic("bad entry: {entry}")
      if found.has(word) { panic("listed twice: {word}") }
      found[word] = sounds.parse(written) catch _ { panic("bad sounds: {entry}") }
    }
  }

  found
}
