fn said(written: Str) -> Text {
  parse(written).words.map(word => sounds.spell(word.sounds)).join(", ")
}

expect said("will you marry me") == "w i l, y oo, m e r ee, m ee"

test "case, accents and punctuation aren't heard" {
  expect said("  'Well-DONE,' she said!") == "w e l, d uh n, sh ee, s e d"
  expect said("I’m nót") == "ie m, n ah t" and said("no\u{301}t") == "n ah t"
}

test "a word with a long vowel isn't said as a shorter word with an ending" {
  expect said("soul mates") == "s oh l, m ay t s"
  expect said("James planes pines") == "j ay m z, p l ay n z, p ie n z"
  expect said("tubes stared rating") == "t oo b z, s t e r d, r ay t i ng"
}

test "a word that does come from a stored one has that word's sounds" {
  expect said("mats starred opened") == "m a t s, s t ah r d, oh p uh n d"
  expect said("visited boxes buses") == "v i z i t i d, b ah k s i z, b uh s i z"
  expect said("played hoping running") == "p l ay d, h oh p i ng, r uh n i ng"
}

// Like mat, star and quit, which become matted, starred and quitting.
fn is_short(word: Str, spoken: [Sound]) -> Bool {
  spelling = word.replace("qu", "q")
  [.., vowel, last] = spelling.bytes else return false
  spoken.count(sound => sound.is_vowel) == 1
    and spelling.bytes.count(letter => "aeiou".has(letter)) == 1
    and "aeiou".has(vowel)
    and "bcdfgklmnprtvz".has(last)
}

// As in mate, Pete, pine, hope and tube, or in stare, here, fire, more and cure.
table long_vowel(letter: u8, next: u8) -> Sound {
  'a' | 'r' => :e
  'a' | _   => :ay
  'e' | _   => :ee
  'i' | _   => :ie
  'o' | 'r' => :aw
  'o' | _   => :oh
  _   | 'r' => :uu
  _   | _   => :oo
}

test "any short word's vowel is long before an ending, unless its last letter is doubled" {
  ending = each("es", "ed", "ing", "ings", "er", "ers", "est")
  var wrong = List<Text>()
  for short, spoken in dictionary.words {
    if not is_short(short, spoken) { continue }

    // A stored word may break the rule, as "forest" does, and so may its stem, as in "giving".
    word = "{short}{ending}"
    if [word, word.trim_suffix("s"), "{short}e"].any(each => dictionary.words.has(each)) {
      continue
    }

    vowel = parse(word).sounds.first_where(sound => sound.is_vowel)
    if vowel != long_vowel(short[short.size - 2], short[short.size - 1]) { wrong.push(word) }
  }

  expect wrong == []
}

test "any stored word keeps its sounds before an ending that's spelled to suit it" {
  ending = each("ed", "ing", "er", "est")
  var wrong = List<Text>()
  for stem, spoken in dictionary.words {
    if stem.has('\'') or not stem.bytes.any(letter => "aeiouy".has(letter)) { continue }

    base = if is_short(stem, spoken) { "{stem}{stem.last_bytes(1)}" } else { "{stem}" }
    word = "{base}{ending}"

    // These could as well come from another stored word, as "breathing" and "adding" do.
    rivals = [word, "{base}e", base].filter(each => each != stem)
    if stem.size < 2 or rivals.any(each => dictionary.words.has(each)) { continue }

    if parse(word).sounds.first_items(spoken.size) != spoken { wrong.push(word) }
  }

  expect wrong == []
}

test "a word that isn't stored is marked as a guess" {
  expect parse("hi Kate").words.map(word => word.is_guessed) == [false, true]
}

test "a word that only looks like a stored one with an ending is marked, or else said rightly" {
  (text, right) = each(
    ("bother", "b ah dh er"),
    ("pier", "p ee r"),
    ("skiing", "s k ee i ng"),
    ("skis", "s k ee z"),
    ("hissed", "h i s t"),
  )
  expect parse(text).words[0].is_guessed or said(text) == right
}

test "a word that's worked out from its spelling is marked, even if that comes out right" {
  expect parse("mates James planes pines tubes stared rating").words.all(word => word.is_guessed)
  expect parse("starred napping bosses buried coolly").words.all(word => word.is_guessed)
}

const plain_endings = ["s", "'s", "'ll", "'ve", "'d", "'m"]

test "any stored word with a plain ending is unmarked, and with any other it's marked" {
  ending = each(
    "s",
    "'s",
    "'ll",
    "'ve",
    "'d",
    "'m",
    "es",
    "ed",
    "ing",
    "er",
    "est",
    "ly",
    "ful",
    "less",
    "ness",
    "'re",
  )
  var wrong = List<Text>()
  for stem, _ in dictionary.words {
    // An ending may drop a stem's last letter, double it, or turn it into an i.
    start = stem[..stem.size - 1]
    for base in ["{stem}", "{start}", "{stem}{stem.last_bytes(1)}", "{start}i"] {
      word = "{base}{ending}"
      if word.starts_with("'") { continue }

      // A second s is no ending: "hiss" isn't "his" with an s.
      is_known = dictionary.words.has(word)
        or not word.ends_with("ss")
          and plain_endings.any(
            plain => word.strip_suffix(plain) is some(rest) and dictionary.words.has(rest)
          )
      if parse(word).words[0].is_guessed == is_known { wrong.push(word) }
    }
  }

  expect wrong == []
}

test "any word is said as its brackets say, and any stored word without them as it's stored" (
  given: Sounds,
) {
  for word, spoken in dictionary.words {
    expect parse("{word}[{sounds.spell(given)}] {word}").words == [
      Word { text: word, sounds: given, is_guessed: false },
      Word { text: word, sounds: spoken, is_guessed: false },
    ]
  }
}

test "everyday words have their sounds, and no mark" {
  (text, expected) = each(
    ("mats plans keys", "m a t s, p l a n z, k ee z"),
    ("mom's we'll", "m ah m z, w ee l"),
    ("going having thinking", "g oh i ng, h a v i ng, th i ng k i ng"),
    ("coming getting married", "k uh m i ng, g e t i ng, m e r ee d"),
    ("loved kisses wishes", "l uh v d, k i s i z, w i sh i z"),
    ("bother[b ah dh er]", "b ah dh er"),
  )
  expect said(text) == expected and parse(text).words.all(word => not word.is_guessed)
}

test "sounds in brackets are used, and aren't part of the text" {
  greeting = parse("Hi Sean[sh aw n], 2[T OO] 猫[k a t]!")
  expect greeting.text == "Hi Sean, 2 猫!"
  expect sounds.spell(greeting.sounds) == "h ie sh aw n t oo k a t"
}

test "an ending after a word's brackets belongs to it" {
  (written, texts, expected) = each(
    ("Sean[sh aw n]'s car", "Sean's car", "sh aw n z, k ah r"),
    (
      "Max[m a k s]'s Pete[p ee t]’s 8[ay t]s Sean[sh aw n]'ll",
      "Max's Pete’s 8s Sean'll",
      "m a k s i z, p ee t s, ay t s, sh aw n uh l",
    ),
  )
  expect said(written) == expected and parse(written).words.all(word => not word.is_guessed)
  expect parse(written).words.map(word => word.text).join(" ") == texts
}

test "a closing quote or another word after brackets isn't an ending" {
  expect said("'Sean[sh aw n]' is here") == "sh aw n, i z, h ee r"
  expect said("我[w aw]爱[ie]你[n ee]") == "w aw, ie, n ee"
}

test "an ending sounds the same after brackets as after any stored word with those sounds" {
  ending = each(plain_endings)
  for stem, spoken in dictionary.words {
    whole = "{stem}{ending}"
    if dictionary.words.has(whole) or whole.ends_with("ss") { continue }
    expect parse("{stem}[{sounds.spell(spoken)}]{ending}").words == parse(whole).words
  }
}

// After brackets, even a second s is an ending.
expect said("Jess[j e s]s") == "j e s i z"

const tail_parts = ["", "'", "’", "s", "S", "ll", "VE", "d", "m", "re", " ", "-", "[z]"]

test "whatever follows brackets joins their word just if it's a plain ending with none of its own" {
  first = each(tail_parts)
  for tail in tail_parts.flat_map(second => tail_parts.map(third => "{first}{second}{third}")) {
    written = "Sean[sh aw n]{tail}"
    apart = parse("Sean[sh aw n] {tail}").words catch _ {
      expect parse(written) fails :bad_brackets
      continue
    }

    words = parse(written).words
    attached = unicode.split_suffix_where(tail.cut_in(ascii_set(" -")).0, is_apostrophe).0
    if plain_endings.has(attached.replace("’", "'").lower_ascii()) {
      expect words[0].text == "Sean{attached}" and not words[0].is_guessed
      expect words[1..] == apart[2..]
    } else {
      expect words == apart
    }

    // A guess is split in the same places.
    expect split_words(written).map(each => "{each.text}") == words.map(word => word.text)
    expect split_words(written).flat_map(each => parse(each.written).words) == words
  }
}

test "what can't be said is refused" {
  expect parse(each("", " ?! ", "''")) fails :no_words
  expect parse("see you at 8") fails :cant_say("8")
  expect parse("cat[c a t]") fails :unknown_sound("c")
  expect parse(each("cat[]", "cat[k a", "cat [k a t]", "cat]", "a[ay][b ee]")) fails :bad_brackets
}

test "a bracket that never closes is refused before its word is tried" {
  expect parse("8[ay t") fails :bad_brackets
  expect parse("8] a") fails :cant_say("8")
}

test "any text is refused, or has its words' sounds and some letters" (written: Text) {
  parsed = parse(written) catch _ { return }
  expect parsed.words.sum(word => word.sounds.size) == parsed.sounds.size
  expect not lower_letters(parsed.text).is_empty()
}

// The proofs of `parse` share these two steps with it: finding a word, and simplifying it.
test "splitting off a word skips no letter, and takes nothing that isn't part of one" (text: Text) {
  (between, run, _) = next_run("{each("", "'- ", "é’")}{text}")
  expect between.chars.all(char => not is_word_start(char)) and run.chars.all(is_in_word)
}

type Piece { word: u16, is_shouted: Bool, is_accented: Bool, given: Sounds?, separator: u8 }
type Pieces = List<Piece> where 1 <= it.size <= 6

const separators = [" ", ", ", "-", "' '", "’ ", "… ", "\u{a0}", "\n", "_", " 🙂 ", "\" ("]

test "a message that's put together from words comes apart into those words" (pieces: Pieces) {
  stored = dictionary.words.keys()
  var written = "'", shown = "'", expected = List<Word>()
  for piece in pieces {
    plain = stored[piece.word % stored.size]
    var text = if piece.is_accented {
      plain.replace("e", "é").replace("o", "o\u{308}").replace("'", "’")
    } else {
      plain
    }

    if piece.is_shouted { text = unicode.upper(text) }

    brackets = if piece.given is some(given) { "[{sounds.spell(given)}]" } else { "" }
    separator = separators[piece.separator % separators.size]
    written.add("{text}{brackets}{separator}")
    shown.add("{text}{separator}")
    spoken = piece.given else Sounds.of(dictionary.words[plain]) else panic("no sounds")
    expected.push(Word { text, sounds: spoken, is_guessed: false })
  }

  expect parse(written).words == expected and parse(written).text == shown.trim()
}

test "the first symbol is named, and is silent" {
  symbol = each('❤', '€', '×', '¨', '©', '😀')
  written = "“you” — {symbol}\u{fe0f} & me…"
  expect spelling.first_symbol(written) == symbol
    and parse(written).sounds == parse("you me").sounds
}

fn split(text: Str) -> Text { split_words(text).map(each => each.written).join("|") }

test split {
  "'Well-DONE,' she said!"    => "Well|DONE|she|said"
  "Sean[sh aw n] is 8[ay t]s" => "Sean[sh aw n]|is|8[ay t]s"
  "12 of a[no such] kind"     => "12|of|a[no such]|kind"
  "I [love] you] so[much"     => "I|love|you|so|much"
  "a[ay]'s[z] b[b ee]'s[z"    => "a[ay]|s[z]|b[b ee]'s|z"
  "?!"                        => ""
}

type Part = word | quoted | accented | ending | sounds | opening | closing | space | dash

table part_text(part: Part) -> Str {
  :word     => "sweat"
  :quoted   => "'I’m'"
  :accented => "e\u{301}"
  :ending   => "'s"
  :sounds   => "[zh oy]"
  :opening  => "["
  :closing  => "]"
  :space    => " "
  :dash     => "—"
}

type Parts = List<Part> where it.size <= 6

test "a message splits into its own words, and each is said alone as it is there" (parts: Parts) {
  written = parts.map(part_text).join("")
  words = parse(written).words catch _ { return }
  expect split_words(written).size == words.size
  for at, each in split_words(written) {
    expect each.text == words[at].text and parse(each.written).words == [words[at]]
  }
}
