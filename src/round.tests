import unicode
import ./dictionary
import ./fixtures { strip_of }
import ./message { Word }
import ./sounds

fn after_guess(secret: Str, guess: Str) -> Round {
  var round = Round.new(strip_of(secret))
  round.guess(guess)
  round
}

test "a guess is right whatever its case, spaces and punctuation, or if it sounds the same" {
  guess = each("will you marry me", " WILL you, marry me?!", "willyoumarryme", "will ewe merry me")
  round = after_guess("Will you marry me?", guess)
  expect round.stage is :solved and round.answer()?.message.text == "Will you marry me?"
}

test "a word that was given its own sounds can be guessed by its spelling, or by sure sounds" {
  secret = "Sean[sh aw n] is 8[ay t]"
  expect after_guess(secret, each("sean is 8", "shawn[sh aw n] is eight")).stage is :solved
  expect after_guess(secret, "shawn is eight").misses[0].closeness is :same_sounds
}

test "a guess that's nearly right, or only part, or too much, doesn't open the answer" {
  guess = each(
    "well you marry me",
    "will you marry",
    "will you marry me now",
    "you will marry me",
    "?",
    "4",
  )
  round = after_guess("will you marry me", guess)
  expect round.answer() is none and round.misses.size == 1
}

test "a miss says how close it was" {
  expect after_guess("will you marry me", "will you carry me").misses[0].closeness == :score(84)
  expect after_guess("will you marry me", "dog").misses[0].closeness == :score(0)
  expect after_guess("will you marry me", "42").misses[0].closeness is :cant_say
  expect after_guess("will you marry me", "  ").misses.is_empty()
}

test "one stored word solves another only if they sound the same" {
  secret = each("you", "bear", "to", "no")
  for word, spoken in dictionary.words {
    expect (after_guess(secret, word).stage is :solved) == (spoken == dictionary.words.get(secret))
  }
}

test "any message is solved by typing it" (written: Text) {
  secret = message.parse(written) catch _ { return }
  expect after_guess(written, secret.text).stage is :solved
}

test "giving up opens the answer, and a right guess is then too late" {
  var round = after_guess("I'm here", "no")
  expect round.lengths == [2, 4]
  round.surrender()
  round.guess("I'm here")
  expect round.stage is :surrendered and round.answer() is not none
}

test "case doesn't matter where a letter has two small forms, or a capital of two letters" {
  expect after_guess("καλός[k a l oh s] φίλος[f ee l oh s]", "ΚΑΛΟΣΦΙΛΟΣ").stage is :solved
  expect after_guess("Straße[sh t r ah s uh]", "STRASSE").stage is :solved
  expect after_guess("kız[k i z]", "KIZ").stage is :solved
}

test "a Korean word has a blank for each character that was typed" {
  expect after_guess("사랑[s ah r ah ng]", "").lengths == [2]
}

test "any letter can be guessed in either case, and has one blank" {
  var refused = List<Char>(), miscounted = List<Char>(), with_iota = List<Char>()
  for code in 0..0x2_0000 {
    letter = Char.of(u32(code)) else continue
    if not unicode.is_letter(letter) { continue }

    // The iota below ᾳ is dropped as an accent, so its capitals, ΑΙ, have a letter too many.
    if unicode.nfd("{letter}").contains("\u{345}") { with_iota.push(letter) }

    secret = "{letter}[zh oy]"
    if after_guess(secret, "").lengths != [1] { miscounted.push(letter) }
    for guess in [unicode.upper("{letter}"), unicode.lower("{letter}")] {
      if guess != "{letter}" and after_guess(secret, guess).stage is not :solved {
        refused.push(letter)
      }
    }
  }

  expect refused == with_iota
  expect miscounted == []
}

// The proofs share `comparison_key` and `letter_count` with the code, so these check them by
// themselves.
type Key = a | capital_a | accented_a | b | seven | space | apostrophe | dash
type Keys = List<Key> where it.size <= 6

table key_text(key: Key) -> (Str, Str) {
  :a          => ("a", "a")
  :capital_a  => ("A", "a")
  :accented_a => ("À", "a")
  :b          => ("b", "b")
  :seven      => ("7", "7")
  :space      => (" ", "")
  :apostrophe => ("’", "")
  :dash       => ("-", "")
}

fn typed(keys: [Key]) -> Text { keys.map(key => key_text(key).0).join("") }
fn plain(keys: [Key]) -> Text { keys.map(key => key_text(key).1).join("") }

test "a word that no guess sounds like is solved by its letters and digits, and only by them" (
  keys: Keys,
  other: Keys,
) {
  word = [Key.b] + keys.filter(key => key is not :space | :dash)
  secret = "{typed(word)}[zh oy]"
  expect after_guess(secret, "").lengths == [plain(word).size]

  // Besides any other keys, try each slip of one key.
  var guesses = [other, word + other, word.reversed()].map(each => copy each)
  for at in 0..word.size {
    guesses.push(word[..at] + word[at + 1..])
    for key in Key.all {
      guesses.extend([word[..at] + [key] + word[at..], word[..at] + [key] + word[at + 1..]])
    }
  }

  for guess in guesses {
    expect (after_guess(secret, typed(guess)).stage is :solved) == (plain(guess) == plain(word))
  }
}

test "a word of the message is heard as the message says it, when another is only right by its sound" {
  (secret, guess) = each(
    ("Sean[sh aw n], you're mine", "Sean, your mine"),
    ("Sean[sh aw n] is 8[ay t]", "Sean is eight"),
    ("see you at 8[ay t]", "sea ewe at 8"),
    ("I don't love you too", "I dont love you two"),
  )
  expect after_guess(secret, guess).stage is :solved
}

test "a word that's right counts toward how close a miss is" {
  expect after_guess("see you at 8[ay t]", "see me at 8").misses[0].closeness == :score(71)
  expect after_guess("see you at eight", "see me at eight").misses[0].closeness == :score(71)
}

// Some of these are said in a way that a guesser's spelling alone wouldn't give.
const mixed_words = [
  "Sean[sh aw n]",
  "8[ay t]",
  "猫[k a t]",
  "read[r e d]",
  "don't",
  "I'll",
  "Kate",
  "you're",
  "two",
]

// How a guess writes one of the message's words.
type WordForm = as_shown | letters_only | by_sound
type WordForms = List<(u8, WordForm)> where 1 <= it.size <= 5

fn WordForm.of(self, word: Word) -> Text {
  match self {
    :as_shown => word.text
    :letters_only => unicode.upper(word.text).replace("'", "")
    :by_sound => "zz[{sounds.spell(word.sounds)}]"
  }
}

test "each word can be right by its letters or by its sounds, and either way is as close" (
  forms: WordForms,
) {
  secret = forms.map(((pick, _)) => mixed_words[pick % mixed_words.size]).join(" ")
  words = message.parse(secret).words
  guess = List.filled_by(words.size, at => forms[at].1.of(words[at])).join(" ")
  expect after_guess(secret, guess).stage is :solved

  // With a word missing, it's a miss that's as close as the message's own sounds would be.
  longer = "{secret} please"
  expect after_guess(longer, guess).stage is :guessing
  expect after_guess(longer, guess).misses[0].closeness
    == after_guess(longer, secret).misses[0].closeness
}

test "a word that the message says in its own way can still be meant in the usual one" {
  expect after_guess("read[r e d] the reed", "red the read").stage is :solved
}

test "a word that the message says in two ways is heard in the usual one" {
  expect after_guess("we'll do well today", "we'll do well").misses[0].closeness
    == after_guess("wheel do well today", "wheel do well").misses[0].closeness
}

test "the message's words don't solve it in the wrong order, or with other sounds in brackets" {
  guess = each("8 is Sean", "Sean is Sean", "Sean[s ee n] is eight", "seen is 8")
  expect after_guess("Sean[sh aw n] is 8[ay t]", guess).stage is :guessing
}

test "a word with another vowel sign or voicing mark is another word" {
  (secret, guess) = each(
    ("किताब[k i t ah b]", "कातिब"),  // book, and scribe
    ("ดี[d ee]", "ดู"),                // good, and look
    ("かぎ[k ah g ee]", "かき"),     // key, and persimmon
  )
  expect after_guess(secret, guess).stage is :guessing
}

// The characters of a script that are in a category, such as L for letters or M for marks.
fn chars_of(script: unicode.Script, category: Str) -> List<Char> {
  var found = List<Char>()
  for code in 0..0x1_0000 {
    char = Char.of(u32(code)) else continue
    if unicode.script(char) == script and unicode.category(char).label.starts_with(category) {
      found.push(char)
    }
  }

  found
}

fn solves(guess: Str, word: Str) -> Bool { after_guess("{word}[zh oy]", guess).stage is :solved }

test "where marks spell a word, each has to be guessed, and none gets a blank" {
  script: unicode.Script = each(
    :devanagari, :bengali, :gurmukhi, :gujarati, :oriya, :tamil, :telugu, :kannada, :malayalam,
    :sinhala, :thai, :lao, :tibetan, :myanmar, :khmer,
  )
  letter = chars_of(script, "L")[10]
  marks = chars_of(script, "M").filter(mark => not unicode.is_default_ignorable(mark))
  for at, mark in marks {
    word = "{letter}{mark}"
    expect solves(word, word) and after_guess("{word}[zh oy]", "").lengths == [1]
    expect not solves("{letter}", word) and not solves(word, "{letter}")
    expect not solves("{letter}{marks[(at + 1) % marks.size]}", word)
  }
}

test "a kana is solved by itself, however it's encoded, and not without its mark" {
  for kana in chars_of(:hiragana, "L") + chars_of(:katakana, "L") {
    apart = unicode.nfd("{kana}")
    expect solves(apart, "{kana}")
    expect solves("{apart.char_list()[0]}", "{kana}") == (apart.char_count() == 1)
  }
}

test "accents, optional vowel points and the marks of an emoji can be left out" {
  for script in [unicode.Script.latin, :greek, :cyrillic] {
    for letter in chars_of(script, "L") {
      expect solves("{unicode.nfd("{letter}").char_list()[0]}", "{letter}")
    }
  }

  for script in [unicode.Script.hebrew, :arabic, :syriac] {
    letter = chars_of(script, "L")[1]
    for mark in chars_of(script, "M") { expect solves("{letter}", "{letter}{mark}") }
  }

  expect solves("كتب", "كَتَبَ") and solves("1", "❤\u{fe0f} 1\u{fe0f}\u{20e3}")
}

test "a wrong word that the game mishears doesn't solve a round" {
  (secret, guess) = each(
    ("sweet dreams", "sweat dreams"),
    ("I hate you", "I height you"),
    ("you made my day", "you maid my day"),
  )
  expect after_guess(secret, guess).stage is :guessing
}

// Other ways to spell a word, many of which the game sounds out just as it says that word.
fn respellings(word: Str) -> List<Text> {
  swaps = [("ee", "ea"), ("ea", "ee"), ("c", "k"), ("f", "ph"), ("i", "y"), ("ay", "eigh")]
  swaps.map(((from, to)) => word.replace(from, to)) + ["{word}{word.last_bytes(1)}", "{word}e"]
}

test "another spelling solves a stored word just when it sounds the same, and isn't marked" {
  // The second of these is heard in the usual way, and the third as the message says it.
  (before_secret, before_guess) = each(("", ""), ("read[r e d]", "red"), ("8[ay t]", "8"))
  var misheard = 0
  for word, spoken in dictionary.words {
    for other in respellings(word).filter(each => each != word) {
      heard = message.parse(other).words[0]
      if heard.sounds != spoken { continue }
      if heard.is_guessed { misheard += 1 }
      round = after_guess("{before_secret} {word}", "{before_guess} {other}")
      expect (round.stage is :solved) == (not heard.is_guessed)
    }
  }

  expect misheard > 1000
}

test "a word that isn't stored can help to solve a round if it's heard as the message says it" {
  (secret, guess) = each(
    ("I love you", "eye love ewe"),
    ("sweat it", "sweat it"),
    ("Kate, you're mine", "Kate, your mine"),
    ("read[r e d] the reed, Kate", "red the read, Kate"),
    ("Kate, you're Kate[k a t]", "Kate, your cat"),
    ("Kate, you're Kate[k a t]", "Kate, you're Kate[k a t]"),
  )
  expect after_guess(secret, guess).stage is :solved
}

test "guessed sounds don't count just because the message has that word with others" {
  expect after_guess("sweet sweat[s w e t]", "sweat swet[s w e t]").stage is :guessing
}

// The words that a first guess finds, with a dash for each of the others.
fn found_by(secret: Str, guess: Str) -> Text {
  fillings = after_guess(secret, guess).fillings
  fillings.map(filling => if filling is :found(text) { text } else { "-" }).join(" ")
}

// By letters, wherever they stand, and spelled as the message has them.
test found_by {
  "Where are the car keys?", "keys? my car!"             => "- - - car keys"
  "Where are the car keys?", "carkeys key"               => "- - - - -"
  "No, no, you're mine", "NO youre"                      => "No no you're -"
  "Rosé, Straße[sh t r ah s uh] 8[ay t]", "STRASSE rose" => "Rosé Straße -"
  "'I’m here'", "im"                                     => "I’m -"
  "we'll do well", "well"                                => "we'll - well"
}

// By sounds that count as unmarked.
test found_by {
  "I love you", "eye glove ewe"             => "I - you"
  "to be two", "too"                        => "to - two"
  "we'll do well", "wheel"                  => "we'll - -"
  "sweet dreams", "sweat dreams"            => "- dreams"
  "sweat it out", "sweet"                   => "sweat - -"
  "Sean[sh aw n] is", "shawn"               => "- -"
  "Sean[sh aw n] is", "shawn[sh aw n]"      => "Sean -"
  "I ate at 8[ay t]", "8"                   => "- ate - 8"
  "read[r e d] the reed", "read"            => "read - reed"
  "sweet sweat[s w e t] now", "sweat"       => "- sweat -"
  "sweet sweat sweat[s w e t] now", "sweat" => "sweet sweat sweat -"
}

// In a miss that can't be said.
test found_by {
  "see you at noon", "sea me at 12"   => "see - at -"
  "see you at noon", "[ewe] sea[at"   => "see you at -"
  "see you at noon", "see[at] ewe[x]" => "see - - -"
}

test "words that are found stay found, and finding the last of them neither shows it nor solves" {
  var round = after_guess("I love you", "you")
  round.guess("eye")
  expect round.fillings == [:found("I"), :unfound([]), :found("you")] and not round.had_all_words

  round.guess("love")
  expect round.fillings == [:found("I"), :unfound([]), :found("you")] and round.had_all_words
  expect round.stage is :guessing

  // An empty guess isn't a miss.
  round.guess(" ")
  expect round.had_all_words
  round.guess("you")
  expect not round.had_all_words
}

test "one stored word finds another just when it would solve it" {
  secret = each("you", "bear", "to", "no", "we'll", "sweat")
  for word, _ in dictionary.words {
    is_found = after_guess("{secret} zz[zh oy]", word).fillings[0] is :found(_)
    expect is_found == (after_guess(secret, word).stage is :solved)
  }
}

// The blanks after each hint, until there are no more.
fn hints_for(secret: Str, guess: Str) -> Text {
  var round = after_guess(secret, guess), lines = List<Text>()
  while round.has_hint() {
    round.take_hint()
    lines.push(blanks.line(round.lengths, round.fillings, false))
  }

  lines.join(", ")
}

test hints_for {
  "I", ""                  => ""
  "I a", ""                => "_  _"
  "O’Clock", ""            => "O_____, OC____, OCl___"
  "Éclair", ""             => "É_____, Éc____, Écl___"
  "किताबें[k i t ah b]", ""  => "कि__"
  "사랑[s ah r ah ng]", "" => "사_"
  "bye bye", ""            => "___  ___, b__  ___, b__  b__"
  "good night", "good"     => "good  _____, good  n____, good  ni___"
}

test "a round that's over gives no hint" {
  var round = after_guess("good night", each("", "good night"))
  round.surrender()
  round.take_hint()
  expect not round.has_hint() and round.hints_taken == 0 and round.labels is none
}

// Words with the same number sound alike. The game only guesses that of sweat and maid.
const plain_words = [
  ("I", 0),
  ("eye", 0),
  ("Love", 1),
  ("you", 2),
  ("ewe", 2),
  ("sweet", 3),
  ("sweat", 3),
  ("made", 4),
  ("maid", 4),
  ("tomorrow", 5),
]

type Pick = u8 where it < 10
type Phrase = List<Pick> where 1 <= it.size <= 4
type Turn = hint | guess(Phrase) | unsayable(Phrase)
type Turns = List<Turn> where it.size <= 12

fn phrase(picks: [Pick]) -> Text { picks.map(pick => plain_words[pick].0).join(" ") }

// The rules for found words and hints, as README.md gives them. It shares no code with Round, so
// that one slip can't change both.
data Model {
  secret: List<Pick>,
  found: Set<Pick> = Set(),
  shown: List<Int>,
  hints: Int = 0,
  has_notice: Bool = false,
}

fn Model.miss(edit self, guess: [Pick]) {
  var found = copy @found
  for own in guess {
    is_marked = plain_words[own].0 is "sweat" | "maid" and not @secret.has(own)
    found.extend(
      @secret.filter(
        word => word == own or not is_marked and plain_words[word].1 == plain_words[own].1
      )
    )
  }

  @has_notice = @secret.all(word => found.has(word))
  if not @has_notice { @found = found }
}

// Returns false if there's no hint to give.
fn Model.hint(edit self) -> Bool {
  if @hints > 0 or @secret.size == 1 {
    open = List
      .filled_by(@secret.size, at => at)
      .filter(
        at => not @found.has(@secret[at])
          and 2 * (@shown[at] + 1) <= plain_words[@secret[at]].0.size
      )
    chosen = open.min_by(at => (@shown[at], at)) else return false
    @shown[chosen] += 1
  }

  @hints += 1
  true
}

fn Model.line(self) -> Text {
  List
    .filled_by(@secret.size, at => {
      word = plain_words[@secret[at]].0
      number = if @hints > 0 and @secret.size > 1 { "{at + 1}:" } else { "" }
      count = if @found.has(@secret[at]) { word.size } else { @shown[at] }
      "{number}{word[..count].pad_end(word.size, '_')}"
    })
    .join("  ")
}

test "found words and hints follow a plain model, and change no guess's outcome" (
  secret: Phrase,
  turns: Turns,
) {
  var round = after_guess(phrase(secret), "")
  var model = Model { secret, shown: List.filled(secret.size, 0) }
  for turn in turns {
    match turn {
      :hint => {
        expect round.has_hint() == model.hint()
        round.take_hint()
      }
      :guess(picks) | :unsayable(picks) => {
        text = if turn is :unsayable(_) { "{phrase(picks)} 12" } else { phrase(picks) }
        round.guess(text)
        unaided = after_guess(phrase(secret), text)
        expect round.stage == unaided.stage
        if round.stage is :solved { return }

        expect round.misses.last() == unaided.misses.last()
        model.miss(picks)
      }
    }

    line = blanks.line(round.lengths, round.fillings, round.labels is not none)
    expect line == model.line()
    expect round.hints_taken == model.hints and round.had_all_words == model.has_notice
    unnumbered = blanks.line(round.lengths, round.fillings, false)
    expect unnumbered.words().any(word => 2 * word.count("_") >= word.size)
  }
}
