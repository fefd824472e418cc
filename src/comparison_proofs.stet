// What must never happen to a guesser.
part of comparison

// The message solves its own round, whether it's typed as it's shown or with its brackets.
pub proof fn the_message_is_right(written: Str) {
  claim if message.parse(written) returns secret {
    is_right(secret.text, secret) and is_right(written, secret)
  }
}

// A guess without the message's letters wins only if the game is sure of the sounds of its words.
pub proof fn guessed_sounds_never_win(guess: Str, secret: Message) {
  require comparison_key(guess) != comparison_key(secret.text)

  claim if is_right(guess, secret) {
    message.parse(guess) returns plainly and is_sure(plainly, secret)
      or message.parse(guess, secret.vocabulary()) returns said and is_sure(said, secret)
  }
}

spec fn is_sure_match(guess: Message, secret: Message) -> Bool {
  guess.sounds == secret.sounds and is_sure(guess, secret)
}

// No word of the guess is marked, unless the message has that word and says it the same way.
spec fn is_sure(guess: Message, secret: Message) -> Bool {
  every word in guess.words {
    not word.is_guessed or any own in secret.words {
      own.sounds == word.sounds and comparison_key(own.text) == comparison_key(word.text)
    }
  }
}

// One of the guess's words has this word's letters, or is surely heard with just its sounds.
pub spec fn finds(guess: Str, word: Word, secret: Message) -> Bool {
  opaque

  any each in message.split_words(guess) {
    comparison_key(each.text) == comparison_key(word.text)
      or is_surely(each.written, word.sounds, Map(), secret)
      or is_surely(each.written, word.sounds, secret.vocabulary(), secret)
  }
}

spec fn is_surely(written: Str, spoken: Sounds, known: Vocabulary, secret: Message) -> Bool {
  message.parse(written, known) returns said and said.sounds == spoken and is_sure(said, secret)
}

// Nobody is told that a guess is wrong, and yet 100% close. They're told to check their spelling
// only if the game had to guess how a word is said.
pub proof fn a_miss_is_never_perfect(guess: Str, secret: Message) {
  claim closeness(guess, secret) is not :score(100)
  claim if closeness(guess, secret) is :same_sounds and not is_right(guess, secret) {
    message.parse(guess, secret.vocabulary()) returns said and not is_sure(said, secret)
  }
}

proof fn words_run_together(words: [Word]) {
  claim lineup.run_together(words.map(word => word.sounds)).map(each => each.sound)
    == words.flat_map(word => word.sounds)
}

spec fn least_cost(guess: Message, secret: Message) -> Int {
  lineup.least_cost(lineup.run_together(guess.words.map(word => word.sounds)), secret.sounds, 0, 0)
}
