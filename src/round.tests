import ./dictionary

fn after_guess(secret: Str, guess: Str) -> Round {
  var round = Round.new(Strip { message: message.parse(secret) })
  round.guess(guess)
  round
}

test "a guess is right whatever its case, spaces and punctuation, or if it sounds the same" {
  guess = each("will you marry me", " WILL you, marry me?!", "willyoumarryme", "will ewe merry me")
  round = after_guess("Will you marry me?", guess)
  expect round.stage is :solved and round.answer()?.message.text == "Will you marry me?"
}

test "a word that was given its own sounds can be guessed by its spelling or by them" {
  expect after_guess("Sean[sh aw n] is 8[ay t]", each("sean is 8", "shawn is eight")).stage
    is :solved
}

test "a guess that's nearly right, or only part, or too much, doesn't open the answer" {
  guess = each(
    "well you marry me",
    "will you marry",
    "will you marry me now",
    "you will marry me",
    "?",
    "4",
  )
  round = after_guess("will you marry me", guess)
  expect round.answer() is none and round.misses.size == 1
}

test "a miss says how close it was" {
  expect after_guess("will you marry me", "will you carry me").misses[0].closeness == 84
  expect after_guess("will you marry me", "dog").misses[0].closeness == 0
  expect after_guess("will you marry me", "42").misses[0].closeness is none
  expect after_guess("will you marry me", "  ").misses.is_empty()
}

test "one stored word solves another only if they sound the same" {
  secret = each("you", "bear", "to", "no")
  for word, spoken in dictionary.words {
    expect (after_guess(secret, word).stage is :solved) == (spoken == dictionary.words.get(secret))
  }
}

test "any message is solved by typing it" (written: Text) {
  secret = message.parse(written) catch _ { return }
  expect after_guess(written, secret.text).stage is :solved
}

test "giving up opens the answer, and a right guess is then too late" {
  var round = after_guess("I'm here", "no")
  expect round.blanks == [2, 4]
  round.surrender()
  round.guess("I'm here")
  expect round.stage is :surrendered and round.answer() is not none
}
