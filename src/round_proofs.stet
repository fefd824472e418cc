// The terms of a Round's claims on what its blanks show.
part of round

// A found word is shown as the message has it. Any other shows its first letters, and at most half.
spec fn is_part_of(filling: Filling, word: Text, length: Int) -> Bool {
  match filling {
    :found(text) => text == word
    :unfound(letters) => 2 * letters.size <= length
      and (letters.is_empty() or letters.is_prefix_of(spelling.split_letters(word)))
  }
}

spec fn hinted_letters(filling: Filling) -> Int {
  if filling is :unfound(letters) { letters.size } else { 0 }
}
