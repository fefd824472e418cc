# Notes

## Open questions
- **Should a strip that needs another version of the game be passed over, if its file has a later one that opens?** It's neither cut nor changed, so it's taken as the first whole strip, and the file is refused with that reason. Otherwise two versions would open different strips from one file.

## Rules that must always hold
1. My pictures are judged by how they sound, never by how they're spelled, and they're lined up in the way that's best for me.
2. A similar sound always costs me less than an unrelated one, and the right sound costs nothing.
3. No sound of my message is covered twice, and none goes missing from the line-up.
4. My friend never sees the message before solving it or giving up, and no text that they type or paste takes a hint or gives up for them.
5. A right guess is always accepted, and a wrong one never is. A guess never wins on sounds that the game had to guess for it, even if that refuses maid for made, and the message itself always wins.
6. A strip that I saved comes back as I made it, and saving never overwrites another.
7. If the game had to guess how my word is said, it tells me. This stops where README.md says, under "How a message is said".
8. A stored word, or one that I gave sounds in brackets, is said exactly so.
9. Until a round is over, some word is at least half hidden, and no letter is filled in unless my friend found its word or took a hint for it.
10. Found words and hints never change which guesses solve a strip, or what a miss scores.
11. A strip comes up for editing exactly as it was saved.
12. Editing never changes or removes the file that a strip came from.
13. My strip counts as saved only if the game finds it in its file.
14. No text that I type or paste throws my strip away.
15. No clue shows my friend the whole message. This stops where README.md says, under "When a friend is stuck".

## Other rules
- A strip is finished when it scores 70% and covers a sound of every word.
- If any of the cheapest line-ups covers a sound of every word, a strip is shown and judged by one that does. Otherwise a tie goes to the one that pairs its sounds soonest.
- Costs are in tenths of a sound: 2 or 5 for a near miss, 17 for an unrelated sound and 7 for an extra one. A gap costs 10 after the last picture, 11 before another and 14 inside one.
- The score is 100% less the cost's share of 10 for each sound of the message. It's rounded down, and is never below 0.
- A sound that's lined up with an unrelated one isn't covered, and shows as a gap.
- `?` offers ideas only for a gap between pictures or at an end of the strip, and not for one below a picture.
- A picture can lose one sound, but not its only one. If it has that sound twice, the builder chooses which with the arrows, since a caption such as `tent-2nd t` can't be typed.
- Where the spelling shows a long vowel, as in mates, stared and rating, a word doesn't get the sounds of the short word (mat, star, rat).
- A word is looked up without its case and accents, so rosé counts as the stored word rose.
- A second s isn't an ending, so hiss doesn't count as the stored word his with an s. After brackets it is one, as in `Jess[j e s]s`.
- An ending after a word's brackets is known as it is after a stored word: whatever its case and accents, with either apostrophe, and before a closing quote.
- A hyphen ends a word, so brackets after good-bye give the sounds of bye alone.
- A word with digits, or with letters that aren't a to z once its accents are dropped, needs its sounds in brackets.
- A symbol is &, @, #, % or any character that Unicode classes as one. It's silent and has no blank. The screen where a message is typed warns of its first symbol, even while the message can't be said for another reason.
- Tab suggests a message only when the line is empty or holds exactly a suggestion. Otherwise it does nothing, and isn't among the keys shown.
- A guess is right if it has the message's letters and digits, whatever its case, accents, spaces and punctuation, or if it has exactly the message's sounds and none of its words would be marked `?`. A word counts as unmarked if the message has it, and says it as it was heard.
- A mark in the message doesn't stop a guess from solving it by sounds. So where the game says "sweat" as sweet, and its builder leaves that, "sweet" solves it.
- The vowel signs of scripts such as Hindi and Thai, and the voicing marks of kana, aren't accents. A guess needs them, and they get no blank. The vowel points of Hebrew and Arabic count as accents, and so does the iota below ᾳ.
- A guess's word that's spelled like one of the message is heard as the message says it, so "Sean is eight" solves `Sean[sh aw n] is 8[ay t]`. That doesn't apply to a word that the message says in two ways. A guess that's right as it's usually said is accepted too.
- A guess is compared in capitals, so STRASSE solves Straße. A word's length is its letters and digits, and a Korean syllable counts as one.
- A guesser sees the pictures, the subtracted sounds, each word's length, how close each wrong guess sounds, the words they've found, their hints, the notice that a miss had all the words, and which clues are left out. Nothing else on that screen depends on the message.
- A miss finds a word of the message if any of its own words has that word's letters, or has exactly its sounds and counts as unmarked. Letters, marks and hearing go as they do for solving.
- Each word of a miss is judged alone, with any brackets right after it and any ending after those, so a miss that can't be said still finds words. What's in those brackets isn't a word, and any other bracket counts as punctuation.
- A found word replaces its blanks wherever it occurs, with the message's case, accents and apostrophes. An apostrophe at either end could be a quotation mark, so it isn't part of the word. Words that are spelled alike but said differently, such as we'll and well, are found together by their letters, and apart by their sounds.
- If a miss would leave no word unfound, it finds none, and until the next miss the screen says "That's all of its words. Now type the whole message."
- The first hint numbers the words, and labels each picture with the first and last word of which it covers a sound in the solution's line-up, or with "no word". A message of one word skips this hint.
- Each later hint shows the next letter of an unfound word, up to half of its letters, rounded down. It goes to the word that shows the fewest, of those that may show another, and to the leftmost on a tie.
- A hinted letter is whatever has one blank, with its case and any accents or vowel signs. An apostrophe has no blank, so hints never show one.
- A hint isn't a guess. A round that's solved with hints says how many.
- The blanks stay below the pictures, unless they'd take over a third of the room. Then they scroll into view after the last picture.
- A guesser can ask for clues, but never for the pictures' names, which could spell the message. A clue that's left out keeps its rows, so nothing else on the screen moves.
- Esc asks a guesser "Stuck?", with the choices "keep guessing", "take a hint", "give up" and "leave it for later", and opens on the first every time. ← and → choose, without wrapping, Enter confirms and Esc closes it. Text does nothing there, and a half-typed guess is kept. With no hint to give, the second choice reads "no hints left", and only closes the question.
- A strip that's handed over from the builder's screen has to be solved or surrendered, since the way back shows the message. Any other can be left for later.
- A round that was opened from the list and left resumes from that entry until the game quits, with its misses, found words, notice, hints and half-typed guess. Its clues start hidden, as always. The list shows none of this, and it's never written to disk.
- An entry starts afresh once it's solved or surrendered, or if it's opened with other pictures or another message in its file, which is read each time that the list comes up. Any change to the message as it was typed counts, even in its brackets. A round that's handed over by `f`, or opened from the command line, always starts afresh and isn't kept.
- `e` in the list edits the chosen strip if a round with its typed message and pictures has been solved or surrendered since the game started, whether that was opened from the list, by `f` or from the command line. It doesn't while that entry has a round that was left for later. Where it doesn't, `e` does nothing and isn't among the keys shown, and the list says to solve the strip or give up first, unless the entry can't be opened.
- The list has only the files whose names end in .txt, in small letters, and cuts a long name short. A link in the folder that leads out of it isn't opened.
- A strip that's opened by `e` from a file counts as last saved in that file, until it's saved in another. A sample isn't saved until `s` is pressed.
- Until its builder goes back to the first screen, a strip counts as saved whenever its typed message and its pictures are those that were last saved, and that file still opens with just those. Then `s` writes nothing, and neither `m` nor Esc on the message's screen asks before leaving.
- That file is read whenever the finished screen comes up, at `s` (and again once it has written), at `m`, and at Esc on the message's screen. A file that comes back counts again, but a copy under another name doesn't.
- Leaving a strip that isn't saved asks "Throw away this strip?", with the choices "keep it" and "throw it away". It works as "Stuck?" does. A message with no pictures is dropped without asking. Ctrl-C quits at once, and doesn't save.
- A saved file takes the first free name from strip-1.txt on. It keeps the message from a casual look, but isn't encrypted.
- A saved file has its message as it was typed, so it's judged by how the game says that message today.
- Saved files name their pictures, so a picture must keep its name and the order of its sounds.
