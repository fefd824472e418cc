# Notes

## Rules that must always hold
1. My pictures are judged by how they sound, never by how they're spelled, and they're lined up in the way that's best for me.
2. A similar sound always costs me less than an unrelated one, and the right sound costs nothing.
3. No sound of my message is covered twice, and none goes missing from the line-up.
4. My friend never sees the message before solving it or giving up, and no text that they type or paste takes a hint or gives up for them.
5. A right guess is always accepted, and a wrong one never is. A guess never wins on sounds that the game had to guess for it, even if that refuses maid for made, and the message itself always wins.
6. A strip that I saved comes back as I made it, and saving never overwrites another.
7. If the game had to guess how my word is said, it tells me. This stops where README.md says, under "How a message is said".
8. A stored word, or one that I gave sounds in brackets, is said exactly so.
9. Until a round is over, some word is at least half hidden, and no letter is filled in unless my friend found its word or took a hint for it.
10. Found words and hints never change which guesses solve a strip, or what a miss scores.
11. A strip comes up for editing exactly as it was saved.
12. Editing never changes or removes the file that a strip came from.
13. My strip counts as saved only if the game finds it in its file.
14. No text that I type or paste throws my strip away.
15. No clue shows my friend the whole message. This stops where README.md says, under "When a friend is stuck".

## Other rules
These are the rules that neither SPEC.md nor README.md gives.

**Building and scoring**
- Costs are in tenths of a sound: 2 or 5 for a near miss, 17 for an unrelated sound and 7 for an extra one. A gap costs 10 after the last picture, 11 before another and 14 inside one. The score is 100% less the cost's share of 10 for each sound of the message. It's rounded down, and is never below 0.
- A sound that's lined up with an unrelated one isn't covered, and shows as a gap.
- A tie between line-ups that isn't settled by covering every word goes to the one that pairs its sounds soonest.
- `?` offers ideas only for a gap between pictures or at an end of the strip, and not for one below a picture.
- A picture can lose only one sound. If it has that sound twice, the builder chooses which with the arrows, since a caption such as `tent-2nd t` can't be typed.

**Saying a message**
- A word is looked up without its case and accents, so rosé counts as the stored word rose. Its ending is known in the same way, with either apostrophe and before a closing quote, whether it follows a stored word or brackets.
- A second s isn't an ending, so hiss doesn't count as the stored word his with an s. After brackets it is one, as in `Jess[j e s]s`.
- Where the spelling shows a long vowel, as in mates, stared and rating, a word doesn't get the sounds of the short word (mat, star, rat).
- A hyphen ends a word, so brackets after good-bye give the sounds of bye alone.
- A word with digits, or with letters that aren't a to z once its accents are dropped, needs its sounds in brackets.
- A symbol is &, @, #, % or any character that Unicode classes as one, and it has no blank. The warning names the message's first symbol, even while the message can't be said for another reason.
- Tab suggests a message only when the line is empty or holds exactly a suggestion. Otherwise it does nothing, and isn't among the keys shown.

**Guessing and hints**
- A guess is compared by its letters and digits, in capitals and without accents, spaces or punctuation, so STRASSE solves Straße. The vowel points of Hebrew and Arabic count as accents, and so does the iota below ᾳ. The vowel signs of scripts such as Hindi and Thai, and the voicing marks of kana, don't, so a guess needs them.
- A word has a blank for each letter, digit or Korean syllable, and none for an apostrophe, a vowel sign or a voicing mark. A hint shows whatever has one blank, with its case and any accents or vowel signs.
- A guess is heard in two ways, and either can solve a strip or find a word. One is as it's usually said. In the other, a word that's spelled like one of the message is heard as the message says it, unless the message says it in two ways. So "Sean is eight" solves `Sean[sh aw n] is 8[ay t]`.
- A mark in the message doesn't stop a guess from matching it by sounds. So where the game says "sweat" as sweet, and its builder leaves that, "sweet" solves it.
- Each word of a miss is judged alone, with any brackets right after it and any ending after those, so a miss that can't be said still finds words. What's in those brackets isn't a word, and any other bracket counts as punctuation.
- A found word replaces its blanks wherever it occurs, with the message's case, accents and apostrophes. An apostrophe at either end could be a quotation mark, so it isn't part of the word. Words that are spelled alike but said differently, such as we'll and well, are found together by their letters, and apart by their sounds.
- The notice "That's all of its words. Now type the whole message." stays until the next miss.
- A guesser sees which sounds are subtracted, but never the pictures' names, which could spell the message. A clue that's left out keeps its rows, so nothing else on the screen moves.
- The blanks stay below the pictures, unless they'd take over a third of the room. Then they scroll into view after the last picture.

**Questions**
- "Stuck?" and "Throw away this strip?" open on their first choice every time. The arrows don't wrap, Esc closes the question, and whatever was half typed behind it is kept. Choosing "no hints left" only closes it.
- A message with no pictures is dropped without asking. Ctrl-C quits at once, and doesn't save.

**The list**
- The list has only the files whose names end in .txt, in small letters, and cuts a long name short. It reads them each time that it comes up. A link in the folder that leads out of it isn't opened.
- A round that's left for later keeps its notice, but its clues start hidden. The list shows nothing of it, and it's never written to disk. A round that's handed over by `f`, or opened from the command line, always starts afresh and isn't kept.
- A round that ends lets its strip be edited whether it was opened from the list, by `f` or from the command line. Where a strip can't be edited, `e` does nothing, and the list says to solve it or give up first, unless the entry can't be opened.

**Saving**
- Two strips are the same, for saving, resuming and editing, only if they have the same pictures and the same message as it was typed, even in its brackets.
- Only a strip's last save counts, and only until its builder goes back to the first screen. Opening a file by `e` counts as a save in that file. The game looks there again once `s` has written. A file that comes back counts again, but a copy under another name doesn't.
- Saved files are named from strip-1.txt on. A file keeps the message from a casual look, but isn't encrypted.
- A saved file has its message as it was typed, so it's judged by how the game says that message today. It names its pictures, so a picture must keep its name and the order of its sounds.
