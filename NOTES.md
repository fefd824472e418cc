# Notes

## Open questions
- **How is a message pronounced?** SPEC.md stores sounds only for the pictures. Here a message's words come from a built-in American English word list. A word that isn't listed is sounded out from its spelling and marked as a guess, and the writer can give any word's sounds in brackets.
- **When is a strip finished?** SPEC.md doesn't say. Here it has to score 70% and cover a sound of every word.

## Rules that must always hold
1. My pictures are judged by how they sound, never by how they're spelled, and they're lined up in the way that's best for me.
2. A similar sound always costs me less than an unrelated one, and the right sound costs nothing.
3. No sound of my message is covered twice, and none goes missing from the line-up.
4. My friend never sees the message before solving it or giving up.
5. A right guess is always accepted, and a wrong one never is.
6. A strip that I saved comes back as I made it, and saving never overwrites another.

## Other rules
- Costs are in tenths of a sound: 2 or 5 for a near miss, 17 for an unrelated sound and 7 for an extra one. A gap costs 10 after the last picture, 11 before another and 14 inside one.
- The score is 100% less the cost's share of 10 for each sound of the message. It's rounded down, and is never below 0.
- A sound that's lined up with an unrelated one isn't covered, and shows as a gap.
- A picture can lose one sound, but not its only one. If it has that sound twice, the builder chooses which.
- A word with digits, or with letters that aren't a to z once its accents are dropped, needs its sounds in brackets.
- A guess is right if it has the message's letters and digits, whatever its case, accents, spaces and punctuation, or if it has exactly the message's sounds.
- A guesser sees the pictures, the subtracted sounds, each word's length and how close each wrong guess sounds. Nothing else on that screen depends on the message.
- A guesser can ask for clues, but never for the pictures' names, which could spell the message.
- A strip that's handed over from the builder's screen has to be solved or surrendered, since the way back shows the message. Any other can be left for later.
- Leaving a strip that isn't saved asks first. Ctrl-C quits at once, and doesn't save.
- A saved file takes the first free name from strip-1.txt on. It keeps the message from a casual look, but isn't encrypted. A damaged one is refused.
- Saved files name their pictures, so a picture must keep its name and the order of its sounds.
