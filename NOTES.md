# Notes

## Open questions
- **How is a message pronounced?** SPEC.md stores sounds only for the pictures. Here a message's words come from a built-in American English word list. A word that isn't listed is sounded out from its spelling and marked as a guess, and the writer can give any word's sounds in brackets.
- **When is a strip finished?** SPEC.md doesn't say. Here it has to score 70% and cover a sound of every word.

## Rules that must always hold
1. My pictures are judged by how they sound, never by how they're spelled, and they're lined up in the way that's best for me.
2. A similar sound always costs me less than an unrelated one, and the right sound costs nothing.
3. No sound of my message is covered twice, and none goes missing from the line-up.
4. My friend never sees the message before solving it or giving up.
5. A right guess is always accepted, and a wrong one never is.
6. A strip that I saved comes back as I made it, and saving never overwrites another.
