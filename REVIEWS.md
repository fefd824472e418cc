# Reviews

## 2027-01-07, at 97f10ae
I played the built program in a terminal, and saw one bug and no panic. I tried:
- Editing, undoing and saving twice, five games saving at once, and resuming a round with a copy of its file beside it.
- Files that were cut short, empty, in CRLF, inside a mail, joined together, linked, oddly named, or removed or replaced while in use.
- Messages and guesses with brackets, odd apostrophes, control characters, bad UTF-8 and emoji, and every hint for Korean, Hindi and Chinese words.
- Strips of 400 and 2,000 words, each screen resized from 1 by 1 to 300 by 90, and 2,500 random keys.

### Bug
**A whole strip is refused as damaged if an earlier line of its file contains `-- sealed --`.** Save "I love you" with `eye glove ewe`, and then "ten" with `ten`. Put one below a greeting, or in a reply below the quoted mail that it answers:

    { echo "Don't peek below the -- sealed -- line!"; cat strips/strip-1.txt; } > greeting.txt
    { sed 's/^/> /' strips/strip-1.txt; echo "Got it! Here is mine:"; cat strips/strip-2.txt; } > reply.txt

- Right answer: `tmp/main greeting.txt` opens "I love you", and `tmp/main reply.txt` opens "ten". NOTES.md says that lines before the sealed part are skipped, and neither of those sealed parts is cut or changed.
- What it did: both print `pictures: can't open that strip: it's damaged` and exit with 1. The list refuses such files too. The reply opens if its quotation comes last.

### For the owner to decide
I saw each of these. They follow NOTES.md, or it doesn't say, but they could hurt a user. The worst is first.

1. **Should `s` save again when the file is gone? Today the strip is lost.** Save "I love you", delete strip-1.txt from outside the game, and press `s`. It writes nothing and says "Saved as strips/strip-1.txt, which you can send to a friend", and `m` leaves without asking. It says the same once another game has saved "ten" under that name, so you'd send the wrong strip. So does `e` on a file that was replaced while the list was up.
2. **Should one typed letter show a friend the message?** Save "I love you", try it yourself with `f`, and hand over the list. A friend who starts typing "eye" at the pictures there, without pressing Enter, gets the builder's screen with the message. This is the open question in NOTES.md.
3. **Should a file with two strips say so?** With strip-1.txt and strip-2.txt joined, the first opens, and nothing mentions the second.
4. **Should a forwarded strip open?** One with `> ` before every line is "damaged".
5. **Should the builder be able to see the sounds that come next?** With "I can see you two by the big old tree at noon" and `eye can sea ewe two pie`, the screen says "page 1 of 2" at 80 by 24, but no arrow reaches page 2. It shows only once another picture is being tried.
6. **Should Esc ask before dropping a message that has no pictures yet?** It drops it at once, with any sounds that were typed in brackets.
7. **Should a word with two pronunciations be marked?** "I read it" is said with `r ee d` and no `?`, so "I red it" is a miss. "houses" is said `h ow s i z`, also unmarked. (You've already settled SOS and rosé.)
8. **Should a link in strips/ to a strip outside it open?** It's refused with "access is denied", from the list and from the command line. Such a link elsewhere opens from the command line.

## 2027-01-07, at 36f01a2
I played the built program again, looking where the review above didn't, and saw one more bug, a small one, and no panic. The bug above is still there. I tried:
- Brackets beside apostrophes, hyphens and colons, words with long vowels, and eleven messages built from `?` ideas alone.
- Undo and yank on a friend's screen, which don't bring the message back, keys behind a question, and a whole game typed in one burst.
- Inserting from the gallery, scrolling with clues and labels at 80 by 24, a pasted guess of 30,000 words, Ctrl-C, SIGTERM and SIGHUP.
- A folder of strips that's nested, linked, oddly named or really a file, one that holds a pipe or a broken link, and one with 5,000 strips and a file of 46 MB.

### Bug
**An `'s` after a word's brackets becomes a word of its own, so a friend gets the wrong blanks and can't find the word.** Type the message `Sean[sh aw n]'s car` and the pictures `shoe-oo yawn-y zoo-oo car`. Finish it, press `f`, and guess "Sean's cat".

- Right answer: the game reveals this message as "Sean's car", which has two words. So the blanks are `_____  ___`, and the guess fills in `Sean's`, since NOTES.md says that a miss finds a word by its letters. That's what happens with `Sean's[sh aw n z] car`. Refusing the message for a misplaced bracket would be right too.
- What it did: it accepted the message as the three words Sean, s and car, with a `?` on the s. The blanks were `____  _  ___`, the guess found nothing, and the first hint labeled the car `word 3`. Without `zoo-oo`, the strip scores 84% but can't be finished: `Nothing says "s" yet.`
- Likewise, "Sean's hear" solves `Sean's[sh aw n z] here`, but is a miss at 65% for `Sean[sh aw n]'s here`. The message's exact letters still solve it.

### For the owner to decide
I saw each of these too. The numbers go on from those above.

9. **Should typed text be able to answer "Throw away this strip?"** Build "I love you" with `eye glove ewe`, press Esc twice where you meant once, and type " today" to add it to the message. Its y answers yes, and the unsaved strip is gone. "Stuck?" ignores text for just this reason.
10. **Should brackets after a hyphenated word give the sounds of all of it?** They go to its last part, so `good-bye[g uu d b ie]` is said "good goodbye", with no `?`. The sounds are on the screen, but nothing warns of it.
11. **Should a caption such as `tent-2nd t` work when it's typed?** `bear-b` does, but this one becomes `tent-ndt` and is refused. You have to type `tent-t` and press →.
12. **Should the list tell received files apart?** `strip-1 (from Grandma) 1.txt` and `strip-1 (from Grandma) 2.txt` both show as `strip-1 (from Gr…`, and a strip named `A.TXT` isn't listed at all.
