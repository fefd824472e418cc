# Reviews

## 2027-01-07, at 97f10ae
I played the built program in a terminal, and saw one bug and no panic. I tried:
- Editing, undoing and saving twice, five games saving at once, and resuming a round with a copy of its file beside it.
- Files that were cut short, empty, in CRLF, inside a mail, joined together, linked, oddly named, or removed or replaced while in use.
- Messages and guesses with brackets, odd apostrophes, control characters, bad UTF-8 and emoji, and every hint for Korean, Hindi and Chinese words.
- Strips of 400 and 2,000 words, each screen resized from 1 by 1 to 300 by 90, and 2,500 random keys.

### Bug
**A whole strip is refused as damaged if an earlier line of its file contains `-- sealed --`.** Save "I love you" with `eye glove ewe`, and then "ten" with `ten`. Put one below a greeting, or in a reply below the quoted mail that it answers:

    { echo "Don't peek below the -- sealed -- line!"; cat strips/strip-1.txt; } > greeting.txt
    { sed 's/^/> /' strips/strip-1.txt; echo "Got it! Here is mine:"; cat strips/strip-2.txt; } > reply.txt

- Right answer: `tmp/main greeting.txt` opens "I love you", and `tmp/main reply.txt` opens "ten". NOTES.md says that lines before the sealed part are skipped, and neither of those sealed parts is cut or changed.
- What it did: both print `pictures: can't open that strip: it's damaged` and exit with 1. The list refuses such files too. The reply opens if its quotation comes last.

### For the owner to decide
I saw each of these. They follow NOTES.md, or it doesn't say, but they could hurt a user. The worst is first.

1. **Should `s` save again when the file is gone? Today the strip is lost.** Save "I love you", delete strip-1.txt from outside the game, and press `s`. It writes nothing and says "Saved as strips/strip-1.txt, which you can send to a friend", and `m` leaves without asking. It says the same once another game has saved "ten" under that name, so you'd send the wrong strip. So does `e` on a file that was replaced while the list was up.
2. **Should one typed letter show a friend the message?** Save "I love you", try it yourself with `f`, and hand over the list. A friend who starts typing "eye" at the pictures there, without pressing Enter, gets the builder's screen with the message. This is the open question in NOTES.md.
3. **Should a file with two strips say so?** With strip-1.txt and strip-2.txt joined, the first opens, and nothing mentions the second.
4. **Should a forwarded strip open?** One with `> ` before every line is "damaged".
5. **Should the builder be able to see the sounds that come next?** With "I can see you two by the big old tree at noon" and `eye can sea ewe two pie`, the screen says "page 1 of 2" at 80 by 24, but no arrow reaches page 2. It shows only once another picture is being tried.
6. **Should Esc ask before dropping a message that has no pictures yet?** It drops it at once, with any sounds that were typed in brackets.
7. **Should a word with two pronunciations be marked?** "I read it" is said with `r ee d` and no `?`, so "I red it" is a miss. "houses" is said `h ow s i z`, also unmarked. (You've already settled SOS and rosé.)
8. **Should a link in strips/ to a strip outside it open?** It's refused with "access is denied", from the list and from the command line. Such a link elsewhere opens from the command line.
