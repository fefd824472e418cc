# Say It in Pictures

A rebus game for the terminal. Type the names of little pictures until their sounds add up to a secret message, and then let a friend guess it.

       /^^^^^\     ,@@@@@,     ,//          -----.
       |--,--|   <o)@@@@@@)   /o \\___,     ---.  ) <--
       |  U  |    "`@@@@@'   (_/\     )\       / /
      [#_#_#_#]     || ||        ||-||        (___>
        well         ewe        mare           knee
       w  e  l      y  oo      m  e  r         n  ee
       =  ~  =      =  =       =  =  =   x     ~  =
       w  i  l      y  oo      m  e  r   ee    m  ee
       ──will──     ─you─      ───marry────    ─me──

## Playing
Build it with `stet build`, and run it in a terminal of at least 80 by 24.

    tmp/main                       # play, and save strips in ./strips
    tmp/main --strips ours         # save them in another folder
    tmp/main strips/strip-1.txt    # guess a strip that was saved or sent to you

For a first strip, press `n`, Tab and Enter, and type `well ewe mare knee` and Enter. Enter again finishes it. Then `s` saves it as a text file that you can send, and `f` hides the message for a friend to guess. To do some guessing yourself, press `p` on the first screen.

A strip counts as saved only while its file still opens as that strip. The game looks whenever the finished screen comes up, you press `s`, or you leave. If the file is gone, can't be read or holds anything else, `s` saves under the first free name, and leaving asks "Throw away this strip?". ← and → choose "keep it" or "throw it away", and Enter confirms. Text does nothing there.

| While you build | Does |
|-|-|
| a name, then Space or Enter | adds one of the 189 pictures |
| `-` and a sound, as in `bear-b` | subtracts that sound |
| ← → | chooses among the pictures offered, or moves along the strip |
| Backspace | erases a letter, or the picture before the cursor |
| Tab | opens the gallery |
| `?` | offers ideas for the next gap |

Exact matches are green `=`, near misses yellow `~`, gaps red `x` and extra sounds magenta `+`. NOTES.md has the scoring and the other rules.

A guess solves a strip if it has the message's letters, or exactly its sounds, as "eye love ewe" has for "I love you". **Sounds count only if the game needn't guess them,** so each word has to be one that wouldn't be marked `?`, or one that's heard as the message says it. So maid, which isn't stored, doesn't solve made. A miss that would score 100% shows `check spelling` in place of a score.

## When a friend is stuck
**A miss finds words.** Any word of the message that it has, by its letters or by sounds that count, replaces its blanks, wherever it stood in the guess. So "where are my car keys" shows `Where  are  ___  car  keys`. Finding words never solves a strip. A miss that would find all the rest finds none, and the screen says to type the whole message.

**Tab shows a clue for each picture, unless the clue has the whole message.** Its place is left empty if one of its words, or several in a row, has exactly the message's letters, compared as for a guess. Anything but a letter ends a clue's word. So the bee loses "makes honey" for "Honey!", and the ewe loses "lamb's mother" for "lamb" or "smother".

Nothing else is held back. A clue still shows if it has only part of the message ("makes honey" for "honey bee"), has it inside a longer word ("it blinks" for "I"), only sounds like it, or spells it only together with another clue. The screen's own wording, such as "type your guess", stays whatever the message is. A friend who knows the gallery can learn something from an empty place.

Esc asks "Stuck?". ← and → choose, and Enter confirms.

| Choice | Does |
|-|-|
| keep guessing | closes the question |
| take a hint | first numbers the words, and labels each picture with those that it helps to say, as in `word 2`, `words 2-3` or `no word`. Each later hint shows one more letter, as in `1:Wh___  2:a__`, until half of every unfound word shows. Then it reads "no hints left". A message of one word starts with letters |
| give up | shows the message |
| leave it for later | goes back. It isn't offered for a strip that was handed over by `f` |

A hint isn't a guess, but it's counted: `You got it in 3 guesses, with 2 hints!`

A round that you opened from the list and left for later resumes from there, with its misses, found words, hints and half-typed guess, until you quit the game. It starts afresh once it's solved or surrendered, or if its file now holds another strip.

## A strip inside a mail
A file opens the first whole strip in it, whatever comes before or after, from the list or the command line. Nothing tells you if it has a second. A strip is whole if its `-- sealed --` and the letters below that are neither cut nor changed, though they may be wrapped anew. **A quoted strip, with `> ` before each line, isn't whole,** so take those off to open it.

A file with no whole strip is refused as damaged, or as not a strip if it has no `-- sealed --` at all. If its first whole strip needs another version of the game, it says so, and doesn't go on to the next.

## Editing a strip
Press `p`, choose a strip and press `e`. The builder's screen comes up with the message as it was typed, the pictures and their subtractions, and the cursor after the last picture.

**Solve the strip or give up first.** Friends choose from the same list, and the builder's screen shows the message, so `e edit` appears only once a round of that strip is over. For a strip of your own, press Enter, Esc, → twice, Enter and Esc. It can then be edited until the game quits, except while that entry has a round that was left for later. The game can't tell who is at the keys, so restart it before a friend takes over.

A strip from a file counts as saved there while the file still holds it, so `s` writes nothing and leaving doesn't ask. Once its message or pictures differ, `s` saves it under the first free name, and the old file stays as it is. A sample can be edited too, and isn't saved until you press `s`.

## How a message is said
The game has a list of about 1,600 words in American English. Spelling can't settle how the rest are said, so a word is unmarked only if it's stored itself, has its sounds in brackets, or is a stored word followed by just s, 's, 'll, 've, 'd or 'm. Every other word is marked `?`, and **a marked word may be said wrongly.** A word with two pronunciations, such as read or lives, gets just one of them, and no mark. Nor is a word marked that only looks like a stored one with an s, such as SOS. Symbols such as & aren't said, so the game warns you to spell them out.

To correct any word, give its sounds in brackets: `Sean[sh aw n]`.

Just s, 's, 'll, 've, 'd or 'm directly after the brackets belongs to that word, in a message or a guess, and is said as it is after a stored word. So `Sean[sh aw n]'s` is one unmarked word, `sh aw n z`. **Any other letters there start a new word,** such as 're or ing, and so does an ending with brackets of its own. For those, put the brackets after the whole word.

## What's proved
Deciding whether a guess is right never crashes, whatever is typed. That the rest of the game doesn't crash is only tested, and so is what it draws on the terminal.

**Judging a strip**

A line-up sets the pictures' sounds against the message's, as at the top of this page. The verdict is the line-up that the game picks, with its score.
- A strip is judged by its pictures' stored sounds, less any that are subtracted, and the sounds of its message's words. The verdict has each of those once, in order, and in its own picture or word, so none is covered twice or lost.
- No other line-up costs less than the verdict's, and the score follows from that cost as NOTES.md says. It's 100% just when the sounds are the same.
- If any of the cheapest line-ups covers a sound of every word, so does the verdict.
- Only the right sound is free or marked exact, and a sound that's listed as similar always costs less than an unrelated one. That holds for a whole line-up too: where a sound is lined up with an unrelated one, saying a similar one there lowers the total. The score is rounded, so it may not rise, but it never falls.
- A strip counts as finished just when it scores 70% and covers a sound of every word. One with exactly the right sounds always does, and one with a word that no picture sounds at all like never does.

That the builder's screen goes by the verdict is only tested.

**Guessing**
- A guess solves a round just when it has the message's letters, or exactly its sounds. Sounds don't count if a word of the guess would be marked `?`, unless the message has that word and says it the same way. The message itself always solves it.
- Found words and hints make no difference to that, or to what a miss scores.
- A round gives out its whole message only once it's solved or surrendered. Until then it gives the pictures, each word's number of letters, the found words and hints below, which clues to leave out, and each wrong guess with its score, if it can be said.
- A wrong guess never shows 100%. It gets `check spelling` only if it has the message's sounds but they don't count.
- The guessing screen draws the solution, or goes back to the builder's screen, only once the round is over. The only way to surrender or take a hint is to choose it under "Stuck?" and press Enter. Neither is chosen when that question opens.

Picking out a text's letters and digits, without their case and accents, is only tested. So is hearing a guess's words as the message says them.

**Helping a friend**
- Until a round is over, some word is at least half hidden. A word is filled in only if a miss found it. Any other shows only its first letters, and at most half of them, and there are never more of those in all than hints were taken.
- A miss finds a word just when one of its own words matches it, by letters or by sounds that count. But a miss that would find all the rest finds none, and only such a miss is told to type the whole message. A found word stays found, and is spelled as in the message.
- In a message of several words, the first hint labels each picture with the first and last word that it helps to say in the verdict, or with no word. Any other hint adds one letter to the word that shows the fewest, of those that may show another, and to the leftmost on a tie. The hints run out just when no word may show another.
- A round that's kept for later comes back as it was, if its entry in the list still has the same message and pictures. Otherwise it starts afresh. A round that's over is never kept, and playing one entry never changes another's round.

Splitting a guess into words and a word into letters is only tested. It's also only tested that the screens keep a round when it's left and ask for it when it's opened.

**Editing**
- A strip comes up for editing with exactly the message and pictures that the list read for it.
- It does so only if the game has recorded it as solved or surrendered, and not while its entry has a round kept for later. A round records only its own strip, and only once it's over. That doesn't keep the message from the next player, since the game doesn't record who played.

Reading the file is only tested. So are recording each round that ends, and offering `e` whenever it's allowed.

**Saying a message**
- A word with sounds in brackets gets exactly those, and then those of any ending after the brackets. A stored word without brackets gets exactly its stored sounds. Neither is marked. Any other is marked as a guess, unless it's a stored word with s, 's, 'll, 've, 'd or 'm and starts with that word's sounds.
- The message that's revealed is what was typed, less its brackets, what's in them and any space at its ends.
- A message is accepted if it has a word, its brackets are in place and name real sounds, and its other words are in the letters a to z. One with a misplaced bracket is refused.

Finding where a word begins and ends, telling an ending after brackets from a new word, and dropping case and accents are only tested.

**Saving**
- The only calls that change files are those that make a folder or create a file under a free name, so neither saving nor editing ever overwrites or removes one.
- Each time that the game looks, a strip counts as saved just when it's the one that was saved last, and its file opens with the same typed message and pictures.
- The builder's screens leave a strip that has pictures for the first screen only if they've just found it in its file, or Enter was pressed on "throw it away". In that question, only → moves to that choice.

It's only tested that the game also looks at `s` and when the finished screen comes up, that `s` and `e` have it look in the right file, and that the question opens on "keep it".

## What else is only tested
- The pronunciations, and which sounds are listed as similar. Both were written by hand.
- That the costs are the numbers in NOTES.md, and how other ties between line-ups are settled.
- The sounds of endings and of marked words, and that a long vowel in the spelling is said long.
- That the guessing screen doesn't give the message away. It's compared for generated pairs of messages with words of the same lengths, as keys are pressed, guesses entered and hints taken. It may differ only in how close each guess is, the notice, exactly the words, letters and labels that the round gave out, whether a hint is left, and which clues are left out.
- That a clue with the whole message is left out. Every run of words in every clue is tried as a message.
- That only the arrows change what's chosen under "Stuck?", so that no typed or pasted text takes a hint or gives up.
- That a saved file looks the same above its seal, whatever the message.
- That a saved strip comes back as it was, even with failing disks, several saves at once or a mail's text around it, and that every picture keeps its name and sounds.
- That a file opens its first whole strip, even below 100,000 seals.
- Which characters are warned of as symbols, and that the finished screen says whether a strip counts as saved.
- The screens and keys, and that all of a message of 400 words can be scrolled into view. Nothing limits the length, but at 2,000 words a key takes about half a second.

## What's checked as it runs
- That every word has a sound, and that a subtraction names one of its picture's sounds and leaves another. A saved file that breaks either rule is refused.

## Where things are
| In src/ | What it has |
|-|-|
| sounds, lineup | the sounds, their costs and the line-up |
| gallery, gallery/, tile | the pictures, and subtraction |
| message, dictionary, words.txt, phonics | how a message is said |
| strip, draft, ideas | judging and building a strip |
| round | guessing, finding words, giving hints, and keeping the message secret |
| blanks, labels, clues | what's filled in of each word, which words each picture says, and which clues would give the message away |
| unfinished | the rounds that were left for later |
| revealed | the strips that were solved or surrendered, and so can be edited |
| postcard, album, saving, samples | saved strips, whether the one being built is saved, and built-in ones |
| *_proofs | the terms that the claims use, and the lemmas |
| golden/pictures.txt | what saved strips rely on, which needs a line for each new picture |
| main, app, view, *_screen, strip_view, cards, widgets | the screens |
