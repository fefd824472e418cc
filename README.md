# Say It in Pictures

This is a rebus game for the terminal. You type the names of little pictures until their sounds add up to a secret message, and a friend then tries to guess it. The row of pictures is called a strip. This one says "will you marry me":

       /^^^^^\     ,@@@@@,     ,//          -----.
       |--,--|   <o)@@@@@@)   /o \\___,     ---.  ) <--
       |  U  |    "`@@@@@'   (_/\     )\       / /
      [#_#_#_#]     || ||        ||-||        (___>
        well         ewe        mare           knee
       w  e  l      y  oo      m  e  r         n  ee
       =  ~  =      =  =       =  =  =   x     ~  =
       w  i  l      y  oo      m  e  r   ee    m  ee
       ──will──     ─you─      ───marry────    ─me──

Below the pictures, their sounds are lined up against the message's. An exact match is a green `=`, a near miss is a yellow `~`, a gap is a red `x` and an extra sound is a magenta `+`.

## Make, save and guess a strip
Build the game, and start it in a terminal of at least 80 by 24.

    stet build
    tmp/main

1. **Make it.** Press `n`, type `will you marry me` and press Enter. Then type `well ewe mare knee` and press Enter. The strip scores 86%, and another Enter finishes it. To finish, a strip has to score 70% and cover a sound of every word.
2. **Save it.** Press `s`. The first strip that you save goes in `strips/strip-1.txt`, a text file that you can send to a friend. Press `m` for the first screen, and `q` to quit.
3. **Guess it.** Run `tmp/main strips/strip-1.txt`, which shows the pictures and a blank for each letter. Type `will you carry me` and press Enter. That miss is "very warm, 84%", and it fills in the three words that it has right. Type `will you marry me` and press Enter, and the game says "You got it in 2 guesses!"

If your friend is beside you, press `f` on a finished strip to hide the message and hand it over. On the first screen, `p` lists your saved strips and some samples to guess. To keep strips in another folder, run `tmp/main --strips ours`.

| While you build | What it does |
|-|-|
| a name, then Space or Enter | adds one of the 189 pictures |
| `-` and a sound, as in `bear-b` | subtracts that sound |
| ← → | chooses among the pictures offered, or moves along the strip |
| Backspace | erases a letter, or the picture before the cursor |
| Tab | opens the gallery |
| `?` | offers ideas for the next gap |

## The fine points
NOTES.md has the scoring, and the rules that aren't given here.

### How a message is said
The game stores about 1,600 words in American English. A word is unmarked only if it's stored, has its sounds in brackets, or is a stored word with a plain ending, which is just s, 's, 'll, 've, 'd or 'm. Every other word is marked `?`, and **a marked word may be said wrongly.** A word with two pronunciations, such as read or lives, gets just one of them, and no mark. Nor is a word marked that only looks like a stored one with an s, such as SOS. Symbols such as & aren't said, so the game warns you to spell them out.

To correct a word, give its sounds in brackets, as in `Sean[sh aw n]`. In a message or a guess, a plain ending right after the brackets belongs to that word, and is said as it is after a stored one. So `Sean[sh aw n]'s` is one unmarked word, `sh aw n z`. Any other letters there, such as 're or ing, start a new word, and so does an ending with brackets of its own. For those, put the brackets after the whole word.

### Which guesses are right
A guess solves a strip if it has the message's letters, or exactly its sounds, as "eye love ewe" has for "I love you". **Sounds count only if the game needn't guess them,** so each word has to be one that wouldn't be marked `?`, or one that the message has and says the same way. Maid isn't stored, so it doesn't solve made. A miss that would score 100% shows `check spelling` in place of a score.

### When a friend is stuck
**A miss finds words.** Any word of the message that it has, by its letters or by sounds that count, replaces its blanks, wherever it stood in the guess. Finding words never solves a strip. A miss that would find all the rest finds none, and the screen says to type the whole message.

**Tab shows a clue for each picture, unless the clue has the whole message.** A clue is left out if one of its words, or several in a row, has exactly the message's letters, compared as for a guess. Anything but a letter ends a clue's word, so the ewe loses "lamb's mother" for "lamb" or "smother". A clue still shows if it has only part of the message, has it inside a longer word, only sounds like it, or spells it only together with another clue. The screen's own wording, such as "type your guess", stays whatever the message is. A friend who knows the gallery can learn something from a missing clue.

**Esc asks "Stuck?".** Choose with ← and →, and confirm with Enter. Text does nothing there.
- "Keep guessing" closes the question, and "give up" shows the message.
- "Take a hint" first numbers the words, and labels each picture with those that it helps to say, as in `word 2`, `words 2-3` or `no word`. Each later hint shows one more letter, until half of every unfound word shows, rounded down. Then the choice reads "no hints left". A message of one word starts with letters. A hint isn't a guess, but a solved round says how many were taken.
- "Leave it for later" goes back, and isn't offered after `f`. A round from the list resumes there with its misses, found words, hints and half-typed guess, until you quit the game. It starts afresh once it's solved or surrendered, or if its file now holds another strip.

### Saving and sending
A strip counts as saved only while its file still opens as that strip, and then `s` writes nothing and leaving doesn't ask. The game looks whenever the finished screen comes up, you press `s`, or you leave. If the strip has changed, or the file is gone, can't be read or holds anything else, `s` saves under the first free name. Leaving then asks "Throw away this strip?", where you choose "keep it" or "throw it away" just as under "Stuck?".

A file opens the first whole strip in it, whatever comes before or after, and nothing tells you if it has a second. A strip is whole if its `-- sealed --` and the letters below that are neither cut nor changed, though they may be wrapped anew. **A quoted strip, with `> ` before each line, isn't whole,** so take those off to open it. A file with no whole strip is refused as damaged, or as not a strip if it has no `-- sealed --` at all. If its first whole strip needs another version of the game, the game says so, and doesn't go on to the next.

### Editing a strip
Press `p`, choose a strip and press `e`. It comes up as it was saved, with the cursor after the last picture. Saving a change makes a new file, and the old one stays as it is. A sample can be edited too, and isn't saved until you press `s`.

**You have to solve the strip or give up first,** because friends choose from the same list, and the builder's screen shows the message. For a strip of your own, press Enter, Esc, → twice, Enter and Esc. It can then be edited until the game quits, except while that entry has a round that was left for later. The game can't tell who is at the keys, so restart it before a friend takes over.

## What's proved
`stet prove` proves these rules. They rely on some steps that are only tested, which the next section lists.

**Judging a strip**
- A strip is judged by its pictures' stored sounds, less any that are subtracted, and the sounds of its message's words. The verdict, which is the line-up that the game picks, has each of those once, in order, and in its own picture or word.
- No other line-up costs less, and the score follows from that cost as NOTES.md says. It's 100% just when the sounds are the same. If any of the cheapest line-ups covers a sound of every word, so does the verdict.
- Only the right sound is free or marked exact, and a sound that's listed as similar always costs less than an unrelated one, alone or in a whole line-up. The score is rounded, so saying the similar one may not raise it, but never lowers it.
- A strip counts as finished just when it scores 70% and covers a sound of every word. One with exactly the right sounds always does, and one with a word that no picture sounds at all like never does.

**Saying a message**
- A word with brackets gets exactly those sounds, and then those of any ending. A stored word without brackets gets exactly its stored sounds. Neither is marked. Any other is marked, unless it's a stored word with a plain ending and starts with that word's sounds.
- The message that's revealed is what was typed, less its brackets, what's in them and any space at its ends.
- A message is accepted if it has a word, its brackets are in place and name real sounds, and its other words are in the letters a to z. One with a misplaced bracket is refused.

**Guessing**
- A guess solves a round exactly when "Which guesses are right" says so. Deciding that never crashes, and the message itself always solves it. Found words and hints make no difference to that, or to what a miss scores.
- A wrong guess never shows 100%. It gets `check spelling` only if it has the message's sounds but they don't count.
- A round gives out its whole message only once it's solved or surrendered, and only then does the guessing screen draw the solution or go back to the builder's screen. Until then a round gives the pictures, each word's length, the found words and hints, which clues to leave out, and each wrong guess with its score, if it can be said.
- The only way to surrender or take a hint is to choose it under "Stuck?" and press Enter. Neither is chosen when that question opens.

**Helping a friend**
- Until a round is over, some word is at least half hidden. A word is filled in only if a miss found it. Any other shows at most the first half of its letters, and there are never more of those in all than hints were taken.
- A miss finds words exactly as "When a friend is stuck" says, and only one that would find all the rest is told to type the whole message. A found word stays found, and is spelled as in the message.
- In a message of several words, the first hint labels each picture with the first and last word that it helps to say in the verdict, or with no word. Any other hint adds one letter to the word that shows the fewest, of those that may show another, and to the leftmost on a tie. The hints run out just when no word may show another.
- A round that's kept for later comes back as it was if its entry still has the same message and pictures, and otherwise starts afresh. A round that's over is never kept, and playing one entry never changes another's round.

**Saving and editing**
- The only calls that change files make a folder or create a file under a free name, so no file is ever overwritten or removed.
- Each time that the game looks, a strip counts as saved just when it's the one that was saved last, and its file opens with the same typed message and pictures.
- The builder's screens leave a strip that has pictures for the first screen only if they've just found it in its file, or Enter was pressed on "throw it away". In that question, only → moves to that choice.
- A strip comes up for editing with exactly the message and pictures that the list read for it. It does so only if it's recorded as solved or surrendered, and not while its entry has a round kept for later. A round records only its own strip, and only once it's over. That doesn't keep the message from the next player.

Two more rules are checked as the game runs. Every word has a sound, and a subtraction names one of its picture's sounds and leaves another. A saved file that breaks either is refused.

## What's only tested
These are tried on examples and generated inputs, with `stet test --scripts`.
- **Sounds.** The pronunciations and the list of similar sounds were written by hand. Tests check examples of those, the sounds of endings and of marked words, and that a long vowel in the spelling is said long. They also check that the costs are the numbers in NOTES.md, and how other ties between line-ups are settled.
- **Reading a text.** Tests check where a word begins and ends, telling an ending after brackets from a new word, and splitting a guess into words and a word into letters. They also check picking out letters and digits without their case and accents, hearing a guess's words as the message says them, and which characters are warned of as symbols.
- **Keeping the secret.** The guessing screen is compared for generated pairs of messages with words of the same lengths, as keys are pressed, guesses entered and hints taken. It may differ only in how close each guess is, the notice that a miss had all the words, exactly the words, letters and labels that the round gave out, whether a hint is left, and which clues are left out. Every run of words in every clue is tried as a message, to see that the clue is left out. Tests also check that a saved file looks the same above its seal, whatever the message.
- **Questions.** Tests check that only the arrows change what's chosen under "Stuck?", so no typed or pasted text takes a hint or gives up, and that "Throw away this strip?" opens on "keep it".
- **Files.** Tests check that a saved strip is read back as it was, even with failing disks, several saves at once or a mail's text around it. They check that a file opens its first whole strip, even below 100,000 seals, and that every picture keeps its name and sounds.
- **Whether a strip is saved.** Tests check that the game also looks at `s` and when the finished screen comes up, that `s` and `e` have it look in the right file, and that the finished screen says what it found.
- **The screens.** Tests check the keys and what's drawn, and that nothing else in the game crashes. They check that the builder's screen goes by the verdict, that a round is kept when it's left, resumed when it's opened and recorded when it ends, and that `e` is offered whenever it's allowed. All of a message of 400 words can be scrolled into view. Nothing limits the length, but at 2,000 words a key takes about half a second.

## Where things are
| In src/ | What it has |
|-|-|
| sounds, lineup | the sounds, their costs and the line-up |
| gallery, gallery/, tile | the pictures, and subtraction |
| message, dictionary, words.txt, phonics | a message's words, and how they're said |
| spelling | the Unicode rules for letters, accents and symbols |
| strip, draft, ideas | judging and building a strip |
| round | a friend's guesses and hints, and keeping the message secret |
| comparison | whether a guess is right, which words it finds and how close it is |
| blanks, labels, clues | what's filled in of each word, which words each picture says, and which clues would give the message away |
| unfinished, revealed | the rounds that were left for later, and the strips that were solved or surrendered |
| postcard, album, saving, samples | saved strips, whether the one being built is saved, and built-in ones |
| main, app, view, *_screen | the screens |
| question, throw_away | how both questions work, and leaving a strip that may not be saved |
| strip_view, picture_rows, cards, widgets | what the screens draw with |
| *_proofs | the terms that the claims use, and the lemmas |
| fixtures.tests, player.tests | the strips and players that the tests share |
| secrecy.tests | the comparison of two messages' screens |
| golden/pictures.txt | what saved strips rely on, which needs a line for each new picture |

Each other .tests file tests the module of its name, and test/run.stet plays the built program.
