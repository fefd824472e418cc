# Say It in Pictures

A rebus game for the terminal. Type the names of little pictures until their sounds add up to a secret message, and then let a friend guess it.

       /^^^^^\     ,@@@@@,     ,//          -----.
       |--,--|   <o)@@@@@@)   /o \\___,     ---.  ) <--
       |  U  |    "`@@@@@'   (_/\     )\       / /
      [#_#_#_#]     || ||        ||-||        (___>
        well         ewe        mare           knee
       w  e  l      y  oo      m  e  r         n  ee
       =  ~  =      =  =       =  =  =   x     ~  =
       w  i  l      y  oo      m  e  r   ee    m  ee
       ──will──     ─you─      ───marry────    ─me──

## Playing
Build it with `stet build`, and run it in a terminal of at least 80 by 24.

    tmp/main                       # play, and save strips in ./strips
    tmp/main --strips ours         # save them in another folder
    tmp/main strips/strip-1.txt    # guess a strip that was saved or sent to you

For a first strip, press `n`, Tab and Enter, and type `well ewe mare knee` and Enter. Enter again finishes it. Then `s` saves it as a text file that you can send, and `f` hides the message for a friend to guess. To do some guessing yourself, press `p` on the first screen.

| While you build | Does |
|-|-|
| a name, then Space or Enter | adds one of the 189 pictures |
| `-` and a sound, as in `bear-b` | subtracts that sound |
| ← → | chooses among the pictures offered, or moves along the strip |
| Backspace | erases a letter, or the picture before the cursor |
| Tab | opens the gallery |
| `?` | offers ideas for the next gap |

Exact matches are green `=`, near misses yellow `~`, gaps red `x` and extra sounds magenta `+`. NOTES.md has the scoring and the other rules.

## How a message is said
The game has a list of about 1,600 words in American English. Spelling can't settle how the rest are said, so a word is unmarked only if it's stored itself, has its sounds in brackets, or is a stored word followed by just s, 's, 'll, 've, 'd or 'm. Every other word is marked `?`, and **a marked word may be said wrongly.** A word with two pronunciations, such as read or lives, gets just one of them, and no mark.

To correct any word, give its sounds in brackets: `Sean[sh aw n]`.

## What's proved
- When sounds are lined up, each sound of the message and of the pictures has exactly one column, so none is covered twice or lost. No other line-up costs less, and it scores 100% just when the sounds are the same.
- A sound that's listed as similar always costs less than an unrelated one, and only the right sound is free or marked exact.
- A round of guessing gives out its message only once it's solved or surrendered. A guess solves it just when the game's test of a guess says so.
- When a word without brackets is pronounced, a stored one gets exactly its stored sounds and no mark. Any other is marked as a guess, unless it's a stored word with s, 's, 'll, 've, 'd or 'm and starts with that word's sounds.
- The only calls that change files are those that make a folder or create a file under a free name, so saving never overwrites one.

## What's only tested
- The pronunciations, and which sounds are listed as similar. Both were written by hand.
- Splitting a message into words, dropping their case and accents, using the sounds in brackets and showing the `?`.
- The sounds of endings and of marked words, and that a long vowel in the spelling is said long.
- Getting the sounds from the pictures and the message, and drawing their line-up.
- The test of a guess.
- That the guessing screen and a saved file don't give the message away. The screen is compared for two different messages.
- That a saved strip comes back as it was, even with failing disks and several saves at once.
- The screens and keys, and a message of 400 words. Nothing limits the length, but at 2,000 words a key takes about a second.

## Where things are
| In src/ | What it has |
|-|-|
| sounds, lineup, lineup_proofs | the sounds, their costs and the line-up |
| gallery, gallery/, tile | the pictures, and subtraction |
| message, dictionary, words.txt, phonics | how a message is said |
| strip, draft, ideas | judging and building a strip |
| round | guessing, and keeping the message secret |
| postcard, album, samples | saved strips, and built-in ones |
| main, app, view, *_screen, strip_view, cards, widgets | the screens |
