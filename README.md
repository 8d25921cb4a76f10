# Poems Now Departing

This is a word game for the terminal, in which you write a poem by accident. A station's letter board has come loose, and each of its eight flaps is clattering through the alphabet at its own speed. You have one brake, and you use it to catch a word before the next train wipes the row. Each word finishes a station announcement, and the evening's announcements are saved as your poem.

## A first evening
You need Stet, and a terminal of at least 72 columns by 24 rows. These commands build the game and start a limerick at the slowest pace:

    stet build
    tmp/main --form limerick --seed 5 --pace sleeper

1. Press Enter to begin. The brake starts on the first flap.
2. Press Space when that flap shows M. If you catch the wrong letter, press Space again to let it go.
3. Press → to move the brake, and catch O, O and N on the next three flaps.
4. Press Enter to send MOON.
5. Send JUNE, NIGHT, KITE and SPOON in the same way, and then press q.

The game prints this as you leave:

    The 20:09 to Spoon

    The guard is whistling moon
    The rails are humming june
    In the quiet car, only night
    The night mail carries kite
    This service terminates at spoon

    (limerick, kept, 205 points)

    Saved in poems.txt

For a new evening of twelve lines in free verse, run `tmp/main` by itself.

## How to play
Each line of the poem has one train. At the usual pace the first train comes after 45 seconds, and each later one takes 1.5 seconds less. If your stopped letters spell a listed word when it comes, that word goes into the poem. Otherwise the row is wiped. No time passes in a pause, or while a train crosses the board.

A word starts in the first column, and you can catch its letters in any order. The next four letters fall toward each flap. A green capital can still make a word, and a pink one can make a word that scores double. The stopped flaps turn red if no word fits them.

A word scores its length squared. In free verse, that's doubled if the word is new to the poem and rhymes with an earlier word in its verse of four lines.

| Key | What it does |
|-|-|
| ← →, a d or h l | moves the brake, or chooses the form on the welcome screen |
| Space | catches the flap under the brake, or lets it go |
| Enter | sends a finished word without waiting for the train |
| x or Backspace | lets every flap go |
| u | calls back the latest row to depart, once an evening |
| p or Esc | pauses, even while a train is crossing, until you press p |
| Ctrl-Z | pauses, and goes to the shell |
| q or Ctrl-C | leaves, and saves the poem |

| Option | What it does |
|-|-|
| `--form NAME` | chooses one of the forms below |
| `--pace NAME` | sets the speed to `sleeper` (slow), `local` (the usual) or `express` (fast) |
| `--seed N` | repeats an evening, for any N from 0 to 2^64 - 1 |
| `--words FILE` | plays with your own list of words |
| `--poems FILE` | saves to this file in place of poems.txt |

### Forms
You can choose a form with `--form`, or on the welcome screen. A seed and a form give the same evening, however the form was chosen.

| Form | Verses | Bonus |
|-|-|-|
| `free`, the default | three of four lines, with no scheme | none |
| `limerick` | AABBA | 50 |
| `ballad` | ABAB CDCD EFEF | 120 |
| `terza` | ABA BCB CDC DD | 110 |
| `sonnet` | ABAB CDCD EFEF GG | 140 |

In a scheme, lines with the same letter have to rhyme. Every listed word still scores its length squared, but only an answer is doubled.
- If the line's letter has no rhyme yet, the word **sets** it for the whole poem, unless another letter already has that rhyme.
- If the letter has a rhyme, a word **answers** when it has that rhyme and is new to the poem.
- Any other word, or a wiped row, **breaks** the form. The evening goes on, and later lines still set and answer.

The screen names the word to rhyme with, and says what a finished word would do before you send it. If you write every line without breaking the form, it's **kept**. That earns the bonus, and the poem's total says so.

### The call-back
Once an evening, in any form, u calls back the latest row to depart, even while its train is crossing. The line leaves the poem, with its points and whatever it set, answered or broke, and its train comes again with all of its time. The board stays as it is. The call-back costs nothing, and the form can still be kept. The screen shows whether you still have it.

It does nothing in a pause, or while the terminal is too small. It's also too late once the last row has saved the poem, so check your last word before you send it.

### Your poems
The poem is added to the end of poems.txt as soon as the last row departs, and the closing screen says whether that worked. If it didn't, or if you leave early, the poem is saved as you leave, with any finished word that's still on the board. Leaving also prints the poem, even if it can't be saved. The game won't start if it can't create the file of poems, or open it for adding to.

### Your own words
These commands write a short list and play with it:

    printf 'owl howl prowl\noon: moon june  # these rhyme by ear\n' > mine.txt
    tmp/main --words mine.txt

Words are separated by spaces or lines, and `#` begins a comment. A byte order mark (U+FEFF) or a no-break space (U+00A0) counts as a space anywhere. Words of 1 to 8 letters from A to Z are used, and the welcome screen counts the rest.

Words rhyme if they have the same name before a colon. Without one, a word's name is guessed from its spelling, as `oon` is for "spoon". That guess often misses, so name the rhymes that matter to you. The 2,516 built-in words all have their rhymes named, in src/words.txt.

A name covers just its own line, so repeat it on the next if you need more room. Names may have letters outside ASCII, but case is ignored only for A to Z, so `É` and `é` differ. An empty name means that the rhyme is guessed. Apart from its comment, each line has to follow three rules:
- It has at most one colon.
- Its name, once trimmed, is at most 40 characters of valid UTF-8, with no space or tab inside.
- Its name, even an empty one, has at least one entry after it, playable or not.

Any other list is refused before the welcome screen, with exit code 2 and the file of poems untouched. The message gives the first bad line's number, from 1, and what's wrong with it.

## Limits
- A catch acts on the last frame that the game sent. On a slow connection you see that frame late, so a catch can take the next letter. The `sleeper` pace helps.
- Keys are handled in order, so Ctrl-C may wait behind a flood of input.
- A list can't be piped in on standard input, since the game reads its keys from there.
- SIGKILL or a power cut loses an evening that hasn't been saved yet. So does a fatal signal that the game doesn't handle, such as SIGUSR1, or a forced stop during a save, such as a second `kill -INT`.

## What's proved
`stet prove` shows that everything in this section holds for every input. The proofs cover the game's rules, and what it decides to show and to save. They don't reach the terminal or the real clock.

- **The flaps.** No flap ever skips a letter or goes back, and no key turns one. A flap turns only from a letter that has been drawn. None turns between the last frame and the key that acts on it, or while a key is found waiting.
- **The board's keys.** Left and right move the brake one column, and Space stops or frees just the flap under it. Backspace and x free every flap, and Enter sends a finished word. Moving, pausing and waiting never free a flap, until a train takes the row. No key touches a flap or the brake unless the board has been drawn.
- **The other keys.** During any row or crossing, p and Esc pause, and take no time from a train. On the welcome screen, left and right go through the forms in order, and after that no key changes the form. On the closing screen, the board's keys do nothing.
- **The lights.** During a row, a letter is given a light and a capital exactly when some listed word fits it and every stopped letter. It's pink exactly when such a word would score double on this line, and otherwise it's green. A stopped flap is red exactly when no word fits. The count of words that fit is right, and any suggestion is a listed word that fits.
- **The score.** A row puts a word in the poem exactly when its stopped letters spell a listed one as it departs. That word scores as described above, and any other row scores nothing.
- **The forms.** A poem's total says "kept" exactly when it has a scheme, every line has a word, no word repeats, and its lines rhyme just where their letters match. Such a poem gets one bonus of 10 points a line, and no other poem gets any.
- **The call-back.** Once a row has departed, u calls it back. It's refused only if it's used, the game is paused or ending, the terminal is too small, or the game judges that the poem may be in the file. The poem is then just what it was before that row, the board is untouched, and the train's wait starts again. That happens at most once, nothing else uses it up, and no other line is ever taken out or changed.
- **The trains.** The game counts time in ticks. The first train comes after 1,800 of them, and each later one takes 60 fewer. No tick counts on the welcome screen, in a pause or while a train crosses.
- **The poem.** If the poem has a word, its text has every line, once and in order, in its form's verses. When you leave, a finished word on the board is added first.
- **Saving.** Unless the game is killed, it ends either with the whole of that text saved or with exit code 1. A save is tried as soon as the last row departs, and none follows one that succeeded. The game counts the poem as saved exactly when it is. The save on leaving comes before the screen is given back, and waits at most 5 seconds for a locked file.
- **Earlier poems.** The program changes a file only by Stet's call for adding to its end. The check at the start only opens the file, or creates it empty.
- **Crashes.** No bad index or arithmetic in the game's own code can crash it, short of a counter running out. No frame is over 1,000 wide or high, whatever size the terminal reports.

## What's only tested
Nothing in this section is proved. `stet test --scripts` tries it on examples, on generated input and on a simulated machine, and then plays the built game.

- **Starting.** Tests cover reading the options and the list, which words rhyme, and refusing a list or a file of poems that can't be used.
- **The keyboard.** Tests cover reading keys from the terminal, and pausing for Ctrl-Z or too small a terminal. They check that a paste is ignored, that one with no end is over after 2 quiet seconds, and that Ctrl-C leaves whatever came before it.
- **The screen.** Tests read back where each thing is drawn, the large letters, the colors while a train crosses, and what the screens say. That includes the word to answer, how many words could answer it, and what a finished word would do.
- **The clock.** Tests cover how fast each flap spins and when each tick comes, and so the trains' times in seconds. They check that the game doesn't rush after a stall, and that the time which a flood of input holds up is made up on that row and on no other.
- **The poem's wording.** Tests cover each form's scheme and verses, the title, and printing the poem. They check that no two announcements are alike, and that a train that's called back shows the same time and announcement.
- **Seeds.** Tests check that a seed and a form give the same evening however the form was chosen, and that a seed's free verse is what it was before there were forms.
- **The file of poems.** Tests cover which file is used, a full disk, two players who save at once, and when the last row's save gives up on a lock. They also cover judging whether a failed save may have reached the file, and check that the next try doesn't repeat the poem.
- **Signals.** Tests check that Ctrl-C, SIGINT, SIGTERM, SIGQUIT and a hangup end the game, and so save the poem, and that SIGTERM does so even if the terminal has frozen.

NOTES.md has the game's finer rules, and AGENTS.md says how the code is laid out.
