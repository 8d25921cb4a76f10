# Poems Now Departing

A word game for the terminal. The station's letter board has come loose, and each of its eight flaps is clattering through the alphabet at its own speed. You have one brake. Catch letters that spell a word before the next train wipes the row. Each word finishes a station announcement, and twelve trains later you have a poem:

    The guard is whistling groom
    The rails are humming perfume
    In the quiet car, only bought
    The night mail carries thought

## Playing
It needs a terminal of at least 72 by 24.

    stet build
    tmp/main
    tmp/main --form limerick
    tmp/main --pace sleeper --seed 5 --poems book.txt

| Key | What it does |
|-|-|
| ← →, a d or h l | moves the brake, or chooses the form on the welcome screen |
| Space | catches the flap under the brake, or lets it go |
| Enter | sends a finished word without waiting for the train |
| x or Backspace | lets every flap go |
| u | calls back the latest row to depart, once an evening |
| p or Esc | pauses, even while a train is crossing |
| Ctrl-Z | pauses, and goes to the shell |
| q or Ctrl-C | leaves, and saves the poem |

A word starts in the first column, and you can catch its letters in any order. The next four letters fall toward each flap. A green capital can still make a word, and a pink one can make a word that scores double.

A catch acts on the last frame that the game sent. On a slow connection you see that frame late, so a catch can take the next letter. The `sleeper` pace helps. Keys are handled in order, so Ctrl-C may wait behind a flood of input.

A word scores its length squared. In free verse, that's doubled if it's new to the poem and rhymes with an earlier word in its verse of four lines.

The poem is added to poems.txt, or the file that `--poems` names, as soon as the last row departs, and the closing screen says whether that worked. If it didn't, or you leave early, the poem is saved as you leave. Leaving also prints it. The game won't start if it can't create that file, or open it for adding to.

`--pace` is `sleeper`, `local` or `express`, and `--seed` repeats an evening.

## Forms
Choose a form with `--form`, or on the welcome screen. Each line has one train. A seed and a form give the same evening, however the form was chosen.

| Form | Verses | Bonus |
|-|-|-|
| `free`, the default | three of four lines, with no scheme | none |
| `limerick` | AABBA | 50 |
| `ballad` | ABAB CDCD EFEF | 120 |
| `terza` | ABA BCB CDC DD | 110 |
| `sonnet` | ABAB CDCD EFEF GG | 140 |

With a scheme, every listed word still scores its length squared, but only an answer is doubled.
- If the line's letter has no rhyme yet, the word **sets** it for the whole poem, unless another letter already has that rhyme.
- If the letter has a rhyme, a word **answers** when it has that rhyme and is new to the poem.
- Any other word, or a wiped row, **breaks** the form. The evening goes on, and later lines still set and answer.

The screen names the word to rhyme with, and says what a finished word would do before you send it. Write every line without breaking the form, and it's **kept**. That earns the bonus, and the poem ends with a total such as `(ballad, kept, 450 points)`.

## The call-back
Once an evening, in any form, u calls back the latest row to depart, even while its train is crossing. The line leaves the poem, with its points and whatever it set, answered or broke, and its train comes again with all of its time. The board stays as it is. It costs nothing, and the form can still be kept. The screen shows whether you still have it.

It does nothing in a pause, or while the terminal is too small. It's also too late once the last row has saved the poem, which happens as that row departs, so check your last word before you send it.

## Your own words
    printf 'owl howl prowl\noon: moon june  # these rhyme by ear\n' > mine.txt
    tmp/main --words mine.txt

Words are separated by spaces or lines, and `#` begins a comment. A byte order mark (U+FEFF) or a no-break space (U+00A0) counts as a space anywhere. Words of 1 to 8 letters from A to Z are used, and the welcome screen counts the rest. Words rhyme if they have the same name before a colon. Without one, a word's name is guessed from its spelling, as `oon` is for "spoon". That guess often misses, so name the rhymes that matter to you. The 2,516 built-in words all have their rhymes named, in src/words.txt.

A name covers just its own line, so repeat it on the next if you need more room. Names may have letters outside ASCII, but case is ignored only for A to Z, so `É` and `é` differ. An empty name means that the rhyme is guessed. Leaving aside its comment:
- A line has at most one colon.
- A name, once trimmed, is at most 40 characters of valid UTF-8, with no space or tab inside.
- A name, even an empty one, has at least one entry after it on its line, playable or not.

Any other list is refused before the welcome screen, with exit code 2 and the file of poems untouched. The message gives the first bad line's number, from 1, and what's wrong with it.

## What's proved
The proofs cover the game's rules, and what it decides to show. Reading keys from the terminal, drawing each thing in its place and keeping time by the clock are only tested. Any other gap is named beside its rule.

- **The flaps.** No key or tick makes a flap skip a letter or go back, and no key turns one. A flap turns only from a letter that has been drawn. How fast each one spins is only tested.
- **The keys.** During play, left and right move the brake one column, Space stops or frees just the flap under it, x and Backspace free them all, and Enter sends a finished word. During any row or crossing, p and Esc pause, and take no time from a train. No key stops or frees a flap, or moves the brake, unless the board has been drawn, and on the closing screen those keys do nothing. Moving, pausing and waiting never free a flap, until a train takes the row. On the welcome screen, left and right go through the forms in order, and after that no key changes the form. No flap turns between the last frame and the key that acts on it, or while a key is found waiting.
- **The lights.** A letter is given a light and a capital exactly when some listed word fits it and every letter that's stopped, and that's never out of date. It's pink exactly when such a word would score double on this line, and otherwise green. A stopped flap is red exactly when no word fits. The count of words that fit is right, and any suggestion is a listed word that fits. The colors while a train crosses are only tested.
- **The score.** A row that departs has a word in the poem exactly when its stopped letters spell a listed one. That word scores as described above, and any other row scores nothing. Which words rhyme is only tested.
- **The forms.** A poem's total says "kept" exactly when the poem has a scheme, every line of that has a word, no word repeats, and its lines rhyme just where their letters match. Just then its score has a bonus, once, of 10 points a line. Each form's scheme and verses are only tested.
- **The call-back.** Once a row has departed, u calls it back, unless the call-back is used, the game is paused or ending, the terminal is too small, or the poem may already be in the file. The poem is then just what it was before that row, the flaps and the brake are untouched, and the train's count of ticks starts again. That happens at most once, nothing else uses it up, and no other line is ever taken out or changed. That the train shows the same time and announcement is only tested, and so is telling whether a failed save may have reached the file.
- **The trains.** The first comes after 1,800 ticks of play, and each later one takes 60 fewer. At the `local` pace that's meant to be 45 seconds, and 1.5 fewer. A tick does nothing to the wait on the welcome screen, in a pause or while a train crosses. When each tick comes is only tested, and so is that the time which a flood of input holds up is made up on that row, and on no other.
- **The poem.** If it has a word, its text has every line, once and in order, in its form's verses. When the game ends, a finished word on the board is added first. The title and printing the poem are only tested.
- **Saving.** When the game ends, either the whole of that text has been saved or the exit code is 1. A save is tried as soon as the last row departs, none follows one that succeeded, and the game counts the poem as saved exactly when it is. Saving comes before the screen is given back, and no one try waits over 5 seconds for a locked file. Which file it goes to, when the last row's save gives up, and that the try after a failed save doesn't repeat the poem are only tested.
- **Earlier poems.** The only way that the program changes a file is by Stet's call for adding to its end. The check at the start only opens it, or creates it empty. A full disk, and two players who save at once, are only tested.
- **A huge terminal.** No frame is over 1,000 wide or high, whatever size the terminal reports.
- **Crashes.** No bad index or arithmetic in the game's own code can crash it, short of a counter running out.

## What else is only tested
- Reading or refusing a list, reading the command line, and refusing a file of poems that can't be added to.
- That Ctrl-Z or too small a terminal pauses the game, and that it doesn't rush after a stall.
- That a paste is ignored, that one with no end is over after 2 quiet seconds, and that Ctrl-C leaves whatever came before it.
- That a seed and a form give the same evening however the form was chosen, that a seed's free verse is what it was before there were forms, and that no two announcements are alike.
- The rest of the screen: the closing screen, the large letters, the choice of form, the verse, the word to answer, how many words could answer it, what a finished word would do, the call-back, the help and the coming train.
- That Ctrl-C, SIGINT, SIGTERM, SIGQUIT and a hangup end the game, and so save the poem, and that SIGTERM does so even if the terminal has frozen.

SIGKILL or a power cut before the last row departs loses that evening's poem. So does a forced stop during a save, such as a second `kill -INT`.
