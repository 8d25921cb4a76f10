# Poems Now Departing

A word game for the terminal. The station's letter board has come loose, and each of its eight flaps is clattering through the alphabet at its own speed. You have one brake. Catch letters that spell a word before the next train wipes the row. Each word finishes a station announcement, and twelve trains later you have a poem:

    The guard is whistling groom
    The rails are humming perfume
    In the quiet car, only bought
    The night mail carries thought

## Playing
It needs a terminal of at least 72 by 24.

    stet build
    tmp/main
    tmp/main --pace sleeper --seed 5 --poems book.txt

| Key | What it does |
|-|-|
| ← →, a d or h l | moves the brake |
| Space | catches the flap under the brake, or lets it go |
| Enter | sends a finished word without waiting for the train |
| x or Backspace | lets every flap go |
| p or Esc | pauses |
| q | leaves, and saves the poem |

A word starts in the first column, and you can catch its letters in any order. The next four letters fall toward each flap. A green capital can still make a word, and a pink one can make a rhyme.

A word scores its length squared. That's doubled if it's new to the poem and rhymes with an earlier word in its verse of four lines.

When you leave, the poem is printed, and added to poems.txt or the file that `--poems` names. `--pace` is `sleeper`, `local` or `express`, and `--seed` repeats an evening.

## Your own words
    printf 'owl howl prowl\noon: moon june  # these rhyme by ear\n' > mine.txt
    tmp/main --words mine.txt

Words are separated by spaces or lines, and `#` begins a comment. Those of 1 to 8 letters from A to Z are used, and the welcome screen counts the rest. Words rhyme if they have the same name before a colon. Without one, a word's name is guessed from its spelling, as `oon` is for "spoon". The 2,516 built-in words all have their rhymes named, in src/words.txt.

## What's proved
- No key or tick makes a flap skip a letter or go back.
- During play, Space stops or frees just the flap under the brake, and changes no letter. Moving, pausing and waiting never free it, until a train takes the row.
- A letter counts as useful exactly when some listed word fits it and every letter that's stopped, and that's never out of date.
- A row that departs has a word in the poem exactly when its stopped letters spell a listed one. That word scores as described above, given which words rhyme, and any other row scores nothing.
- The only way that the program changes a file is by adding to its end.
- No bad index or arithmetic in the game's own code can crash it, short of a counter running out.

## What's only tested
- That the screen shows the right letters and lights, and that a key acts on the last frame that was drawn.
- Reading a list, deciding which words rhyme, the pink letters, the suggestions, the speeds and the timetable.
- Setting out and totaling the poem, and saving it after q, Ctrl-C, SIGTERM or a hangup. It's saved only as you leave, so SIGKILL or a power cut loses that evening's.
