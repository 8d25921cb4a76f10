# Notes

## Rules that must always hold
1. A flap only ever moves on to the next letter, from A to Z and round again. It never skips or goes back.
2. I catch exactly the letter that I see under the brake, and it stays until I let it go or the row departs. No key stops or frees a flap, or moves the brake, unless I can see the board.
3. A letter is lit exactly when some listed word fits it and every letter that I've stopped. It's pink exactly when such a word would score double on this line.
4. Only a listed word scores, by its length and its rhyme, and a train never wipes a word that I've finished.
5. In every form, my poem is saved whole and exactly once, however I leave, and it's in the file by the time the game says so. Neither checking the file nor saving ever harms an earlier poem.
6. Whatever the terminal has sent, Ctrl-C leaves.
7. A poem is called kept, and gets its bonus once, exactly when it's complete, no word repeats, and its lines rhyme just where their scheme letters match. Free verse has no scheme, and is never called kept.
8. At most one row is called back in an evening. The poem is then scored and judged exactly as if that row had never departed, and no other line ever changes.
9. Every train gives me all of its time, and I can pause during any row or crossing.
10. A list is either read as README.md says or refused with a reason.

## Other rules
### The board and the poem
- A row spells a word only if no flap beyond that word is stopped.
- As a row departs, every flap is freed, the brake goes back to the first column and the eight speeds are dealt out afresh. The flaps keep their letters. A call-back during the crossing finds the board like that.
- A wiped row leaves its announcement trailing off in "...".
- A poem is named after its best word. One with no words isn't saved, and nothing is said about saving it.
- A word that broke the form is in the poem all the same, so it can't answer later. It can still set another letter's rhyme.
- The words that could answer a rhyme are the listed ones that have it and aren't in the poem. They're counted whatever flaps are stopped, and even if the scheme letter has no later line.

### Keys, pauses and time
- Enter, Space or p begins the evening or ends a pause. On the closing screen only p ends one.
- The game pauses when the terminal is too small, and keys then neither choose a form nor begin the evening.
- Any pause ends a crossing at once. After the last row it shows the closing screen, and doesn't affect the save.
- A stop from outside doesn't pause the game, which carries on where it was.
- A flood of keys, under 5 ms apart, holds the board still. Time that hasn't been made up is dropped whenever a train's time starts or stops. A stall of the game itself drops it too, so that train comes later.

### Lists
- A word is read without regard to case, and a repeated word keeps its first rhyme.
- CR, LF and CR LF each end one line, in any mixture, for comments, rhyme names and line numbers alike.
- A rhyme name's characters are Unicode code points, so an accent that's typed apart from its letter counts as one, and makes a different name.
- Only a name has to be UTF-8. A comment can hold any bytes, and an entry in another encoding is counted as left out.
- A list that can't be read, has no playable word or is also the file of poems is refused, with exit code 2.

### Saving
- A file of poems that's refused at the start gives exit code 2. The check may leave an empty file where there was none. A lock neither stops nor delays the start, and a full disk shows only as a failed save.
- The last row's save waits 5 seconds for another program that has locked the file, and then counts as failed. Meanwhile the screen keeps moving and says that it's saving. q lets that wait finish first, and u then does nothing. Ctrl-C or a signal goes straight to the try on leaving.
- The last row can be called back only while none of the poem can be in the file: it has no words, or a lock has kept the save out. That drops the save, and the next last row starts a new one. After any other failed save it's too late, since the disk may have kept the row.
- If the last row's save fails for a reason other than a lock, and the file has that very poem all the same, the try on leaving adds nothing and counts as failed. That keeps rule 5. If a failing disk left only part of the poem, the whole of it is added after that part.
