# Notes

## Rules that must always hold
1. A flap only ever moves on to the next letter, from A to Z and round again. It never skips or goes back.
2. I catch exactly the letter that I see under the brake, and it stays until I let it go or the row departs.
3. A lit letter never lies: some listed word fits it and every letter that I've stopped. No such letter is left dark.
4. Only a listed word scores, by its length and its rhyme, and a train never wipes a word that I've finished.
5. My poem isn't lost when I leave, and neither checking the file nor saving ever harms an earlier poem.
6. Once the game says that my poem is saved, it's in the file, whole and exactly once, however I leave.
7. Whatever the terminal has sent, Ctrl-C leaves and keeps my poem.
8. A poem is called kept, and gets its bonus once, exactly when it's complete, no word repeats, and its lines rhyme just where their scheme letters match. Free verse has no scheme, and is never called kept.
9. A letter is pink exactly when some listed word fits it and every stopped letter, and would score double on this line.
10. In every form, my poem is saved whole and once, however I leave.
11. After a call-back, the poem is scored and judged exactly as if that row had never departed.
12. At most one row is called back in an evening, and no other line ever changes.
13. Every train gives me all of its time, and I can pause during any row or crossing.
14. No key stops or frees a flap, or moves the brake, unless I can see the board.
15. A list is either read as README.md says or refused with a reason.

## Other rules
- A word starts in the first column. A row spells a word only if no flap beyond that word is stopped.
- A catch that fits no word is still made, and turns the stopped flaps red. It costs only time, since a flap can be let go again.
- A catch acts on the last frame that the game sent, with no allowance for a slow connection.
- The first train takes 45 seconds at the `local` pace, and each one after it takes 1.5 seconds less. No time passes while a train crosses the board.
- No flap turns while a key is waiting. A flood of keys, under 5 ms apart, holds the board still, and the time is then made up on that row. None is carried past the welcome screen, a pause, a departure, a crossing or a call-back. A stall of the game itself drops it too, so that train comes later.
- Pasted text is ignored, except that Ctrl-C leaves even inside a paste. A paste is over at its closing mark, or once nothing has arrived for 2 seconds.
- Each train deals the eight speeds out afresh. The flaps keep their letters, and the brake goes back to the first column. A train that's called back leaves the board as it is.
- A row is cleared as it departs, so a call-back while its train is crossing finds every flap free and the brake in the first column.
- The last row can be called back only while none of the poem can be in the file: it has no words, or a lock has kept the save out. That drops the save, and the next last row starts a new one. After any other failed save it's too late, since the disk may have kept the row.
- u does nothing after q, while the game is still waiting for a lock.
- The game also pauses when the terminal is too small. After a stop from outside, it carries on where it was.
- Any pause ends a crossing at once, with all of the next train's time left. After the last row it shows the closing screen, and doesn't affect the save.
- Enter, Space or p ends a pause. On the closing screen only p does, since the keys that move, catch, clear or send do nothing there.
- A terminal's width or height above 1,000 is treated as 1,000.
- A wiped row leaves its announcement trailing off in "...". A poem is named after its best word, and one with no words isn't saved, and nothing is said about saving it.
- A finished word that's on the board when the player leaves goes into the poem.
- A word that broke the form is in the poem all the same, so it can't answer later. It can still set another letter's rhyme.
- The words that could answer a rhyme are the listed ones that have it and aren't in the poem. They're counted whatever flaps are stopped, and even if the scheme letter has no later line.
- Enter, Space or p on the welcome screen fixes the form for the evening. Keys don't change it while the terminal is too small.
- A list is read without regard to the case of A to Z, and a repeated word keeps its first rhyme.
- CR, LF and CR LF each end one line of a list, in any mixture, for comments, rhyme names and line numbers alike.
- A rhyme name's characters are Unicode code points, so an accent that's typed apart from its letter counts as one, and makes a different name.
- Only a name has to be UTF-8. A comment can hold any bytes, and an entry in another encoding is counted as left out.
- A supplied list's rhymes are guessed from spelling, unless it names them.
- A list that can't be read, has no playable word or is also the file of poems is refused, with exit code 2.
- A file of poems that can't be created or opened for adding to is refused before the welcome screen, with exit code 2. The check may leave an empty file where there was none. A lock neither stops nor delays the start, and a full disk shows only as a failed save.
- The poem is saved as soon as the last row departs, and the closing screen says whether it was. If that save fails, it's tried once more on leaving. An evening that's left early is saved on leaving.
- If the last row's save fails for a reason other than a lock, and the file has that very poem all the same, the try on leaving adds nothing and counts as failed. That keeps rule 6. If a failing disk left only part of the poem, the whole of it is added after that part.
- SIGKILL or a power cut before the last row departs loses that evening, as does a forced stop during a save.
- If the save on leaving fails, the poem is still printed, and the exit code is 1, even if a signal ended the game.
- A save waits 5 seconds for another program that has locked the file, and then counts as failed. During the last row's wait the screen keeps moving and says that it's saving. q lets that wait finish first, while Ctrl-C or a signal goes straight to the try on leaving.
