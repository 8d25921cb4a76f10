# Reviews

## 2027-01-08, at 750c9e8 (the call-back)
I read all of the program and its claims, and played the built game through a pseudo-terminal.

These were all right:
- **Call-backs:** a mended limerick (205 points) and sonnet, a wiped row (45.0 seconds again), a word left stopped, and the last row behind a lock. Also u twice, in a pause, in a small terminal and after the save.
- **The file of poems:** a link, a dangling link, a hard link to the list, a pipe, no last newline, a size limit, and the same poem twice. Also removing or replacing it, or its folder, during play.
- **Leaving:** closing the terminal, Ctrl-C in a paste or behind 4,000 keys (0.3 seconds), and q after broken escape sequences. After Ctrl-Z, with or without `bg`: `kill`, leaving the shell and closing the terminal. No poem was lost.
- **Input:** lists that are doubled, comma-separated, UTF-16 or a million words long, and pastes of 1 and 20 MB.

### Bugs
Both are small, and neither loses a poem.

**1. Time in a pause is taken from the train, if input was streaming in.**
- Input: `--seed 1 --pace local`. Press Enter and p. Send Down (`ESC [ B`) every 3 ms for 10 seconds, wait 0.3 seconds, and press p.
- Right: the first train takes 45 seconds of play, and the flaps go on at their usual speed, as they do after a quiet pause. NOTES.md gives the 45 seconds, and README.md says that no tick counts in a pause or on the welcome screen.
- Seen: the row was wiped after 36.2 seconds. In the first second the first flap turned 22 times, where it usually turns 4.
- The same stream on the welcome screen, before Enter, also gave 36.2 seconds. A paste that trickles in at that rate during a pause gave 36.1, though pasted text should be ignored.
- The same stream during play, and then u, gave the called-back first train 35.0 seconds. The ticket gives it "all of its time".
- It takes a steady stream that ends just before play goes on. One quick paste, six arrows 60 times a second (as from a scroll wheel), or a wait of 5 seconds before p each left the full 45 seconds.

**2. The closing screen catches letters that the player can't see, and u brings them into play.**
- Input: a list of the 26 letters, `a b c … z`, with `--form limerick --seed 1 --pace express`. Press Enter, and let all five rows be wiped. On the closing screen, which offers u, press Space. Then press u and q.
- Right: Space does nothing there, u finds every flap free, and no poem is saved. Rule 2 in NOTES.md is "I catch exactly the letter that I see under the brake", and that screen has no board.
- Seen: Space changed nothing on the screen, but after u the first flap was stopped on I. Then q saved "The 20:09 to I", with a word that the player never caught.
- It's the same when a lock has kept a poem out of the file. Space, d, d, Space and u brought the last row back as `M·I·····`, with the brake in the third column and "No word fits". x clears it.

### For the owner to decide
- **The last row has no call-back once it's saved**, though the ticket says "at any time". So a slip on a sonnet's last word still breaks it for good. This is the open question in NOTES.md.
- **An earlier copy of the same poem stops the second try at saving.** I played one seed with the same words again, had the last row's save fail on a size limit, lifted the limit and pressed q. Nothing was added, though the screen said "Leaving tries again". The poem was printed, with the old error and exit code 1. NOTES.md chooses this, and only a duplicate is lost.
- **Some devices pass the check at the start, but can never be saved to.** `--poems /dev/zero`, `/dev/full` and `/dev/random` start the game, and the save fails with "a device that can't be used here". The poem is printed, with exit code 1.
- **Rhyme names outside ASCII can be misread, with no warning.** `É:` and `é:` are different rhymes, though NOTES.md says that case is ignored. In a Latin-1 file, `é:` and `è:` are the same rhyme, and score double.
