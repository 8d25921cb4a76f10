# Reviews

## 2027-01-08, at 750c9e8 (the call-back)
I read all of the program and its claims, and played the built game through a pseudo-terminal.

These were all right:
- **Call-backs:** a mended limerick (205 points) and sonnet, a wiped row (45.0 seconds again), a word left stopped, and the last row behind a lock. Also u twice, in a pause, in a small terminal and after the save.
- **The file of poems:** a link, a dangling link, a hard link to the list, a pipe, no last newline, a size limit, and the same poem twice. Also removing or replacing it, or its folder, during play.
- **Leaving:** closing the terminal, Ctrl-C in a paste or behind 4,000 keys (0.3 seconds), and q after broken escape sequences. After Ctrl-Z, with or without `bg`: `kill`, leaving the shell and closing the terminal. No poem was lost.
- **Input:** lists that are doubled, comma-separated, UTF-16 or a million words long, and pastes of 1 and 20 MB.

### Bugs
Both are small, and neither loses a poem.

**1. Time in a pause is taken from the train, if input was streaming in.**
- Input: `--seed 1 --pace local`. Press Enter and p. Send Down (`ESC [ B`) every 3 ms for 10 seconds, wait 0.3 seconds, and press p.
- Right: the first train takes 45 seconds of play, and the flaps go on at their usual speed, as they do after a quiet pause. NOTES.md gives the 45 seconds, and README.md says that no tick counts in a pause or on the welcome screen.
- Seen: the row was wiped after 36.2 seconds. In the first second the first flap turned 22 times, where it usually turns 4.
- The same stream on the welcome screen, before Enter, also gave 36.2 seconds. A paste that trickles in at that rate during a pause gave 36.1, though pasted text should be ignored.
- The same stream during play, and then u, gave the called-back first train 35.0 seconds. The ticket gives it "all of its time".
- It takes a steady stream that ends just before play goes on. One quick paste, six arrows 60 times a second (as from a scroll wheel), or a wait of 5 seconds before p each left the full 45 seconds.

**2. The closing screen catches letters that the player can't see, and u brings them into play.**
- Input: a list of the 26 letters, `a b c … z`, with `--form limerick --seed 1 --pace express`. Press Enter, and let all five rows be wiped. On the closing screen, which offers u, press Space. Then press u and q.
- Right: Space does nothing there, u finds every flap free, and no poem is saved. Rule 2 in NOTES.md is "I catch exactly the letter that I see under the brake", and that screen has no board.
- Seen: Space changed nothing on the screen, but after u the first flap was stopped on I. Then q saved "The 20:09 to I", with a word that the player never caught.
- It's the same when a lock has kept a poem out of the file. Space, d, d, Space and u brought the last row back as `M·I·····`, with the brake in the third column and "No word fits". x clears it.

### For the owner to decide
- **The last row has no call-back once it's saved**, though the ticket says "at any time". So a slip on a sonnet's last word still breaks it for good. This is the open question in NOTES.md.
- **An earlier copy of the same poem stops the second try at saving.** I played one seed with the same words again, had the last row's save fail on a size limit, lifted the limit and pressed q. Nothing was added, though the screen said "Leaving tries again". The poem was printed, with the old error and exit code 1. NOTES.md chooses this, and only a duplicate is lost.
- **Some devices pass the check at the start, but can never be saved to.** `--poems /dev/zero`, `/dev/full` and `/dev/random` start the game, and the save fails with "a device that can't be used here". The poem is printed, with exit code 1.
- **Rhyme names outside ASCII can be misread, with no warning.** `É:` and `é:` are different rhymes, though NOTES.md says that case is ignored. In a Latin-1 file, `é:` and `è:` are the same rhyme, and score double.

## 2027-01-08, at 5d24c8a (a second look)
I read the program and its claims again, and played the built game through a pseudo-terminal, where the review above hadn't. The code hasn't changed since then, and I didn't try its two bugs again.

These were all right:
- **Whole evenings** at 72 by 24, on the built-in list with words of up to eight letters: free verse, and a kept ballad, terza and sonnet. The screen and the file agreed with each other, and with my own sums. No built-in word is listed twice.
- **Terminals:** the lights in 16 and 256 colors, and the capitals under `NO_COLOR`. The first train was on time at each pace, at sizes up to 480 by 135, and under 30 or 100 keys a second.
- **Stopping:** Ctrl-Z under a wrapper script, and `fg` after SIGSTOP, SIGTSTP or SIGTTIN. Pairs of SIGTERM, SIGHUP or SIGINT, up to 2 ms apart, lost no poem.
- **Files and streams:** 20 players leaving at once with one file of poems, output sent to that file or a pipe (refused), `--poems` as /dev/stdout, /dev/tty or /dev/fd/3, `--words <(…)`, and odd options and file names.

### Bugs
Neither loses a saved poem, but each can break a form that the player would have kept.

**1. p and Esc don't pause while a train is crossing, so the evening runs on without the player.**
- Input: the list `oon: moon june soon spoon`, `ight: night kite light`, `ain: rain train lane` and `inge: orange`, a line each, with `--form limerick --seed 1`. Send moon, press p 0.3 seconds later, and leave the keys alone for three minutes.
- Right: the game is held before the second row's time starts, with the form unbroken. README.md's table says that p or Esc pauses, and NOTES.md gives no exception. Ctrl-Z does pause there, and just after sending a word is the natural time for a break.
- Seen: the key was dropped with no sign. The other four rows were wiped, and the poem was saved as `(limerick, 16 points)`, too late for u.
- It's the same with Esc, and with p after 1.4 seconds. After 1.8 seconds, once the train had crossed, p held the game.
- src/app.tests has "a crossing train takes no keys", so this may have been meant, but that test presses only Space.

**2. In two lists that are joined, a byte order mark splits a rhyme in two.**
- Input: two files saved as UTF-8 with a byte order mark, as some Windows editors do, and joined by `cat`. In short, `printf '\xef\xbb\xbfoon: moon\r\n\xef\xbb\xbfoon: june\r\n' > list.txt`. Play it with `--form limerick --seed 1`, send moon, catch june and press q.
- Right: june answers for 32, and the poem ends `(limerick, 48 points)`, as it does with no mark or only the first. README.md says that words rhyme if they have the same name before a colon, and the mark is no part of a name.
- Seen: "JUNE breaks the form! Enter sends it for 16.", and `(limerick, 32 points)`. The welcome screen said that there were 2 words, with none left out.
- A no-break space before the colon also makes another rhyme, where an ordinary space is trimmed.

### For the owner to decide
- **All that comes before a line's first colon is taken as one name, with no warning.** `owl howl prowl oon: moon june` gives 2 words, and none is counted as left out. That's what adding a line does to a list with no last newline.
- **A very long name takes gigabytes.** One line of 20,000 words, then `oon:` and 20,000 more, is 280 KB and took 2.8 GB and 3 seconds to start. Half as many words took 0.7 GB. An ordinary list of a million takes 150 MB.
- **A name covers exactly its own line, which README.md doesn't say.** In `oon: moon june ight: night kite`, kite answers moon for double, and the only hint is "1 left out". With `oon:` above moon and june on lines of their own, they don't rhyme.
- **A list can't be piped in, and the refusal doesn't say why.** `cat list.txt | tmp/main --words /dev/stdin` exits with 1 and "can't use the terminal: the path or the operation is invalid".
- **Other fatal signals lose the evening.** SIGUSR1, SIGALRM and SIGXCPU ended the game with nothing saved. README.md and NOTES.md name only SIGKILL, a power cut and a forced stop during a save.
