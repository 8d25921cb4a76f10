# Notes

## Open questions
- The spec doesn't say where in the row a word sits. Here it starts in the first column, like a destination.
- It doesn't say what a bad catch costs. Here a flap can be let go again, so it only costs time.
- A supplied list has no pronunciations, so its rhymes are guessed from spelling, unless it names them.

## Rules that must always hold
1. A flap only ever moves on to the next letter, from A to Z and round again. It never skips or goes back.
2. I catch exactly the letter that I see under the brake, and it stays until I let it go or the row departs.
3. A lit letter never lies: some listed word fits it and every letter that I've stopped. No such letter is left dark.
4. Only a listed word scores, by its length and its rhyme, and a train never wipes a word that I've finished.
5. My poem isn't lost when I leave, and saving it never harms an earlier one.
