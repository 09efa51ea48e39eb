# Reviews

## 2027-01-08, at 14cdd92

I drove the built page in headless Chromium. Beats are numbered from 1, and the setup is the page's first one, except as stated.

**Tried, with nothing wrong:** 40 random sessions of 300 moves, on a simulated clock, against a model written from README.md. It checked colors, warnings, marks, last chords, captions, each voice's pitch and 1,268 presses of Take back, 61 of which withdrew an ending. I also tried broken links, a saved sound after Take back and one of nearly five minutes, Finish on 20,000 notes, double clicks, shortcuts with the help open, and both phone sizes. Touches were emulated, and nothing was judged by ear.

### Bugs, worst first

1. **A kept round is replaced with no Undo and no warning.**
   - **Input:** Play do, re and mi, and close the tab. Open a friend's link in a new tab, such as `/#round=80-1-1-8-16-0_8-0-220-6-20-220_2-6-4`. Click New round, and play one key. Close that tab, and open the page again.
   - **Right:** She's offered her three-note round back. README.md says, "Whatever replaces it, such as Start over or a link, offers Undo for ten seconds."
   - **Seen:** Her round is never shown, mentioned or offered, and the page comes back with the one new note. The Undo after New round is for the friend's round.
   - **A second way, with no key played:** Finish a round in tab A. In tab B, click New round, play four notes, and close B. Click Listen in A, and close it. A new tab should get the four notes, which were "played last". It gets A's old round, and the newer one is gone, again with no Undo.

2. **A note sticks if its key is let go while a menu is open.**
   - **Input:** Hold `H` (mi), click Scale or a bird's pitch so that its menu opens, and let go of `H` after less than a second. Then pick an option, or press Escape, and touch nothing.
   - **Right:** Mi ends when she lets go, about two beats in. A bird sings "your notes with your own timing", and the setup can be changed during a round.
   - **Seen:** Mi stays down after the menu has closed. Six seconds later it was nearly ten beats long and still growing, and it ended only at the next key. The round records all of that for the birds to sing. With the menu focused but closed, the note ends as it should.

3. **On a touch screen, Take back does nothing while she holds the note.**
   - **Input:** At 390 by 800, tap do. Then hold mi with one finger, and tap Take back with another.
   - **Right:** Mi falls silent and leaves the round. The ticket says, "If she's still holding it, it falls silent", and README.md says "even if you're still holding its key". A phone has no Backspace, so this is the only way to do that there.
   - **Seen:** The button is enabled, but mi goes on, and is still in the round after she lifts her finger. Pause and Finish ignore a second finger too. All three work once no key is held.

### For the owner to decide

These follow README.md's rules, but could hurt a player.

- **A key that glows sweet can clash at once, if it's played between beats.** Play do on beat 1, and ti halfway through beat 5, while Jay is singing do. Ti shows sweet with no warning, and the score then marks beats 5, 9 and 13. From a quarter to three quarters of the way through a beat, the keys show the next beat, but a new note counts on this one. So every second note of a tune in half beats has no advice.
- **Take back can turn a smooth finish into one that clashes, and the caption doesn't say so.** With Jay a fifth higher, play la, do and sol on beats 1 to 3, and press Finish on beat 4. There are no marks. Press Backspace halfway through beat 13. The caption offers a new ending with no word of a clash, but beats 17 and 21 are marked, and the round ends with "a clash on 2 beats". This bears on README.md's open question.
- **Start over in a second tab also drops the round that's still open in the first.** Play a round in tab A, pause, and wait five seconds. Open tab B, click Start over there, and close B. A still shows the round, but once A is closed too, the page opens empty.
