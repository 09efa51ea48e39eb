# Reviews

Of what's below, these are still open: Take back by a second finger, and the metronome's stutter through wireless headphones. The rest has been mended, or is now a rule in README.md.

## 2027-01-08, at 14cdd92

I drove the built page in headless Chromium. Beats are numbered from 1, and the setup is the page's first one, except as stated.

**Tried, with nothing wrong:** 40 random sessions of 300 moves, on a simulated clock, against a model written from README.md. It checked colors, warnings, marks, last chords, captions, each voice's pitch and 1,268 presses of Take back, 61 of which withdrew an ending. I also tried broken links, a saved sound after Take back and one of nearly five minutes, Finish on 20,000 notes, double clicks, shortcuts with the help open, and both phone sizes. Touches were emulated, and nothing was judged by ear.

### Bugs, worst first

1. **A kept round is replaced with no Undo and no warning.**
   - **Input:** Play do, re and mi, and close the tab. Open a friend's link in a new tab, such as `/#round=80-1-1-8-16-0_8-0-220-6-20-220_2-6-4`. Click New round, and play one key. Close that tab, and open the page again.
   - **Right:** She's offered her three-note round back. README.md says, "Whatever replaces it, such as Start over or a link, offers Undo for ten seconds."
   - **Seen:** Her round is never shown, mentioned or offered, and the page comes back with the one new note. The Undo after New round is for the friend's round.
   - **A second way, with no key played:** Finish a round in tab A. In tab B, click New round, play four notes, and close B. Click Listen in A, and close it. A new tab should get the four notes, which were "played last". It gets A's old round, and the newer one is gone, again with no Undo.

2. **A note sticks if its key is let go while a menu is open.**
   - **Input:** Hold `H` (mi), click Scale or a bird's pitch so that its menu opens, and let go of `H` after less than a second. Then pick an option, or press Escape, and touch nothing.
   - **Right:** Mi ends when she lets go, about two beats in. A bird sings "your notes with your own timing", and the setup can be changed during a round.
   - **Seen:** Mi stays down after the menu has closed. Six seconds later it was nearly ten beats long and still growing, and it ended only at the next key. The round records all of that for the birds to sing. With the menu focused but closed, the note ends as it should.

3. **On a touch screen, Take back does nothing while she holds the note.**
   - **Input:** At 390 by 800, tap do. Then hold mi with one finger, and tap Take back with another.
   - **Right:** Mi falls silent and leaves the round. The ticket says, "If she's still holding it, it falls silent", and README.md says "even if you're still holding its key". A phone has no Backspace, so this is the only way to do that there.
   - **Seen:** The button is enabled, but mi goes on, and is still in the round after she lifts her finger. Pause and Finish ignore a second finger too. All three work once no key is held.

### For the owner to decide

These follow README.md's rules, but could hurt a player.

- **A key that glows sweet can clash at once, if it's played between beats.** Play do on beat 1, and ti halfway through beat 5, while Jay is singing do. Ti shows sweet with no warning, and the score then marks beats 5, 9 and 13. From a quarter to three quarters of the way through a beat, the keys show the next beat, but a new note counts on this one. So every second note of a tune in half beats has no advice.
- **Take back can turn a smooth finish into one that clashes, and the caption doesn't say so.** With Jay a fifth higher, play la, do and sol on beats 1 to 3, and press Finish on beat 4. There are no marks. Press Backspace halfway through beat 13. The caption offers a new ending with no word of a clash, but beats 17 and 21 are marked, and the round ends with "a clash on 2 beats". This bears on README.md's open question.
- **Start over in a second tab also drops the round that's still open in the first.** Play a round in tab A, pause, and wait five seconds. Open tab B, click Start over there, and close B. A still shows the round, but once A is closed too, the page opens empty.

## 2027-01-08, a second look, at 2c66a28

The code hasn't changed since the review above, so I left its bugs alone and looked elsewhere. I drove the built page in headless Chromium, mostly on the real clock. The setup is the page's first one, except as stated.

**Tried, with nothing wrong:** 76 reloads, 41 Undos and 23 links at random points of random sessions, each compared with the page before it. Those links, cut at every character of their endings. The focus after the bar's buttons, holding Enter on a key, Back, leaving the page in mid-note, many Undos at once, and blocked storage or no clipboard. The frame rate and tempo with up to 10,000 notes, also at a quarter of the CPU's speed. A saved sound of 1,500 notes, sampled in all four voices, and one in unison, which doesn't clip. Touch, frozen tabs and the headphones' delay were emulated, and nothing was judged by ear.

### Bugs, worst first

1. **Just looking at an old tab can replace a newer round, with no Undo.** It's like bug 1 above, but she presses nothing in the old tab.
   - **Input:** Play three notes in tab A. While the round is still running, switch to a new tab B, and have the browser freeze A within five seconds, as a phone may. I used DevTools' `Page.setWebLifecycleState`. In B, click Start over, play five notes, pause, and close B. Go back to A, close it, and open the page again.
   - **Right:** She gets the five notes. README.md says that "a new tab gets the one that was played last".
   - **Seen:** She gets A's three notes, and the newer round is gone. If A isn't frozen, she gets the five.

2. **Enter and Space stop working once she has moved a slider.**
   - **Input:** Set the voices 8 beats apart, play re on beats 1 and 2, and press Enter. The page finds no ending, and says to "bring the voices closer, and try again". Click that slider down to 3, and press Enter. Then press Space.
   - **Right:** Enter finishes, and Space pauses. README.md and How it works give them with no exception, and a slider has no use for either key.
   - **Seen:** Enter does nothing, and nothing says why, though clicking Finish finds an ending. Space doesn't pause, and scrolls the page if the window is short. They work again after her next note.

3. **Through wireless headphones, the metronome stutters when she changes the tempo or takes a note back.**
   - **Input:** With a delay of 0.2 s, set by `device.latency` in test/rig.js, play two notes. From 1.9 s on, drag Tempo from 80 to 100, a step every 30 ms. Or else click Take back at 2.15 s.
   - **Right:** Beat 4 has one click, at about 2.25 s, as it does with no delay.
   - **Seen:** In the recorded sound, the drag gives that beat seven clicks, from 2.23 to 2.40 s. Take back gives it two, at 2.24 and 2.35 s. Even a delay of 0.04 s doubles the click in the drag.

4. **A crash just after Undo loses the whole round.** The window for this is at most five seconds.
   - **Input:** Play three notes, pause, and wait until the round is kept. Click Start over and then Undo, crash the tab (`Page.crash`), and open the page again.
   - **Right:** The round comes back. README.md says only that "a tab that crashes can lose its last few seconds".
   - **Seen:** The page opens empty.

### For the owner to decide

- **A pause can leave the keys advising on the wrong beat.** Play do on beat 1, and pause halfway through beat 5. The bar says "Due on beat 6", and ti shows sweet for as long as she thinks it over. Pressing it resumes the round and counts on beat 5, so beats 5, 9 and 13 are marked. This is the gap between beats that's listed above, but a player who always keeps time meets it too, on about half of her pauses.
- **Space after a click on Upside down turns the bird back, and doesn't pause.** That's usual for a switch, but the example invites that very click.
- **On a short phone, the Undo notice covers the keys.** At 375 by 553, after Start over, it lies across all of them for ten seconds, with Undo over sol and la. So tapping sol to begin again brings the old round back. At 360 by 640 and 390 by 664, the middle of every key is clear.
