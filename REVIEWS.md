# Reviews

The bug and the eight questions below have all been settled since. README.md has today's rules.

## 2027-01-08, at f3e3091

### Bug: a second window brings back a word that was taken back

**Input.** Open the page in two windows side by side, with the save from case 5 of the ticket "Let me take back a word" (nest 2, fourteen words). In the first, press Ctrl+Z twice, about 0.3 s apart. It says "LEGATEE was taken back.", at turn 13 with a score of 654, and the save has twelve words. Then, 0.2 s after the second press, click Hint in the other window.

**The right answer.** Both windows stay at turn 13, with 654. The ticket says "A word that I took back stays gone, after a reload and in my other tabs", and README.md makes that a rule.

**What it did.** Both windows went to turn 14, with 699 and LEGATEE in the list again. Nothing said so, and a reload kept it.

There's more time for this later in a game. With the first nineteen words of `fern_dries_out` in players.tests, PEARLER came back in six tries of six, with the click 0.3 to 1 s after the second press. At 1.5 s it stayed gone. With the other window's processor slowed four times, it came back at 2.5 s too. README.md had allowed only "a few milliseconds". It takes two windows and a quick hand, so few players will meet it.

### For the owner to decide

1. **The frog suggests sexual words.** No rule forbids them, but the ticket on slurs says "I want to be able to hand this game to a child." The first hint is FELLATE in nest 9430, PENISES in 2871, INCEST in 8902, PEDERAST in 7306 and MOLESTS in 5523. Should such words leave the list, or at least the hints?
2. **Some words may be slurs that the list missed,** as README.md warns. The first hint is IMBECILE in nest 166, MORONS in 6326, SISSIES in 1487 and GREASER in 2185. CRIPPLE, CRETIN and MAMMY are listed too. Is a slur the usual meaning of any of them?
3. **Taking back gets round a hint's cost,** which is README.md's open question. In nest 1, play TORCH and take a hint: ARDOURS, for 18 points. Press Ctrl+Z, play TORCH again and type ARDOURS: it's now worth 36.
4. **One damaged record costs all the others,** as README.md says. With two good records and one edited to have seven tadpoles, Records showed none. Finishing a game then left only that game's. The old text stays in the browser's storage, but the page offers no way back to it.

### Tried, with nothing else found

All but the last of these were on the built page, in Chromium.

- 31 whole games, by mouse at 1280 by 800 and by touch at 360 by 700, with 77 words taken back, 44 hints and 33 reloads. A separate model read the outlines that the canvas drew, and checked the walls, safety, drops, bubble counts and points. It took the page's word for which cells touch the air.
- Taking back with Caps Lock and other keyboard layouts, in each dialog, past a relettering, nineteen times running, and with a tab that the Back button brought back. Then the word bar and the result card at 320 by 568.
- Storage that's really full, storage that's blocked, eight damaged saves, odd nest numbers, all 9999 records, and a score just under, level with and just over a record.
- The rules alone, in a native build: the first hint of every nest, and 1,200 whole games. No foam fell apart, no cell was squeezed to nothing, and a straight drag between two neighbors always picked just those two.

No other browser or real screen reader was tried.

## 2027-01-08, at 58a2c9c

This second review looked where the first didn't, and **found no new bug**. The code hasn't changed, so the bug and the questions above are still open.

### For the owner to decide

5. **Holding Enter on Hint plays the hinted word.** Open the first nineteen words of `fern_dries_out`, tab to Hint, and hold Enter until it repeats. PANELIST is played at half points, and the game ends on 1466, which is final. On an earlier turn the word can be taken back. Take back ignores a held Enter. Should Hint?
6. **A hint can cost an egg that another word would save.** Open `{"nest_number":2251,"traces":[[36,24,6,16],[11,25,9],[43,44,42,26],[40,42,44,41],[47,48,46,44],[46,45,39,26],[24,26,25,50],[33,8,28,22]],"hinted_turns":[]}`. The hint is ANNEALED, and its forecast says "Iris would dry out." With AMIDE, no egg loses water. Of about 12,000 hints, 810 dried out an egg. In 18 of the 40 earliest of those, another word kept more alive. Five hints were repeats, worth 0. No rule says how good a hint must be.
7. **In high contrast, the panel's drops all look empty.** With forced colors, play TORCH and PAR in nest 1. Iris has 4 drops and the others 5, but all six rows look the same, and the colors beside the names are gone. The rings on the canvas are still right.
8. **More words for questions 1 and 2.** POOF plays in nest 221, though POOFS was taken out. So do NIGGARD in 5661 and NUTTERS in 9717. QUEERS, HALFWIT, WHOREISH and SODOMY are listed too.

### Tried, with nothing else found

The first two were in a native build of the rules, and the rest on the built page, in Chromium.

- Which cells touch the air, in 600 whole games, of which 536 lost an egg. A separate model flooded the sky into each of about 12,000 foams, and agreed on every cell that it could decide. It left 2% undecided, where a gap is close to 12 wide or the air barely reaches. Safety agreed too, after eggs had died, and the liquid filled every closed hole and no inlet.
- Thirty frames of each of those turns' animations. No cell had a shape that couldn't be drawn.
- 241 random actions across two windows, each left to catch up, with 13 games finished. The windows always agreed, the records were right, and nothing threw.
- Finishing a game in a tab that had been frozen, or left and brought back, while another tab set a record. Both records and "Your best" were kept.
- Two windows that play different last words at once. The higher score was lost when they were up to 20 ms apart, and kept from 50 ms on. That's README.md's known gap, and too quick for one player.
- A double tap on a record's Play button, where the question's Start appears under the finger. A tap within half a second is ignored, so the game is kept.
- A second finger, a cancelled touch, the right mouse button, turning the phone and opening a dialog, each during a drag. Then typing in each dialog, and sound after a first touch.
- The longest reports on small phones, 124 bubbles at 360 wide, phones on their side, and large fonts. At 320 wide a four-line report runs past the pond, but can be read. With the browser's font at 24 px on a phone, the record's patch dims the top bubbles.

No other browser, real phone or real screen reader was tried.
