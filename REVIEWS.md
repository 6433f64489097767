# Reviews

## 2027-01-08, at f3e3091

### Bug: a second window brings back a word that was taken back

**Input.** Open the page in two windows side by side, with the save from case 5 of the ticket "Let me take back a word" (nest 2, fourteen words). In the first, press Ctrl+Z twice, about 0.3 s apart. It says "LEGATEE was taken back.", at turn 13 with a score of 654, and the save has twelve words. Then, 0.2 s after the second press, click Hint in the other window.

**The right answer.** Both windows stay at turn 13, with 654. The ticket says "A word that I took back stays gone, after a reload and in my other tabs", and README.md makes that a rule.

**What it did.** Both windows went to turn 14, with 699 and LEGATEE in the list again. Nothing said so, and a reload kept it.

There's more time for this later in a game. With the first nineteen words of `fern_dries_out` in players.tests, PEARLER came back in six tries of six, with the click 0.3 to 1 s after the second press. At 1.5 s it stayed gone. With the other window's processor slowed four times, it came back at 2.5 s too. README.md had allowed only "a few milliseconds". It takes two windows and a quick hand, so few players will meet it.

### For the owner to decide

1. **The frog suggests sexual words.** No rule forbids them, but the ticket on slurs says "I want to be able to hand this game to a child." The first hint is FELLATE in nest 9430, PENISES in 2871, INCEST in 8902, PEDERAST in 7306 and MOLESTS in 5523. Should such words leave the list, or at least the hints?
2. **Some words may be slurs that the list missed,** as README.md warns. The first hint is IMBECILE in nest 166, MORONS in 6326, SISSIES in 1487 and GREASER in 2185. CRIPPLE, CRETIN and MAMMY are listed too. Is a slur the usual meaning of any of them?
3. **Taking back gets round a hint's cost,** which is README.md's open question. In nest 1, play TORCH and take a hint: ARDOURS, for 18 points. Press Ctrl+Z, play TORCH again and type ARDOURS: it's now worth 36.
4. **One damaged record costs all the others,** as README.md says. With two good records and one edited to have seven tadpoles, Records showed none. Finishing a game then left only that game's. The old text stays in the browser's storage, but the page offers no way back to it.

### Tried, with nothing else found

All but the last of these were on the built page, in Chromium.

- 31 whole games, by mouse at 1280 by 800 and by touch at 360 by 700, with 77 words taken back, 44 hints and 33 reloads. A separate model read the outlines that the canvas drew, and checked the walls, safety, drops, bubble counts and points. It took the page's word for which cells touch the air.
- Taking back with Caps Lock and other keyboard layouts, in each dialog, past a relettering, nineteen times running, and with a tab that the Back button brought back. Then the word bar and the result card at 320 by 568.
- Storage that's really full, storage that's blocked, eight damaged saves, odd nest numbers, all 9999 records, and a score just under, level with and just over a record.
- The rules alone, in a native build: the first hint of every nest, and 1,200 whole games. No foam fell apart, no cell was squeezed to nothing, and a straight drag between two neighbors always picked just those two.

No other browser or real screen reader was tried.
