# The Frog's Foam Nest

A word game on a canvas. A tree frog has laid six eggs in a nest of foam, and every bubble holds a letter. Trace words to whip up more foam, keep the eggs from the air for twenty turns, and count the tadpoles. Every word scores, and each nest keeps a record to beat.

Drag through a word and let go to play it. Or tap its bubbles or type it, see what it would do to each egg, and then press Whip or Enter. Point at an egg, or press 1 to 6, to see where the air would get in. There are three hints a game. Take back, or Ctrl+Z or Cmd+Z, undoes the last word. The browser keeps the game, and a nest's number always gives the same nest, so a friend can try yours.

    stet run --watch       # serves the page, and prints its address
    stet test --scripts    # needs Node 22.15 or later, and Chromium
    stet prove
    stet release           # writes the site to site/dist

It's written in Stet, whose pages are experimental. It has only been tried in Chromium.

## The rules

- A word is three to eight letters from the built-in list. Each bubble must share a wall with the last, and none is used twice. Cells that meet along too short a wall to see are drawn apart, and don't count.
- The list leaves out any word whose usual meaning is a slur on a race, nation, religion, sexuality or disability, with its plurals and other endings. A word whose usual meaning is harmless stays. The list may still miss one. A word that's been taken out is refused like any other that isn't listed, so a save that played it is cut short there.
- Holding Enter does just what one press does, so only a fresh press plays a word.
- Each bubble in the word splits into two new ones, with new letters.
- Then the oldest bubbles go: three at first, four from turn 9 and five from turn 17, but never so many that fewer than 24 are left. One that touches the air bursts. Any other merges into its oldest neighbor that's staying and has room, or else bursts. A new bubble holds 4 to 6 measures of air, and has room for 11. The foam settles.
- An egg's safety is the fewest bubbles between it and the air. Another egg isn't a bubble. An egg that's adrift in a closed hole, with no chain of walls to the outside, has safety 4, which is enough for any weather. That's so even if the hole's rim is one bubble thick.
- The air is the open sky round the nest. It gets in only by a gap that's **more than 12 units wide** all the way from outside, where a bubble is about 60 across. Liquid is drawn 5.5 deep round every cell, and fills a narrower crack or pinhole, which is sealed. Whatever lies only behind one is a closed hole, however large, and is drawn full of liquid too. Safety, drying, the forecast, the red arrows, bursting and what a screen reader is told all mean this same air.
- Each turn's weather calls for a safety of 1, 2 or 3. An egg holds five drops of water, loses one for each bubble that it's short of, and gains one if it has any to spare. With none left it's lost.
- With forced colors, the panel draws a full drop solid and an empty one in outline. One that a word would cost has a minus, and one that it would gain has a plus. The colors beside the names, and the other keys to the canvas, stay as they are.
- If no word can be traced, the frog writes one into the foam. That takes no turn.
- The game ends after twenty turns, or when no egg is left, or if the foam ever falls apart so that no three bubbles make a chain. Each living egg hatches. If the foam falls apart with fewer than twenty words played, the result card gives the count, says why the game ended, and has no verdict.
- A save is followed as far as its last legal move, and the page says how many words were dropped, counting any that come after the game is over. Hints that were used stay used. A save that can't be read gives nest 1, and the page says that too.
- That sentence goes where a turn's report does, or on the result card, and is an alert for a screen reader. It stays until the player starts on a word or a nest, or takes a word back, and it also shows if the save comes from another tab. Opening the page saves nothing, so a reload says it again until a word is played or taken back, a hint is taken or a nest is started.

### Hints

- A game has hints for at most three foams, and a hint belongs to the foam that it was given for. Whenever the same words through the same bubbles bring that foam back, its turn is halved, and Hint shows it again for free. That holds however far back the game went, or was cut short, after a reload and in other tabs. Any other foam on that turn isn't halved, and a hint there costs one. A new game starts afresh.
- An older save only has its hints' turns, so each goes to the foam that the save's words had reached by then. One that was already dropped stays used, and halves nothing.
- If the browser has saved a game and then refuses the save with a new hint, that hint isn't given, since a reload would make it free. The page says why.
- The frog never suggests a word whose usual meaning is sexual or obscene, with any ending. Nor these insults: cretin, cripple, greaser, halfwit, imbecile, mammy, moron, niggard, nutter, poof, queer and sissy. They can all still be played. Doubtful words are left out of hints too, but she may still miss one.
- If nothing else can be traced, Hint says so and clears the word that's being traced. That costs nothing and halves nothing.
- A hint needn't be the best word. It may even lose an egg that another word would save, and its forecast then warns of that.

### Points

- Words of three to eight letters are worth 1, 2, 4, 6, 9 and 12, times the sheltered eggs. Those are the living ones that have at least the safety that the turn calls for, once the foam has settled.
- A word that has already been played in this game scores 0, through whichever bubbles. On a foam that has had a hint, any word scores half, rounded down.
- However the game ends, each tadpole adds 50, and 10 for each of its drops.
- The forecast's points are the points that the word gets. A score is worked out from the saved moves and hints, so a reload never changes it and older saves have one too. Scoring changes no letter, move or drop.

### Taking back

- Take back undoes the last word. It's that word's turn again, with the foam, letters, eggs and score as they were just before it. The word leaves the list, so playing it again isn't a repeat of itself, and any word that was being traced is cleared. It goes as far back as turn 1, and there's no redo.
- It works while the foam is settling and after a reload, and is as quick as playing a word. The page says "TOAD was taken back." where a turn's report goes, and a screen reader is told.
- Ctrl+Z or Cmd+Z does the same, except while a dialog is open. With Shift or Alt they do nothing. Holding them down, or Enter on the button, takes back just one word.
- A finished game is final, from the moment that its last word is played. A game in which words were taken back sets a record like any other.
- A word that's taken back and played again through the same bubbles gives the same foam, letters and eggs as the first time.
- A word that's been taken back stays gone, after a reload and in other tabs, however long they take to catch up. So before a tab plays a word, takes one back or gives a hint, it lets in the saves that it has missed. If they've changed the foam, the request is ignored at no cost. So is a word, if they've added a hint.
- A browser has no lock on its storage, so if two windows save at almost the same instant, one save is lost, which may be a take-back or a hint. In 150 tries at that in Chromium, the saves had to be within 4 ms of each other. With one window slowed four times it was 16 ms, and with it slowed ten times, 57.
- If the browser has saved a word and then refuses the save that leaves it out, the word stays played, and the page says why.
- No hint comes back. Each stays with its foam.

### Records

- A nest's record is the highest score that it has been finished with, even if that's 0, and a tie keeps the earlier game. Only playing a game's last word sets one. No other game, other tab or damaged save lowers it or loses it.
- The card says "New record!" only in the tab that played that word, and until a reload. Otherwise it gives the nest's record, if there is one.
- During a game, the page gives the nest's record, and from the first word on it compares the words' points with that game's after as many words, or after all of them if it ended sooner. These figures wait for the foam to settle, as the score does.
- Records lists the ten highest, with equal scores by the lower nest number. Play asks first if a word has been played and the game isn't over.
- If any part of the records can't be read, none of them counts. The list says so, and the next finished game starts them afresh.
- If there's no room to save a record, the page says so, and saves it when the next game is finished in that tab.

## What's proved

The proofs are about the rules, within one version of the code. Four things that several of them rest on are only tested:

- **The page:** its buttons, keys and gestures, and all that it draws and shows.
- **The foam's shape:** where each cell's outline lies, and which cells touch the air.
- **The browser's storage:** keeping the game and the records there, and passing them to other tabs.
- **Replaying:** a reload plays the saved words again. That it accepts every word that was legal when it was played is only tested, so what's said below about a save holds for the words that it accepts.

With those gaps, this much is proved:

- **A turn always finishes.** Starting a nest, playing a word and replaying a save never crash and always end, wherever the cells lie. That leaves out running out of memory, and how long they take. The other proofs say that an answer is right, and not that there always is one.
- **Legal words.** A word is accepted exactly when the game isn't over, the word is listed, and it runs through three to eight different bubbles that each share a wall with the last. A shared wall is at least 12 units long in both cells' outlines, and no outline has a wall that doesn't count. Looking a word up in the list is only tested.
- **Splitting.** Each traced bubble is replaced by two new ones, which start on either side of where it was. No other splits.
- **Which bubbles go.** They're the oldest, and exactly as many as the turn's number and the floor of 24 call for. Apart from the word's own bubbles, they're just the ones that were marked to go once the whole word was traced.
- **Bursting and merging.** An old bubble that touches the air bursts. Any other merges into its oldest staying neighbor that has room, counting the turn's earlier merges, and bursts only if there's none. That neighbor gets all of its air. This goes by the foam as it lies once the word has split.
- **Safety.** If the air has a way to an egg through shared walls, the egg's safety is the fewest bubbles on any such way. If there's no way, the egg loses no water.
- **Eggs.** There are always six, which start with five drops. Each loses and gains water by the rule above, being deeper never harms one, and a lost one never comes back. The safety that each turn calls for is only tested.
- **Turns.** A word takes one turn, and the game is over exactly when the rules above say.
- **The ending.** An egg hatches exactly if the game is over and it's alive. The card says that the foam fell apart exactly when it did, and has a verdict unless that was before the twentieth word. A nest is only called perfect after twenty words, with all six eggs alive.
- **Relettering.** There's a listed word to trace whenever three bubbles make a chain. The frog changes nothing while any word can be traced. When none can, she changes only letters, and only in the bubbles that she points out, which spell a word. That every listed word is of a length that can be played is tested, on the whole list.
- **Choosing a word.** However a word is tapped, dragged, typed, rubbed out or moved, its bubbles make a chain. That a tap or a drag picks the bubbles under the pointer is only tested. Typing loses no letter, and finds a chain that spells the word if there is one. The page ignores letters after the ninth, which is already one too many.
- **Saving.** A game comes back from its save exactly as it was, with its hints and the letters that have yet to be dealt. If the replay refuses a word, the game stops just before it, and that word and all later ones are counted as dropped. Otherwise none is. A save from an earlier version has used as many hints as it had, and halves the same turns. Noticing a save that can't be read is only tested.
- **Points.** Each word's points and the tadpoles' points follow the rules above, by the eggs that the turn really left sheltered. A word adds just the points that its forecast worked out, and neither a later word nor a hint changes an earlier word's. A game has the same score when it comes back from its save.
- **A hint's cost.** A word scores half exactly if the traces before it lead to a foam that has had a hint, so taking back can't dodge that. A hint is allowed exactly if its foam has had one or fewer than three are used. It's paid for once, and changes no other foam's. That the page notes each hint that it shows, and keeps them through a take-back, is only tested.
- **A hint's word.** It's a chain whose word isn't in unfit_words.txt, and while the game lasts there's one whenever any other listed word can be traced. Looking a word up in that file, and whether the file has all that it should, are only tested.
- **Taking back.** A word can be taken back exactly when one has been played and the game isn't over. That restores the foam, letters, eggs and score from just before it. Playing it again through the same bubbles gives the same foam, letters and eggs as the first time. The new save has every word but that one, and comes back without it. That another tab doesn't save the word again is only tested.
- **Records.** A score that's entered for a nest becomes its record exactly if it's the first or is higher. That lowers and loses no record, and changes no other nest's. The list is the ten highest, or all if there are fewer, in the order above. How far a game is ahead of its record follows the rule above. That every finished game is entered, and no other, is only tested.

## What's only tested

- The geometry: that the outlines are right, that cells which share no wall don't look as if they do, that each letter has room, and that the foam holds together. Tests measure the walls through whole games. In about one game in 170, some cell is squeezed below the area that they ask for. The smallest that was found could still be read.
- Which cells touch the air. A slow model, in eye.tests, paints the foam and floods the sky in. Whole games and generated foams have to agree with it, except at a hairline or a pinhole, where the limit is tested on shapes made by hand.
- The weather, the word list, the dealing of letters, how good the hints are, and some saves from earlier versions. The player, the hints and the frog all go by the list, and words.tests checks it for the slurs that were taken out, with any ending. It checks the words that aren't suggested in the same way. No real foam is known that has only those, so test/few_words.sh makes one.
- The page: its gestures, keys, figures, sentences and reloads, and scrolling it on a phone. The forecast's words and drops are in this group, though the turn behind them is proved. Three tested claims in session.stet check after each event that no move or hint is left unsaved, that the save has no playable word after the game's last, and that the chosen word is a chain in the present foam.
- Taking back on the page: while the foam settles, during a drag, in each dialog, with hints, through reloads and other tabs, in a tab that has missed a save, and on a full disk. test/two_windows.mjs uses two real windows, and test/busy_window.mjs keeps one of them busy while the other acts. The bar is measured from 320 wide up, with and without a touch screen.
- Hints on the page, against a model, through random words, take-backs and reloads, and on a full disk. A held Enter is tried wherever Tab stops.
- High contrast, light and dark. test/high_contrast.mjs reads the pixels of the drops and of the colors that are keys to the canvas.
- Records on the page: through reloads, other tabs, a tab that has missed a save, a full disk, spoiled text, and with all 9999. A browser has no lock on its storage, so if two tabs finished games within a few milliseconds, one record could be lost.
- That the liquid fills closed holes and leaves inlets open, which eye.tests checks too, and that the frog and the eggs' rings stay in bounds through whole games.
- The canvas: a sample of its pixels, which takes in the amber bubbles, a closed hole, an inlet, the frog's head, squeezed rings, the letters beside the eggs' badges, the tadpoles in the pond, and the figures on the badges and on the drops that float up, which badges.tests reads by their shapes.
- Relettering on the page and through a reload. It's very rare, and session.tests has the one real game that's known to need it. test/few_words.sh brings it about at will, by running the page with only the frog's words.
- The result card for a foam that fell apart. No real game is known to get there, so test/ruined_nest.sh forces it in a copy of the page.

No test reads the rest of the scenery, the tadpoles' fall or the sound. The tests check which sentences are marked for a screen reader, but don't run one.

The hints, the scores, the records, the handlers and the drawing aren't proved to be free of panics. Their indexes are checked at run time, and so is the rule that a hint can be played.

## The code

It's all in site/src.

| Part | Files |
|-|-|
| Geometry | vector, shape, walls, air, settle |
| Rules | words, letters, board, foam, aging, reletter, safety, egg, weather, game, hint, used_hints, score, records |
| State and input | save, record_book, session, selection, input, sound |
| The canvas | stage, scene, camera, picture, playback, backdrop, hatching, draw_*, pen, color |
| The rest of the page | app, tray, panel, almanac, menu, help, new_nest, record_list, ending, wording, names |

A saved game is its nest's number, its moves, and the moves that lead to each hint's foam. So a change to how the foam settles, which bubbles burst or how letters are dealt can cut old saves short, at their first illegal move, and change the nests that the page tests use. Taking out a word cuts short only the saves that played it. If it was the last word left in a saved foam, the frog reletters.

Each game holds on to the one before it, which a reload's replay rebuilds, so taking back replays nothing. At turn 20, in Chromium on a desktop, it took about 10 ms, where working out a word's turn took about 45.

A tab's copy of the browser's storage is only brought up to date between events, and Chromium handles clicks and keys first. So whatever saves a move or a hint has to await `is_still_here` in session.stet, just before it does. That took about 4 ms.

The records are saved apart from the game, each with its words' points, so they don't depend on a replay. All 9999 take about 1 MB. In Chromium on a desktop, that took under 0.1 s to read, and 0.25 s at worst to add to.

The page uses Stet's look, dialogs, tooltips and icons, and extra/data_table for the records. It reads Ctrl+Z with shortcuts. It leaves that table for the six eggs, which are a fixed legend with nothing to sort or filter; shortcuts for the other keys, since every letter spells; and toasts, since a turn's report should stay until the next word.

words.txt has about 44,000 words from Vim's English spelling dictionary. Names and slurs have been taken out, and so have many abbreviations. To take out another slur, add its stem to words.tests too. unfit_words.txt has the words that are kept out of hints, and words.tests has their stems as well.
