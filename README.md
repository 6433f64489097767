# The Frog's Foam Nest

This is a word game for one player, in a web page. A tree frog has laid six eggs in a nest of foam, and every bubble holds a letter. You trace words to whip up more foam, keep the eggs from the drying air for twenty turns, and then count the tadpoles. Every word scores, and each nest keeps a record to beat.

## Starting

The game is written in Stet, whose pages are experimental, and it has only been tried in Chromium. You need `stet` and Node 22.15 or later. Run this, and open the address that it prints:

    stet run --watch

Your first visit opens nest 1. The browser keeps your game, and New nest starts any nest from 1 to 9999. A number always gives the same nest, so a friend can try yours.

## A first turn

Type TORCH. Its five bubbles light up, and the line under the word forecasts the turn:

> 24 points (4 × 6 eggs). No egg would lose water.

Press Enter. The five bubbles split, the three oldest go, and the foam settles. It's now turn 2, your score is 24, and the line says:

> TORCH split 5 bubbles for 24 points, then 0 merged and 3 burst.

You can also drag through a word, and let go to play it. To think it over first, tap its bubbles and then press Whip. Point at an egg to see where the air would get in, and whip up foam there. If you're stuck, the light bulb gives a hint.

| Key | What it does |
|-|-|
| A to Z | Each adds a letter to the word. Letters after the ninth, which is already one too many, are ignored. |
| Enter | It plays the word. |
| Backspace | It rubs out the last letter. |
| Esc | It clears the word. |
| → and ← | They find the same letters elsewhere in the foam. |
| 1 to 6 | Each shows or hides the air's way to one egg. |
| Ctrl+Z or Cmd+Z | It takes back the last word, as the Take back button does. It does nothing with Shift or Alt, or while a dialog is open. |

Holding down Enter, Ctrl+Z or Cmd+Z does just what one press does. So only a fresh press plays a word or takes one back.

## The rules

### What must always hold

1. An egg's safety is the fewest bubbles between it and the air that the player can see. No egg loses water to a closed hole or a sealed crack.
2. A word gets the points that its forecast gave. A score is worked out from the saved words and hints, so a reload never changes it, and older saves have one too. Scoring changes no letter, move or drop.
3. A game has hints for at most three foams, and any word that's played on one of them scores half, rounded down. That holds whenever the same words through the same bubbles bring that foam back: however far the game was taken back or cut short, after a reload and in other tabs.
4. A word that's taken back stays gone, after a reload and in other tabs, however long they take to catch up. Playing it again through the same bubbles gives the same foam, letters and eggs as the first time.
5. A saved game of legal words comes back as it was, with its score and its hints. The player is told whenever words are dropped from a save, and never when none were.
6. A nest's record is the highest score that it has been finished with, even if that's 0. No other game, other tab or damaged save lowers it or loses it.
7. A word that has been taken out of the list is never accepted, suggested or written by the frog.

Rules 3, 4 and 6 have one gap. A browser has no lock on its storage, so if two tabs save within a few milliseconds, one save can be lost, which may be a take-back, a hint or a record. In 150 tries in Chromium, two saves of a game had to be within 4 ms of each other. With one window slowed four times it was 16 ms, and with it slowed ten times, 57.

### A turn

- A word is three to eight letters from the built-in list. Each bubble must share a wall with the last, and none is used twice. Cells that meet along less than 12 units, where a bubble is about 60 across, are drawn apart and share no wall.
- Each bubble in the word splits into two new ones, with new letters.
- Then the oldest bubbles go: three at first, four from turn 9 and five from turn 17, but never so many that fewer than 24 are left. One that touches the air bursts. Any other merges into its oldest neighbor that's staying and has room, or else bursts. A new bubble holds 4 to 6 measures of air, and has room for 11. The foam then settles.
- If no word can be traced, the frog writes one into the foam. That takes no turn.
- Each turn's weather calls for a safety of 1, 2 or 3. An egg holds five drops of water, loses one for each bubble that it's short of, and gains one if it has any to spare. With none left, it's lost.
- The game ends after twenty turns, or when no egg is left, or if the foam falls apart so that no three bubbles make a chain. Each living egg hatches. If the foam falls apart with fewer than twenty words played, the result card gives the count, says why the game ended, and has no verdict.

### The air

- The air is the open sky round the nest. It gets in only by a gap that's more than 12 units wide all the way from outside. Liquid is drawn 5.5 deep round every cell, and seals a narrower crack or pinhole. Whatever lies only behind one is a closed hole, however large, and is drawn full of liquid too.
- Safety, drying, the forecast, the red arrows, bursting and what a screen reader is told all mean this same air.
- Another egg isn't a bubble, and adds no safety. An egg that's adrift in a closed hole, with no chain of walls to the outside, has safety 4, which is enough for any weather. That's so even if the hole's rim is one bubble thick.

### Points

- Words of three to eight letters are worth 1, 2, 4, 6, 9 and 12, times the sheltered eggs. Those are the living ones that have at least the safety that the turn calls for, once the foam has settled.
- A word that has already been played in this game scores 0, through whichever bubbles.
- However the game ends, each tadpole adds 50, and 10 for each of its drops.

### Hints

- A hint belongs to the foam that it was given for, where Hint shows it again for free. Any other foam on that turn isn't halved, and a hint there costs one.
- A hint stays used, even if its turn is taken back or dropped from a save. A new game starts afresh.
- A hint needn't be the best word. It may even lose an egg that another word would save, and its forecast then warns of that.
- If no word that the frog may suggest can be traced, Hint says so and clears the word that's being traced. That costs nothing and halves nothing.

### Taking back

- Take back undoes the last word. It's that word's turn again, with the foam, letters, eggs and score as they were just before it. The word leaves the list, so playing it again isn't a repeat of itself, and any word that was being traced is cleared. It goes as far back as turn 1, and there's no redo.
- It works while the foam is settling and after a reload, and is as quick as playing a word. The page says "TOAD was taken back." where a turn's report goes, and a screen reader is told.
- A finished game is final, from the moment that its last word is played.

### Records

- Only playing a game's last word sets a record, whether or not words were taken back on the way. A tie keeps the earlier game.
- The card says "New record!" only in the tab that played that word, and until a reload. Otherwise it gives the nest's record, if there is one.
- During a game, the page gives the nest's record. From the first word on, it compares the words' points with that game's after as many words, or after all of them if it ended sooner. These figures wait for the foam to settle, as the score does.
- Records lists the ten highest, with equal scores by the lower nest number. Its Play button asks first if a word has been played and the game isn't over.
- If any part of the records can't be read, none of them counts. The list says so, and the next finished game starts them afresh.

### Saving

- All tabs share one game. Before a tab plays a word, takes one back or gives a hint, it lets in the saves that it has missed. If they've changed the foam, the request is ignored at no cost. So is a word, if they've added a hint.
- A save is followed as far as its last legal move, and the page says how many words were dropped, counting any that come after the game is over. A save that can't be read gives nest 1, and the page says that too.
- That sentence goes where a turn's report does, or on the result card, and is an alert for a screen reader. It also shows if the save comes from another tab. It stays until the player starts on a word or a nest, or takes a word back. Opening the page saves nothing, so a reload says it again until a word is played or taken back, a hint is taken or a nest is started.
- An older save only has its hints' turns, so each hint goes to the foam that the save's words had reached by then. One that was already dropped halves nothing.
- If the browser has saved a game and then refuses the save with a new hint, that hint isn't given, since a reload would make it free. If it has saved a word and then refuses the save that leaves it out, the word stays played. In both cases the page says why.
- If there's no room to save a record, the page says so, and saves it when the next game is finished in that tab.

### The words

- The list has about 44,000 words from Vim's English spelling dictionary, without its names and many of its abbreviations. **The licence of that dictionary hasn't been checked.**
- The list leaves out any word whose usual meaning is a slur on a race, nation, religion, sexuality or disability, with its plurals and other endings, though it may still miss one. A word whose usual meaning is harmless stays. A word that has been taken out is refused like any other that isn't listed, so a save that played it is cut short there.
- The frog never suggests a word whose usual meaning is sexual or obscene, with any ending. Nor does she suggest these insults: cretin, cripple, greaser, halfwit, imbecile, mammy, moron, niggard, nutter, poof, queer and sissy. Doubtful words are left out of hints too, but she may still miss one. All of these can be played.

### High contrast

- With forced colors, the panel draws a full drop solid and an empty one in outline. One that a word would cost has a minus, and one that it would gain has a plus. The eggs' colors beside their names, and the other keys to the canvas, keep their own colors.

## What's proved

`stet prove` proves these for every input, within one version of the code. They rest on the first four things in the next section, which are only tested.

- **A turn always finishes.** Starting a nest, playing a word and replaying a save never crash and always end, wherever the cells lie. That leaves out running out of memory, and how long they take. The other proofs say that an answer is right, and not that there always is one.
- **Legal words.** A word is accepted exactly when the game isn't over and the word follows the rule above. A shared wall is long enough in both cells' outlines, and no outline has a wall that doesn't count.
- **The foam.** Just the traced bubbles split, each into two that start on either side of it. The others that go are the oldest, as many as the rule calls for, and just those that were marked once the whole word was traced. Each bursts or merges by the rule, as the foam lies once the word has split and counting the turn's earlier merges. Its neighbor gets all of its air.
- **Eggs.** There are always six, which start with five drops. If the air has a way to an egg through shared walls, its safety is the fewest bubbles on any such way, and if not, it loses no water. Each loses and gains water by the rule, being deeper never harms one, and a lost one never comes back.
- **The ending.** A word takes one turn, and the game ends, the eggs hatch and the card has its verdict exactly as the rules say. The card says that the foam fell apart exactly when it did. A nest is only called perfect after twenty words, with all six eggs alive.
- **Relettering.** There's a listed word to trace whenever three bubbles make a chain. The frog changes nothing while any word can be traced. When none can, she changes only the letters of the bubbles that she points out, which spell a word.
- **Choosing a word.** However a word is tapped, dragged, typed, rubbed out or moved, its bubbles make a chain. Typing loses no letter that the page lets in, and finds a chain that spells the word if there is one.
- **Points.** Words and tadpoles score by the rules, going by the eggs that the turn really left sheltered. A word adds just the points that its forecast worked out, and neither a later word nor a hint changes an earlier word's.
- **Hints.** A word is halved exactly if its foam has had a hint. A hint is allowed exactly if its foam has had one or fewer than three are used. It's paid for once, and changes no other foam's. Its word is a chain that isn't in unfit_words.txt, and while the game lasts there's one whenever any other listed word can be traced.
- **Taking back.** A word can be taken back exactly when one has been played and the game isn't over. That restores the game and the score from just before it, and playing it again gives the same game as the first time. The new save has every word but that one, and comes back without it.
- **Saving.** A game comes back from its save exactly as it was, with its score, its hints and the letters that have yet to be dealt. If the replay refuses a word, the game stops just before it, and that word and all later ones are counted as dropped. Otherwise none is. An older save has used as many hints as it had, and halves the same turns. The page never saves a word, a hint or a take-back without first waiting for other tabs.
- **Records.** A score that's entered for a nest becomes its record exactly if it's the first or is higher. That lowers and loses no record, and changes no other nest's. The list of ten, and how far a game is ahead of its record, follow the rules.

## What's only tested

`stet test --scripts` runs the tests, and needs Chromium.

- **The page** is tested by playing it: its buttons, keys, gestures, figures and sentences, on phones from 320 wide and in high contrast. That includes whether it notes each hint that it shows, keeps them through a take-back, and enters every finished game in the records and no other. Tests read a sample of the canvas's pixels.
- **The foam's shape** is measured through whole games, and a slow model checks which cells touch the air. In about one game in 170, some cell is squeezed below the area that the tests ask for. The smallest that was found could still be read.
- **The browser's storage** is tested through reloads, damaged text, a full disk and other tabs, including two real windows. So it's only tested that the page notices a save that can't be read, and that waiting for other tabs lets in all of their saves.
- **Replaying** is how a reload rebuilds a game. That it accepts every word that was legal when it was played is only tested, so what's proved about a save holds for the words that it accepts.
- **The word lists** are tested for what they hold and for looking a word up. So are the weather, the dealing of letters and how good the hints are.
- **The rarest events** are forced by scripts that alter a copy of the page. They are relettering, a foam with no word to suggest, and a foam that falls apart. No real game is known to reach the last two.

No test reads most of the scenery, the tadpoles' fall or the sound. The tests check which sentences are marked for a screen reader, but don't run one. The hints, the scores, the records, the handlers and the drawing aren't proved to be free of panics. Their indexes are checked at run time, and so is the rule that a hint can be played.

## The code

It's all in site/src, and `stet release` writes the site to site/dist.

| Part | Files |
|-|-|
| Geometry | vector, shape, walls, air, settle |
| Rules | words, letters, board, foam, aging, reletter, safety, egg, weather, game, hint, used_hints, score, records |
| Play | session, selection, input, sound |
| Storage | save, hinted_turns, saved_game, record_book |
| The canvas | stage, scene, camera, picture, playback, backdrop, hatching, draw_*, pen, color |
| The rest of the page | app, tray, panel, almanac, menu, help, new_nest, record_list, ending, wording, names |
| Tests of rules that span several files | points, hint_cost, take_back, damaged_saves, failed_saves, phones |
| The tests' helpers and models | hands, readings, browser_storage, players, grids, badges, eye |

Each word, hint and take-back goes through `answer` in session.stet. That waits for other tabs, which takes about 4 ms, and the change is then saved before it's made.

A saved game is its nest's number, its moves, and the moves that lead to each hint's foam. So a change to how the foam settles, which bubbles burst or how letters are dealt can cut old saves short, and change the nests that the tests use. Each game holds on to the one before it, so taking back replays nothing. The records are saved apart from the game, each with its words' points, and all 9999 take about 1 MB.

To take a slur out of words.txt, or to keep a word out of hints by unfit_words.txt, add its stem to words.tests too. If a word that's taken out was the last one left in a saved foam, the frog reletters.

The page uses Stet's look, dialogs, tooltips and icons, and extra/data_table for the records. It reads Ctrl+Z with shortcuts. It leaves out that table for the six eggs, which are a fixed legend with nothing to sort or filter. It leaves out shortcuts for the other keys, since every letter spells, and toasts, since a turn's report should stay until the next word.
