# The Frog's Foam Nest

A word game on a canvas. A tree frog has laid six eggs in a nest of foam, and every bubble holds a letter. Trace words to whip up more foam, keep the eggs from the air for twenty turns, and count the tadpoles.

Drag through a word and let go to play it. Or tap its bubbles or type it, see what it would do to each egg, and then press Whip or Enter. Point at an egg to see where the air would get in. There are three hints a game. The browser keeps the game, and a nest's number always gives the same nest, so a friend can try yours.

    stet run --watch    # serves the page, and prints its address
    stet test           # needs Node 22.15 or later, and Chromium
    stet prove
    stet release        # writes the site to site/dist

It's written in Stet, whose pages are experimental. It has only been tried in Chromium.

## The rules

- A word is three to eight letters from the built-in list. Each bubble must share a wall with the last, and none is used twice. Cells that meet along too short a wall to see are drawn apart, and don't count.
- Each bubble in the word splits into two new ones, with new letters.
- Then the oldest bubbles go: three at first, four from turn 9 and five from turn 17, but never so many that fewer than 24 are left. One that touches the air bursts. Any other merges into its oldest neighbor that's staying and has room, or else bursts. The foam settles.
- An egg's safety is the fewest bubbles between it and the air. Another egg isn't a bubble. An egg that's adrift in a closed hole, with no chain of walls to the outside, has safety 4, which is enough for any weather.
- The air is the open sky round the nest. It gets in only by a gap that's **more than 12 units wide** all the way from outside, where a bubble is about 60 across. Liquid is drawn 5.5 deep round every cell, so a narrower crack or pinhole is full of it, or shows just a hairline, and is sealed. Whatever lies only behind one is a closed hole, however large. Safety, drying, the forecast, the red arrows, bursting and what a screen reader is told all mean this same air.
- Each turn's weather calls for a safety of 1, 2 or 3. An egg holds five drops of water, loses one for each bubble that it's short of, and gains one if it has any to spare. With none left it's lost.
- If no word can be traced, the frog writes one into the foam. That takes no turn.
- The game ends after twenty turns, or when no egg is left, or if the foam ever falls apart so that no three bubbles make a chain. Each living egg hatches.

## What's proved

These hold for every call that returns.

- A trace is accepted exactly when the game isn't over and it's a chain of distinct bubbles, joined by shared walls, that spells a listed word. A shared wall is an edge of at least 12 units in both cells' outlines, and no outline marks a wall with any other cell.
- The safety that the game holds for an egg is that of a real way in through shared walls, and no way in crosses fewer bubbles. A way in starts at a cell that touches the air, and finding those cells is only tested.
- A turn adds one bubble for each letter and removes three to five. Those that go are older than all that stay, and the neighbor that's chosen for a merge shares a wall with the bubble.
- There are always six eggs. Each loses and gains water by the rule above, being deeper never harms one, and a lost one never comes back.
- A word takes one turn, and there are at most twenty.
- The search for a word finds every chain that spells it. The frog changes nothing while any word can be traced, and then changes only letters.

There's a listed word to trace whenever three bubbles make a chain.

## What's only tested

- The geometry: that the outlines are right, that cells which share no wall don't look as if they do, and that each letter has room. Tests measure the walls through whole games.
- Which cells touch the air. A slow model, in eye.tests, paints the foam and floods the sky in. Whole games and generated foams have to agree with it, except at a hairline or a pinhole, where the limit is tested on shapes made by hand.
- That the bubbles which split are the traced ones, that the amber ones are those that go, which of them merge or burst, and where a merged bubble's air goes.
- The weather, the word list, the hints and saving.
- The page: its gestures, its figures and sentences, and a sample of the canvas's pixels.

No test reads the digits on the canvas, the scenery, the hatching or the sound.

## The code

It's all in site/src.

| Part | Files |
|-|-|
| Geometry | vector, shape, walls, air, settle |
| Rules | words, letters, board, foam, aging, reletter, safety, egg, weather, game, hint |
| State and input | save, session, selection, input, sound |
| The canvas | stage, scene, camera, picture, playback, backdrop, hatching, draw_*, pen, color |
| The rest of the page | app, tray, panel, almanac, menu, help, new_nest, ending, wording, names |

A saved game is its nest's number and its moves. So a change to how the foam settles, which bubbles burst or how letters are dealt can cut old saves short, at their first illegal move, and change the nests that the page tests use.

The page uses Stet's look, dialogs, tooltips and icons. It leaves extra/data_table, since the six eggs are a fixed legend with nothing to sort or filter; shortcuts, since every letter key spells; and toasts, since a turn's report should stay until the next word.

words.txt has about 44,000 words from Vim's English spelling dictionary. Names, and the abbreviations and slurs that were spotted, have been taken out.
