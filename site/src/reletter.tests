import test_tabs { css }
import ./foam { Bubble, first_foam, foam_of }
import ./hands { click_each, open_with_save, play_word, wait_for_foam }
import ./readings { status_shown }
import ./save { Save }
import ./vector { Vector }
import ./wording { capitals }

fn wordless_foam(edit rng: Rng) -> Foam {
  var nest = first_foam(edit rng)
  for bubble in 0..nest.bubbles.size { nest.set_letter(bubble, 'v') }
  nest
}

test "when there's no word, the frog writes one and leaves the other letters alone" {
  var rng = random.new(each(0..8))
  var nest = wordless_foam(edit rng)
  chain = reletter_if_stuck(edit nest, edit rng) else panic("she found no room")
  after = nest.board()
  expect after.is_chain(chain) and pond_words.has(after.spell(chain).utf8_lossy())
  expect after.letters.count(letter => letter != 'v') == chain.size
}

test "one word is enough to keep the frog from stepping in" {
  var rng = random.new(1)
  var nest = wordless_foam(edit rng)
  for i, bubble in nest.board().chains_for("vvv")[0] { nest.set_letter(bubble, "zoo"[i]) }
  before = copy nest
  expect reletter_if_stuck(edit nest, edit rng) is some([])
  expect nest == before
}

// Bubbles in a line, which share a wall if they're in columns that are next to each other.
fn wordless_row(columns: [Int]) -> Foam {
  foam_of(
    List.filled_by(columns.size, id => {
      Bubble { id, letter: 'v', size: 4, center: Vector(56.0 * F64(columns[id]), 0.0) }
    }),
    [],
  )
}

test "a single chain of three is room enough for the frog" {
  var rng = random.new(each(0..8)), nest = wordless_row([0, 1, 4, 5, 6, 9])
  chain = reletter_if_stuck(edit nest, edit rng) else panic("she found no room")
  expect chain.sorted() == [2, 3, 4] and is_word(nest.board().spell(chain))
}

test "with no chain of three, the frog says so and changes nothing" {
  var rng = random.new(1), nest = wordless_row([0, 1, 4, 5, 9])
  expect reletter_if_stuck(edit nest, edit rng) is none
  expect nest == wordless_row([0, 1, 4, 5, 9])
}

// A long search found this game, in which USE then leaves no word. If a change to the foam spoils
// it, test/few_words.sh still reaches relettering.
const nearly_stuck = Save {
  nest_number: 3176,
  traces: [
    [39, 45, 35], [23, 32, 37], [32, 9, 28], [31, 16, 1], [0, 14, 45], [27, 23, 16], [45, 42, 1],
    [34, 29, 32], [33, 35, 34], [11, 27, 30], [39, 5, 2], [21, 25, 24], [16, 6, 5], [2, 3, 29],
    [16, 14, 13], [33, 34, 5], [35, 28, 34], [17, 6, 10],
  ],
}

test "in a real game the frog reletters for free, and her word can be played after a reload"
    with test_tabs {
  set_time_limit(10m)
  (before, trace) = (nearly_stuck.replayed(), [18, 25, 24])
  turn = before.play(trace)
  var unhelped = copy turn.after.board
  unhelped.letters = turn.whipped.board().letters[turn.fates.size..]
  expect not word_list().any(word => unhelped.can_trace(word))
  expect capitals(turn.after.board.spell(turn.relettered)) == "HATCH"

  tab = open_with_save(nearly_stuck)
  click_each(tab, before, trace)
  tab.click("Whip")
  wait_for_foam()
  expect status_shown(tab).ends_with("No word was left, so the frog relettered 5 bubbles for free.")
  expect tab.texts(css(".turn h2")) == ["Turn 20 of 20"] and tab.is_enabled("Hint, 3 left")

  bubbles = tab.texts(css(".bubbles li"))
  tab.reload()
  expect bubbles.size == 32 and tab.texts(css(".bubbles li")) == bubbles
  play_word(tab, "hatch")
  tab.reload()
  expect tab.texts(css(".words .spelling"))[18..] == ["USE", "HATCH"]
}
