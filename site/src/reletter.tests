import ./foam { Bubble, first_foam, foam_of }
import ./vector { Vector }

fn wordless_foam(edit rng: Rng) -> Foam {
  var nest = first_foam(edit rng)
  for bubble in 0..nest.bubbles.size { nest.set_letter(bubble, 'v') }
  nest
}

test "when there's no word, the frog writes one and leaves the other letters alone" {
  var rng = random.new(each(0..8))
  var nest = wordless_foam(edit rng)
  chain = reletter_if_stuck(edit nest, edit rng) else panic("she found no room")
  after = nest.board()
  expect after.is_chain(chain) and pond_words.has(after.spell(chain).utf8_lossy())
  expect after.letters.count(letter => letter != 'v') == chain.size
}

test "one word is enough to keep the frog from stepping in" {
  var rng = random.new(1)
  var nest = wordless_foam(edit rng)
  for i, bubble in nest.board().chains_for("vvv")[0] { nest.set_letter(bubble, "zoo"[i]) }
  before = copy nest
  expect reletter_if_stuck(edit nest, edit rng) is some([])
  expect nest == before
}

// Bubbles in a line, which share a wall if they're in columns that are next to each other.
fn wordless_row(columns: [Int]) -> Foam {
  foam_of(
    List.filled_by(columns.size, id => {
      Bubble { id, letter: 'v', size: 4, center: Vector(56.0 * F64(columns[id]), 0.0) }
    }),
    [],
  )
}

test "a single chain of three is room enough for the frog" {
  var rng = random.new(each(0..8)), nest = wordless_row([0, 1, 4, 5, 6, 9])
  chain = reletter_if_stuck(edit nest, edit rng) else panic("she found no room")
  expect chain.sorted() == [2, 3, 4] and is_word(nest.board().spell(chain))
}

test "with no chain of three, the frog says so and changes nothing" {
  var rng = random.new(1), nest = wordless_row([0, 1, 4, 5, 9])
  expect reletter_if_stuck(edit nest, edit rng) is none
  expect nest == wordless_row([0, 1, 4, 5, 9])
}
