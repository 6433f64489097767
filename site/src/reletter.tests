import ./foam { first_foam }

fn wordless_foam(edit rng: Rng) -> Foam {
  var nest = first_foam(edit rng)
  for bubble in 0..nest.bubbles.size { nest.set_letter(bubble, 'v') }
  nest
}

test "when there's no word, the frog writes one and leaves the other letters alone" {
  var rng = random.new(each(0..8))
  var nest = wordless_foam(edit rng)
  chain = reletter_if_stuck(edit nest, edit rng)
  after = nest.board()
  expect after.is_chain(chain) and pond_words.has(after.spell(chain).utf8_lossy())
  expect after.letters.count(letter => letter != 'v') == chain.size
}

test "one word is enough to keep the frog from stepping in" {
  var rng = random.new(1)
  var nest = wordless_foam(edit rng)
  for i, bubble in nest.board().chains_for("vvv")[0] { nest.set_letter(bubble, "zoo"[i]) }
  before = copy nest
  expect reletter_if_stuck(edit nest, edit rng).is_empty()
  expect nest == before
}
