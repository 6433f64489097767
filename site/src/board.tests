import ./grids { block, square_cells }

// t o e
// a d t
// m o (an egg)
fn sample() -> Board {
  Board { letters: "toeadtmo".bytes, shapes: square_cells(block(3, 3)) }
}

test "a chain goes through walls, and not across corners" {
  expect sample().is_chain([0, 3, 4])
  expect sample().spell([0, 3, 4]) == "tad".bytes
  expect not sample().is_chain([0, 1, 3, 4])
  expect sample().can_trace("mad") and not sample().can_trace("toad")
}

test "a chain can't use a bubble twice, an egg, or a place that isn't there" {
  expect not sample().is_chain([0, 1, 0]) and not sample().can_trace("tot")
  expect not sample().is_chain([7, 8])
  expect not sample().is_chain([-1]) and not sample().is_chain([9])
}

test "every way of spelling a word is found" {
  expect sample().chains_for("do") == [[4, 1], [4, 7]]
  expect sample().chains_for("dot") == [[4, 1, 0]]
  expect sample().chains_for("dog").is_empty()
}
