import ./grids { sample_board }

test "a chain goes through walls, and not across corners" {
  expect sample_board().is_chain([0, 3, 4])
  expect sample_board().spell([0, 3, 4]) == "tad".bytes
  expect not sample_board().is_chain([0, 1, 3, 4])
  expect sample_board().can_trace("mad") and not sample_board().can_trace("toad")
}

test "a chain can't use a bubble twice, an egg, or a place that isn't there" {
  expect not sample_board().is_chain([0, 1, 0]) and not sample_board().can_trace("tot")
  expect not sample_board().is_chain([7, 8])
  expect not sample_board().is_chain([-1]) and not sample_board().is_chain([9])
}

test "every way of spelling a word is found" {
  expect sample_board().chains_for("do") == [[4, 1], [4, 7]]
  expect sample_board().chains_for("dot") == [[4, 1, 0]]
  expect sample_board().chains_for("dog").is_empty()
}
