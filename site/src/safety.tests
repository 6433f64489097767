import ./grids { block, square_cells }

// The safety of each egg in a block of seven by seven.
fn safeties(eggs: List<(Int, Int)>, missing: List<(Int, Int)> = []) -> List<Int> {
  bubbles = block(7, 7).filter(place => not eggs.has(place) and not missing.has(place))
  routes = shortest_routes(square_cells(bubbles + eggs), bubbles.size)
  routes[bubbles.size..].filter_map(route => route?.bubbles)
}

test "safety counts the bubbles toward the nearest side" {
  expect safeties([(3, 3)]) == [3]
  expect safeties([(3, 5)]) == [1]
  expect safeties([(0, 3)]) == [0]
}

test "another egg isn't counted as a bubble" {
  expect safeties([(3, 3), (2, 3), (0, 3)]) == [1, 1, 0]
}

test "a notch lets the air further in" {
  expect safeties([(3, 3)], missing: [(3, 0), (3, 1)]) == [1]
}

test "a hole that's closed all round isn't the air" {
  expect safeties([(3, 3)], missing: [(3, 2)]) == [3]
}

test "an egg that has come away from the foam is in the air" {
  expect safeties([(3, 3), (-3, 0), (9, 9)]) == [3, 0, 0]
}
