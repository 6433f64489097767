import ./letters { is_vowel }
import ./safety { shortest_routes }

fn foam_from(seed: Int) -> Foam {
  var rng = random.new(seed)
  first_foam(edit rng)
}

// A foam that's laid out by hand, for other files' tests.
pub fn foam_of(bubbles: [Bubble], eggs: [Vector]) -> Foam {
  Foam { bubbles, eggs, next_id: bubbles.size }
}

test "a new nest has its eggs covered, and a fair share of vowels" {
  for seed in 0..100 {
    board = foam_from(seed).board()
    expect board.letters.size == 46 and board.shapes.size == 52
    expect 14 <= board.letters.count(is_vowel) <= 23
    for route in shortest_routes(board.shapes, 46)[46..] { expect (route?.bubbles else 0) >= 1 }
  }
}

test "each traced bubble becomes two, on either side of where it was" {
  var rng = random.new(1)
  before = foam_from(1)
  after = before.split([7, 0, 45], edit rng)
  expect after.bubbles[..43] == before.bubbles[1..7] + before.bubbles[8..45]
  expect after.bubbles[43..].map(bubble => bubble.id) == [46, 47, 48, 49, 50, 51]
  for pair, parent in [7, 0, 45] {
    between = after.bubbles[43 + 2 * pair].center.toward(after.bubbles[44 + 2 * pair].center, 0.5)
    expect between.distance_to(before.bubbles[parent].center) < 1e-9
  }
}
