import random
import ./eye { looks_of }
import ./foam { first_foam }

test "bubbles on the outside burst, and a merged bubble's air goes to its neighbor" {
  var merges = 0, bursts = 0
  for seed in 0..30 {
    var rng = random.new(seed)
    before = first_foam(edit rng)
    var after = copy before
    var sizes = before.bubbles.map(bubble => bubble.size)
    for bubble, fate in age(edit after, 5) {
      if fate is :merged(into) {
        expect not before.board().shapes[bubble].touches_air()
        sizes[into] += sizes[bubble]
        merges += 1
      } else {
        bursts += 1
      }
    }

    expect after.bubbles.map(bubble => bubble.size) == sizes[5..]
    expect sizes.all(size => size <= 11)
  }

  expect merges > 40 and bursts > 40
}

test "an old bubble bursts if it faces the sky, and merges if it's sealed in and there's room" {
  set_time_limit(120s)
  var rng = random.new(each(0..20))
  var nest = first_foam(edit rng)

  // Cracks open up where bubbles have burst.
  _ = age(edit nest, 8)
  before = nest.settled()
  shapes = before.board().shapes
  for bubble, look in looks_of(shapes)[..before.bubbles.size] {
    fate = fate_of(before, shapes, bubble, 0)
    if look == :open { expect fate == :burst }
    for other, neighbor in before.bubbles {
      has_room = neighbor.size + before.bubbles[bubble].size <= 11
      if look == :sealed and has_room and share_wall(shapes, bubble, other) {
        expect fate != :burst
      }
    }
  }
}
