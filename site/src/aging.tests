import random
import ./eye { looks_of }
import ./foam { first_foam, foam_of }
import ./grids { block }
import ./vector { Vector }

test "bubbles on the outside burst, and a merged bubble's air goes to its neighbor" {
  var merges = 0, bursts = 0
  for seed in 0..30 {
    var rng = random.new(seed)
    before = first_foam(edit rng)
    var after = copy before
    var sizes = before.bubbles.map(bubble => bubble.size)
    for bubble, fate in age(edit after, 5) {
      if fate is :merged(into) {
        expect not before.board().shapes[bubble].touches_air()
        sizes[into] += sizes[bubble]
        merges += 1
      } else {
        bursts += 1
      }
    }

    expect after.bubbles.map(bubble => bubble.size) == sizes[5..]
    expect sizes.all(size => size <= 11)
  }

  expect merges > 40 and bursts > 40
}

test "an old bubble bursts if it faces the sky, and merges if it's sealed in and there's room" {
  set_time_limit(120s)
  var rng = random.new(each(0..20))
  var nest = first_foam(edit rng)

  // Cracks open up where bubbles have burst.
  _ = age(edit nest, 8)
  before = nest.settled()
  shapes = before.board().shapes
  for bubble, look in looks_of(shapes)[..before.bubbles.size] {
    fate = fate_of(before, shapes, bubble, 0)
    if look == :open { expect fate == :burst }
    for other, neighbor in before.bubbles {
      has_room = neighbor.size + before.bubbles[bubble].size <= 11
      if look == :sealed and has_room and share_wall(shapes, bubble, other) {
        expect fate != :burst
      }
    }
  }
}

// A block of five by five. These are its oldest bubbles and their sizes, and the rest have size 8.
fn square_foam(oldest: List<(Int, Int)>, sizes: List<Int>) -> Foam {
  places = oldest + block(5, 5).filter(place => not oldest.has(place))
  bubbles = List.filled_by(places.size, id => {
    center = Vector(F64(places[id].0), F64(places[id].1)) * 64.0
    Bubble { id, letter: 'a', size: sizes.get(id) else 8, center }
  })

  foam_of(bubbles, [])
}

test "each merge uses up room, so the next bubble goes to a younger neighbor, and the last bursts" {
  // The first three are all beside the bubble at (2, 2), and only the second is beside (3, 1).
  var nest = square_foam([(1, 2), (3, 2), (2, 3), (2, 2), (3, 1)], [4, 4, 4, 7, 7])
  expect age(edit nest, 3) == [:merged(3), :merged(4), :burst]
  expect nest.bubbles[..3].map(bubble => bubble.size) == [11, 11, 8]
}

test "a bubble doesn't merge into one that's going too, or from the outside" {
  var nest = square_foam([(2, 2), (2, 3), (2, 0), (1, 0)], [4, 4, 4, 4])
  expect age(edit nest, 3) == [:burst, :burst, :burst]
}
