import random
import ./foam { first_foam }

test "bubbles on the outside burst, and a merged bubble's air goes to its neighbor" {
  var merges = 0, bursts = 0
  for seed in 0..30 {
    var rng = random.new(seed)
    before = first_foam(edit rng)
    var after = copy before
    var sizes = before.bubbles.map(bubble => bubble.size)
    for bubble, fate in age(edit after, 5) {
      if fate is :merged(into) {
        expect not before.board().shapes[bubble].touches_air()
        sizes[into] += sizes[bubble]
        merges += 1
      } else {
        bursts += 1
      }
    }

    expect after.bubbles.map(bubble => bubble.size) == sizes[5..]
    expect sizes.all(size => size <= 11)
  }

  expect merges > 40 and bursts > 40
}
