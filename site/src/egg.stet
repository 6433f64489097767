// An egg, and how the air dries it.
import ./safety { Route }

pub const most_drops = 5

pub type Drops = Int where 0 <= it <= most_drops

// The safety of an egg that the air can't reach. It's one more than the driest weather calls for.
const sealed_safety = 4

// `route` is the air's shortest way to the egg. There's none if it's adrift in a closed hole.
pub data Egg { drops: Drops, route: Route? }

pub fn Egg.safety(self) -> Int {
  claim if @route is some(route) { result == route.bubbles }

  @route?.bubbles else sealed_safety
}

pub fn Egg.is_alive(self) -> Bool { @drops > 0 }

// An egg loses a drop of water for each bubble that it's short of. With one to spare, it gains a
// drop.
pub fn drops_after(drops: Drops, safety: Int, needed: Int) -> Drops {
  claim if safety < needed { result == max(0, drops - (needed - safety)) }
  claim if safety == needed { result == drops }
  claim if safety > needed and drops > 0 { result == min(drops + 1, most_drops) }

  // An egg that's deep enough is never harmed, and one that has dried out never comes back.
  claim if safety >= needed { result >= drops }
  claim if drops == 0 { result == 0 }

  if drops == 0 { return 0 }
  (drops + min(safety - needed, 1)).clamp(0, most_drops)
}

pub proof fn deeper_is_never_worse(drops: Drops, shallow: u16, deep: u16, needed: u16) {
  claim if shallow <= deep {
    drops_after(drops, shallow, needed) <= drops_after(drops, deep, needed)
  }
}

expect [0, 1, 2, 3, 4].map(safety => drops_after(3, safety, 2)) == [1, 2, 3, 4, 4]
expect drops_after(1, 5, 1) == 2 and drops_after(5, 5, 1) == 5
