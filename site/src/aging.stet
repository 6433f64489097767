// What becomes of the oldest bubbles at the end of a turn.
import ./foam { Foam }
import ./shape { Shape, share_wall }

// A bubble can't hold more air than this.
const largest_size = 11

// A bubble that merges names the place of the neighbor that takes it in.
pub type Fate = burst | merged(Int)

// Removes the oldest bubbles, and returns the fate of each.
pub fn age(edit foam: Foam, count: Int) -> List<Fate> {
  require 0 <= count <= foam.bubbles.size
  spec before = (old foam).bubbles
  claim result.size == count and foam.bubbles.size == before.size - count
  claim identical(foam.eggs, (old foam).eggs)

  // The rest keep their letters, and each is younger than every bubble that went.
  claim every i, kept in foam.bubbles {
    kept.id == before[count + i].id and kept.letter == before[count + i].letter
  }

  claim every kept in foam.bubbles {
    every gone in before[..count] { gone.id < kept.id }
  }

  shapes = foam.board().shapes
  var fates = List<Fate>()
  for bubble in 0..count {
    fate = fate_of(foam, shapes, bubble, count)
    if fate is :merged(into) { foam.swell(into, bubble) }
    fates.push(fate)
  }

  foam.remove_oldest(count)
  fates
}

// A bubble in the open air bursts. Any other merges into its oldest neighbor that's staying and
// has room for it, or bursts if there's none.
fn fate_of(foam: Foam, shapes: [Shape], bubble: Int, first_staying: Int) -> Fate {
  claim if result is :merged(into) { into >= first_staying and share_wall(shapes, bubble, into) }

  if shapes[bubble].touches_air() { return :burst }
  for other in first_staying..foam.bubbles.size {
    has_room = foam.bubbles[other].size + foam.bubbles[bubble].size <= largest_size
    if has_room and share_wall(shapes, bubble, other) { return :merged(other) }
  }

  :burst
}
