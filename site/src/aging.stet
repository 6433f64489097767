// What becomes of the oldest bubbles at the end of a turn.
import ./foam { Bubble, Foam, largest_size }
import ./shape { Shape, share_wall }

// A bubble that merges names the place of the neighbor that takes it in.
pub type Fate = burst | merged(Int)

// A bubble's size, once it has taken in each one that these fates merge into it.
pub spec fn size_after(bubbles: [Bubble], fates: [Fate], place: Int) -> Int {
  require fates.size <= bubbles.size and 0 <= place < bubbles.size

  latest = fates.last() else return bubbles[place].size
  taken_in = if latest is :merged(into) and into == place {
    bubbles[fates.size - 1].size
  } else {
    0
  }

  size_after(bubbles, fates[..fates.size - 1], place) + taken_in
}

// The rule for the next bubble to go, after the older ones have met the `earlier` fates.
pub spec fn is_due(
  bubbles: [Bubble],
  shapes: [Shape],
  first_staying: Int,
  earlier: [Fate],
  fate: Fate,
) -> Bool {
  require earlier.size < first_staying <= bubbles.size

  is_in_air = shapes.get(earlier.size) is some(outline) and outline.touches_air()
  match fate {
    :burst => is_in_air
      or (every other in first_staying..bubbles.size {
        not can_take(bubbles, shapes, earlier, other)
      })
    :merged(into) => not is_in_air
      and first_staying <= into < bubbles.size
      and can_take(bubbles, shapes, earlier, into)
      and (every older in first_staying..into { not can_take(bubbles, shapes, earlier, older) })
  }
}

// Whether `other` is a neighbor of the next bubble to go, and still has room for it.
pub spec fn can_take(bubbles: [Bubble], shapes: [Shape], earlier: [Fate], other: Int) -> Bool {
  require earlier.size < bubbles.size and 0 <= other < bubbles.size

  share_wall(shapes, earlier.size, other)
    and size_after(bubbles, earlier, other) + bubbles[earlier.size].size <= 11
}

// Removes the oldest bubbles, and returns the fate of each.
pub fn age(edit foam: Foam, count: Int) -> List<Fate> {
  require 0 <= count <= foam.bubbles.size
  spec before = (old foam).bubbles
  claim result.size == count and foam.bubbles.size == before.size - count
  claim identical(foam.eggs, (old foam).eggs) and foam.next_id == (old foam).next_id

  // The rest keep their letters, and each is younger than every bubble that went.
  claim every i, kept in foam.bubbles {
    kept.id == before[count + i].id and kept.letter == before[count + i].letter
  }

  claim every kept in foam.bubbles {
    every gone in before[..count] { gone.id < kept.id }
  }

  // One that's in the air bursts. Any other merges into its oldest staying neighbor with room, and
  // bursts only if there's none.
  claim every i, fate in result {
    is_due(before, (old foam).board().shapes, count, result[..i], fate)
  }

  // A merged bubble's air all goes to that neighbor, and no other bubble changes size.
  claim every i, kept in foam.bubbles { kept.size == size_after(before, result, count + i) }

  shapes = foam.board().shapes
  var fates = List<Fate>()
  for bubble in 0..count {
    invariant fates.size == bubble and foam.bubbles.size == before.size
    invariant every i, now in foam.bubbles { now.size == size_after(before, fates, i) }
    invariant every i in 0..count { foam.bubbles[i].size == before[i].size }

    // Each fate was due when it was chosen, though later merges have used up more room.
    invariant every i, met in fates { is_due(before, shapes, count, fates[..i], met) }

    fate = fate_of(foam, shapes, bubble, count)

    // The room that a neighbor has now is the room that the earlier fates have left it.
    prove every other in count..before.size {
      can_take(before, shapes, fates, other) == fits(foam, shapes, bubble, other)
    }

    // So this fate is due. Without these two steps, the proof takes minutes.
    prove is_due(before, shapes, count, fates, fate)

    if fate is :merged(into) { foam.swell(into, bubble) }
    fates.push(fate)
  }

  foam.remove_oldest(count)
  fates
}

// A bubble in the open air bursts. Any other merges into its oldest neighbor that's staying and
// has room for it, or bursts if there's none.
fn fate_of(foam: Foam, shapes: [Shape], bubble: Int, first_staying: Int) -> Fate {
  proved require 0 <= bubble < foam.bubbles.size <= shapes.size and first_staying >= 0
  claim if result is :merged(into) {
    not shapes[bubble].touches_air()
      and first_staying <= into < foam.bubbles.size
      and fits(foam, shapes, bubble, into)
      and (every older in first_staying..into { not fits(foam, shapes, bubble, older) })
  }

  claim if result is :burst and not shapes[bubble].touches_air() {
    every other in first_staying..foam.bubbles.size { not fits(foam, shapes, bubble, other) }
  }

  if shapes[bubble].touches_air() { return :burst }
  for other in first_staying..foam.bubbles.size {
    has_room = foam.bubbles[other].size + foam.bubbles[bubble].size <= largest_size
    if has_room and share_wall(shapes, bubble, other) { return :merged(other) }
  }

  :burst
}

spec fn fits(foam: Foam, shapes: [Shape], bubble: Int, other: Int) -> Bool {
  require 0 <= bubble < foam.bubbles.size and 0 <= other < foam.bubbles.size

  share_wall(shapes, bubble, other) and foam.bubbles[other].size + foam.bubbles[bubble].size <= 11
}
