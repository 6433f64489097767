// The bubbles and eggs that make up a nest, and how a word splits them.
import math { tau }
import random { Rng }
import ./board { Board }
import ./letters { deal_letter }
import ./settle { settle }
import ./vector { Vector }
import ./walls { Disc, has_no_slivers, shapes_of }

pub const egg_count = 6
pub const first_bubble_count = 46

const smallest_size = 4

// A bubble can't hold more air than this.
pub const largest_size = 11

const egg_size = 5
const golden_angle = 2.39996
const letters_nearby = 6

// Ids are handed out in order, so the lower of two belongs to the older bubble. `size` is an area.
pub data Bubble { id: Int, letter: u8, size: Int, center: Vector }

pub fn Bubble.disc(self) -> Disc { Disc { center: @center, radius: radius_for(@size) } }
pub fn egg_disc(center: Vector) -> Disc { Disc { center, radius: radius_for(egg_size) } }

fn radius_for(size: Int) -> F64 { 19.5 * F64(size).sqrt() }

pub type Foam {
  pub readonly bubbles: List<Bubble>,
  pub readonly eggs: List<Vector>,
  pub readonly next_id: Int,
}
  // The bubbles are in order of age, with the oldest first.
  claim every later, bubble in @bubbles {
    bubble.id < @next_id and (every earlier in 0..later { @bubbles[earlier].id < bubble.id })
  }
  // No run of splits or merges shrinks a bubble to nothing, or lets one swallow the nest.
  claim every bubble in @bubbles { 4 <= bubble.size <= 11 }

// The cells start out like the seeds of a sunflower. One egg lies at its heart and the rest in a
// ring.
pub fn first_foam(edit rng: Rng) -> Foam {
  claim result.eggs.size == egg_count and result.bubbles.size == first_bubble_count
  claim result.next_id == first_bubble_count

  var places = List.filled_by(first_bubble_count + egg_count, i => {
    Vector.at_angle(golden_angle * F64(i)) * (35.0 * (F64(i) + 0.5).sqrt())
  })

  turned = rng.float()
  eggs = List.filled_by(egg_count, i => {
    if i == 0 {
      Vector {}
    } else {
      Vector.at_angle(tau * (F64(i) + turned) / F64(egg_count - 1)) * 110.0
    }
  })

  for egg in eggs {
    places.sort_by(place => -place.distance_to(egg))
    _ = places.pop()
  }

  rng.shuffle(edit places)
  var foam = Foam { bubbles: [], eggs, next_id: 0 }
  for place in places { foam.blow(place, smallest_size + rng.below(3), edit rng) }
  foam.settled()
}

fn Foam.blow(edit self, center: Vector, size: Int, edit rng: Rng) {
  proved require smallest_size <= size <= largest_size
  claim @bubbles.size == old @bubbles.size + 1
    and identical(@bubbles[..old @bubbles.size], (old @bubbles)[..])
  claim @bubbles[old @bubbles.size].id == old @next_id and @next_id == old @next_id + 1
  claim identical(@eggs, old @eggs)

  var nearest = @bubbles.sorted_by(bubble => bubble.center.distance_to(center))
  nearest.truncate(letters_nearby)
  letter = deal_letter(nearest.map(bubble => bubble.letter), edit rng)
  @bubbles.push(Bubble { id: @next_id, letter, size, center })
  @next_id += 1
}

pub fn Foam.discs(self) -> List<Disc> {
  @bubbles.map(bubble => bubble.disc()) + @eggs.map(egg_disc)
}

pub fn Foam.board(self) -> Board {
  claim never panics
  claim terminates
  claim result.letters.size == @bubbles.size and has_no_slivers(result.shapes)
  claim every i, bubble in @bubbles { result.letters[i] == bubble.letter }
  claim result.shapes.size == @bubbles.size + @eggs.size

  Board { letters: @bubbles.map(bubble => bubble.letter), shapes: shapes_of(@discs()) }
}

pub fn Foam.settled(self) -> Foam {
  claim never panics
  claim terminates

  // Settling only moves things.
  claim result.bubbles.size == @bubbles.size and result.eggs.size == @eggs.size
  claim result.next_id == @next_id
  claim every i, bubble in result.bubbles {
    identical(bubble, Bubble { ..@bubbles[i], center: bubble.center })
  }

  centers = settle(@discs(), @bubbles.size)
  bubbles = List.filled_by(@bubbles.size, i => Bubble { ..@bubbles[i], center: centers[i] })
  Foam { bubbles, eggs: centers[bubbles.size..], next_id: @next_id }
}

pub spec fn Foam.holds(self, id: Int) -> Bool {
  any bubble in @bubbles { bubble.id == id }
}

// The places of the bubbles that aren't in the trace, oldest first.
pub fn Foam.untraced(self, trace: [Int]) -> List<Int> {
  claim every i, place in result {
    0 <= place < @bubbles.size
      and not trace.has(place)
      and (every earlier in 0..i { result[earlier] < place })
  }

  claim every place in 0..@bubbles.size { trace.has(place) or result.has(place) }
  claim if @has_each_once(trace) { result.size == @bubbles.size - trace.size }

  var places = List<Int>()
  for place in 0..@bubbles.size {
    invariant if @has_each_once(trace) {
      places.size == place - trace.count(traced => traced < place)
    }

    if not trace.has(place) { places.push(place) }
  }

  places
}

pub spec fn Foam.has_each_once(self, trace: [Int]) -> Bool {
  every i, bubble in trace { 0 <= bubble < @bubbles.size and not trace[..i].has(bubble) }
}

// The bubbles that weren't traced are as they were. After them come two new ones for each that was.
pub spec fn Foam.is_split_of(self, before: Foam, trace: [Int]) -> Bool {
  first_new = before.bubbles.size - trace.size
  before.has_each_once(trace)
    and first_new == before.untraced(trace).size
    and @bubbles.size == first_new + 2 * trace.size
    and (every i, place in before.untraced(trace) { identical(@bubbles[i], before.bubbles[place]) })
    and (every i in first_new..@bubbles.size { @bubbles[i].id >= before.next_id })
    and (every i, traced in trace {
      are_halves(
        before.bubbles[traced],
        @bubbles[first_new + 2 * i],
        @bubbles[first_new + 2 * i + 1],
      )
    })
}

// They lie on either side of where their parent was, and each gets half of its air and a top-up.
pub spec fn are_halves(parent: Bubble, first: Bubble, second: Bubble) -> Bool {
  first.size == max(parent.size / 2, 4)
    and first.size <= second.size <= first.size + 1
    and (any offset: Vector {
      identical(first.center, parent.center - offset)
        and identical(second.center, parent.center + offset)
    })
}

// Puts two new bubbles in the place of each one that's traced. They're listed last, in pairs that
// follow the trace.
pub fn Foam.split(self, trace: [Int], edit rng: Rng) -> Foam {
  proved require @has_each_once(trace)
  claim result.bubbles.size == @bubbles.size + trace.size and identical(result.eggs, @eggs)
  claim result.is_split_of(self, trace) and result.next_id == @next_id + 2 * trace.size

  var foam = Foam { ..copy self, bubbles: @untraced(trace).map(place => @bubbles[place]) }
  spec kept = foam.bubbles
  for done, traced in trace {
    invariant foam.bubbles.size == kept.size + 2 * done and foam.next_id == @next_id + 2 * done
    invariant every i in 0..done {
      are_halves(
        @bubbles[trace[i]],
        foam.bubbles[kept.size + 2 * i],
        foam.bubbles[kept.size + 2 * i + 1],
      )
    }

    parent = @bubbles[traced]
    offset = Vector.at_angle(tau * rng.float()) * (parent.disc().radius / 4.0)

    // Whipping beats in more air, so the pair is larger than the bubble that it came from.
    size = max(parent.size / 2, smallest_size)
    foam.blow(parent.center - offset, size, edit rng)
    foam.blow(parent.center + offset, size + rng.below(2), edit rng)
  }

  foam
}

// Once the oldest `count` have gone from a foam that was split, it lacks just those and the traced.
pub proof fn only_these_are_gone(
  before: Foam,
  trace: [Int],
  just_split: Foam,
  count: Int,
  after: Foam,
) {
  require just_split.is_split_of(before, trace) and 0 <= count <= before.untraced(trace).size
  require after.bubbles.size == just_split.bubbles.size - count
  require every i, kept in after.bubbles { kept.id == just_split.bubbles[count + i].id }
  claim every place, bubble in before.bubbles {
    after.holds(bubble.id) == not (trace.has(place) or before.untraced(trace)[..count].has(place))
  }
}

// The bubble at `into` takes in the air of the one at `from`, and moves toward it.
pub fn Foam.swell(edit self, into: Int, from: Int) {
  proved require 0 <= into < @bubbles.size and 0 <= from < @bubbles.size
  proved require @bubbles[into].size + @bubbles[from].size <= largest_size

  Bubble { size, center, .. } = @bubbles[from]
  edit bubble = @bubbles[into]
  bubble.size += size
  bubble.center = bubble.center.toward(center, F64(size) / F64(bubble.size))
}

pub fn Foam.remove_oldest(edit self, count: Int) { @bubbles.remove_range(0, count) }

pub fn Foam.set_letter(edit self, bubble: Int, letter: u8) { @bubbles[bubble].letter = letter }
