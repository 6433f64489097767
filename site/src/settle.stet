// Lets loose discs come to rest as one clump of foam.
import ./vector { Vector }
import ./walls { Disc, pressed_shape }

// Two discs start to push each other when their centers are this share of their radii apart. They
// overlap that much so that no holes are left between them.
const squeeze = 0.72
const stiffness = 0.22
const inward_pull = 0.5
const egg_weight = 0.016
const packing_steps = 110

// Eggs keep out of each other's reach, so that each has a fate of its own.
const egg_spacing = 94.0

const comfortable_wall = 21.0
const firming_steps = 8

// Returns where each disc's center comes to rest. The clump is centered on the origin. Any discs
// after the bubbles are eggs.
pub fn settle(take discs: List<Disc>, bubble_count: Int) -> List<Vector> {
  proved require 0 <= bubble_count <= discs.size
  claim result.size == old discs.size
  claim never panics
  claim terminates

  for _ in 0..packing_steps {
    pull_inward(edit discs, bubble_count)
    cling(edit discs, bubble_count)
    push_apart(edit discs, bubble_count)
  }

  for _ in 0..firming_steps { firm_up_walls(edit discs) }
  middle = middle_of(discs)
  discs.map(disc => disc.center - middle)
}

fn middle_of(discs: [Disc]) -> Vector {
  var total = Vector {}
  for disc in discs { total += disc.center }
  total / F64(discs.size)
}

// The bubbles gather round the eggs, and an egg that has been pushed far out works its way back in.
fn pull_inward(edit discs: [Disc], bubble_count: Int) {
  middle = middle_of(discs)
  clutch = middle_of(discs[bubble_count..])
  for edit bubble in discs[..bubble_count] {
    bubble.center += (clutch - bubble.center).direction() * inward_pull
  }

  for edit egg in discs[bubble_count..] { egg.center = egg.center.toward(middle, egg_weight) }
}

// An egg sticks to its nearest bubble, or else the other eggs could push it off the nest.
fn cling(edit discs: [Disc], bubble_count: Int) {
  for cell in bubble_count..discs.size {
    egg = discs[cell]
    nearest = discs[..bubble_count].min_by(bubble => slack(egg, bubble)) else return
    pull = max(slack(egg, nearest), 0.0) * stiffness
    discs[cell].center += (nearest.center - egg.center).direction() * pull
  }
}

fn resting_distance(a: Disc, b: Disc) -> F64 { (a.radius + b.radius) * squeeze }
fn slack(a: Disc, b: Disc) -> F64 { a.center.distance_to(b.center) - resting_distance(a, b) }

fn push_apart(edit discs: [Disc], bubble_count: Int) {
  for a in 0..discs.size {
    for b in 0..a {
      are_eggs = b >= bubble_count
      rest = if are_eggs { egg_spacing } else { resting_distance(discs[a], discs[b]) }
      offset = discs[b].center - discs[a].center
      if offset.dot(offset) >= rest * rest { continue }
      push = offset.direction() * ((rest - offset.length()) * stiffness)
      discs[a].center -= push
      discs[b].center += push
    }
  }
}

// Cells with a short wall move closer, which lengthens it. Few walls then need to be parted.
fn firm_up_walls(edit discs: [Disc]) {
  claim never panics

  for cell in 0..discs.size {
    for edge in pressed_shape(discs, cell).edges {
      if edge.beyond is :cell(other) and edge.length() < comfortable_wall {
        direction = (discs[other].center - discs[cell].center).direction()
        discs[cell].center += direction * ((comfortable_wall - edge.length()) * 0.15)
      }
    }
  }
}
