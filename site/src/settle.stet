// Lets loose discs come to rest as one clump of foam.
import ./vector { Vector }
import ./walls { Disc, pressed_shape }

// Two discs start to push each other when their centers are this share of their radii apart. They
// overlap that much so that no holes are left between them.
const squeeze = 0.72
const stiffness = 0.22
const inward_pull = 0.5
const packing_steps = 110

// Eggs keep a bubble's width apart, so that each has a fate of its own.
const egg_spacing = 104.0

const comfortable_wall = 21.0
const firming_steps = 8

// Returns where each disc's center comes to rest. The clump is centered on the origin. Any discs
// after the bubbles are eggs.
pub fn settle(take discs: List<Disc>, bubble_count: Int) -> List<Vector> {
  claim result.size == old discs.size

  for _ in 0..packing_steps {
    pull_inward(edit discs)
    push_apart(edit discs, bubble_count)
  }

  for _ in 0..firming_steps { firm_up_walls(edit discs) }
  middle = middle_of(discs)
  discs.map(disc => disc.center - middle)
}

fn middle_of(discs: [Disc]) -> Vector {
  var total = Vector {}
  for disc in discs { total += disc.center }
  total / F64(discs.size)
}

fn pull_inward(edit discs: [Disc]) {
  middle = middle_of(discs)
  for edit disc in discs {
    disc.center += (middle - disc.center).direction() * inward_pull
  }
}

fn push_apart(edit discs: [Disc], bubble_count: Int) {
  for a in 0..discs.size {
    for b in 0..a {
      are_eggs = b >= bubble_count
      rest = if are_eggs { egg_spacing } else { (discs[a].radius + discs[b].radius) * squeeze }
      offset = discs[b].center - discs[a].center
      if offset.dot(offset) >= rest * rest { continue }
      push = offset.direction() * ((rest - offset.length()) * stiffness)
      discs[a].center -= push
      discs[b].center += push
    }
  }
}

// Cells with a short wall move closer, which lengthens it. Few walls then need to be parted.
fn firm_up_walls(edit discs: [Disc]) {
  for cell in 0..discs.size {
    for edge in pressed_shape(discs, cell).edges {
      if edge.beyond is :cell(other) and edge.length() < comfortable_wall {
        direction = (discs[other].center - discs[cell].center).direction()
        discs[cell].center += direction * ((comfortable_wall - edge.length()) * 0.15)
      }
    }
  }
}
