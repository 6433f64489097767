// Finds where the open sky reaches the foam. Think of a ball, as wide as the narrowest gap that
// lets air through, which is rolled round the outside of the nest. What it touches is in the air.
import math { pi }
import ./shape { Beyond, Edge, Opening, Shape, narrowest_gap, share_wall }
import ./vector { Vector }

// The ball's track follows a curve in straight steps, each of which turns by about this much. It
// keeps a little further out than the ball's radius, since the steps cut inside the curve.
const step_angle = 0.3
const steps_in_half_turn = (pi / step_angle).to_int_clamped()
const track_offset = narrowest_gap / 2.0 + 0.1

// A stretch along which the ball's center can roll while the ball touches this cell.
data Stretch { cell: Int, edge: Edge }

// For each cell, the most open place at which the air reaches it.
pub fn find_openings(shapes: [Shape]) -> List<Opening?> {
  claim result.size == shapes.size
  claim never panics

  neighbors = neighbors_of(shapes)
  shore = outer_shores(clear_stretches(shapes, neighbors)).flat_map(stretches => stretches)
  List.filled_by(shapes.size, cell => {
    touches = shore.filter(stretch => stretch.cell == cell).map(stretch => stretch.touch())
    most_open(touches, shapes, neighbors[cell])
  })
}

// The outline of each piece of the nest, as the ball feels it. That leaves out the inlets, and
// takes in the sealed cracks and the closed holes.
pub fn airtight_outlines(shapes: [Shape]) -> List<List<Vector>> {
  outer_shores(clear_stretches(shapes, neighbors_of(shapes))).map(shore => outline_of(shore))
}

fn outline_of(take shore: List<Stretch>) -> List<Vector> {
  var points = List<Vector>(), next = 0
  while not shore.is_empty() {
    stretch = shore.swap_remove(next)
    inward = stretch.outward() * -track_offset
    points.extend([stretch.edge.from + inward, stretch.edge.to + inward])
    next = shore.find_where(other => leads_to(stretch.edge, other.edge)) else break
  }

  points
}

fn Stretch.outward(self) -> Vector { (@edge.to - @edge.from).direction().turned_left() }

fn Stretch.touch(self) -> Opening {
  Opening { place: @edge.middle() - @outward() * track_offset, outward: @outward() }
}

// The ball can just touch a cell through a pinhole between two others, but that gap is as sealed as
// any other of its width.
fn most_open(touches: [Opening], shapes: [Shape], neighbors: [Int]) -> Opening? {
  var open = List<(Opening, F64)>()
  for touch in touches {
    distances = neighbors.filter_map(other => shapes[other].distance_to(touch.place)).sorted()
    nearest = distances.first() else return touch
    is_pinhole = distances.get(1) is some(second) and nearest + second < narrowest_gap
    if not is_pinhole { open.push((touch, nearest)) }
  }

  open.max_by(((_, room)) => room)?.0
}

// For each cell, the others that may be near enough to get in the ball's way.
fn neighbors_of(shapes: [Shape]) -> List<List<Int>> {
  claim result.size == shapes.size
  claim every near in result {
    every other in near { 0 <= other < shapes.size }
  }

  bounds = shapes.map(bounds_of)
  var neighbors = List.filled(shapes.size, List<Int>())
  for a, (center, radius) in bounds {
    for b, (other_center, other_radius) in bounds[..a] {
      if center.distance_to(other_center) < radius + other_radius + 2.0 * track_offset {
        neighbors[a].push(b)
        neighbors[b].push(a)
      }
    }
  }

  neighbors
}

// The parts of each cell's track where no other cell is in the ball's way.
fn clear_stretches(shapes: [Shape], neighbors: [List<Int>]) -> List<Stretch> {
  tracks = shapes.map(track_round)
  var stretches = List<Stretch>()
  for cell, track in tracks {
    if is_walled_in(shapes, cell) { continue }
    var clear = track.edges
    for other in neighbors[cell] { clear = parts_outside(clear, tracks[other]) }
    stretches.append(clear.map(edge => Stretch { cell, edge }))
  }

  stretches
}

// Most cells have an unbroken ring of others round them, and leaving those out saves time.
fn is_walled_in(shapes: [Shape], cell: Int) -> Bool {
  edges = shapes[cell].edges
  for i, edge in edges {
    :cell(other) = edge.beyond else return false
    :cell(next) = edges[(i + 1) % edges.size].beyond else return false
    if not share_wall(shapes, other, next) { return false }
  }

  true
}

// The stretches join up into loops. One that's inside another is the shore of a closed hole, or of
// an island in one.
fn outer_shores(take stretches: List<Stretch>) -> List<List<Stretch>> {
  var shores = List<List<Stretch>>()
  while stretches.pop() is some(start) { shores.push(follow_shore(start, edit stretches)) }
  shores.filter(
    shore => not shores.any(other => other != shore and encloses(other, shore[0].edge.from))
  )
}

// Where the ball's center would go if it rolled round this cell alone, as it's drawn.
fn track_round(outline: Shape) -> Shape {
  var points = List<(Vector, Beyond)>()
  for corner in outline.corners() {
    steps = 2 + (corner.turn() / step_angle).to_int_clamped(0, steps_in_half_turn)
    for step in 0..steps {
      (point, heading) = corner.part_way((F64(step) + 0.5) / F64(steps))
      points.push((point + heading.turned_left() * track_offset, :liquid))
    }
  }

  Shape.through(points)
}

// The center and radius of a circle that holds the shape.
fn bounds_of(outline: Shape) -> (Vector, F64) {
  middle = outline.middle()
  (middle, outline.edges.map(edge => edge.from.distance_to(middle)).max() else 0.0)
}

fn parts_outside(edges: [Edge], obstacle: Shape) -> List<Edge> {
  var parts = List<Edge>()
  for edge in edges {
    if span_inside(edge, obstacle) is some((enters, leaves)) {
      if enters > 0.0 {
        parts.push(Edge { ..edge, to: edge.from.toward(edge.to, enters) })
      }

      if leaves < 1.0 {
        parts.push(Edge { ..edge, from: edge.from.toward(edge.to, leaves) })
      }
    } else {
      parts.push(edge)
    }
  }

  parts
}

// The shares of the way along an edge at which it enters the shape and leaves it.
fn span_inside(edge: Edge, obstacle: Shape) -> (F64, F64)? {
  if obstacle.edges.is_empty() { return none }
  var enters = 0.0, leaves = 1.0
  for side in obstacle.edges {
    start = (side.to - side.from).cross(edge.from - side.from)
    end = (side.to - side.from).cross(edge.to - side.from)
    if start < 0.0 and end < 0.0 { return none }
    if start < 0.0 { enters = max(enters, start / (start - end)) }
    if end < 0.0 { leaves = min(leaves, start / (start - end)) }
  }

  if enters < leaves { (enters, leaves) } else { none }
}

// Takes the stretches that make a loop with `start` out of `rest`.
fn follow_shore(start: Stretch, edit rest: List<Stretch>) -> List<Stretch> {
  claim not result.is_empty()

  var shore = List<Stretch>(), frontier: List<Stretch> = [start]
  while frontier.pop() is some(stretch) {
    while rest.find_where(other => are_joined(stretch.edge, other.edge)) is some(at) {
      frontier.push(rest.swap_remove(at))
    }

    shore.push(stretch)
  }

  shore
}

fn are_joined(a: Edge, b: Edge) -> Bool { leads_to(a, b) or leads_to(b, a) }

// Ends that meet differ only by rounding.
fn leads_to(a: Edge, b: Edge) -> Bool { a.to.distance_to(b.from) <= 1e-6 }

// Seen from inside, a loop goes round by a whole turn, and from outside by none.
fn encloses(shore: [Stretch], point: Vector) -> Bool {
  shore.sum(stretch => (stretch.edge.from - point).angle_to(stretch.edge.to - point)).abs() > pi
}
