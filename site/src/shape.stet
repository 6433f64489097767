// The outline of one cell of the foam, which is a bubble or an egg. The rules and the picture use
// the same outlines, so they can't disagree about what touches what.
import ./vector { Vector }

// A bubble is about 60 units across, and a wall any shorter than this would be hard to see.
pub const shortest_wall = 12.0

// A pinhole that's narrower than this is sealed by the liquid between the bubbles.
const shortest_opening = 12.0

// What's on the other side of an edge. A cell is named by its place in the list of shapes.
pub type Beyond = air | liquid | cell(Int)

pub data Edge { from: Vector, to: Vector, beyond: Beyond }

pub fn Edge.length(self) -> F64 { @from.distance_to(@to) }
pub fn Edge.middle(self) -> Vector { @from.toward(@to, 0.5) }

// A convex polygon, whose edges run clockwise on the screen.
pub data Shape { edges: List<Edge> }

pub fn Shape.has_wall_with(self, cell: Int) -> Bool {
  @edges.any(edge => edge.beyond == :cell(cell) and edge.length() >= shortest_wall)
}

pub fn share_wall(shapes: [Shape], a: Int, b: Int) -> Bool {
  0 <= a < shapes.size
    and 0 <= b < shapes.size
    and shapes[a].has_wall_with(b)
    and shapes[b].has_wall_with(a)
}

pub fn Shape.touches_air(self) -> Bool {
  @edges.sum(edge => if edge.beyond == :air { edge.length() } else { 0.0 }) >= shortest_opening
}

pub fn Shape.area(self) -> F64 { @edges.sum(edge => edge.from.cross(edge.to)) / 2.0 }

// The center of mass.
pub fn Shape.middle(self) -> Vector {
  var total = Vector {}
  for edge in @edges { total += (edge.from + edge.to) * edge.from.cross(edge.to) }
  if @edges.is_empty() { total } else { total / (6.0 * @area()) }
}

pub fn Shape.contains(self, point: Vector) -> Bool {
  not @edges.is_empty()
    and @edges.all(edge => (edge.to - edge.from).cross(point - edge.from) >= 0.0)
}

// Cuts off all that lies further than `limit` in `direction`, and leaves a new edge along the cut.
pub fn Shape.cut(edit self, direction: Vector, limit: F64, beyond: Beyond) {
  if @edges.all(edge => edge.from.dot(direction) <= limit) { return }

  // Each corner is paired with what lies beyond the edge that starts there.
  var corners = List<(Vector, Beyond)>()
  for edge in @edges {
    start = edge.from.dot(direction) - limit
    end = edge.to.dot(direction) - limit
    if start <= 0.0 { corners.push((edge.from, edge.beyond)) }
    if (start <= 0.0) != (end <= 0.0) {
      crossing = edge.from.toward(edge.to, start / (start - end))
      corners.push((crossing, if start <= 0.0 { beyond } else { edge.beyond }))
    }
  }

  self = Shape.through(corners)
}

pub fn Shape.through(corners: [(Vector, Beyond)]) -> Shape {
  edges = List.filled_by(corners.size, i => {
    Edge { from: corners[i].0, to: corners[(i + 1) % corners.size].0, beyond: corners[i].1 }
  })

  Shape { edges }
}
