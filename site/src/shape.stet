// The outline of one cell of the foam, which is a bubble or an egg. The rules and the picture use
// the same outlines, so they can't disagree about what touches what.
import ./vector { Vector }

// A bubble is about 60 units across, and a wall any shorter than this would be hard to see.
pub const shortest_wall = 12.0

// Every cell is drawn in a coat of liquid that's this thick.
pub const coat = 5.5

// The air needs a gap this wide. Two coats fill a narrower one, or leave only a hairline.
pub const narrowest_gap = 2.0 * coat + 1.0

// This is small enough to leave a straight stretch of even the shortest wall.
const corner_rounding = 9.0

// What's on the other side of an edge. A cell is named by its place in the list of shapes.
pub type Beyond = liquid | cell(Int)

pub data Edge { from: Vector, to: Vector, beyond: Beyond }

pub fn Edge.length(self) -> F64 { @from.distance_to(@to) }
pub fn Edge.middle(self) -> Vector { @from.toward(@to, 0.5) }

pub fn Edge.distance_to(self, point: Vector) -> F64 {
  along = (point - @from).dot((@to - @from).direction())
  point.distance_to(@from + (@to - @from).direction() * along.clamp(0.0, @length()))
}

// A place on an outline that the air reaches, and the direction that leads out from it.
pub data Opening { place: Vector, outward: Vector }

// A convex polygon, whose edges run clockwise on the screen. It has an opening if it's in the air.
pub data Shape { edges: List<Edge>, opening: Opening? = none }

pub fn Shape.has_wall_with(self, cell: Int) -> Bool {
  @edges.any(edge => edge.beyond == :cell(cell) and edge.length() >= shortest_wall)
}

pub spec fn shows_wall(shapes: [Shape], cell: Int, other: Int) -> Bool {
  shapes.get(cell) is some(outline)
    and (any edge in outline.edges {
      edge.beyond is :cell(named) and named == other and edge.length() >= 12.0
    })
}

pub fn share_wall(shapes: [Shape], a: Int, b: Int) -> Bool {
  // Both cells have to show the wall, and for long enough to be seen.
  claim result == (shows_wall(shapes, a, b) and shows_wall(shapes, b, a))

  0 <= a < shapes.size
    and 0 <= b < shapes.size
    and shapes[a].has_wall_with(b)
    and shapes[b].has_wall_with(a)
}

pub spec fn Shape.wall_count(self) -> Int { @edges.count(edge => edge.beyond is :cell(_)) }

// Each cell that the outline names is one of the first `count`.
pub spec fn Shape.is_among(self, count: Int) -> Bool {
  every edge in @edges {
    if edge.beyond is :cell(other) { 0 <= other < count }
  }
}

pub fn Shape.forget_wall(edit self, cell: Int) {
  claim if (old @edges).any(edge => edge.beyond == :cell(cell)) {
    @wall_count() < old @wall_count()
  }

  for edit edge in @edges {
    if edge.beyond == :cell(cell) { edge.beyond = :liquid }
  }
}

pub fn Shape.touches_air(self) -> Bool { @opening is not none }

pub fn Shape.area(self) -> F64 { @edges.sum(edge => edge.from.cross(edge.to)) / 2.0 }

// The center of mass.
pub fn Shape.middle(self) -> Vector {
  var total = Vector {}
  for edge in @edges { total += (edge.from + edge.to) * edge.from.cross(edge.to) }
  if @edges.is_empty() { total } else { total / (6.0 * @area()) }
}

pub fn Shape.contains(self, point: Vector) -> Bool {
  not @edges.is_empty()
    and @edges.all(edge => (edge.to - edge.from).cross(point - edge.from) >= 0.0)
}

// This is none for a cell that has been squeezed to nothing.
pub fn Shape.distance_to(self, point: Vector) -> F64? {
  @edges.map(edge => edge.distance_to(point)).min()
}

// Cuts off all that lies further than `limit` in `direction`, and leaves a new edge along the cut.
pub fn Shape.cut(edit self, direction: Vector, limit: F64, beyond: Beyond) {
  claim every edge in @edges {
    edge.beyond == beyond or (any was in old @edges { was.beyond == edge.beyond })
  }

  claim if beyond is :liquid { @wall_count() <= old @wall_count() }

  if @edges.all(edge => edge.from.dot(direction) <= limit) { return }

  // Each corner is paired with what lies beyond the edge that starts there.
  var corners = List<(Vector, Beyond)>()
  for done, edge in @edges {
    invariant every corner in corners {
      corner.1 == beyond or (any was in @edges { was.beyond == corner.1 })
    }

    invariant if beyond is :liquid {
      corners.count(corner => corner.1 is :cell(_))
        <= @edges[..done].count(was => was.beyond is :cell(_))
    }

    start = edge.from.dot(direction) - limit
    end = edge.to.dot(direction) - limit
    if start <= 0.0 { corners.push((edge.from, edge.beyond)) }
    if (start <= 0.0) != (end <= 0.0) {
      crossing = edge.from.toward(edge.to, start / (start - end))
      corners.push((crossing, if start <= 0.0 { beyond } else { edge.beyond }))
    }
  }

  self = Shape.through(corners)
}

pub fn Shape.through(corners: [(Vector, Beyond)]) -> Shape {
  claim result.edges.map(edge => edge.beyond) == corners.map(corner => corner.1)
  claim result.wall_count() == corners.count(corner => corner.1 is :cell(_))

  edges = List.filled_by(corners.size, i => {
    Edge { from: corners[i].0, to: corners[(i + 1) % corners.size].0, beyond: corners[i].1 }
  })

  Shape { edges }
}

// A corner is drawn as a quadratic curve, which bends toward its tip.
pub data Corner { from: Vector, tip: Vector, to: Vector }

pub fn Shape.corners(self) -> List<Corner> {
  // A cut through a corner leaves an edge that's too short to have a direction.
  sides = @edges.filter(edge => edge.length() > 1e-3)
  List.filled_by(sides.size, i => {
    (edge, next) = (sides[i], sides[(i + 1) % sides.size])
    Corner {
      from: edge.to.toward(edge.from, min(0.3, corner_rounding / edge.length())),
      tip: edge.to,
      to: next.from.toward(next.to, min(0.3, corner_rounding / next.length())),
    }
  })
}

pub fn Corner.turn(self) -> F64 { (@tip - @from).angle_to(@to - @tip).abs() }

// The point where the curve has made about this share of its turn, and its heading there.
pub fn Corner.part_way(self, share: F64) -> (Vector, Vector) {
  // The curve turns fastest near its shorter leg.
  (first, second) = (@from.distance_to(@tip) * share, @tip.distance_to(@to) * (1.0 - share))
  along = first / (first + second)
  (before, after) = (@from.toward(@tip, along), @tip.toward(@to, along))
  (before.toward(after, along), (after - before).direction())
}
