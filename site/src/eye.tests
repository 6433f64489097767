// A slow model of the air that a player sees. It paints the foam on a grid of pixels, each a unit
// wide, and floods the sky in from a corner. It goes only by where the outlines lie.
import ./shape { Shape, share_wall }
import ./vector { Vector }

// The canvas strokes each outline with liquid that's 11 wide.
const liquid_depth = 5.5

// Sky that gets past this much liquid is at least two pixels wide, so anyone can see it.
const plain_depth = 6.5

// A cell plainly faces the sky if this much of its outline is beside it. A pinhole shows less.
const plain_face = 17

// The eye can't tell at a hairline, or at a pinhole.
pub type Look = sealed | unclear | open

pub fn looks_of(shapes: [Shape]) -> List<Look> {
  outlines = shapes.map(drawn_outline)
  sheet = Sheet(outlines.flat_map(points => points))
  (any_sky, plain_sky) = (sheet.sky(liquid_depth), sheet.sky(plain_depth))
  outlines.map(points => {
    beside_sky = points.filter(point => sheet.is_near(any_sky, point, liquid_depth + 1.5))
    if beside_sky.is_empty() { return Look.sealed }
    face = beside_sky.count(point => sheet.is_near(plain_sky, point, plain_depth + 1.0))
    if face >= plain_face { Look.open } else { Look.unclear }
  })
}

// Whether there's sky within a pixel or two of each of these points.
pub fn are_in_sky(shapes: [Shape], points: [Vector]) -> Bool {
  sheet = Sheet(shapes.flat_map(drawn_outline))
  sky = sheet.sky(liquid_depth)
  points.all(point => sheet.is_near(sky, point, 1.5))
}

pub fn expect_air_as_seen(shapes: [Shape], looks: [Look]) {
  for cell, look in looks {
    if look != :unclear { expect shapes[cell].touches_air() == (look == :open) }
  }
}

// The outlines take in all that the sky can't reach, and none of the plain sky. This looks at a
// sample of the pixels that are just beyond the cells' liquid.
pub fn expect_filled_as_seen(shapes: [Shape], filled: [List<Vector>]) {
  sheet = Sheet(shapes.flat_map(drawn_outline))
  (any_sky, plain_sky) = (sheet.sky(liquid_depth), sheet.sky(plain_depth))
  width = 2 * sheet.reach
  for pixel in 0..sheet.distances.size by 7 {
    if not (liquid_depth < sheet.distances[pixel] < 8.0) { continue }
    point = Vector(F64(pixel % width - sheet.reach), F64(pixel / width - sheet.reach))
    is_filled = filled.any(outline => surrounds(outline, point))
    if plain_sky[pixel] { expect not is_filled }
    if not sheet.is_near(any_sky, point, 3.0) { expect is_filled }
  }
}

// A ray from a point inside crosses the outline an odd number of times.
fn surrounds(outline: [Vector], point: Vector) -> Bool {
  var crossings = 0
  for i, from in outline {
    to = outline[(i + 1) % outline.size]
    if (from.y > point.y) == (to.y > point.y) { continue }
    if from.toward(to, (point.y - from.y) / (to.y - from.y)).x > point.x { crossings += 1 }
  }

  crossings % 2 == 1
}

// The fewest bubbles between each cell and one of those that are in the air.
pub fn counted_depths(shapes: [Shape], bubble_count: Int, is_in_air: [Bool]) -> List<Int> {
  var depths = is_in_air.map(is_bare => if is_bare { 0 } else { shapes.size })
  loop {
    before = copy depths
    for from in 0..shapes.size {
      crossed = depths[from] + (if from < bubble_count { 1 } else { 0 })
      for to in 0..shapes.size {
        if crossed < depths[to] and share_wall(shapes, from, to) { depths[to] = crossed }
      }
    }

    if depths == before { return depths }
  }
}

// Points about a unit apart, along the outline with its corners rounded as the canvas has them.
fn drawn_outline(outline: Shape) -> List<Vector> {
  var fine = List<Vector>()
  for i, edge in outline.edges {
    next = outline.edges[(i + 1) % outline.edges.size]
    start = edge.from.toward(edge.to, min(0.3, 9.0 / edge.length()))
    before = edge.to.toward(edge.from, min(0.3, 9.0 / edge.length()))
    after = next.from.toward(next.to, min(0.3, 9.0 / next.length()))
    for step in 0..200 { fine.push(start.toward(before, F64(step) / 200.0)) }
    for step in 0..100 {
      share = F64(step) / 100.0
      fine.push(before.toward(edge.to, share).toward(edge.to.toward(after, share), share))
    }
  }

  var points = List<Vector>()
  for point in fine {
    if (points.last()?.distance_to(point) else 1.0) > 0.95 { points.push(point) }
  }

  points
}

// A square of pixels round the origin. Each has its distance to the nearest outline, if that's
// near.
type Sheet { reach: Int, distances: List<F64> }

fn Sheet.new(points: [Vector]) -> Sheet {
  reach = (points.map(point => point.length()).max() else 0.0).to_int_clamped() + 20
  var sheet = Sheet { reach, distances: List.filled(4 * reach * reach, 99.0) }
  for point in points {
    for (pixel, distance) in sheet.pixels_around(point) {
      sheet.distances[pixel] = min(sheet.distances[pixel], distance)
    }
  }

  sheet
}

// The pixels that can be reached from a corner, if the liquid is this deep.
fn Sheet.sky(self, depth: F64) -> List<Bool> {
  var is_sky = List.filled(@distances.size, false), frontier: List<Int> = [0]
  while frontier.pop() is some(pixel) {
    for row in -1..=1 {
      for next in pixel + 2 * @reach * row - 1..=pixel + 2 * @reach * row + 1 {
        if 0 <= next < is_sky.size and not is_sky[next] and @distances[next] > depth {
          is_sky[next] = true
          frontier.push(next)
        }
      }
    }
  }

  is_sky
}

fn Sheet.is_near(self, sky: [Bool], point: Vector, limit: F64) -> Bool {
  @pixels_around(point).any(((pixel, distance)) => sky[pixel] and distance <= limit)
}

fn Sheet.pixels_around(self, point: Vector) -> List<(Int, F64)> {
  (column, row) = (point.x.round().to_int_clamped(), point.y.round().to_int_clamped())
  var pixels = List<(Int, F64)>()
  for y in row - 8..=row + 8 {
    for x in column - 8..=column + 8 {
      (across, down) = (F64(x) - point.x, F64(y) - point.y)
      pixels.push((2 * @reach * (y + @reach) + x + @reach, (across * across + down * down).sqrt()))
    }
  }

  pixels
}
