// Fits the nest on the canvas, between the heading and the pond.
import ./foam { Foam }
import ./vector { Vector }

// In pixels. tray.css keeps the word tray inside the pond.
pub const pond_depth = 148.0

const margin = 10.0

// The camera comes no closer than this, so that a nest that's wasting away looks small.
const least_span = 480.0

// How far the frog reaches to the right of her perch and above it, as draw_frog.stet draws her.
const frog_reach = Vector(56.0, -87.0)

// She may come nearer to the canvas's edge than the foam does. This is in pixels.
const frog_margin = 4.0

// `focus` is the middle of the nest, and `perch` is where the frog sits, both in the nest's own
// units. `middle` is where the focus appears on the canvas.
pub data Camera { focus: Vector, perch: Vector, middle: Vector, scale: F64 }
pub Camera is vector

pub fn Camera.framing(nest: Foam, canvas: Vector) -> Camera {
  var low = Vector {}, high = Vector {}
  for disc in nest.discs() {
    low = Vector(min(low.x, disc.center.x - disc.radius), min(low.y, disc.center.y - disc.radius))
    high =
      Vector(max(high.x, disc.center.x + disc.radius), max(high.y, disc.center.y + disc.radius))
  }

  // On a narrow canvas the heading is above the nest, and not beside it.
  top = if canvas.x < 760.0 { 112.0 } else { 62.0 }
  room = Vector(canvas.x - 2.0 * margin, canvas.y - top - pond_depth - margin)
  span = high - low
  nest_scale = min(room.x / max(span.x, least_span), room.y / max(span.y, least_span))

  // If the frog would be cut off, the nest moves down or left, and shrinks only if it then has to.
  (focus, perch) = (low.toward(high, 0.5), perch_on(nest))
  corner = perch + frog_reach * frog_size(perch)
  limit = Vector(canvas.x - frog_margin, frog_margin)
  frog_scale =
    min((limit.x - margin) / (corner.x - low.x), (top + room.y - limit.y) / (high.y - corner.y))
  scale = max(min(nest_scale, frog_scale), 0.1)
  furthest = limit - (corner - focus) * scale
  middle = Vector(min(canvas.x / 2.0, furthest.x), max(top + room.y / 2.0, furthest.y))
  Camera { focus, perch, middle, scale }
}

// The frog and her leaves keep in proportion to the nest, however large it grows.
pub fn frog_size(perch: Vector) -> F64 { perch.length() / 275.0 }

// The frog sits just clear of the nest's upper right side.
fn perch_on(nest: Foam) -> Vector {
  outward = Vector.at_angle(-0.86)
  reach = nest.discs().map(disc => disc.center.dot(outward) + disc.radius).max() else 0.0
  outward * (reach + 22.0)
}

pub fn Camera.on_canvas(self, point: Vector) -> Vector { @middle + (point - @focus) * @scale }
pub fn Camera.in_nest(self, pixel: Vector) -> Vector { @focus + (pixel - @middle) / @scale }
