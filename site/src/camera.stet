// Fits the nest on the canvas, between the heading and the pond.
import ./foam { Foam }
import ./vector { Vector }

// In pixels. tray.css keeps the word tray inside the pond.
pub const pond_depth = 148.0

const margin = 10.0

// The camera comes no closer than this, so that a nest that's wasting away looks small.
const least_span = 480.0

// `focus` is the middle of the nest, and `perch` is where the frog sits, both in the nest's own
// units. `middle` is where the focus appears on the canvas.
pub data Camera { focus: Vector, perch: Vector, middle: Vector, scale: F64 }
pub Camera is vector

pub fn Camera.framing(nest: Foam, canvas: Vector) -> Camera {
  var low = Vector {}, high = Vector {}
  for disc in nest.discs() {
    low = Vector(min(low.x, disc.center.x - disc.radius), min(low.y, disc.center.y - disc.radius))
    high =
      Vector(max(high.x, disc.center.x + disc.radius), max(high.y, disc.center.y + disc.radius))
  }

  // On a narrow canvas the heading is above the nest, and not beside it.
  top = if canvas.x < 760.0 { 112.0 } else { 62.0 }
  room = Vector(canvas.x - 2.0 * margin, canvas.y - top - pond_depth - margin)
  span = high - low
  scale = min(room.x / max(span.x, least_span), room.y / max(span.y, least_span))
  middle = Vector(canvas.x / 2.0, top + room.y / 2.0)
  Camera { focus: low.toward(high, 0.5), perch: perch_on(nest), middle, scale: max(scale, 0.1) }
}

// The frog sits just clear of the nest's upper right side.
fn perch_on(nest: Foam) -> Vector {
  outward = Vector.at_angle(-0.86)
  reach = nest.discs().map(disc => disc.center.dot(outward) + disc.radius).max() else 0.0
  outward * (reach + 22.0)
}

pub fn Camera.on_canvas(self, point: Vector) -> Vector { @middle + (point - @focus) * @scale }
pub fn Camera.in_nest(self, pixel: Vector) -> Vector { @focus + (pixel - @middle) / @scale }
