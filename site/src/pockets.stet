// Now and then a ring of cells leaves a hole between them. That's full of liquid, and isn't the
// air.
import ./shape { Shape }
import ./vector { Vector }

// The rims are polygons, so where one ends and the next begins, they can be this far out of step.
const seam = 6.0

pub fn seal_pockets(edit shapes: [Shape]) {
  coast = coast_of(shapes)
  for edit outline in shapes {
    for edit edge in outline.edges {
      if edge.beyond == :air and not coast.has(edge.from) { edge.beyond = :liquid }
    }
  }
}

// The corners that can be reached along bare edges from the leftmost one, which must be outside.
fn coast_of(shapes: [Shape]) -> List<Vector> {
  var unreached = shapes.flat_map(outline => outline.edges.filter(edge => edge.beyond == :air))
  leftmost = unreached.min_by(edge => edge.from.x)?.from else return []
  var coast = List<Vector>(), frontier: List<Vector> = [leftmost]
  while frontier.pop() is some(point) {
    while unreached.find_where(edge => edge.from.distance_to(point) <= seam) is some(at) {
      reached = unreached.swap_remove(at)
      coast.push(reached.from)
      frontier.push(reached.to)
    }
  }

  coast
}
