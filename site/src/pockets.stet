// A ring of cells can leave a hole between them. That's full of liquid, and isn't the air.
import ./shape { Edge, Shape }

// The rims are polygons, so where one ends and the next begins, they can be this far out of step.
const seam = 9.0

pub fn seal_pockets(edit shapes: [Shape]) {
  var bare = shapes.flat_map(outline => outline.edges.filter(edge => edge.beyond == :air))
  var sealed = List<Edge>()
  while bare.pop() is some(start) {
    shore = follow_shore(start, edit bare)
    if not runs_clockwise(shore) { sealed.append(shore) }
  }

  for edit outline in shapes {
    for edit edge in outline.edges {
      if sealed.has(edge) { edge.beyond = :liquid }
    }
  }
}

// Takes the edges that make a loop with `start` out of `bare`.
fn follow_shore(start: Edge, edit bare: List<Edge>) -> List<Edge> {
  var shore = List<Edge>(), frontier: List<Edge> = [start]
  while frontier.pop() is some(edge) {
    while bare.find_where(other => are_joined(edge, other)) is some(at) {
      frontier.push(bare.swap_remove(at))
    }

    shore.push(edge)
  }

  shore
}

fn are_joined(a: Edge, b: Edge) -> Bool {
  a.to.distance_to(b.from) <= seam or b.to.distance_to(a.from) <= seam
}

// The shore runs clockwise round the outside of the foam, and the other way round a hole.
fn runs_clockwise(shore: [Edge]) -> Bool {
  origin = shore[0].from
  shore.sum(edge => (edge.from - origin).cross(edge.to - origin)) > seam * seam
}
