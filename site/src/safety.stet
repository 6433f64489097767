// How deep each cell lies. In a list of shapes the bubbles come first, and the eggs follow them.
import ./shape { Shape, share_wall }

// A way for the air to get in. It starts at a cell that touches the air and passes through shared
// walls. `bubbles` counts those that it crosses on the way, which leaves out eggs and its last
// cell.
pub data Route { cells: List<Int>, bubbles: Int }

pub spec fn is_way_in(shapes: [Shape], cells: [Int]) -> Bool {
  cells.size > 0
    and (every cell in cells { 0 <= cell < shapes.size })
    and shapes[cells[0]].touches_air()
    and (every i in 1..cells.size { share_wall(shapes, cells[i - 1], cells[i]) })
}

pub spec fn bubbles_crossed(cells: [Int], bubble_count: Int) -> Int {
  if cells.is_empty() { 0 } else { cells[..cells.size - 1].count(cell => cell < bubble_count) }
}

pub spec fn leads_to(shapes: [Shape], bubble_count: Int, route: Route, cell: Int) -> Bool {
  is_way_in(shapes, route.cells)
    and route.cells[route.cells.size - 1] == cell
    and route.bubbles == bubbles_crossed(route.cells, bubble_count)
}

// `found` is none only if there's no way in at all.
pub spec fn is_shortest(shapes: [Shape], bubble_count: Int, found: Route?, cell: Int) -> Bool {
  (if found is some(route) { leads_to(shapes, bubble_count, route, cell) })
    and (every cells: List<Int> {
      if is_way_in(shapes, cells) and cells[cells.size - 1] == cell {
        is_within(found, bubbles_crossed(cells, bubble_count))
      }
    })
}

// For each cell, the way in that crosses the fewest bubbles.
pub fn shortest_routes(shapes: [Shape], bubble_count: Int) -> List<Route?> {
  claim result.size == shapes.size

  // Each route is real, so no egg is told that it's in more danger than it is.
  claim every cell, found in result {
    if found is some(route) { leads_to(shapes, bubble_count, route, cell) }
  }

  // There's no shorter way in, so no egg is told that it's safer than it is.
  claim every cells: List<Int> {
    if is_way_in(shapes, cells) {
      is_within(result[cells[cells.size - 1]], bubbles_crossed(cells, bubble_count))
    }
  }

  var routes: List<Route?> = List.filled_by(shapes.size, cell => {
    if shapes[cell].touches_air() { some(Route { cells: [cell], bubbles: 0 }) } else { none }
  })

  while find_shortcut(shapes, bubble_count, routes) is some((cell, route)) {
    decreases (
      routes.count(found => found is none),
      routes.sum(found => max(found?.bubbles else 0, 0)),
    )

    // The routes are real from the start, and only ever get shorter.
    invariant every i, found in routes {
      if found is some(known) { leads_to(shapes, bubble_count, known, i) }
    }

    routes[cell] = route
  }

  prove every cells: List<Int> {
    if is_way_in(shapes, cells) {
      is_within(routes[cells[cells.size - 1]], bubbles_crossed(cells, bubble_count))
    }
  } by {
    nothing_is_shorter(shapes, bubble_count, routes, cells)
  }

  routes
}

// Finds a cell that has a better route through one of its neighbors than the one that's known.
fn find_shortcut(shapes: [Shape], bubble_count: Int, routes: [Route?]) -> (Int, Route)? {
  proved require routes.size == shapes.size
  proved require every i, found in routes {
    if found is some(known) { leads_to(shapes, bubble_count, known, i) }
  }

  claim if result is none { has_no_shortcut(shapes, bubble_count, routes) }
  claim if result is some((cell, route)) {
    0 <= cell < routes.size
      and leads_to(shapes, bubble_count, route, cell)
      and not is_within(routes[cell], route.bubbles)
  }

  for from, found in routes {
    route = found else continue
    bubbles = route.bubbles + thickness(from, bubble_count)
    for to, best in routes {
      if best is some(known) and known.bubbles <= bubbles { continue }
      if share_wall(shapes, from, to) { return (to, Route { cells: route.cells + [to], bubbles }) }
    }
  }

  none
}

// One egg gives no shelter to another.
fn thickness(cell: Int, bubble_count: Int) -> Int {
  if cell < bubble_count { 1 } else { 0 }
}

pub spec fn is_within(found: Route?, bubbles: Int) -> Bool {
  found is some(route) and route.bubbles <= bubbles
}

spec fn has_no_shortcut(shapes: [Shape], bubble_count: Int, routes: [Route?]) -> Bool {
  every from, found in routes {
    every to, best in routes {
      if found is some(route) and share_wall(shapes, from, to) {
        is_within(best, route.bubbles + thickness(from, bubble_count))
      }
    }
  }
}

proof fn nothing_is_shorter(shapes: [Shape], bubble_count: Int, routes: [Route?], cells: [Int]) {
  require routes.size == shapes.size and has_no_shortcut(shapes, bubble_count, routes)
  require every i, outline in shapes {
    if outline.touches_air() { is_within(routes[i], 0) }
  }

  require is_way_in(shapes, cells)
  claim is_within(routes[cells[cells.size - 1]], bubbles_crossed(cells, bubble_count))

  if cells.size > 1 {
    nothing_is_shorter(shapes, bubble_count, routes, cells[..cells.size - 1])
  }
}
