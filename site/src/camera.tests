import ./game { Game }

test "the nest fits above the pond on any screen, and a pixel leads back to its point" {
  size =
    each(Vector(320.0, 540.0), Vector(390.0, 720.0), Vector(960.0, 800.0), Vector(2200.0, 1300.0))
  position = Game(each(1, 2))
  camera = Camera.framing(position.foam, size)
  for edge in position.board.shapes.flat_map(outline => outline.edges) {
    pixel = camera.on_canvas(edge.from)
    expect 0.0 < pixel.x < size.x and 0.0 < pixel.y < size.y - pond_depth
    expect camera.in_nest(pixel).distance_to(edge.from) < 1e-6
  }
}
