import ./game { Game }
import ./players { Style, play_through, tall_nest }

test "the nest fits above the pond on any screen, and a pixel leads back to its point" {
  size =
    each(Vector(320.0, 540.0), Vector(390.0, 720.0), Vector(960.0, 800.0), Vector(2200.0, 1300.0))
  position = Game(each(1, 2))
  camera = Camera.framing(position.foam, size)
  for edge in position.board.shapes.flat_map(outline => outline.edges) {
    pixel = camera.on_canvas(edge.from)
    expect 0.0 < pixel.x < size.x and 0.0 < pixel.y < size.y - pond_depth
    expect camera.in_nest(pixel).distance_to(edge.from) < 1e-6
  }
}

test "all through a game and on any screen, both the frog and the nest are in the picture" {
  set_time_limit(5m)
  for position in play_through(63, each(Style.all)) + [tall_nest.replayed()] {
    for (width, height) in [
      (320.0, 512.0), (390.0, 690.0), (800.0, 512.0), (936.0, 800.0), (2200.0, 1300.0),
    ] {
      camera = Camera.framing(position.foam, Vector(width, height))

      // These are the top of her right eye, when she leans furthest, and her right knee.
      frog = [Vector(7.0, -86.3), Vector(55.5, -30.0)].map(
        part => camera.perch + part * frog_size(camera.perch)
      )
      for point in position.board.shapes.flat_map(outline => outline.edges).map(edge => edge.from)
          + frog {
        pixel = camera.on_canvas(point)
        expect 0.0 < pixel.x < width and 0.0 < pixel.y < height - pond_depth
      }
    }
  }
}
