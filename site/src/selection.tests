import ./grids { sample_board }

fn type_out(letters: Str) -> Selection {
  var chosen = Selection {}
  for letter in letters.bytes { chosen = chosen.typed(sample_board(), letter) }
  chosen
}

test "a press adds a neighbor, goes back to an earlier bubble, or starts again" {
  chosen = Selection { trace: [0, 1, 2] }
  expect chosen.pressed(sample_board(), 5).trace == [0, 1, 2, 5]
  expect chosen.pressed(sample_board(), 1).trace == [0, 1]
  expect chosen.pressed(sample_board(), 4).trace == [4]
}

test "a quick drag picks up each bubble on its way, and dragging back lets go of them" {
  (left, right) = (Vector(0.0, 0.0), Vector(100.0, 0.0))
  chosen = Selection { trace: [0] }.dragged(sample_board(), left, right)
  expect chosen.trace == [0, 1, 2]
  expect chosen.dragged(sample_board(), right, left).trace == [0]
}

test "a drag across a corner or into an egg picks up nothing" {
  expect Selection { trace: [0] }.dragged(
    sample_board(),
    Vector(4.0, 0.0),
    Vector(54.0, 50.0),
  ).trace == [0]
  expect Selection { trace: [7] }.dragged(
    sample_board(),
    Vector(50.0, 100.0),
    Vector(100.0, 100.0),
  ).trace == [7]
}

test "typing moves to wherever the letters can be traced" {
  expect type_out("t").trace == [0] and type_out("te").trace == [5, 2]
  expect type_out("do").moved(sample_board(), 1).trace == [4, 7]
  expect type_out("do").moved(sample_board(), 1).moved(sample_board(), 1).trace == [4, 1]
  expect Selection { trace: [7] }.typed(sample_board(), 'd').trace == [7, 4]
}

test "a letter that can't be traced isn't skipped, but can be rubbed out" {
  expect type_out("mazd") == Selection { trace: [6, 3], stray: "zd".bytes }
  expect type_out("mazd").shortened().shortened() == type_out("ma")
  expect type_out("ma").shortened() == type_out("m")
}
