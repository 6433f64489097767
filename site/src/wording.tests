import ./grids { block, square_cells }
import ./save { Save }

expect about(["Fern", "Iris", "Rose"], "lost water") == "Fern, Iris and Rose lost water."

test "a single point or egg isn't plural" {
  tally = Tally { worth: 1, sheltered: 1, is_repeat: false, is_halved: false }
  expect explain_points(tally) == "1 point (1 × 1 egg)."
  expect explain_points(Tally { ..tally, is_halved: true })
    == "0 points (1 × 1 egg, halved for the hint)."
}

test "the player is told when the frog reletters" {
  turn = Game(1).play(Game(1).board.chains_for("torch")[0])
  expect not report(Game(1), turn, UsedHints {}).contains("relettered")
  said = report(Game(1), Turn { ..turn, relettered: [4, 9, 2, 30] }, UsedHints {})
  expect said.ends_with("No word was left, so the frog relettered 4 bubbles for free.")
}

test "a bubble that touches no other bubble is described without a gap" {
  traces: List<List<Int>> = [[4, 9, 0], [3, 24, 4], [24, 28, 26], [12, 23, 24]]
  position = Save { nest_number: 2476, traces }.replayed()
  expect describe_bubble(position.board, 17) == "R, touching Sunny, the air"
}

type Neighbor = absent | bubble | egg

test "a bubble's description lists just what's round it, whatever that is" {
  var bubbles: List<(Int, Int)> = [(0, 0)], eggs = List<(Int, Int)>()
  for place in [(0, -1), (1, 0), (0, 1), (-1, 0)] {
    match each(Neighbor.all) {
      :bubble => bubbles.push(place)
      :egg => eggs.push(place)
      :absent => {}
    }
  }

  board = Board { letters: "xabcd".bytes[..bubbles.size], shapes: square_cells(bubbles + eggs) }
  parts = [
    ["", "A", "A B", "A B C", "A B C D"][bubbles.size - 1],
    ["", "Pearl", "Pearl, Coral", "Pearl, Coral, Sunny", "Pearl, Coral, Sunny, Fern"][eggs.size],
    if board.shapes.size < 5 { "the air" } else { "" },
  ]
  expect describe_bubble(board, 0) == "X, touching " + parts.filter(it => it != "").join(", ")
}

test "a bubble that's adrift in a closed hole touches nothing" {
  ring = block(5, 5).filter(((column, row)) => column % 4 == 0 or row % 4 == 0)
  board = Board { letters: List.filled(17, u8('x')), shapes: square_cells(ring + [(2, 2)]) }
  expect describe_bubble(board, 16) == "X, touching nothing"
}
