import ./save { Save }

expect about(["Fern", "Iris", "Rose"], "lost water") == "Fern, Iris and Rose lost water."

test "the player is told when the frog reletters" {
  turn = Game(1).play(Game(1).board.chains_for("torch")[0])
  expect not report(Game(1), turn).contains("relettered")
  said = report(Game(1), Turn { ..turn, relettered: [4, 9, 2, 30] })
  expect said.ends_with("No word was left, so the frog relettered 4 bubbles for free.")
}

test "a bubble that touches no other bubble is described without a gap" {
  traces: List<List<Int>> = [[4, 9, 0], [3, 24, 4], [24, 28, 26], [12, 23, 24]]
  position = Save { nest_number: 2476, traces }.replayed()
  expect describe_bubble(position.board, 17) == "R, touching Sunny, the air"
}
