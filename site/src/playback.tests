fn second_turn() -> Playback {
  before = Game(1).play(Game(1).board.chains_for("torch")[0]).after
  Playback { before, turn: before.play(before.board.chains_for("par")[0]) }
}

test "the playback starts from the foam as it was" {
  shown = second_turn()
  area = shown.picture_at(0.0).shapes.sum(outline => outline.area())
  expect (area / shown.before.board.shapes.sum(outline => outline.area())).is_near(1.0, 0.01)
}

test "the playback ends on the foam that's played next, with the merged bubbles swallowed" {
  shown = second_turn()
  left = shown.picture_at(settled_at).shapes.filter(outline => not outline.edges.is_empty())
  expect left.size == shown.turn.after.board.shapes.size
  for i, outline in shown.turn.after.board.shapes {
    expect outline.middle().distance_to(left[i].middle()) < 1.0
  }
}

test "the bubbles that stay amber as the word splits are those that were marked before it" {
  shown = second_turn()
  doomed = shown.before.doomed(shown.turn.after.moves[1].trace)
  amber = shown.picture_at(0.3).faces.filter(face => face.mark == :doomed)
  expect amber.map(face => face.letter) == shown.before.board.spell(doomed) and amber.size == 3
}
