import ./game { about_to_fall_apart }
import ./players { about_to_repeat, after_words, all_dry_out, all_moves, fern_dries_out }

expect [3, 4, 5, 6, 7, 8].map(worth_of) == [1, 2, 4, 6, 9, 12]

fn hints_on(position: Game, hinted_turns: [Int]) -> UsedHints {
  Save { traces: trail_of(position.moves), hinted_turns }.hints()
}

test "a word's worth is multiplied by the sheltered eggs, and a hint halves it, rounded down" {
  position = after_words(1, ["torch", "par", "bolero"])
  expect Score.of(Game(1), UsedHints {}).total() == 0
  expect Score.of(position, UsedHints {}) == Score { word_points: [24, 5, 36], for_tadpoles: 0 }
  expect Score.of(position, hints_on(position, [1])).word_points == [24, 2, 36]
  expect Score.of(position, hints_on(position, [2, 0, 2])).word_points == [12, 5, 18]
  expect Score.of(position, hints_on(position, [-1, 3])).total() == 65
}

test "a repeat scores nothing, with or without a hint, and the first playing keeps its points" {
  before = about_to_repeat.replayed()
  after = before.play(before.board.chains_for("ate")[0]).after
  expect Score.of(after, hints_on(after, each(List<Int>(), [3]))).word_points == [6, 6, 6, 0]
}

test "an egg that has dried out isn't counted however deep it is, and tadpoles count at the end" {
  set_time_limit(120s)
  score = Score.of(fern_dries_out.replayed(), UsedHints {})
  expect score.word_points
    == [54, 54, 54, 72, 72, 24, 36, 36, 72, 36, 72, 72, 45, 36, 60, 60, 45, 18, 48, 60]
  expect (score.for_words(), score.for_tadpoles, score.total()) == (1026, 470, 1496)
}

test "a game in which every egg dries out keeps its words' points" {
  set_time_limit(120s)
  score = Score.of(all_dry_out.replayed(), UsedHints {})
  expect score.word_points.last() == 0 and score.for_tadpoles == 0 and score.total() == 57
}

test "the tadpoles count when the foam falls apart too" {
  position = about_to_fall_apart()
  end = position.play(all_moves(position)[0]).after
  expect end.living_eggs() == 6
  expect Score.of(end, UsedHints {}).for_tadpoles == 300 + 10 * end.eggs.sum(egg => egg.drops)
}
