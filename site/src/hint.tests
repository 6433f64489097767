test "every hint can be played, and following them hatches nearly every egg" {
  set_time_limit(120s)
  var position = Game(each(1, 2))
  while suggest(position) is some(trace) { position = position.play(trace).after }
  expect position.turn() == 20 and position.living_eggs() >= 5
}
