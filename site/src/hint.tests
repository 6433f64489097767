test "every hint can be played, and following them hatches nearly every egg" {
  set_time_limit(120s)
  var position = Game(each(1, 2))
  while suggest(position) is some(trace) { position = position.play(trace).after }
  expect position.turn() == 20 and position.living_eggs() >= 5
}

test "the first hint isn't a slur in the nests where one would be the best word" {
  set_time_limit(120s)
  (nest_number, slur) = each((6327, "limeys"), (8898, "papist"))
  position = Game(nest_number)
  trace = suggest(position) else panic("there's no hint")
  expect position.board.can_trace(slur) and position.play(trace).after.moves[0].word != slur
}

test "the first hint isn't sexual or an insult in the nests where such a word would be the best" {
  set_time_limit(120s)
  (nest_number, unfit) = each(
    (9430, "fellate"),
    (2871, "penises"),
    (8902, "incest"),
    (7306, "pederast"),
    (5523, "molests"),
    (166, "imbecile"),
    (6326, "morons"),
    (1487, "sissies"),
    (2185, "greaser"),
  )
  position = Game(nest_number)
  trace = suggest(position) else panic("there's no hint")
  expect position.board.can_trace(unfit) and position.play(trace).after.moves[0].word != unfit
}
