import json
import ./players { play_through }

// This was saved when the air could still get through sealed cracks.
const earlier_save = `{"nest_number":2,"traces":[[5,34,37],[43,37,42,44],[30,37,5,33],[29,2,4],`
  + `[27,35,16],[33,34,32,2],[13,9,41,42],[37,23,41],[46,44,32,34],[19,17,18,21],[11,14,3],`
  + `[20,17,22],[17,26,27],[20,39,38,7,21],[10,8,22,24],[31,33,32,35],[47,29,27,42],`
  + `[5,0,22,44,42],[43,33,46,39],[34,45,43,40,38]],"hinted_turns":[]}`

test "a game that an earlier version saved is followed to its end" {
  set_time_limit(120s)
  expect json.decode<Save>(earlier_save).replayed().moves.map(move => move.word).join(" ")
    == "rat lats neap one ate iris ilea pee self sage not rad eel oiled shop oily eels elate torr curie"
}

test "a game comes back from its save's text at its start, in its middle and at its end" {
  set_time_limit(120s)
  history = play_through(9999, :careless)
  hints = UsedHints {}.including(history[0].moves).including(history[7].moves)
  for (position, hinted_turns) in [
    (history[0], [0, -1]),
    (history[9], [0, 7]),
    (history[history.size - 1], [0, 7]),
  ] {
    kept = json.decode<Save>(json.encode(Save.of(position, hints)))
    resumed = kept.replayed()
    expect resumed.foam == position.foam and resumed.eggs == position.eggs
    expect resumed.moves == position.moves
      and kept.hints() == hints
      and kept.hinted_turns == hinted_turns
  }
}
