// What a game is worth. Scores are worked out from its moves and hints, and have no effect on play.
import json
import ./game { Game, Move }
import ./save { NestNumber, Save, comes_back, played }

pub const points_per_tadpole = 50
pub const points_per_drop = 10

// No word has any other length.
pub table worth_of(letters: Int) -> Int {
  3    => 1
  4    => 2
  5    => 4
  6    => 6
  7    => 9
  8    => 12
  else => 0
}

// How one word's points are reached.
pub data Tally { worth: Int, sheltered: Int, is_repeat: Bool, is_halved: Bool }

pub fn Tally.of(moves: [Move], hinted_turns: [Int], turn: Int) -> Tally {
  move = moves[turn]
  Tally {
    worth: worth_of(move.trace.size),
    sheltered: move.sheltered,
    is_repeat: moves[..turn].any(earlier => earlier.word == move.word),
    is_halved: hinted_turns.has(turn),
  }
}

// This is for the word that has just been played, or for the one that a forecast tries.
pub fn Tally.of_last_word(position: Game, hinted_turns: [Int]) -> Tally {
  Tally.of(position.moves, hinted_turns, position.turn() - 1)
}

pub fn Tally.points(self) -> Int {
  if @is_repeat { return 0 }
  if @is_halved { @worth * @sheltered / 2 } else { @worth * @sheltered }
}

pub data Score { word_points: List<Int>, for_tadpoles: Int }

pub fn Score.of(position: Game, hinted_turns: [Int]) -> Score {
  claim result.word_points.size == position.turn()
  claim every turn, move in position.moves {
    if 3 <= move.trace.size <= 8 {
      full = [1, 2, 4, 6, 9, 12][move.trace.size - 3] * move.sheltered
      is_repeat = any earlier in 0..turn { position.moves[earlier].word == move.word }
      result.word_points[turn]
        == if is_repeat { 0 } else if hinted_turns.has(turn) { full / 2 } else { full }
    }
  }

  claim result.for_tadpoles
    == if position.is_over() {
      position.eggs.sum(egg => if egg.drops > 0 { 50 + 10 * egg.drops } else { 0 })
    } else {
      0
    }

  // No word takes points away, or is worth more than eight letters over all six eggs.
  claim every points in result.word_points { 0 <= points <= 72 }

  word_points =
    List.filled_by(position.turn(), turn => Tally.of(position.moves, hinted_turns, turn).points())
  tadpoles = position.eggs.filter(egg => position.is_over() and egg.is_alive())
  Score {
    word_points,
    for_tadpoles: tadpoles.sum(egg => points_per_tadpole + points_per_drop * egg.drops),
  }
}

pub fn Score.for_words(self) -> Int { @word_points.sum() }

pub fn Score.total(self) -> Int {
  claim result == @word_points.sum() + @for_tadpoles

  @for_words() + @for_tadpoles
}

// A word adds the points that its forecast gave, and changes no earlier word's.
pub proof fn forecast_is_kept(before: Game, trace: List<Int>, hinted_turns: List<Int>) {
  claim if before.play(trace) returns turn
      and Tally.of_last_word(turn.after, hinted_turns) returns forecast
      and Score.of(before, hinted_turns) returns earlier
      and Score.of(turn.after, hinted_turns) returns later {
    later.word_points == earlier.word_points + [forecast.points()]
  }
}

// Taking a hint costs nothing that has already been scored.
pub proof fn hint_takes_nothing_back(
  position: Game,
  hinted_turns: List<Int>,
  with_hint: List<Int>,
) {
  require with_hint == hinted_turns + [position.turn()]
  claim if Score.of(position, hinted_turns) returns earlier
      and Score.of(position, with_hint) returns later {
    later == earlier
  }
}

// Taking a word back leaves the score that there was before it, whichever turns had hints.
pub proof fn score_goes_back(before: Game, trace: List<Int>, hinted_turns: List<Int>) {
  claim if before.play(trace) returns turn
      and turn.after.taken_back() is some(earlier)
      and Save.of(turn.after, hinted_turns) returns whole
      and whole.hints_used(earlier) returns hints
      and Score.of(before, hinted_turns) returns score
      and Score.of(earlier, hints) returns restored {
    restored == score
  }
}

// Any game that has been played has the same score when it comes back from its save's text.
pub proof fn score_comes_back(
  nest_number: NestNumber,
  traces: List<List<Int>>,
  hinted_turns: List<Int>,
) {
  claim if Game(nest_number) returns first
      and played(first, traces) is some(position)
      and Score.of(position, hinted_turns) returns score
      and Save.of(position, hinted_turns) returns kept
      and json.encode(kept) returns text
      and json.try_decode<Save>(text) returns found
      and found is some(loaded)
      and loaded.replayed() returns resumed
      and loaded.hints_used(resumed) returns hints
      and Score.of(resumed, hints) returns reloaded {
    reloaded == score
  }

  comes_back(nest_number, traces, hinted_turns)
}
