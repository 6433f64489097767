// What a game is worth. Scores are worked out from its moves and hints, and have no effect on play.
import json
import ./game { Game, Move, trail_of }
import ./save { NestNumber, Save, comes_back, played }
import ./used_hints { UsedHints }

pub const points_per_tadpole = 50
pub const points_per_drop = 10

// No word has any other length.
pub table worth_of(letters: Int) -> Int {
  3    => 1
  4    => 2
  5    => 4
  6    => 6
  7    => 9
  8    => 12
  else => 0
}

// How one word's points are reached.
pub data Tally { worth: Int, sheltered: Int, is_repeat: Bool, is_halved: Bool }

pub fn Tally.of(moves: [Move], hints: UsedHints, turn: Int) -> Tally {
  move = moves[turn]
  Tally {
    worth: worth_of(move.trace.size),
    sheltered: move.sheltered,
    is_repeat: moves[..turn].any(earlier => earlier.word == move.word),
    is_halved: hints.covers(moves[..turn]),
  }
}

// This is for the word that has just been played, or for the one that a forecast tries.
pub fn Tally.of_last_word(position: Game, hints: UsedHints) -> Tally {
  Tally.of(position.moves, hints, position.turn() - 1)
}

pub fn Tally.points(self) -> Int {
  if @is_repeat { return 0 }
  if @is_halved { @worth * @sheltered / 2 } else { @worth * @sheltered }
}

pub data Score { word_points: List<Int>, for_tadpoles: Int }

pub fn Score.of(position: Game, hints: UsedHints) -> Score {
  claim result.word_points.size == position.turn()
  claim every turn, move in position.moves {
    if 3 <= move.trace.size <= 8 {
      full = [1, 2, 4, 6, 9, 12][move.trace.size - 3] * move.sheltered
      is_repeat = any earlier in 0..turn { position.moves[earlier].word == move.word }
      had_hint = hints.covers(position.moves[..turn])
      result.word_points[turn] == if is_repeat { 0 } else if had_hint { full / 2 } else { full }
    }
  }

  claim result.for_tadpoles
    == if position.is_over() {
      position.eggs.sum(egg => if egg.drops > 0 { 50 + 10 * egg.drops } else { 0 })
    } else {
      0
    }

  // No word takes points away, or is worth more than eight letters over all six eggs.
  claim every points in result.word_points { 0 <= points <= 72 }

  word_points =
    List.filled_by(position.turn(), turn => Tally.of(position.moves, hints, turn).points())
  tadpoles = position.eggs.filter(egg => position.is_over() and egg.is_alive())
  Score {
    word_points,
    for_tadpoles: tadpoles.sum(egg => points_per_tadpole + points_per_drop * egg.drops),
  }
}

pub fn Score.for_words(self) -> Int { @word_points.sum() }

pub fn Score.total(self) -> Int {
  claim result == @word_points.sum() + @for_tadpoles

  @for_words() + @for_tadpoles
}

// A word adds the points that its forecast gave, and changes no earlier word's.
pub proof fn forecast_is_kept(before: Game, trace: List<Int>, hints: UsedHints) {
  claim if before.play(trace) returns turn
      and Tally.of_last_word(turn.after, hints) returns forecast
      and Score.of(before, hints) returns earlier
      and Score.of(turn.after, hints) returns later {
    later.word_points == earlier.word_points + [forecast.points()]
  }
}

// Taking a hint costs nothing that has already been scored.
pub proof fn hint_takes_nothing_back(position: Game, hints: UsedHints) {
  require hints.allows(position.moves)
  claim if hints.including(position.moves) returns with_hint
      and Score.of(position, hints) returns earlier
      and Score.of(position, with_hint) returns later {
    later == earlier
  }
}

// Once a foam has had a hint, any word that's played on it scores half, in whichever game comes
// to it by the same trail.
pub proof fn hint_is_never_dodged(hinted: Game, hints: UsedHints, later: Game) {
  require later.turn() > hinted.turn()
  require trail_of(later.moves[..hinted.turn()]) == trail_of(hinted.moves)
  claim if hints.covers(hinted.moves)
      and Score.of(later, hints) returns score
      and Score.of(later, UsedHints {}) returns unhinted {
    score.word_points[hinted.turn()] == unhinted.word_points[hinted.turn()] / 2
  }
}

// Taking a word back leaves the score that there was before it, whichever foams had hints.
pub proof fn score_goes_back(before: Game, trace: List<Int>, hints: UsedHints) {
  claim if before.play(trace) returns turn
      and turn.after.taken_back() is some(earlier)
      and Score.of(before, hints) returns score
      and Score.of(earlier, hints) returns restored {
    restored == score
  }
}

// Any game that has been played has the same score when it comes back from its save's text.
pub proof fn score_comes_back(nest_number: NestNumber, traces: List<List<Int>>, hints: UsedHints) {
  claim if Game(nest_number) returns first
      and played(first, traces) is some(position)
      and Score.of(position, hints) returns score
      and Save.of(position, hints) returns kept
      and json.encode(kept) returns text
      and json.try_decode<Save>(text) returns found
      and found is some(loaded)
      and loaded.replayed() returns resumed
      and loaded.hints() returns loaded_hints
      and Score.of(resumed, loaded_hints) returns reloaded {
    reloaded == score
  }

  comes_back(nest_number, traces, hints)
}
