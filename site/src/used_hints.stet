// The hints that a game has used. Each belongs to the foam that it was given for.
import ./game { Move }

const hints_per_game = 3

// A foam is known by the traces that lead to it. An older save may have forgotten a hint's foam.
pub data UsedHints { foams: List<List<List<Int>>?> = [] }

pub fn UsedHints.left(self) -> Int { max(hints_per_game - @foams.size, 0) }

// Whether there was a hint for the foam that these moves lead to.
pub fn UsedHints.covers(self, moves: [Move]) -> Bool {
  claim result == (any foam in @foams { foam == some(moves.map(move => move.trace)) })

  @foams.has(some(moves.map(move => move.trace)))
}

pub fn UsedHints.allows(self, moves: [Move]) -> Bool {
  claim result == (@covers(moves) or @foams.size < 3)

  @covers(moves) or @left() > 0
}

// These hints, with one for the foam that the moves lead to. A foam's hint is only paid for once.
pub fn UsedHints.including(self, moves: [Move]) -> UsedHints {
  require @allows(moves)
  claim result.covers(moves)
  claim result.foams.size == if @covers(moves) { @foams.size } else { @foams.size + 1 }
  claim result.foams.size <= max(@foams.size, 3)

  // No other foam gains a hint or loses one.
  claim every other: List<Move> {
    if other.map(move => move.trace) != moves.map(move => move.trace) {
      result.covers(other) == @covers(other)
    }
  }

  var hints = copy self
  if not @covers(moves) { hints.foams.push(some(moves.map(move => move.trace))) }
  hints
}
