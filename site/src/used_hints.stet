// The hints that a game has used. Each belongs to the foam that it was given for.
import ./game { Move, Trail, trail_of }

const hints_per_game = 3

// Each hint has the trail to its foam, unless an older save had forgotten that.
pub data UsedHints { trails: List<Trail?> = [] }

pub fn UsedHints.left(self) -> Int { max(hints_per_game - @trails.size, 0) }

// Whether there was a hint for the foam that these moves lead to.
pub fn UsedHints.covers(self, moves: [Move]) -> Bool {
  claim result == (any trail in @trails { trail == some(trail_of(moves)) })

  @trails.has(some(trail_of(moves)))
}

pub fn UsedHints.allows(self, moves: [Move]) -> Bool {
  claim result == (@covers(moves) or @trails.size < 3)

  @covers(moves) or @left() > 0
}

// These hints, with one for the foam that the moves lead to. A foam's hint is only paid for once.
pub fn UsedHints.including(self, moves: [Move]) -> UsedHints {
  require @allows(moves)
  claim result.covers(moves)
  claim result.trails.size == if @covers(moves) { @trails.size } else { @trails.size + 1 }
  claim result.trails.size <= max(@trails.size, 3)

  // No other foam gains a hint or loses one.
  claim every other: List<Move> {
    if trail_of(other) != trail_of(moves) { result.covers(other) == @covers(other) }
  }

  var hints = copy self
  if not @covers(moves) { hints.trails.push(some(trail_of(moves))) }
  hints
}
