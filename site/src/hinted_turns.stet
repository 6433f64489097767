// The older form of a save's hints, which only gives the turn that each was used on.
//
// It's read because a browser may hold a save from an earlier version. It's still written because a
// tab that's running such a version knows no other form, and would give the hints back. That tab
// also leaves out the foams when it saves, so the turns are then all that there is.
import ./game { Trail }
import ./used_hints { UsedHints }

// This stands for a turn that's no longer part of the game.
const dropped_turn = -1

// `played` is the trail of the saved game.
pub fn turns_of_hints(hints: UsedHints, played: Trail) -> List<Int> {
  hints.trails.map(hint => {
    if hint is some(trail) and played.starts_with(trail) { trail.size } else { dropped_turn }
  })
}

// Each hint goes to the foam that the saved game had reached by its turn.
pub fn hints_on_turns(turns: [Int], played: Trail) -> UsedHints {
  UsedHints { trails: turns.map(turn => trail_to(turn, played)) }
}

fn trail_to(turn: Int, played: Trail) -> Trail? {
  if 0 <= turn <= played.size { played[..turn] } else { none }
}
