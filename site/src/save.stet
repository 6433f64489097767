// What the browser keeps of a game. The foam isn't kept, since playing the moves again rebuilds it.
import json { Json }
import ./game { Game, Refusal, Trail, trail_of }
import ./hinted_turns { hints_on_turns, turns_of_hints }
import ./used_hints { UsedHints }

pub const nest_count = 9999

pub type NestNumber = Int where 1 <= it <= nest_count, "Choose a number from 1 to 9999."

// The fields' names and their order are those of the stored text.
pub data Save {
  nest_number: NestNumber = 1,
  traces: Trail = [],

  // These are the same hints twice: in the older form that hinted_turns.stet explains, and as the
  // trails to their foams. The trails count, if there are any.
  hinted_turns: List<Int> = [],
  hinted_foams: List<Trail?> = [],
}

pub Save is Json

// How much of a saved game didn't come back.
pub type Loss = everything | last_words(Int)

pub fn Save.of(position: Game, hints: UsedHints) -> Save {
  claim result.hints() == hints

  traces = trail_of(position.moves)
  Save {
    nest_number: position.nest_number,
    traces,
    hinted_turns: turns_of_hints(hints, traces),
    hinted_foams: hints.trails,
  }
}

pub fn Save.hints(self) -> UsedHints {
  if @hinted_foams.is_empty() { return hints_on_turns(@hinted_turns, @traces) }
  UsedHints { trails: @hinted_foams }
}

fn followed(position: Game, trace: [Int]) -> Game? {
  turn = position.play(trace) catch Refusal(_) { return none }
  turn.after
}

// The game that comes of playing these traces in turn, if they're all legal.
pub spec fn played(first: Game, traces: [List<Int>]) -> Game? {
  trace = traces.last() else return first
  followed(try played(first, traces[..traces.size - 1]), trace)
}

pub fn Save.replayed(self) -> Game {
  claim never panics
  claim terminates

  // A save that has been damaged is followed just as far as its moves are legal.
  claim result.turn() <= @traces.size
  claim if Game(@nest_number) returns first {
    played(first, @traces[..result.turn()]) is some(position)
      and identical(result, position)
      and (result.turn() == @traces.size or played(first, @traces[..result.turn() + 1]) is none)
  }

  var position = Game(@nest_number)
  spec start = position
  for done, trace in @traces {
    invariant position.turn() == done
    invariant played(start, @traces[..done]) is some(so_far) and identical(position, so_far)

    position = followed(position, trace) else break
  }

  position
}

// `resumed` is the game that this save was replayed to.
pub fn Save.loss(self, resumed: Game) -> Loss? {
  dropped = @traces.size - resumed.turn()
  if dropped == 0 { none } else { :last_words(dropped) }
}

// A save from an earlier version has used as many hints as it had, on the same turns.
pub proof fn older_hints_are_kept(kept: Save) {
  require kept.hinted_foams.is_empty()
  claim if Game(kept.nest_number) returns _
      and kept.replayed() returns resumed
      and kept.hints() returns hints {
    hints.trails.size == kept.hinted_turns.size
      and (every turn in 0..=resumed.turn() {
        hints.covers(resumed.moves[..turn]) == kept.hinted_turns.has(turn)
      })
  }

  if Game(kept.nest_number) returns first and kept.replayed() returns resumed {
    remembers_its_moves(first, kept.traces[..resumed.turn()])
  }
}

// There's a loss exactly when the save can't be played to its end, and it counts the moves from
// the first illegal one on.
pub proof fn loss_is_counted(kept: Save) {
  claim if Game(kept.nest_number) returns first and kept.replayed() returns resumed {
    match kept.loss(resumed) {
      none => played(first, kept.traces) is not none
      some(:last_words(dropped)) => played(first, kept.traces) is none
        and 1 <= dropped <= kept.traces.size
        and played(first, kept.traces[..kept.traces.size - dropped]) is not none
        and played(first, kept.traces[..kept.traces.size - dropped + 1]) is none
      some(:everything) => false
    }
  }

  if Game(kept.nest_number) returns first { was_legal_all_along(first, kept.traces) }
}

// Any game that has been played comes back from its save's text exactly as it was, down to the
// letters that have yet to be dealt. So do the hints that were used.
pub proof fn comes_back(nest_number: NestNumber, traces: List<List<Int>>, hints: UsedHints) {
  claim if Game(nest_number) returns first
      and played(first, traces) is some(position)
      and Save.of(position, hints) returns kept
      and json.encode(kept) returns text
      and json.try_decode<Save>(text) returns found {
    found is some(loaded)
      and loaded.hints() == hints
      and (if loaded.replayed() returns resumed { identical(resumed, position) })
  }

  if Game(nest_number) returns first {
    remembers_its_moves(first, traces)
    was_legal_all_along(first, traces)
  }
}

// In any game that's under way, taking back gives the very game that the other words lead to, and
// playing the last again gives the very game that was left.
pub proof fn takes_back_one_word(nest_number: NestNumber, traces: List<List<Int>>) {
  claim if Game(nest_number) returns first and played(first, traces) is some(position) {
    match position.taken_back() {
      none => traces.is_empty() or position.is_over()
      some(earlier) => traces.last() is some(last)
        and played(first, traces[..traces.size - 1]) is some(before)
        and identical(earlier, before)
        and followed(earlier, last) is some(again)
        and identical(again, position)
    }
  }
}

// The save has every word but the one that was taken back, and its text comes back without it.
pub proof fn stays_gone(nest_number: NestNumber, traces: List<List<Int>>, hints: UsedHints) {
  claim if Game(nest_number) returns first
      and played(first, traces) is some(position)
      and position.taken_back() is some(earlier)
      and Save.of(earlier, hints) returns kept {
    kept.traces == traces[..traces.size - 1]
      and (if json.encode(kept) returns text and json.try_decode<Save>(text) returns found {
        found is some(loaded)
          and (if loaded.replayed() returns resumed { identical(resumed, earlier) })
      })
  }

  takes_back_one_word(nest_number, traces)
  if not traces.is_empty() and Game(nest_number) returns first {
    comes_back(nest_number, traces[..traces.size - 1], hints)
    remembers_its_moves(first, traces[..traces.size - 1])
  }
}

proof fn remembers_its_moves(first: Game, traces: [List<Int>]) {
  require first.moves.is_empty()
  claim if played(first, traces) is some(position) {
    position.nest_number == first.nest_number and trail_of(position.moves) == traces
  }

  if not traces.is_empty() { remembers_its_moves(first, traces[..traces.size - 1]) }
}

proof fn was_legal_all_along(first: Game, traces: [List<Int>]) {
  claim if played(first, traces) is not none {
    every done in 0..=traces.size { played(first, traces[..done]) is not none }
  }

  if not traces.is_empty() { was_legal_all_along(first, traces[..traces.size - 1]) }
}
