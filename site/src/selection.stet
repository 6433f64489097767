// The word that the player is putting together, by pointer or by keyboard.
import ./board { Board }
import ./vector { Vector }

// A drag picks up a bubble only in this share of its width, so that it can clip others' corners.
const core = 0.72

// `stray` holds letters that were typed after the last one that could be traced.
pub data Selection { trace: List<Int> = [], stray: List<u8> = [] }

pub fn Selection.is_empty(self) -> Bool { @trace.is_empty() and @stray.is_empty() }

// Goes back to the bubble if it's in the word, adds it if it can follow, or else starts afresh.
pub fn Selection.pressed(self, board: Board, bubble: Int) -> Selection {
  require 0 <= bubble < board.letters.size
  claim if board.is_chain(@trace) { board.is_chain(result.trace) }
  claim result.trace.last() == bubble

  if @trace.find(bubble) is some(at) { return Selection { trace: @trace[..at + 1] } }
  Selection { trace: if board.can_follow(@trace, bubble) { @trace + [bubble] } else { [bubble] } }
}

// A quick drag is reported in long jumps, so this looks at the points in between too.
pub fn Selection.dragged(self, board: Board, from: Vector, to: Vector) -> Selection {
  claim if board.is_chain(@trace) { board.is_chain(result.trace) }

  var trace = @trace
  steps = (from.distance_to(to) / 6.0).to_int_clamped(1, 200)
  for step in 0..steps {
    bubble =
      bubble_at(board, from.toward(to, F64(step + 1) / F64(steps)), reach: core) else continue
    if trace.size >= 2 and trace[trace.size - 2] == bubble {
      trace.truncate(trace.size - 1)
    } else if board.can_follow(trace, bubble) {
      trace.push(bubble)
    }
  }

  Selection { ..self, trace }
}

// Keeps the bubbles that are already chosen if it can, and otherwise moves to where the letters
// are.
pub fn Selection.typed(self, board: Board, letter: u8) -> Selection {
  claim if board.is_chain(@trace) { board.is_chain(result.trace) }

  // No letter is dropped or changed, so the word that's played is the one that was typed.
  claim if board.is_chain(@trace) {
    board.spell(result.trace) + result.stray == board.spell(@trace) + @stray + [letter]
  }

  // A letter is left stray only if no chain spells the word so far.
  claim if board.is_chain(@trace) and @stray.is_empty() {
    every chain: List<Int> {
      if board.traces(chain, board.spell(@trace) + [letter]) { result.stray.is_empty() }
    }
  }

  chains = board.chains_for(board.spell(@trace) + [letter])
  if chains.is_empty() or not @stray.is_empty() {
    return Selection { ..self, stray: @stray + [letter] }
  }

  Selection { trace: chains.first_where(chain => chain[..@trace.size] == @trace) else chains[0] }
}

pub fn Selection.shortened(take self) -> Selection {
  claim every board: Board {
    if board.is_chain(old @trace) { board.is_chain(result.trace) }
  }

  if @stray.pop() is none { _ = @trace.pop() }
  self
}

// Moves to the next or the previous place where the same letters can be traced.
pub fn Selection.moved(self, board: Board, step: Int) -> Selection {
  claim if board.is_chain(@trace) {
    board.is_chain(result.trace)
      and board.spell(result.trace) == board.spell(@trace)
      and result.stray == @stray
  }

  chains = board.chains_for(board.spell(@trace))
  at = chains.find(@trace) else return self
  Selection { ..self, trace: chains[(at + step).floor_mod(chains.size)] }
}

// `reach` is the share of each bubble's width that counts.
pub fn bubble_at(board: Board, point: Vector, reach: F64 = 1.0) -> Int? {
  bubble = try board.shapes[..board.letters.size].find_where(outline => outline.contains(point))
  found = board.shapes[bubble]
  if found.contains(found.middle().toward(point, 1.0 / reach)) { bubble } else { none }
}
