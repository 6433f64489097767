// The word that the frog suggests. It's a good one, but not always the best.
import ./board { Board }
import ./game { Game }
import ./words { is_fit_to_suggest, word_list }

// Trying a word means settling the foam twice, so only the most promising are tried.
const words_tried = 6

pub fn suggest(position: Game) -> List<Int>? {
  claim if result is some(trace) {
    position.board.is_chain(trace) and is_fit_to_suggest(position.board.spell(trace))
  }

  // She only gives up if no word that's fit to suggest can be traced.
  claim if result is none and not position.is_over() {
    every word in word_list() {
      not (position.board.can_trace(word) and is_fit_to_suggest(word))
    }
  }

  if position.is_over() { return none }
  var traces = fit_traces(position.board)
  traces.sort_by(trace => -promise(position, trace))
  traces.truncate(words_tried)
  traces.max_by(trace => health(position.play(trace).after) catch _ {
    panic("a word that was found was refused")
  })
}

fn fit_traces(board: Board) -> List<List<Int>> {
  claim every trace in result {
    board.is_chain(trace) and is_fit_to_suggest(board.spell(trace))
  }

  claim if result.is_empty() {
    every word in word_list() { not (board.can_trace(word) and is_fit_to_suggest(word)) }
  }

  var traces = List<List<Int>>()
  for word in word_list() {
    chains = board.chains_for(word)
    prove every trace in chains { board.spell(trace) == word.bytes }
    if not chains.is_empty() and is_fit_to_suggest(word) { traces.append(chains) }
  }

  traces
}

// A word is promising if it's long, and lies across the air's way to the shallowest eggs.
fn promise(position: Game, trace: [Int]) -> Int {
  helped = position.eggs.filter(
    egg => egg.is_alive() and egg.route is some(route) and route.cells.any(cell => trace.has(cell))
  )
  trace.size + helped.sum(egg => if egg.safety() <= 1 { 2 } else { 0 })
}

fn health(position: Game) -> Int {
  living = position.eggs.filter(egg => egg.is_alive())
  position.foam.bubbles.size + living.sum(egg => 20 + 3 * egg.drops + 2 * min(egg.safety(), 3))
}
