// Which words can be traced. A trace is a list of bubbles, each given by its place on the board.
import ./shape { Shape, share_wall }

// The first shapes are those of the bubbles, which have the letters. Any others are eggs.
pub data Board { letters: List<u8>, shapes: List<Shape> }

// A chain goes from bubble to bubble through shared walls, and never comes to one twice.
pub fn Board.is_chain(self, trace: [Int]) -> Bool {
  claim result == (every i, bubble in trace {
    0 <= bubble < @letters.size
      and not trace[..i].has(bubble)
      and (i == 0 or share_wall(@shapes, trace[i - 1], bubble))
  })

  for i, bubble in trace {
    if not @can_follow(trace[..i], bubble) { return false }
  }

  true
}

pub fn Board.can_follow(self, trace: [Int], bubble: Int) -> Bool {
  if not (0 <= bubble < @letters.size) or trace.has(bubble) { return false }
  last = trace.last() else return true
  share_wall(@shapes, last, bubble)
}

pub fn Board.spell(self, trace: [Int]) -> List<u8> {
  require every bubble in trace { 0 <= bubble < @letters.size }
  claim never panics

  trace.map(bubble => @letters[bubble])
}

pub spec fn Board.traces(self, trace: [Int], word: [u8]) -> Bool {
  @is_chain(trace)
    and trace.size == word.size
    and (every i, bubble in trace { @letters[bubble] == word[i] })
}

// Every chain that spells the word.
pub fn Board.chains_for(self, word: [u8]) -> List<List<Int>> {
  claim every trace in result { @traces(trace, word) }
  claim every trace: List<Int> {
    if @traces(trace, word) { result.has(trace) }
  }

  var chains: List<List<Int>> = [[]]
  for done, letter in word {
    // These chains all spell the word so far.
    invariant every trace in chains { @traces(trace, word[..done]) }

    // No other does.
    invariant every trace: List<Int> {
      if @traces(trace, word[..done]) { chains.has(trace) }
    }

    chains = @lengthened(chains, letter)
    prove every trace: List<Int> {
      if @traces(trace, word[..done + 1]) { chains.has(trace) }
    } by {
      prove @traces(trace[..done], word[..done])
    }
  }

  chains
}

// Each way of adding a bubble with this letter to one of the chains.
fn Board.lengthened(self, starts: [List<Int>], letter: u8) -> List<List<Int>> {
  claim every chain in result {
    chain.last() is some(bubble)
      and starts.has(chain[..chain.size - 1])
      and @can_follow(chain[..chain.size - 1], bubble)
      and @letters[bubble] == letter
  }

  claim every start in starts {
    every bubble, held in @letters {
      if held == letter and @can_follow(start, bubble) { result.has(start + [bubble]) }
    }
  }

  var chains = List<List<Int>>()
  for start in starts {
    for bubble, held in @letters {
      if held == letter and @can_follow(start, bubble) { chains.push(start + [bubble]) }
    }
  }

  chains
}

pub fn Board.can_trace(self, word: [u8]) -> Bool {
  claim result == (any trace: List<Int> { @traces(trace, word) })

  not @chains_for(word).is_empty()
}
