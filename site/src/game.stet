// A game, and the turns that take it from laying to hatching.
import random { Rng }
import ./aging { Fate, age, is_due, size_after }
import ./board { Board }
import ./egg { Egg, drops_after, most_drops }
import ./foam { Foam, egg_count, first_bubble_count, first_foam, only_these_are_gone }
import ./reletter { has_room_for_word, has_word, letters_move_no_walls, reletter_if_stuck }
import ./safety { Route, is_shortest, shortest_routes }
import ./walls { has_no_slivers }
import ./weather { bubbles_due, safety_needed, turn_count }
import ./words { is_word, longest_word, shortest_word }

// Aging stops here, so that there's always enough foam to trace a word in.
const fewest_bubbles = 24

pub type Refusal = game_over | not_a_chain | too_short | too_long | not_a_word

// `sheltered` counts the living eggs that the word left deep enough for its turn's weather.
pub data Move { trace: List<Int>, word: Text, sheltered: Int }

// The traces that lead from a new nest to a foam. The same trail always leads to the same foam.
pub type Trail = List<List<Int>>

pub fn trail_of(moves: [Move]) -> Trail {
  claim result.size == moves.size and (every turn, move in moves { result[turn] == move.trace })

  moves.map(move => move.trace)
}

pub type Game {
  pub readonly nest_number: Int,
  pub readonly foam: Foam,
  pub readonly board: Board,
  pub readonly eggs: List<Egg>,
  pub readonly moves: List<Move>,
  pub readonly has_fallen_apart: Bool,
  rng: Rng,

  // The game as it was before its last word, so that taking that back needs no replay.
  previous: Frozen<Game>? = none,
}
  claim @moves.size <= turn_count
  claim every move in @moves { 0 <= move.sheltered <= egg_count }
  claim @foam.bubbles.size >= fewest_bubbles
  claim @foam.next_id <= first_bubble_count + 2 * longest_word * @moves.size
  claim identical(@board, @foam.board()) and @board.letters.size == @foam.bubbles.size
  claim @eggs.size == egg_count and @foam.eggs.size == egg_count
  claim has_no_slivers(@board.shapes)
  // There's always a word to trace, unless no three bubbles make a chain. That ends the game.
  claim if @has_fallen_apart { not has_room_for_word(@board) } else { has_word(@board) }
  claim every i, egg in @eggs {
    is_shortest(@board.shapes, @board.letters.size, egg.route, @board.letters.size + i)
  }

// All that a word leads to, so that it can be forecast and then shown a stage at a time.
pub data Turn {
  just_split: Foam,
  whipped: Foam,
  fates: List<Fate>,
  relettered: List<Int>,
  after: Game,
}

// Whether this is the board that the turn would leave if the frog didn't reletter.
pub spec fn Turn.would_leave(self, unhelped: Board) -> Bool {
  identical(unhelped.shapes, @after.board.shapes)
    and unhelped.letters.size == @whipped.bubbles.size - @fates.size
    and (every i, letter in unhelped.letters { letter == @whipped.bubbles[@fates.size + i].letter })
}

// The same number always gives the same nest.
pub fn Game.new(nest_number: Int) -> Game {
  claim never panics
  claim terminates
  claim result.nest_number == nest_number and result.moves.is_empty()
  claim result.taken_back() is none
  claim result.eggs.size == 6 and (every egg in result.eggs { egg.drops == 5 })

  var rng = random.new(nest_number)
  var nest = first_foam(edit rng)
  relettered = reletter_if_stuck(edit nest, edit rng)
  first_board = nest.board()
  eggs = routes_to_eggs(first_board).map(route => Egg { drops: most_drops, route })
  Game {
    nest_number,
    foam: nest,
    board: first_board,
    eggs,
    moves: [],
    has_fallen_apart: relettered is none,
    rng,
  }
}

pub fn Game.turn(self) -> Int { @moves.size }

pub fn Game.living_eggs(self) -> Int {
  claim result == @eggs.count(egg => egg.drops > 0)

  @eggs.count(egg => egg.is_alive())
}

pub fn Game.is_over(self) -> Bool {
  claim result == (@turn() == 20 or (every egg in @eggs { egg.drops == 0 }) or @has_fallen_apart)

  @turn() == turn_count or @living_eggs() == 0 or @has_fallen_apart
}

pub fn Game.refusal(self, trace: [Int]) -> Refusal? {
  claim if result is none { @board.is_chain(trace) }

  if @is_over() { return :game_over }
  if not @board.is_chain(trace) { return :not_a_chain }
  if trace.size < shortest_word { return :too_short }
  if trace.size > longest_word { return :too_long }
  if not is_word(@board.spell(trace)) { return :not_a_word }
  none
}

// The bubbles that would merge or burst if this trace were played.
pub fn Game.doomed(self, trace: [Int]) -> List<Int> {
  var untouched = @foam.untraced(trace)
  untouched.truncate(@doomed_count(max(trace.size, shortest_word)))
  untouched
}

// How many of the oldest bubbles go after a word of this size.
fn Game.doomed_count(self, word_size: Int) -> Int {
  min(bubbles_due(@turn()), @foam.bubbles.size + word_size - fewest_bubbles)
}

// The claims follow the six stages of a turn, in the order in which the code takes them.
pub fn Game.play(self, trace: [Int]) -> Turn {
  // 1. The word is checked.
  //
  // A legal word always finishes its turn, and any other trace is refused.
  claim never panics
  claim terminates
  claim succeeds
    == (not @is_over()
      and @board.is_chain(trace)
      and 3 <= trace.size <= 8
      and is_word(@board.spell(trace)))

  // 2. Its bubbles split.
  //
  // The bubbles that split are the traced ones.
  claim if succeeds {
    result.just_split.is_split_of(@foam, trace)
      and identical(result.whipped, result.just_split.settled())
  }

  // 3. The oldest bubbles go.
  //
  // Three go at first, four from the ninth turn and five from the seventeenth, but 24 always stay.
  spec due = if @turn() + 1 >= 17 { 5 } else if @turn() + 1 >= 9 { 4 } else { 3 }
  claim if succeeds {
    result.fates.size == min(due, @foam.bubbles.size + trace.size - 24)
  }

  // They're those that were marked as doomed, so none goes without warning.
  claim if succeeds { @doomed(trace).size == result.fates.size }
  claim if succeeds {
    every place, bubble in @foam.bubbles {
      result.after.foam.holds(bubble.id) == not (trace.has(place) or @doomed(trace).has(place))
    }
  }

  // So the foam gains a bubble for each letter, less those that go.
  claim if succeeds {
    result.after.foam.bubbles.size == @foam.bubbles.size + trace.size - result.fates.size
  }

  // Each bursts or merges by how the foam lies once the new bubbles have settled in.
  claim if succeeds {
    every i, fate in result.fates {
      is_due(
        result.whipped.bubbles,
        result.whipped.board().shapes,
        result.fates.size,
        result.fates[..i],
        fate,
      )
    }
  }

  // One that stays has the air of all that merged into it.
  claim if succeeds {
    every i, kept in result.after.foam.bubbles {
      kept.size == size_after(result.whipped.bubbles, result.fates, result.fates.size + i)
    }
  }

  // 4. The frog reletters, if she has to.
  //
  // No letter changes unless the frog points it out, and she never does that if a word was left.
  claim if succeeds {
    every i, letter in result.after.board.letters {
      result.relettered.has(i) or letter == result.whipped.bubbles[result.fates.size + i].letter
    }
  }

  claim if succeeds and not result.relettered.is_empty() {
    any unhelped: Board { result.would_leave(unhelped) and not has_word(unhelped) }
  }

  // 5. The eggs dry.
  //
  // An egg dries by the safety that it has once the foam has settled.
  claim if succeeds {
    every i, egg in result.after.eggs {
      i < @eggs.size
        and egg.drops == drops_after(@eggs[i].drops, egg.safety(), safety_needed(@turn()))
    }
  }

  // One that the air has no way to reach loses nothing.
  claim if succeeds {
    every i, egg in result.after.eggs {
      if egg.route is none { egg.drops >= @eggs[i].drops }
    }
  }

  // 6. The move is noted.
  //
  // A word takes one turn, whether or not the frog reletters.
  claim if succeeds { result.after.turn() == @turn() + 1 }
  claim if succeeds {
    result.after.nest_number == @nest_number
      and trail_of(result.after.moves) == trail_of(@moves) + [trace]
  }

  // The move has its word and the eggs that it sheltered, and the earlier ones stay.
  claim if succeeds {
    result.after.moves[..@turn()] == @moves
      and result.after.moves[@turn()].word == @board.spell(trace).utf8_lossy()
      and result.after.moves[@turn()].sheltered
        == result.after.eggs.count(egg => egg.drops > 0 and egg.safety() >= safety_needed(@turn()))
  }

  // Unless it ends the game, the word can be taken back, which leaves no sign of it.
  claim if succeeds and not result.after.is_over() {
    result.after.taken_back() is some(earlier) and identical(earlier, self)
  }

  if @refusal(trace) is some(reason) { fail reason }

  var rng = @rng
  just_split = @foam.split(trace, edit rng)
  whipped = just_split.settled()
  var nest = copy whipped
  fates = age(edit nest, @doomed_count(trace.size))
  nest = nest.settled()
  spec aged = nest
  relettered = reletter_if_stuck(edit nest, edit rng)
  proof letters_move_no_walls(nest, aged)
  proof only_these_are_gone(@foam, trace, just_split, fates.size, nest)

  next_board = nest.board()
  eggs = @dried_eggs(routes_to_eggs(next_board))
  sheltered = eggs.count(egg => egg.is_alive() and egg.safety() >= safety_needed(@turn()))
  moves = copy @moves + [Move { trace, word: @board.spell(trace).utf8_lossy(), sheltered }]
  after = Game {
    nest_number: @nest_number,
    foam: nest,
    board: next_board,
    eggs,
    moves,
    has_fallen_apart: relettered is none,
    rng,
    previous: Frozen.of(copy self),
  }

  Turn { just_split, whipped, fates, relettered: relettered else [], after }
}

// The game without its last word, unless it has none or is finished.
pub fn Game.taken_back(self) -> Game? {
  claim never panics
  claim if @is_over() { result is none }

  if @is_over() { return none }
  (try @previous).value
}

fn Game.dried_eggs(self, routes: [Route?]) -> List<Egg> {
  needed = safety_needed(@turn())
  List.filled_by(routes.size, i => {
    moved = Egg { ..@eggs[i], route: routes[i] }
    Egg { ..moved, drops: drops_after(moved.drops, moved.safety(), needed) }
  })
}

fn routes_to_eggs(board: Board) -> List<Route?> {
  claim result.size == board.shapes.size - board.letters.size
  claim every i, route in result {
    is_shortest(board.shapes, board.letters.size, route, board.letters.size + i)
  }

  shortest_routes(board.shapes, board.letters.size)[board.letters.size..]
}
