import ./eye { counted_depths, expect_air_as_seen, looks_of }
import ./foam { Bubble, foam_of }
import ./grids { block }
import ./players { Style, after_words, all_dry_out, all_moves, fern_dries_out, play_through }
import ./reletter { is_stuck }
import ./shape { Shape, share_wall }
import ./used_hints { UsedHints }
import ./vector { Vector }
import ./wording { report }
import ./words { pond_words, word_list }

// Walks round just outside `a`, a unit at a time, and counts the steps that land in `b`. This goes
// by the outlines alone, as an eye would, and not by what their edges say is beyond them.
fn seen_contact(a: Shape, b: Shape) -> Int {
  var steps = 0
  for edge in a.edges {
    along = (edge.to - edge.from).direction()
    for step in 0..edge.length().to_int_clamped() {
      if b.contains(edge.from + along * (F64(step) + 0.5) + Vector(along.y, -along.x) * 0.2) {
        steps += 1
      }
    }
  }

  steps
}

fn expect_plain_to_see(shapes: [Shape]) {
  for a, outline in shapes {
    expect outline.area() > 1000.0
    for b in 0..a {
      contact = seen_contact(outline, shapes[b])
      expect if share_wall(shapes, a, b) { contact >= 9 } else { contact == 0 }
    }
  }
}

fn ids(nest: Foam) -> List<Int> { nest.bubbles.map(bubble => bubble.id) }

test "all through a game, the walls that count are those that show, and each letter has room" {
  set_time_limit(120s)
  for position in play_through(each(0..3), each(Style.all)) {
    expect_plain_to_see(position.board.shapes)
  }
}

test "all through a game, safety is what can be counted in the picture, and no hole costs water" {
  set_time_limit(5m)
  history = play_through(each(0..3), each(Style.all))
  for turn, position in history {
    Board { letters, shapes } = position.board
    looks = looks_of(shapes)
    least = counted_depths(shapes, letters.size, looks.map(look => look != :sealed))
    most = counted_depths(shapes, letters.size, looks.map(look => look == :open))
    for i, egg in position.eggs {
      expect least[letters.size + i] <= egg.safety() <= most[letters.size + i]
      if turn > 0 and least[letters.size + i] >= safety_needed(turn - 1) {
        expect egg.drops >= history[turn - 1].eggs[i].drops
      }
    }

    expect_air_as_seen(shapes, looks)
  }
}

test "a turn removes just the traced bubbles and those that were marked as doomed" {
  set_time_limit(120s)
  history = play_through(5, each(Style.all))
  for turn in 1..history.size {
    (before, after) = (history[turn - 1], history[turn])
    trace = after.moves[turn - 1].trace
    gone = ids(before.foam).filter(id => not ids(after.foam).has(id))
    expect gone == (trace + before.doomed(trace)).sorted().map(i => before.foam.bubbles[i].id)
    expect before.doomed(trace).size == (if turn <= 8 { 3 } else if turn <= 16 { 4 } else { 5 })
  }
}

// A game that has somehow come to this foam after this many turns, with four drops in each egg.
pub fn game_with(nest: Foam, turns: Int = 0) -> Game {
  eggs = routes_to_eggs(nest.board()).map(route => Egg { drops: 4, route })
  moves = List.filled(turns, Move { trace: [], word: "", sheltered: 0 })
  Game {
    nest_number: 1,
    foam: nest,
    board: nest.board(),
    eggs,
    moves,
    has_fallen_apart: is_stuck(nest.board()),
    rng: random.new(1),
  }
}

// No real game gets this low, since twenty words of three letters leave 30.
test "aging stops at 24 bubbles, and only those that will go are marked" {
  (bubbles, going) = each((24, 3), (25, 4), (26, 5), (27, 5))
  var nest = Game(1).foam
  nest.remove_oldest(46 - bubbles)
  position = game_with(nest.settled(), turns: 16)
  trace = all_moves(position).first_where(move => move.size == 3) else panic("no short word")
  expect position.doomed([]).size == going and position.doomed(trace).size == going
  expect position.play(trace).after.foam.bubbles.size == bubbles + 3 - going
}

test "a game ends after twenty turns, and long words save more eggs than short ones" {
  set_time_limit(120s)
  var margin = 0
  for nest_number in 0..3 {
    history = play_through(nest_number, :longest)
    expect history.size == 21 and history[20].eggs.size == 6
    expect history[20].play(all_moves(history[20])[0]) fails Refusal.game_over
    margin += history[20].living_eggs()
      - (play_through(nest_number, :shortest).last()?.living_eggs() else 6)
  }

  expect margin >= 3
}

test "a trace that can't be played is refused with the reason" {
  position = Game(1)
  trace = all_moves(position)[0]
  expect position.play(trace[..2]) fails Refusal.too_short
  expect position.play(trace + [trace[0]]) fails Refusal.not_a_chain
  expect position.play([46, 47, 48]) fails Refusal.not_a_chain
  expect position.play(trace.reversed()) fails Refusal.not_a_word
}

test "a nest's number decides its foam" {
  expect Game(7).foam == Game(7).foam and Game(7).foam != Game(8).foam
}

test "rims that graze in this game don't look as if they share a wall" {
  set_time_limit(120s)
  for position in play_through(4, :careless) { expect_plain_to_see(position.board.shapes) }
}

// In the order Pearl, Coral, Sunny, Fern, Iris, Rose.
fn safeties(position: Game) -> List<Int> { position.eggs.map(egg => egg.safety()) }

test "a hole whose mouth is a sealed crack costs no safety and no water" {
  before = after_words(46, ["rifle", "wager"])
  after = after_words(46, ["rifle", "wager", "crops"])
  expect safeties(after) == [2, 2, 1, 2, 1, 0]
  expect after.eggs[2].drops == before.eggs[2].drops
}

test "a bubble below a sealed crack isn't where the count starts" {
  expect safeties(after_words(252, ["ape"])) == [3, 2, 2, 2, 2, 2]
}

test "neither a sealed crack nor a hole among the eggs is the air" {
  position = after_words(121, ["rebates", "enrages", "centre", "caitiff"])
  expect safeties(position) == [3, 2, 3, 3, 2, 2]
}

test "a gap between two round rims is sealed if their liquid meets" {
  expect safeties(after_words(106, ["stop"])) == [3, 2, 2, 2, 2, 2]
}

test "the first nest starts with Fern and Iris nearest the air" {
  expect safeties(Game(1)) == [2, 2, 2, 1, 1, 2]
}

// A square ring of bubbles, with the first egg adrift in its middle and the rest out in the open.
fn hollow_foam() -> Foam {
  ring = block(7, 7).filter(((column, row)) => column % 6 == 0 or row % 6 == 0)
  bubbles = List.filled_by(ring.size, id => {
    center = Vector(F64(ring[id].0 - 3), F64(ring[id].1 - 3)) * 56.0
    Bubble { id, letter: "egg"[id % 3], size: 4, center }
  })

  foam_of(bubbles, List.filled_by(6, i => Vector(300.0 * F64(i), 0.0)))
}

test "an egg that's adrift in a closed hole is safe in any weather" {
  position = game_with(hollow_foam(), turns: each(0..20))
  expect safeties(position) == [4, 0, 0, 0, 0, 0]
  dried = position.dried_eggs(routes_to_eggs(position.board))
  expect dried[0].drops == 5 and dried[1].drops < 4
}

// One bubble is so far off that rounding wrecks the settling.
pub fn about_to_fall_apart(turns: Int = 0) -> Game {
  var bubbles = Game(1).foam.bubbles
  bubbles[45].center = Vector(1e30, 0.0)
  game_with(foam_of(bubbles, Game(1).foam.eggs), turns: turns)
}

test "a word still finishes its turn if the foam falls apart, and the living eggs hatch" {
  position = about_to_fall_apart()
  expect not position.is_over()

  turn = position.play(all_moves(position)[0])
  expect turn.after.has_fallen_apart and turn.relettered.is_empty()
  expect turn.after.is_over() and turn.after.turn() == 1 and turn.after.living_eggs() == 6
}

// A new nest, but all its letters are Qs except for one ZOO.
fn down_to_one_word(nest_number: Int) -> Game {
  var nest = Game(nest_number).foam
  for bubble in 0..nest.bubbles.size { nest.set_letter(bubble, 'q') }
  for i, bubble in nest.board().chains_for("qqq")[0] { nest.set_letter(bubble, "zoo"[i]) }
  Game { ..game_with(nest), rng: random.new(nest_number) }
}

test "when a turn leaves no word, the frog writes one for free, and it can be played" {
  set_time_limit(120s)
  (nest_number, word_size) = each((2, 3), (4, 4), (14, 5))
  position = down_to_one_word(nest_number)
  turn = position.play(all_moves(position)[0])
  expect turn.relettered.size == word_size and turn.after.turn() == 1
  expect pond_words.has(turn.after.board.spell(turn.relettered).utf8_lossy())
  expect report(position, turn, UsedHints {})
    .ends_with("the frog relettered {word_size} bubbles for free.")

  dealt = turn.whipped.board().letters[turn.fates.size..]
  unhelped = Board { ..turn.after.board, letters: dealt }
  expect not word_list().any(word => unhelped.can_trace(word))
  expect turn.after.play(turn.relettered).after.turn() == 2
}

test "if the last word's new bubbles make another, the frog stays out of it" {
  position = down_to_one_word(1)
  turn = position.play(all_moves(position)[0])
  expect turn.relettered.is_empty() and not all_moves(turn.after).is_empty()
}

fn expect_same(one: Game, other: Game) {
  expect one.foam == other.foam and one.board == other.board
  expect one.eggs == other.eggs and one.moves == other.moves
}

test "words are taken back one at a time as far as the start, and play again just as they did" {
  set_time_limit(120s)
  history = play_through(3, each(Style.all))
  var position = copy history[history.size - 2]
  for turn in reverse 0..position.turn() {
    earlier = position.taken_back() else panic("a word couldn't be taken back")
    expect_same(earlier, history[turn])
    expect_same(earlier.play(position.moves[turn].trace).after, position)
    position = earlier
  }

  expect position.turn() == 0 and position.taken_back() is none
}

test "however a game ends, its last word can't be taken back" {
  set_time_limit(120s)
  ruined = about_to_fall_apart()
  for end in [
    fern_dries_out.replayed(),
    all_dry_out.replayed(),
    ruined.play(all_moves(ruined)[0]).after,
  ] {
    expect end.is_over() and end.taken_back() is none
  }
}
