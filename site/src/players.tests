// Players for the tests, who stand in for a person.
import random
import ./game { Game }
import ./words { word_list }

pub fn all_moves(position: Game) -> List<List<Int>> {
  word_list().flat_map(word => position.board.chains_for(word))
}

pub fn after_words(nest_number: Int, words: [Str]) -> Game {
  var position = Game(nest_number)
  for word in words {
    position = position.play(position.board.chains_for(word)[0]).after
  }

  position
}

pub type Style = shortest | careless | longest

// Plays to the end, and returns the game as it stood at the start and after each turn.
pub fn play_through(nest_number: Int, style: Style) -> List<Game> {
  var rng = random.new(nest_number), position = Game(nest_number)
  var history: List<Game> = [position]
  while not position.is_over() {
    var moves = all_moves(position)
    rng.shuffle(edit moves)
    match style {
      :shortest => moves.sort_by(trace => trace.size)
      :longest => moves.sort_by(trace => -trace.size)
      :careless => {}
    }

    position = position.play(moves[0]).after
    history.push(position)
  }

  history
}
