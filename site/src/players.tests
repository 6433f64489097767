// Players for the tests, who stand in for a person, and some games that have been written down.
import random
import ./game { Game }
import ./save { Save }
import ./used_hints { UsedHints }
import ./words { word_list }

pub fn all_moves(position: Game) -> List<List<Int>> {
  word_list().flat_map(word => position.board.chains_for(word))
}

pub fn after_words(nest_number: Int, words: [Str]) -> Game {
  var position = Game(nest_number)
  for word in words {
    position = position.play(position.board.chains_for(word)[0]).after
  }

  position
}

pub type Style = shortest | careless | longest

// Plays to the end, and returns the game as it stood at the start and after each turn.
pub fn play_through(nest_number: Int, style: Style) -> List<Game> {
  var rng = random.new(nest_number), position = Game(nest_number)
  var history: List<Game> = [position]
  while not position.is_over() {
    var moves = all_moves(position)
    rng.shuffle(edit moves)
    match style {
      :shortest => moves.sort_by(trace => trace.size)
      :longest => moves.sort_by(trace => -trace.size)
      :careless => {}
    }

    position = position.play(moves[0]).after
    history.push(position)
  }

  history
}

// The save of a game that has had no hints.
pub fn save_of(position: Game) -> Save { Save.of(position, UsedHints {}) }

// The save as it was after this many words.
pub fn first_words(whole: Save, count: Int) -> Save {
  Save { ..whole, traces: whole.traces[..count] }
}

// TORCH, PAR and BOLERO, in nest 1.
pub const three_words = Save {
  traces: [[9, 19, 12, 27, 30], [11, 33, 22], [33, 34, 35, 37, 39, 41]],
}

// Twenty long words, after which only Fern has dried out. They're written down because any change
// to the word list can send `play_through` another way.
pub const fern_dries_out = Save {
  nest_number: 2,
  traces: [
    [17, 20, 25, 11, 4, 35, 24], [24, 41, 43, 47, 6, 46, 48], [22, 21, 44, 45, 48, 46, 47],
    [48, 46, 47, 18, 49, 51, 50, 30], [43, 27, 45, 57, 60, 62, 61, 42], [18, 26, 27, 13, 0, 7],
    [49, 58, 51, 50, 40, 17, 45], [34, 33, 13, 72, 74, 40], [68, 67, 29, 71, 72, 73, 74, 65],
    [20, 22, 19, 24, 70, 68, 69, 66], [72, 73, 71, 70, 17, 77, 76, 81],
    [85, 86, 6, 66, 75, 74, 7, 76], [14, 20, 19, 13, 35, 34, 4], [59, 57, 78, 73, 74, 71, 72],
    [95, 99, 98, 63, 44, 88, 86, 87], [29, 30, 32, 33, 37, 21, 18, 19],
    [71, 68, 69, 49, 47, 72, 48], [51, 49, 47, 46, 8, 80, 90], [45, 44, 43, 42, 2, 49, 47, 48],
    [33, 19, 74, 76, 82, 83, 79, 81],
  ],
}

// Eighteen short words, the last of which dries out the last eggs.
pub const all_dry_out = Save {
  nest_number: 36,
  traces: [
    [30, 26, 1], [22, 20, 26], [5, 6, 8], [40, 41, 42], [37, 45, 40], [30, 39, 45], [43, 38, 37],
    [44, 45, 43], [4, 16, 14], [37, 32, 31], [38, 43, 42], [5, 34, 38], [9, 19, 7], [31, 26, 22],
    [36, 37, 38], [16, 36, 18], [1, 2, 0], [12, 11, 10],
  ],
}

// ORC, ATE and LAG, after which ATE can be played again.
pub const about_to_repeat = Save {
  nest_number: 4,
  traces: [[41, 35, 7], [35, 39, 13], [22, 12, 15]],
}

// There's a closed hole just above Iris.
pub const holed_nest = Save {
  nest_number: 4,
  traces: [
    [41, 35, 7], [35, 39, 13], [22, 12, 15], [26, 8, 19], [31, 32, 33], [29, 0, 30], [41, 44, 24],
    [33, 30, 35], [34, 36, 5], [42, 43, 15], [36, 25, 39], [5, 33, 34], [12, 30, 32],
  ],
}

// The frog sits high up, and an inlet at the bottom lets the air reach Sunny.
pub const tall_nest = Save {
  nest_number: 63,
  traces: [
    [24, 3, 13, 8], [25, 7, 3, 26], [39, 38, 22, 26], [37, 38, 39, 5], [39, 17, 5, 16],
    [48, 45, 44, 43], [43, 41, 46, 49], [49, 51, 42, 27], [17, 16, 14, 27], [38, 41, 40, 43],
    [46, 48, 49, 52],
  ],
}
