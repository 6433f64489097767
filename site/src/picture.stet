// What the nest looks like at one moment.
import ./egg { Egg }
import ./game { Game }
import ./shape { Shape }
import ./vector { Vector }
import ./weather { safety_needed, turn_count }

// A fresh bubble still has this share of the color that it had when it was traced.
pub type Mark = plain | doomed | traced | fresh(F64)

// `age` runs from 0 for the newest bubble to 1 for the oldest, and `ink` is the letter's opacity.
pub data Face { letter: u8, age: F64, mark: Mark = :plain, ink: F64 = 1.0 }

// The first shapes go with the faces, and the rest with the eggs.
pub data Picture {
  shapes: List<Shape>,
  faces: List<Face>,
  eggs: List<Egg>,
  turn: Int,
  trace: List<Int> = [],
  foreseen_eggs: List<Egg> = [],
}

pub fn Picture.at_rest(game: Game, trace: [Int], foreseen_eggs: [Egg]) -> Picture {
  // The picture has the game's own walls and letters, and its amber bubbles are the doomed ones.
  claim identical(result.shapes, game.board.shapes) and result.faces.size == game.board.letters.size
  claim every i, face in result.faces {
    face.letter == game.board.letters[i]
      and (face.mark is :traced) == trace.has(i)
      and (face.mark is :doomed) == (not game.is_over() and game.doomed(trace).has(i))
  }

  // Its eggs are the game's own too, and aren't mixed up with those of the forecast.
  claim identical(result.eggs, game.eggs) and result.turn == game.turn()
  claim result.foreseen_eggs == foreseen_eggs

  doomed = if game.is_over() { List<Int>() } else { game.doomed(trace) }
  letters = game.board.letters
  faces = List.filled_by(letters.size, i => {
    mark: Mark = if trace.has(i) { :traced } else if doomed.has(i) { :doomed } else { :plain }
    Face { letter: letters[i], age: age_at(i, letters.size), mark }
  })

  Picture {
    shapes: game.board.shapes,
    faces,
    eggs: game.eggs,
    turn: game.turn(),
    trace,
    foreseen_eggs,
  }
}

pub fn age_at(place: Int, bubble_count: Int) -> F64 { 1.0 - F64(place) / F64(bubble_count) }

pub fn Picture.egg_shape(self, egg: Int) -> read Shape { @shapes[@faces.size + egg] }

// The points of a line that joins the middles of these cells, by way of the walls between them.
pub fn Picture.way_through(self, cells: [Int]) -> List<Vector> {
  var points = List<Vector>()
  for i, cell in cells {
    if i > 0
        and @shapes[cell].edges.first_where(edge => edge.beyond == :cell(cells[i - 1]))
          is some(wall) {
      points.push(wall.middle())
    }

    points.push(@shapes[cell].middle())
  }

  points
}

// The egg's safety after the word that's being traced, or its present safety if there's no word.
pub fn Picture.coming_safety(self, egg: Int) -> Int {
  (@foreseen_eggs.get(egg) else @eggs[egg]).safety()
}

pub fn Picture.is_at_risk(self, egg: Int) -> Bool {
  @eggs[egg].is_alive() and @turn < turn_count and @coming_safety(egg) < safety_needed(@turn)
}
