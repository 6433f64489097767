// Square foams, whose walls are easy to work out by hand.
import ./board { Board }
import ./shape { Shape }
import ./vector { Vector }
import ./walls { Disc, shapes_of }

// Each place is a column and a row. Cells share a wall with those beside, above and below them.
pub fn square_cells(places: [(Int, Int)]) -> List<Shape> {
  shapes_of(places.map(((column, row)) => Disc {
    center: Vector(F64(column), F64(row)) * 50.0,
    radius: 40.0,
  }))
}

// The places in a block, row by row.
pub fn block(columns: Int, rows: Int) -> List<(Int, Int)> {
  List.filled_by(columns * rows, i => (i % columns, i / columns))
}

// t o e
// a d t
// m o (an egg)
pub fn sample_board() -> Board {
  Board { letters: "toeadtmo".bytes, shapes: square_cells(block(3, 3)) }
}
