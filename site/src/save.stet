// What the browser keeps of a game. The foam isn't kept, since playing the moves again rebuilds it.
import json { Json }
import ./game { Game, Refusal }

pub const nest_count = 9999

pub type NestNumber = Int where 1 <= it <= nest_count, "Choose a number from 1 to 9999."

pub data Save {
  nest_number: NestNumber = 1,
  traces: List<List<Int>> = [],
  hinted_turns: List<Int> = [],
}

pub Save is Json

// A save that has been damaged is followed as far as its moves are legal.
pub fn Save.replayed(self) -> Game {
  var position = Game(@nest_number)
  for trace in @traces {
    turn = position.play(trace) catch Refusal(_) { break }
    position = turn.after
  }

  position
}
