// The best finished game in each nest.
import fields
import json { Json }
import ./foam { egg_count }
import ./save { NestNumber }
import ./score { Score }

pub const listed_count = 10

pub type Tadpoles = Int where 0 <= it <= egg_count

// The words' points are kept so that a later game can be compared with this one as it goes.
pub data Record { score: u32, tadpoles: Tadpoles, word_points: List<u32> }
pub Record is Json

pub fn Record.of(score: Score, tadpoles: Int) -> Record {
  claim result.score == score.word_points.sum() + score.for_tadpoles
  claim result.tadpoles == tadpoles and result.word_points.size == score.word_points.size
  claim every turn, points in score.word_points { result.word_points[turn] == points }

  Record {
    score: u32(score.total()),
    tadpoles,
    word_points: score.word_points.map(points => u32(points)),
  }
}

// How far a game's words are ahead of the record's after as many words, or after all that it had.
pub fn Record.lead_of(self, score: Score) -> Int {
  spec mine = score.word_points
  spec theirs = @word_points
  claim if mine.size <= theirs.size {
    result == mine.sum() - theirs[..mine.size].sum(points => Int(points))
  } else {
    result == mine.sum() - theirs.sum(points => Int(points))
  }

  compared = min(score.word_points.size, @word_points.size)
  score.for_words() - @word_points[..compared].sum(points => Int(points))
}

pub type Records { pub readonly by_nest: Map<NestNumber, Record> }
pub Records is Json

pub fn Records.new() -> Records { Records { by_nest: Map() } }

// Returns whether this finished game is now its nest's record.
pub fn Records.offer(edit self, nest_number: NestNumber, finished: Record) -> Bool {
  spec earlier = (old @by_nest).get(nest_number)
  claim result == (earlier is none or (earlier is some(best) and finished.score > best.score))
  claim if result { @by_nest.get(nest_number) == finished } else { identical(self, old self) }
  claim every other: NestNumber {
    if other != nest_number { @by_nest.get(other) == (old @by_nest).get(other) }
  }

  // No record is lost or lowered, and the game that was offered isn't above its nest's record.
  claim @is_no_worse_than(old self)
  claim @by_nest.get(nest_number) is some(best) and best.score >= finished.score

  if @by_nest.get(nest_number) is some(best) and best.score >= finished.score { return false }
  @by_nest[nest_number] = finished
  true
}

spec fn Records.is_no_worse_than(self, other: Records) -> Bool {
  every nest_number, record in other.by_nest {
    @by_nest.get(nest_number) is some(best) and best.score >= record.score
  }
}

// A line in the list of records.
pub data Entry { nest_number: NestNumber, score: u32, tadpoles: Tadpoles }
pub Entry is fields.Fields

spec fn Entry.outranks(self, other: Entry) -> Bool {
  @score > other.score or (@score == other.score and @nest_number < other.nest_number)
}

pub fn Records.highest(self) -> List<Entry> {
  claim result.size == min(@by_nest.size, 10)
  claim every entry in result {
    @by_nest.get(entry.nest_number) is some(record)
      and entry.score == record.score
      and entry.tadpoles == record.tadpoles
  }

  // They're in order, and each outranks every record that's left out.
  claim every i in 1..result.size { result[i - 1].outranks(result[i]) }
  claim every nest_number, record in @by_nest {
    other = Entry { nest_number, score: record.score, tadpoles: record.tadpoles }
    result.has(other) or (every entry in result { entry.outranks(other) })
  }

  var entries = @by_nest.map((nest_number, record) => Entry {
    nest_number,
    score: record.score,
    tadpoles: record.tadpoles,
  })

  entries.sort_by(entry => (-Int(entry.score), entry.nest_number))
  entries.truncate(listed_count)
  entries
}
