// The twenty turns are five days of four turns each. Turns are counted from zero.

pub const turn_count = 20

pub table Hour | label: Str {
  dawn         | "Dawn"
  noon         | "Noon"
  dusk         | "Dusk"
  night        | "Night"
}

pub fn hour_of(turn: Int) -> Hour { Hour.all[turn % 4] }
pub fn day_of(turn: Int) -> Int { turn / 4 + 1 }

// The safety that keeps an egg from drying at the end of this turn.
pub fn safety_needed(turn: Int) -> Int { dryness(day_of(turn), hour_of(turn)) }

table dryness(day: Int, hour: Hour) -> Int {
  _ | :dawn or :night => 1
  1 | :dusk           => 1
  5 | :noon           => 3
  _ | _               => 2
}

// How many of the oldest bubbles go at the end of this turn.
pub table bubbles_due(turn: Int) -> Int {
  0..=7  => 3
  8..=15 => 4
  else   => 5
}
