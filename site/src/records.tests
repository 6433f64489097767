import json

fn scored(score: u32, tadpoles: Tadpoles = 0) -> Record {
  Record { score, tadpoles, word_points: [] }
}

test "a nest's first game sets a record, and then only a higher score does" {
  var records = Records()
  expect records.highest().is_empty() and records.offer(7, scored(0))
  expect records.offer(7, scored(300, tadpoles: 2))
  expect not records.offer(7, scored(300, tadpoles: 3))
  expect not records.offer(7, scored(299, tadpoles: 6))
  expect records.highest() == [Entry { nest_number: 7, score: 300, tadpoles: 2 }]
}

test "ten are listed, with equal scores by the lower nest, and the rest are still kept" {
  var records = Records()
  for nest_number in [100, 9, 20, 3, 11, 9999, 1, 10, 2, 50, 4, 5] {
    expect records.offer(nest_number, scored(if nest_number == 50 { 900 } else { 80 }))
  }

  expect records.highest().map(entry => entry.nest_number) == [50, 1, 2, 3, 4, 5, 9, 10, 11, 20]
  expect not records.offer(9999, scored(79))
}

test "after any games, each through its JSON, a record is its nest's first highest" (
  games: List<(u8, u8, Tadpoles)>,
) {
  var records = Records(), finished = List<Entry>()
  for (nest, score, tadpoles) in games {
    entry = Entry { nest_number: Int(nest) % 14 + 1, score: score % 5, tadpoles }
    is_best =
      finished.all(other => other.nest_number != entry.nest_number or other.score < entry.score)
    expect records.offer(entry.nest_number, scored(entry.score, tadpoles: tadpoles)) == is_best
    finished.push(entry)
    records = json.decode<Records>(json.encode(records))
  }

  var ranked = List<Entry>()
  for score in reverse 0..5 {
    for nest_number in 1..=14 {
      if ranked.size == 10 or ranked.any(entry => entry.nest_number == nest_number) { continue }
      ranked.push(
        finished.first_where(entry => entry.nest_number == nest_number and entry.score == score)
          else continue
      )
    }
  }

  expect records.highest() == ranked
}

test "a game is compared with the record's words so far, or with all of them if it had fewer" {
  record = Record { score: 900, tadpoles: 6, word_points: [10, 20, 30] }
  mine: List<Int> = [28, 2, 3, 40]
  leads =
    [1, 2, 3, 4].map(size => record.lead_of(Score { word_points: mine[..size], for_tadpoles: 0 }))
  expect leads == [18, 0, -27, 13]
}
