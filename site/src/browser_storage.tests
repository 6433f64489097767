// What the browser keeps, for the page tests to read, and to write as another tab would.
import json
import test_tabs { BrowserTab }
import ./records { Record, Records }
import ./save { NestNumber, Save }

pub const game_key = "foam-nest"
pub const records_key = "foam-nest-records"

// An open tab follows this save, unless it doesn't hear of it.
pub fn store_game(tab: BrowserTab, kept: Save, is_heard: Bool = true) {
  tab.store(:local, game_key, json.encode(kept), is_heard: is_heard)
}

// Each line has a nest, its score and its tadpoles.
pub fn stored_records(tab: BrowserTab) -> List<Text> {
  text = tab.stored(:local, records_key) else return []
  json.decode<Records>(text)
    .highest()
    .map(entry => "{entry.nest_number} {entry.score} {entry.tadpoles}")
}

// The text of some records, each with five tadpoles and one word.
pub fn records_text(scores: [(NestNumber, u32)]) -> Text {
  var records = Records()
  for (nest_number, score) in scores {
    _ = records.offer(nest_number, Record { score, tadpoles: 5, word_points: [1] })
  }

  json.encode(records)
}
