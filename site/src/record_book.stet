// The records that the browser keeps. They're apart from the saved game, which can't harm them.
import json
import storage
import ./records { Entry, Record, Records }
import ./save { NestNumber }

const storage_key = "foam-nest-records"

live kept = storage.slot(storage_key, Records())

// The most tadpoles in any game. It has a slot of its own, so it outlasts records that are spoiled.
live best = storage.slot("foam-nest-best", 0)
pub live most_tadpoles = @best.value

// The slot holds on to its value when another tab spoils the text, but that value no longer counts.
pub live is_unreadable = @kept.is_unreadable

pub fn record_of(nest_number: NestNumber) -> Record? {
  if @is_unreadable { none } else { @kept.value.by_nest.get(nest_number) }
}

pub fn highest() -> List<Entry> {
  if @is_unreadable { [] } else { @kept.value.highest() }
}

// Enters a finished game, and returns whether it's now its nest's record.
pub fn offer(nest_number: NestNumber, finished: Record) -> Bool {
  @best.set(max(@best.value, finished.tadpoles))
  @kept.read_again()
  if @is_unreadable { @kept.set(Records()) } else if @kept.has_failed { save_again() }
  @kept.change(records => records.offer(nest_number, finished))
}

// After a save has failed, the slot won't take in another tab's records, or write over them.
fn save_again() {
  var records = copy @kept.value
  if Storage.get(:local, storage_key) is some(text)
      and json.try_decode<Records>(text) is some(stored) {
    for nest_number, record in stored.by_nest { _ = records.offer(nest_number, record) }
  }

  @kept.set(records)
}
