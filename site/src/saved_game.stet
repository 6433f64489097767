// Keeps the browser's save in step with the session, and the session in step with other tabs.
import json
import storage
import ./game { Game }
import ./save { Loss, NestNumber, Save, nest_count }
import ./session
import ./used_hints { UsedHints }

const storage_key = "foam-nest"

// The slot brings in most saves from other tabs. The last part of this file sees to the rest.
live saved = storage.slot(storage_key, Save {}, on.outside_change: follow_other_tab())

// What the browser held when this tab last read or wrote the game. The slot can't tell us, since
// after a save has failed it keeps its own value.
var last_stored = stored_now()

// No event leaves a move or a hint unsaved. (A damaged save may go on past the game's last move,
// and one that can't be read stays until there's something to save.)
tested claim (@saved.is_unreadable and Save.of(session.current, session.hints) == Save {})
  or (@saved.value.nest_number == session.current.nest_number
    and @saved.value.hints() == session.hints
    and (every turn, move in session.current.moves { @saved.value.traces.get(turn) == move.trace }))

// Nor does one leave a word that was taken back in the save, where a reload would play it again.
tested claim @saved.is_unreadable
  or (if @saved.value.traces.get(session.current.turn()) is some(next) {
    session.current.refusal(next) is not none
  })

// Reading

pub fn position() -> Game { readable_save().replayed() }
pub fn hints() -> UsedHints { readable_save().hints() }

// `resumed` is the game that the save was replayed to.
pub fn loss(resumed: Game) -> Loss? {
  if @saved.is_unreadable { :everything } else { @saved.value.loss(resumed) }
}

// The slot holds on to its value when another tab spoils the text, but that value no longer counts.
fn readable_save() -> Save {
  if @saved.is_unreadable { Save {} } else { @saved.value }
}

fn stored_now() -> Save {
  json.try_decode<Save>(Storage.get(:local, storage_key) else "") else Save {}
}

// Writing

// A new game is meant to replace whatever is there, so this needn't wait for other tabs.
pub fn start(nest_number: NestNumber) { write(Save { nest_number }) }

pub type Change = word | hint | take_back

// Saves the game and the hints that a change leads to, before the session makes it, and returns
// whether it may. If it may not, the save goes back to the game as it stands.
pub fn keep(change: Change, after: Game, used: UsedHints) -> Bool {
  write(Save.of(after, used))
  if can_stand(change, after) { return true }
  write(Save.of(session.current, session.hints))
  false
}

// The browser may have refused the save, so this goes by what a reload would find there now.
fn can_stand(change: Change, after: Game) -> Bool {
  match change {
    // A word that's left out is saved with the next.
    :word => true

    // If the browser holds this game but wouldn't add the hint, a reload would make it free.
    :hint => {
      holds_game = @last_stored != Save {} and @last_stored.nest_number == after.nest_number
      not holds_game or @last_stored.hints().covers(after.moves)
    }

    // If it wouldn't let go of the word, a reload would bring that back.
    :take_back => @last_stored.traces.get(after.turn()) != session.current.moves[after.turn()].trace
  }
}

fn write(kept: Save) {
  // The slot won't write the value that it already holds, even over text that can't be read. So
  // it's first given some other nest.
  if @saved.is_unreadable and kept == @saved.value {
    @saved.set(Save { nest_number: kept.nest_number % nest_count + 1 })
  }

  @saved.set(kept)
  @last_stored = stored_now()
}

// Following other tabs
//
// The slot misses another tab's save in three ways. Each has its remedy here, and all of them end
// in `follow_other_tab`.

// 1. If the text can't be read, the slot reports no change.
task follow_unreadable_save {
  run while @saved.is_unreadable

  follow_other_tab()
}

// 2. Once a save of its own has failed, it takes in no other tab's.
live other_tabs = storage.watch(storage_key, on.outside_change: if @saved.has_failed { catch_up() })

// 3. A busy tab is given its clicks and keys before it's told of other tabs' saves, and until then
// its storage is out of date. So this lets in all that's waiting, and returns whether the session
// is still at the same foam. The caller has to save before it does anything slow.
pub fn is_still_here() -> Bool {
  asked_at = (session.current.nest_number, copy session.current.moves)
  @quiet_pauses = 0
  while @quiet_pauses < pauses_needed {
    await sleep(0s)
    @quiet_pauses += 1
    catch_up()
  }

  (session.current.nest_number, session.current.moves) == asked_at
}

// A save takes more than one pause to come in, and following it leaves time for another.
const pauses_needed = 3
var quiet_pauses = 0

// Follows a save that this tab has missed. Going on with the old game would write over it, and
// could bring back a word that was taken back.
fn catch_up() {
  if stored_now() == @last_stored { return }
  if @saved.has_failed { @saved.set(stored_now()) } else { @saved.read_again() }
  follow_other_tab()
}

fn follow_other_tab() {
  session.resume()
  @last_stored = stored_now()
  @quiet_pauses = 0
}
