// The game that's being played, and the word that's being traced in it.
import json
import storage
import ./egg { Egg }
import ./game { Game, Refusal, Turn }
import ./hint { suggest }
import ./playback { Playback, counted_at, settled_at }
import ./record_book
import ./records { Record }
import ./save { Loss, NestNumber, Save, nest_count }
import ./score { Score }
import ./selection { Selection }
import ./sound
import ./used_hints { UsedHints }
import ./wording { capitals, explain, report }

// This many seconds after a turn, all of its animations are over.
const long_ago = 60.0

const storage_key = "foam-nest"

live saved = storage.slot(storage_key, Save {}, on.outside_change: follow_other_tab())

// What the browser held when this tab last read or wrote the game. The slot can't tell us, since
// after a save has failed it keeps its own value, and takes in no other tab's.
var last_stored = stored_now()

// A save takes more than one pause to come in, and following it leaves time for another.
const pauses_needed = 3
var quiet_pauses = 0

live other_tabs = storage.watch(storage_key, on.outside_change: if @saved.has_failed { catch_up() })

pub var current = @saved.value.replayed()
pub var chosen = Selection {}
pub live is_mid_game = @current.turn() > 0 and not @current.is_over()

// However the foam changes, the word that's being traced is a chain in the foam that's there now.
tested claim @current.board.is_chain(@chosen.trace)

// A hint that has been paid for can be seen again whenever the game is at its foam.
pub var hints = @saved.value.hints()
pub live hints_left = @hints.left()
pub live can_hint = @hints.allows(@current.moves)

// No event leaves a move or a hint unsaved. (A damaged save may go on past the game's last move,
// and one that can't be read stays until there's something to save.)
tested claim (@saved.is_unreadable and Save.of(@current, @hints) == Save {})
  or (@saved.value.nest_number == @current.nest_number
    and @saved.value.hints() == @hints
    and (every turn, move in @current.moves { @saved.value.traces.get(turn) == move.trace }))

// Nor does one leave a word that was taken back in the save, where a reload would play it again.
tested claim @saved.is_unreadable
  or (if @saved.value.traces.get(@current.turn()) is some(next) {
    @current.refusal(next) is not none
  })

// The latest turn, and the seconds since it was played.
pub var latest: Playback? = none
pub var since_turn = long_ago
pub live is_settling = @since_turn < settled_at
pub live is_counted = @current.is_over() and @since_turn >= counted_at(@current)

// The figures on the page wait for the foam to settle.
pub live shown = if @is_settling and @latest is some(played) { played.before } else { @current }
pub live shown_score = Score.of(@shown, @hints)

// This nest's record, and whether the word that was just played here set it.
pub live record = record_book.record_of(@current.nest_number)
pub var has_set_record = false

// Until the last word's foam has settled, the game is still compared with the record that it beat.
var earlier_record: Record? = none
pub live shown_record = if @is_settling and @has_set_record { @earlier_record } else { @record }

// `news` is what came of the last thing that the player did, and `loss` is what didn't come back
// from the save. The page says either until the player goes on.
pub type Notice = nothing | news(Text) | loss(Loss)

pub var notice = loss_notice()

// What the chosen word would lead to, if it can be played. Playing it adopts this very turn.
pub live forecast = foresee(@current, @chosen)
pub live foreseen_eggs = @forecast?.after.eggs else List<Egg>()

fn foresee(position: Game, word: Selection) -> Turn? {
  if not word.stray.is_empty() { return none }
  position.play(word.trace) catch Refusal(_) { return none }
}

pub fn start(nest_number: NestNumber) {
  resume(Save { nest_number })
  write(Save { nest_number })
}

// Any number but that of the present nest.
pub fn another_nest_number() -> NestNumber {
  (@current.nest_number + Random.below(nest_count - 1)) % nest_count + 1
}

// If another tab saves text that can't be read, the slot reports no change and keeps its value.
task follow_unreadable_save {
  run while @saved.is_unreadable

  follow_other_tab()
}

fn follow_other_tab() {
  resume(if @saved.is_unreadable { Save {} } else { @saved.value })
  @notice = loss_notice()
  @last_stored = stored_now()
  @quiet_pauses = 0
}

fn stored_now() -> Save {
  json.try_decode<Save>(Storage.get(:local, storage_key) else "") else Save {}
}

// Follows a save that this tab has missed. Going on with the old game would write over it, and
// could bring back a word that was taken back.
fn catch_up() {
  if stored_now() == @last_stored { return }
  if @saved.has_failed { @saved.set(stored_now()) } else { @saved.read_again() }
  follow_other_tab()
}

// A busy tab is given its clicks and keys before it's told of other tabs' saves, and until then its
// storage is out of date. So this lets in all that's waiting, and returns whether the game is still
// at the same foam. The caller has to save before it does anything slow.
fn is_still_here() -> Bool {
  asked_at = (@current.nest_number, copy @current.moves)
  @quiet_pauses = 0
  while @quiet_pauses < pauses_needed {
    await sleep(0s)
    @quiet_pauses += 1
    catch_up()
  }

  (@current.nest_number, @current.moves) == asked_at
}

fn loss_from_save() -> Loss? {
  if @saved.is_unreadable { :everything } else { @saved.value.loss(@current) }
}

fn loss_notice() -> Notice {
  if loss_from_save() is some(loss) { :loss(loss) } else { :nothing }
}

fn resume(kept: Save) {
  go_to(kept.replayed())
  @hints = kept.hints()
}

fn go_to(take position: Game) {
  @chosen = Selection {}
  @current = position
  @latest = none
  @has_set_record = false
  @since_turn = long_ago
  @notice = :nothing
}

pub type Change = word | hint | take_back

// Saves the game and the hints that a change leads to, before it's made, and returns whether it may
// be. If it may not, the save goes back to the game as it stands.
fn keep(change: Change, position: Game, used: UsedHints) -> Bool {
  write(Save.of(position, used))
  if can_stand(change, position) { return true }
  write(Save.of(@current, @hints))
  false
}

// The browser may have refused the save, so this goes by what a reload would find there now.
fn can_stand(change: Change, position: Game) -> Bool {
  match change {
    // A word that's left out is saved with the next.
    :word => true

    // If the browser holds this game but wouldn't add the hint, a reload would make it free.
    :hint => {
      holds_game = @last_stored != Save {} and @last_stored.nest_number == position.nest_number
      not holds_game or @last_stored.hints().covers(position.moves)
    }

    // If it wouldn't let go of the word, a reload would bring that back.
    :take_back => @last_stored.traces.get(position.turn()) != @current.moves[position.turn()].trace
  }
}

fn write(kept: Save) {
  // The slot won't write the value that it already holds, even over text that can't be read. So
  // it's first given some other nest.
  if @saved.is_unreadable and kept == @saved.value {
    @saved.set(Save { nest_number: kept.nest_number % nest_count + 1 })
  }

  @saved.set(kept)
  @last_stored = stored_now()
}

pub fn pass_time(seconds: F64) { @since_turn = min(@since_turn + seconds, long_ago) }
pub fn skip_settling() { @since_turn = max(@since_turn, settled_at) }
pub fn wants_stillness() -> Bool { Window.matches_media("(prefers-reduced-motion: reduce)") }

pub fn choose(take word: Selection) {
  if word == @chosen or @current.is_over() { return }
  skip_settling()
  if not word.trace.is_empty() and word.stray.is_empty() { sound.play_letter(word.trace.size) }
  @chosen = word
  @notice = :nothing
}

// What the player has asked for. A word's turn and a hint are slow to work out, so they come ready.
type Request = play(Turn?) | hint(List<Int>?) | take_back

pub fn submit() {
  if not @chosen.is_empty() { await answer(:play(@forecast)) }
}

pub fn show_hint() {
  if @can_hint { await answer(:hint(suggest(@current))) }
}

pub fn take_back() { await answer(:take_back) }

// Another tab may have gone on with the game, and a request only counts in the foam it was made in.
fn answer(take request: Request) {
  if not await is_still_here() { return }
  match take request {
    // Following another tab clears the word, whose points it may have changed.
    :play(_) if @chosen.is_empty() => {}
    :play(some(turn)) => play(turn)
    :play(none) => refuse_word()

    // Another tab may have used the last hint.
    :hint(_) if not @can_hint => {}
    :hint(some(trace)) => give_hint(trace)
    :hint(none) => give_no_hint("The frog has no word to suggest here, so no hint was used.")
    :take_back => if @current.taken_back() is some(earlier) { go_back_to(earlier) }
  }
}

fn play(take turn: Turn) {
  // A word is played even if it can't be saved.
  _ = keep(:word, turn.after, @hints)
  before = copy @current
  @chosen = Selection {}
  @current = turn.after
  sound.play_turn(turn, @current.moves[before.turn()].trace.size)
  @notice = :news(report(before, turn, @hints))
  @latest = Playback { before, turn }
  @since_turn = if wants_stillness() { long_ago } else { 0.0 }
  if @current.is_over() { finish() }
}

fn finish() {
  finished = Record.of(Score.of(@current, @hints), @current.living_eggs())
  @earlier_record = @record
  @has_set_record = record_book.offer(@current.nest_number, finished)
}

fn refuse_word() {
  reason = if @chosen.stray.is_empty() { @current.refusal(@chosen.trace) } else { none }
  word = capitals(@current.board.spell(@chosen.trace) + @chosen.stray)
  @notice = :news(explain(reason else :not_a_chain, word))
  @chosen = Selection {}
}

fn give_hint(take trace: List<Int>) {
  with_hint = @hints.including(@current.moves)
  if keep(:hint, @current, with_hint) {
    @hints = with_hint
    choose(Selection { trace })
  } else {
    give_no_hint("No hint was given, since the game couldn't be saved.")
  }
}

fn give_no_hint(reason: Str) {
  skip_settling()
  @chosen = Selection {}
  @notice = :news(reason)
}

fn go_back_to(take earlier: Game) {
  word = capitals(@current.moves[earlier.turn()].word)
  if keep(:take_back, earlier, @hints) {
    go_to(earlier)
    @notice = :news("{word} was taken back.")
  } else {
    go_to(@current)
    @notice = :news("{word} couldn't be taken back, since the game couldn't be saved.")
  }
}
