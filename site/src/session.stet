// The game that's being played, and the word that's being traced in it.
import ./egg { Egg }
import ./game { Game, Refusal, Turn }
import ./hint { suggest }
import ./playback { Playback, counted_at, settled_at }
import ./record_book
import ./records { Record }
import ./save { Loss, NestNumber, nest_count }
import ./saved_game
import ./score { Score }
import ./selection { Selection }
import ./sound
import ./used_hints { UsedHints }
import ./wording { capitals, explain, report }

// This many seconds after a turn, all of its animations are over.
const long_ago = 60.0

pub var current = saved_game.position()
pub var chosen = Selection {}
pub live is_mid_game = @current.turn() > 0 and not @current.is_over()

// However the foam changes, the word that's being traced is a chain in the foam that's there now.
tested claim @current.board.is_chain(@chosen.trace)

// A hint that has been paid for can be seen again whenever the game is at its foam.
pub var hints = saved_game.hints()
pub live hints_left = @hints.left()
pub live can_hint = @hints.allows(@current.moves)

// The latest turn, and the seconds since it was played.
pub var latest: Playback? = none
pub var since_turn = long_ago
pub live is_settling = @since_turn < settled_at
pub live is_counted = @current.is_over() and @since_turn >= counted_at(@current)

// The figures on the page wait for the foam to settle.
pub live shown = if @is_settling and @latest is some(played) { played.before } else { @current }
pub live shown_score = Score.of(@shown, @hints)

// This nest's record, and whether the word that was just played here set it.
pub live record = record_book.record_of(@current.nest_number)
pub var has_set_record = false

// Until the last word's foam has settled, the game is still compared with the record that it beat.
var earlier_record: Record? = none
pub live shown_record = if @is_settling and @has_set_record { @earlier_record } else { @record }

// `news` is what came of the last thing that the player did, and `loss` is what didn't come back
// from the save. The page says either until the player goes on.
pub type Notice = nothing | news(Text) | loss(Loss)

pub var notice = loss_notice()

// What the chosen word would lead to, if it can be played. Playing it adopts this very turn.
pub live forecast = foresee(@current, @chosen)
pub live foreseen_eggs = @forecast?.after.eggs else List<Egg>()

fn foresee(position: Game, word: Selection) -> Turn? {
  if not word.stray.is_empty() { return none }
  position.play(word.trace) catch Refusal(_) { return none }
}

pub fn start(nest_number: NestNumber) {
  go_to(Game(nest_number))
  @hints = UsedHints {}
  saved_game.start(nest_number)
}

// Any number but that of the present nest.
pub fn another_nest_number() -> NestNumber {
  (@current.nest_number + Random.below(nest_count - 1)) % nest_count + 1
}

// Takes up the game that another tab has saved.
pub fn resume() {
  go_to(saved_game.position())
  @hints = saved_game.hints()
  @notice = loss_notice()
}

fn loss_notice() -> Notice {
  if saved_game.loss(@current) is some(loss) { :loss(loss) } else { :nothing }
}

fn go_to(take position: Game) {
  @chosen = Selection {}
  @current = position
  @latest = none
  @has_set_record = false
  @since_turn = long_ago
  @notice = :nothing
}

pub fn pass_time(seconds: F64) { @since_turn = min(@since_turn + seconds, long_ago) }
pub fn skip_settling() { @since_turn = max(@since_turn, settled_at) }
pub fn wants_stillness() -> Bool { Window.matches_media("(prefers-reduced-motion: reduce)") }

pub fn choose(take word: Selection) {
  if word == @chosen or @current.is_over() { return }
  skip_settling()
  if not word.trace.is_empty() and word.stray.is_empty() { sound.play_letter(word.trace.size) }
  @chosen = word
  @notice = :nothing
}

// What the player has asked for. A word's turn and a hint are slow to work out, so they come ready.
type Request = play(Turn?) | hint(List<Int>?) | take_back

pub fn submit() {
  if not @chosen.is_empty() { await answer(:play(@forecast)) }
}

pub fn show_hint() {
  if @can_hint { await answer(:hint(suggest(@current))) }
}

pub fn take_back() { await answer(:take_back) }

// Another tab may have gone on with the game, and a request only counts in the foam it was made in.
fn answer(take request: Request) {
  if not await saved_game.is_still_here() { return }
  match take request {
    // Following another tab clears the word, whose points it may have changed.
    :play(_) if @chosen.is_empty() => {}
    :play(some(turn)) => play(turn)
    :play(none) => refuse_word()

    // Another tab may have used the last hint.
    :hint(_) if not @can_hint => {}
    :hint(some(trace)) => give_hint(trace)
    :hint(none) => give_no_hint("The frog has no word to suggest here, so no hint was used.")
    :take_back => if @current.taken_back() is some(earlier) { go_back_to(earlier) }
  }
}

fn play(take turn: Turn) {
  // A word is played even if it can't be saved.
  _ = saved_game.keep(:word, turn.after, @hints)
  before = copy @current
  @chosen = Selection {}
  @current = turn.after
  sound.play_turn(turn, @current.moves[before.turn()].trace.size)
  @notice = :news(report(before, turn, @hints))
  @latest = Playback { before, turn }
  @since_turn = if wants_stillness() { long_ago } else { 0.0 }
  if @current.is_over() { finish() }
}

fn finish() {
  finished = Record.of(Score.of(@current, @hints), @current.living_eggs())
  @earlier_record = @record
  @has_set_record = record_book.offer(@current.nest_number, finished)
}

fn refuse_word() {
  reason = if @chosen.stray.is_empty() { @current.refusal(@chosen.trace) } else { none }
  word = capitals(@current.board.spell(@chosen.trace) + @chosen.stray)
  @notice = :news(explain(reason else :not_a_chain, word))
  @chosen = Selection {}
}

fn give_hint(take trace: List<Int>) {
  with_hint = @hints.including(@current.moves)
  if saved_game.keep(:hint, @current, with_hint) {
    @hints = with_hint
    choose(Selection { trace })
  } else {
    give_no_hint("No hint was given, since the game couldn't be saved.")
  }
}

fn give_no_hint(reason: Str) {
  skip_settling()
  @chosen = Selection {}
  @notice = :news(reason)
}

fn go_back_to(take earlier: Game) {
  word = capitals(@current.moves[earlier.turn()].word)
  if saved_game.keep(:take_back, earlier, @hints) {
    go_to(earlier)
    @notice = :news("{word} was taken back.")
  } else {
    go_to(@current)
    @notice = :news("{word} couldn't be taken back, since the game couldn't be saved.")
  }
}
