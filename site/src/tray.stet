// The word so far, with its buttons and a line about what it would do.
import icons { Icon }
import ./input
import ./session
import ./wording { capitals, explain, explain_loss, predict }
import ./words { longest_word, shortest_word }

live traced = capitals(session.current.board.spell(session.chosen.trace))
live stray = capitals(session.chosen.stray)

fn status() -> Text {
  if session.is_settling { return "The frog whips up the foam…" }
  if session.forecast is some(turn) { return predict(session.current, turn, session.hints) }
  if session.notice is :news(news) { return news }
  if not @stray.is_empty() { return explain(:not_a_chain, @traced + @stray) }
  if @traced.size > longest_word { return explain(:too_long, @traced) }
  if @traced.size >= shortest_word { return "That isn't a word yet." }
  if not @traced.is_empty() { return "Go on to a bubble that shares a wall with this one." }
  is_newcomer = session.current.nest_number == 1 and session.current.turn() == 0
  "Each letter of a word whips up one more bubble."
    + (if is_newcomer { " Can you find TOADS?" } else { "" })
}

pub view Tray() {
  <div class="tray">
    <div class="word-bar" class.is-word={session.forecast is not none}>
      <button
        class="ghost hint"
        aria-label="Hint, {session.hints_left} left"
        data-tip="Ask the frog for a word"
        disabled={not session.can_hint}
        on.click={input.ask_for_hint()}
      >
        <Icon name={icons.lightbulb}/>{session.hints_left}
      </button>
      <button
        class="ghost icon"
        aria-label="Take back"
        data-tip="Take back"
        disabled={not session.is_mid_game}
        on.click={input.take_back()}
      >
        <Icon name={icons.undo_2}/>
      </button>
      if session.chosen.is_empty() {
        <p class="prompt">"Drag, tap or type"</p>
      } else {
        <p class="word">
          {@traced} if not @stray.is_empty() { <s>{@stray}</s> }
        </p>
      }
      <button
        class="ghost icon"
        aria-label="Clear"
        disabled={session.chosen.is_empty()}
        on.click={input.clear()}
      >
        <Icon name={icons.x}/>
      </button>
      <button class="primary" disabled={session.forecast is none} on.click={input.submit()}>
        "Whip"
      </button>
    </div>
    <p role="status">
      // A screen reader doesn't speak a status that's there from the start, but does an alert.
      if session.notice is :loss(loss) {
        <span role="alert">{explain_loss(loss)}</span>
      } else {
        // Each turn has a new element, so that taking back the same word twice is spoken twice.
        <span key={session.current.turn()}>{status()}</span>
      }
    </p>
  </div>
}
