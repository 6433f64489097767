// The word so far, with its buttons and a line about what it would do.
import icons { Icon }
import ./input
import ./session
import ./wording { capitals, explain, predict }

live traced = capitals(session.current.board.spell(session.chosen.trace))
live stray = capitals(session.chosen.stray)

fn status() -> Text {
  if session.is_settling { return "The frog whips up the foam…" }
  if session.forecast is some(turn) { return predict(session.current, turn) }
  if not session.news.is_empty() { return session.news }
  if not @stray.is_empty() { return explain(:not_a_chain, @traced + @stray) }
  if @traced.is_empty() {
    "Each letter of a word whips up one more bubble."
  } else {
    "That isn't a word yet."
  }
}

pub view Tray() {
  <div class="tray">
    <div class="word-bar" class.is-word={session.forecast is not none}>
      <button
        class="ghost hint"
        aria-label="Hint, {session.hints_left} left"
        title="Ask the frog for a word"
        disabled={not session.can_hint}
        on.click={input.ask_for_hint()}
      >
        <Icon name={icons.lightbulb}/>{session.hints_left}
      </button>
      if session.chosen.is_empty() {
        <p class="prompt">"Drag, tap or type a word"</p>
      } else {
        <p class="word">
          {@traced} if not @stray.is_empty() { <s>{@stray}</s> }
        </p>
      }
      <button
        class="ghost icon"
        aria-label="Clear"
        disabled={session.chosen.is_empty()}
        on.click={input.clear()}
      >
        <Icon name={icons.x}/>
      </button>
      <button class="primary" disabled={session.forecast is none} on.click={input.submit()}>
        "Whip"
      </button>
    </div>
    <p role="status">{status()}</p>
  </div>
}
