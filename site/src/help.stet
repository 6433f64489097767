// The dialog that explains the game.
import icons { Icon }
import widgets/dialog

pub view HelpDialog(on.close) {
  <dialog.Dialog aria-label="How to play" on.close={on.close()}>
    <h2 tabindex="-1" autofocus>"How to play"</h2>
    <ul>
      <li>
        <i class="traced" aria-hidden="true">"A"</i>
        <p>
          <b>"Trace a word "</b>
          "of three to eight letters through bubbles that share a wall. "
          "Each of its bubbles splits into two new ones."
        </p>
      </li>
      <li>
        <i class="doomed" aria-hidden="true">"Z"</i>
        <p>
          <b>"Then the oldest bubbles go. "</b>
          "They're amber. Those on the outside burst, and the rest merge into a neighbor if one has room."
        </p>
      </li>
      <li>
        <i class="safety" aria-hidden="true">"2"</i>
        <p>
          <b>"An egg's safety "</b>
          "is the fewest bubbles between it and the air. Other eggs don't count. "
          "Point at an egg, or press 1 to 6, to see the air's way in, and whip there."
        </p>
      </li>
      <li>
        <i class="water" aria-hidden="true">"−1"</i>
        <p>
          <b>"The air dries shallow eggs. "</b>
          "Each turn, an egg loses a drop for each bubble that it's short of, and gains one if it has any to spare. "
          "It's lost with its last drop."
        </p>
      </li>
      <li>
        <i class="points" aria-hidden="true">"×6"</i>
        <p>
          <b>"Words score points. "</b>
          "Three to eight letters are worth 1, 2, 4, 6, 9 and 12, times the living eggs that end the turn with the safety that it needs. "
          "A repeat scores 0, and a hint halves its turn's word, rounded down. "
          "At the end, each tadpole adds 50, and 10 for each of its drops. "
          "Your highest finished score in a nest is its record."
        </p>
      </li>
    </ul>
    <p class="muted">
      "Letting go of a drag plays the word. To think it over first, tap its bubbles or type it. "
      <kbd>"Enter"</kbd>
      " plays, "
      <kbd>"Esc"</kbd>
      " clears, and "
      <kbd>"→"</kbd>
      " finds the same letters elsewhere. The Take back button "
      <Icon name={icons.undo_2}/>
      ", "
      <kbd>"Ctrl+Z"</kbd>
      " or "
      <kbd>"Cmd+Z"</kbd>
      " undoes your last word."
    </p>
    <footer><button class="primary" on.click={on.close()}>"Got it"</button></footer>
  </dialog.Dialog>
}
