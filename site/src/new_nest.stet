// The dialog that starts another game.
import widgets/dialog
import ./save { NestNumber }
import ./session

pub view NewNestDialog(on.close) {
  var number: NestNumber? = session.another_nest_number()

  fn start() {
    session.start(@number else return)
    on.close()
  }

  <dialog.Dialog aria-label="New nest" on.close={on.close()}>
    <form on.submit={start()}>
      <h2>"New nest"</h2>
      if session.is_mid_game { <p>"This ends the game that you're playing."</p> }
      <label>
        "Nest number"
        <input inputmode="numeric" value={edit @number}/>
        <small>"From 1 to 9999. A friend who picks the same number gets the same nest."</small>
      </label>
      <footer>
        // The key that opened the dialog mustn't end a game if it's pressed again.
        <button type="button" autofocus={session.is_mid_game} on.click={on.close()}>
          "Cancel"
        </button>
        <button class="primary" autofocus={not session.is_mid_game} disabled={@number is none}>
          "Start"
        </button>
      </footer>
    </form>
  </dialog.Dialog>
}
