// The dialog that lists the highest records.
import extra/data_table
import widgets/dialog
import ./record_book
import ./save { NestNumber }
import ./session

const columns = [
  data_table.column("nest_number", "Nest", sortable: false),
  data_table.column("score", "Score", sortable: false, numeric: true),
  data_table.column("tadpoles", "Tadpoles", sortable: false, numeric: true),
  data_table.actions_column("Play", width: 80),
]

pub view RecordsDialog(on.close) {
  live entries = record_book.highest()
  live table = data_table.table(@entries, entry => "{entry.nest_number}", columns)

  action play(nest_number: NestNumber) {
    skip if running

    if session.is_mid_game {
      is_sure = await dialog.confirm(
        "Play nest {nest_number}?",
        detail: "This ends the game that you're playing.",
        accept: "Start",
        is_destructive: true,
      )
      if not is_sure { return }
    }

    session.start(nest_number)
    await on.close()
  }

  <dialog.Dialog aria-label="Records" on.close={on.close()}>
    <h2 tabindex="-1" autofocus>"Records"</h2>
    if record_book.is_unreadable {
      <p>"Your records couldn't be read. The next game that you finish starts them afresh."</p>
    } else if @entries.is_empty() {
      <p>"There are none yet. Play a nest to its end, and your score becomes its record."</p>
    } else {
      <data_table.Table table={@table} label="Your highest records" cards={false}>
        view cell(entry, field) {
          match field {
            "nest_number" => "{entry.nest_number}"
            "score" => "{entry.score}"
            "tadpoles" => "{entry.tadpoles}"
            else => <button
              class="small"
              aria-label="Play nest {entry.nest_number}"
              on.click={play(entry.nest_number)}
            >
              "Play"
            </button>
          }
        }
      </data_table.Table>
    }
    <footer><button on.click={on.close()}>"Close"</button></footer>
  </dialog.Dialog>
}
