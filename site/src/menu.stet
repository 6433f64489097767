// The buttons at the foot of the panel, and the dialogs that they open.
import ./new_nest { NewNestDialog }

pub view Menu() {
  var is_choosing_nest = false

  <div class="row">
    <button on.click={@is_choosing_nest = true}>"New nest"</button>
  </div>
  if @is_choosing_nest { <NewNestDialog on.close={@is_choosing_nest = false}/> }
}
