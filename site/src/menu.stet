// The buttons at the foot of the panel, and the dialogs that they open.
import icons { Icon }
import ./help { HelpDialog }
import ./new_nest { NewNestDialog }
import ./sound

pub view Menu() {
  var is_helping = false
  var is_choosing_nest = false

  <div class="row">
    <button on.click={@is_helping = true}>"How to play"</button>
    <button on.click={@is_choosing_nest = true}>"New nest"</button>
    <button
      class="icon"
      aria-label={if sound.is_on { "Turn sound off" } else { "Turn sound on" }}
      on.click={sound.toggle()}
    >
      <Icon name={if sound.is_on { icons.volume_2 } else { icons.volume_x }}/>
    </button>
  </div>
  if @is_helping { <HelpDialog on.close={@is_helping = false}/> }
  if @is_choosing_nest { <NewNestDialog on.close={@is_choosing_nest = false}/> }
}
