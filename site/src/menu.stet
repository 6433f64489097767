// The buttons at the foot of the panel, and the dialogs that they open.
import icons { Icon }
import widgets/dialog
import ./help { HelpDialog }
import ./new_nest { NewNestDialog }
import ./record_list { RecordsDialog }
import ./sound

pub view Menu() {
  var is_helping = false
  var is_choosing_nest = false
  var is_listing_records = false

  <div class="row buttons">
    <button on.click={@is_helping = true}>"How to play"</button>
    <button on.click={@is_choosing_nest = true}>"New nest"</button>
    <button on.click={@is_listing_records = true}>"Records"</button>
    <button
      class="icon"
      aria-label={if sound.is_on { "Turn sound off" } else { "Turn sound on" }}
      on.click={sound.toggle()}
    >
      <Icon name={if sound.is_on { icons.volume_2 } else { icons.volume_x }}/>
    </button>
  </div>
  if @is_helping { <HelpDialog on.close={@is_helping = false}/> }
  if @is_choosing_nest { <NewNestDialog on.close={@is_choosing_nest = false}/> }
  if @is_listing_records { <RecordsDialog on.close={@is_listing_records = false}/> }
  <dialog.ConfirmDialog/>
}
