// The small buttons that are always there.
import icons { Icon }
import ./draft
import ./game
import ./help { Help }
import ./sound

pub view Extras() {
  var shows_help = false

  fn open_help() {
    if draft.is_held_by_keys { draft.end_gesture() }
    @shows_help = true
  }

  if @shows_help { <Help on.close={@shows_help = false}/> }
  <footer>
    <button class="ghost" on.click={open_help()}>
      <Icon name={icons.book_open}/>"How to play"
    </button>
    <button class="ghost" on.click={game.toggle_sound()}>
      if sound.is_on {
        <Icon name={icons.volume_2}/>"Sound is on"
      } else {
        <Icon name={icons.volume_x}/>"Sound is off"
      }
    </button>
  </footer>
}
