// The small buttons that are always there.
import icons { Icon }
import ./actions
import ./game
import ./help { Help }
import ./sound

pub view Extras() {
  if game.shows_help { <Help on.close={game.close_help()}/> }
  <footer>
    <button class="ghost" on.click={actions.perform(:help)}>
      <Icon name={icons.book_open}/>"How to play"
    </button>
    <button class="ghost" on.click={actions.perform(:mute)}>
      if sound.is_on {
        <Icon name={icons.volume_2}/>"Sound is on"
      } else {
        <Icon name={icons.volume_x}/>"Sound is off"
      }
    </button>
  </footer>
}
