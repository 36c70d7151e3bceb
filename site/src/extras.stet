// The small buttons that are always there.
import icons { Icon }
import ./help { Help }
import ./sound

pub view Extras() {
  var shows_help = false

  if @shows_help { <Help on.close={@shows_help = false}/> }
  <footer>
    <button class="ghost" on.click={@shows_help = true}>
      <Icon name={icons.book_open}/>"How to play"
    </button>
    <button class="ghost" on.click={sound.toggle()}>
      if sound.is_on {
        <Icon name={icons.volume_2}/>"Sound is on"
      } else {
        <Icon name={icons.volume_x}/>"Sound is off"
      }
    </button>
  </footer>
}
