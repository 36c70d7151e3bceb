// The small buttons that are always there.
import icons { Icon }
import ./sound

pub view Extras() {
  <footer>
    <button class="ghost" on.click={sound.toggle()}>
      if sound.is_on {
        <Icon name={icons.volume_2}/>"Sound is on"
      } else {
        <Icon name={icons.volume_x}/>"Sound is off"
      }
    </button>
  </footer>
}
