// Ways to keep a dance, or show it to a friend.
import browser
import widgets/toasts
import ./address
import ./draft
import ./game

pub action copy_link() {
  skip if running

  if await Clipboard.write(address.link_to(game.room, draft.path)) {
    toasts.show("Copied. Whoever opens the link will see this dance.", kind: :success)
  } else {
    toasts.show("This browser wouldn’t copy the link.", kind: :error)
  }
}

pub action save_picture() {
  skip if running

  name = "waltz-{game.room.id}.png"
  canvas = document.element("canvas#floor")
  if await canvas.blob("image/png") is some(picture) {
    Files.download(File([picture], name))
  } else {
    toasts.show("This browser wouldn’t make the picture.", kind: :error)
  }
}
