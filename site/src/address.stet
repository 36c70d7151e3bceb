// The page's address says which room is open, as in #cake, so that Back and a reload both work. A
// link to a dance adds a slash and its line.
import browser
import router
import widgets/toasts
import ./game
import ./progress
import ./rules/line { Line }
import ./rules/notation
import ./rules/rooms { Room }

task follow {
  restart on router.fragment()

  open(router.fragment())
}

fn open(fragment: Str) {
  (id, dance) = fragment.cut('/')
  number = rooms.all.find_where(room => room.id == id) else {
    router.replace("#{rooms.all[progress.room_to_resume()].id}")
    return
  }

  game.enter(number)
  text = dance else return
  if notation.parse(rooms.all[number].plan, text) is some(line) {
    game.watch_guest(line)
  } else {
    toasts.show("That link’s dance couldn’t be read, but here’s its room.", kind: :warning)
    router.replace("#{id}")
  }
}

pub fn go_to(room_number: Int) { router.push("#{rooms.all[room_number].id}") }

pub fn link_to(room: Room, line: Line) -> Text {
  "{window.origin}{window.location.pathname}#{room.id}/{notation.write(line)}"
}
