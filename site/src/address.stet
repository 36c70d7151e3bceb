// The page's address says which room is open, as in #cake, so that Back and a reload both work.
import browser
import router
import widgets/toasts
import ./game
import ./progress
import ./rules/line { Line }
import ./rules/link
import ./rules/rooms { Room }

task follow {
  restart on router.fragment()

  open(router.fragment())
}

fn open(fragment: Str) {
  match link.parse(fragment) {
    none => router.replace("#{rooms.all[progress.room_to_resume()].id}")
    some(:room(number)) => game.enter(number)
    some(:dance(number, line)) => {
      game.enter(number)
      game.watch_guest(line)
    }
    some(:damaged_dance(number)) => {
      game.enter(number)
      toasts.show("That link’s dance couldn’t be read, but here’s its room.", kind: :warning)
      router.replace("#{rooms.all[number].id}")
    }
  }
}

pub fn go_to(room_number: Int) { router.push("#{rooms.all[room_number].id}") }

pub fn link_to(room: Room, line: Line) -> Text {
  "{window.origin}{window.location.pathname}#{link.write(room, line)}"
}
