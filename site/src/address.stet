// The page's address says which room is open, so that Back and a reload both work.
import router
import ./game
import ./progress
import ./rules/rooms

task follow {
  restart on router.fragment()

  if rooms.all.find_where(room => room.id == router.fragment()) is some(number) {
    game.enter(number)
  } else {
    router.replace("#{rooms.all[progress.room_to_resume()].id}")
  }
}

pub fn go_to(room_number: Int) { router.push("#{rooms.all[room_number].id}") }
