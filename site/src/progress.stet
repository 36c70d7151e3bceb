// The player's records, which the browser keeps between visits.
import storage
import ./game
import ./rules/line { Line }
import ./rules/records { Records }
import ./rules/rooms { Room }
import ./rules/score

live saved = storage.slot("records", Records())

pub fn stars(room: Room) -> Int { @saved.value.stars(room.id) }
pub fn best_score(room: Room) -> Int? { @saved.value.by_room.get(room.id)?.score }

// The first room that isn't clean yet, which in the end is the encore.
pub fn room_to_resume() -> Int {
  rooms.all.find_where(room => stars(room) < score.stars_when_clean) else (rooms.all.size - 1)
}

pub fn record(room: Room, line: Line) {
  // Watching a friend's dance wins nothing.
  proved require not game.is_guest_dance

  @saved.change(it => it.add_dance(room, line))
}
