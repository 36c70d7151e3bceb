// What comes after the # in the page's address. That's a room's id, as in "cake", to which a link
// to a dance adds a slash and its line.
import ./line { Line }
import ./notation
import ./rooms { Room }

// Each case has the number of its room.
pub type Link = room(Int) | dance(Int, Line) | damaged_dance(Int)

pub fn write(room: Room, line: Line) -> Text { "{room.id}/{notation.write(line)}" }

// Returns none if there's no such room.
pub fn parse(fragment: Str) -> Link? {
  // However a link was made, its dance keeps the rules of the room that it opens.
  claim if result is some(:dance(opened, danced)) { danced.plan == rooms.all[opened].plan }
  claim never panics

  (id, dance) = fragment.cut('/')
  number = try rooms.all.find_where(room => room.id == id)
  text = dance else return :room(number)
  line = notation.parse(rooms.all[number].plan, text) else return :damaged_dance(number)
  :dance(number, line)
}

// The build works this out, since a proof can't run a search.
const room_numbers: List<Int> = List.filled_by(rooms.all.size, number => number)

const does_each_id_lead_home: Bool = room_numbers.all(number => {
  id = rooms.all[number].id
  not id.has('/') and rooms.all.find_where(room => room.id == id) == number
})

pub proof fn a_link_gives_back_its_room_and_line(number: Size, line: Line) {
  require number < rooms.all.size and line.plan == rooms.all[number].plan and line.points.size > 1
  claim if write(rooms.all[number], line) returns fragment {
    parse(fragment) == some(Link.dance(number, line))
  }

  prove does_each_id_lead_home
  prove not rooms.all[number].id.has('/')
}
