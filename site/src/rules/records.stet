// The best that the player has done in each room.
import json { Json }
import ./line { Line }
import ./rooms { Room }
import ./score

pub type StarCount = Int where 0 <= it <= 3

// The score and the stars may come from different dances.
pub data Best { score: Int, stars: StarCount }
pub Best is Json

// Other files can only change these by adding a dance.
pub type Records { pub readonly by_room: Map<Text, Best> = Map() }
pub Records is Json

pub fn Records.new() -> Records {
  claim result.by_room.is_empty()

  Records {}
}

pub fn Records.add_dance(edit self, room: Room, line: Line) {
  require line.plan == room.plan

  // The room's record becomes the better of what it was and what the line earns, and no other
  // room's changes. So a poor dance never costs the player anything that they've won.
  spec points = score.points_earned(line)
  spec stars = if room.has_stars() { score.stars_earned(line) } else { 0 }
  spec held = (old @by_room).get(room.id)
  claim @by_room.get(room.id) is some(best)
    and best.score == max(points, held?.score else points)
    and best.stars == max(stars, held?.stars else 0)
  claim every id: Text { id == room.id or @by_room.get(id) == (old @by_room).get(id) }

  earned = score.of_dance(line)
  proof score.a_dance_scores_what_it_earned(line)
  @add(room.id, Best {
    score: earned.total(),
    stars: if room.has_stars() { earned.stars() } else { 0 },
  })
}

fn Records.add(edit self, room: Str, latest: Best) {
  held = @by_room.get(room) else latest
  @by_room[room] = Best {
    score: max(held.score, latest.score),
    stars: max(held.stars, latest.stars),
  }
}

pub fn Records.stars(self, room: Str) -> Int { @by_room.get(room)?.stars else 0 }
