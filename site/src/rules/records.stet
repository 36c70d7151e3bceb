// The best that the player has done in each room.
import json { Json }

pub type StarCount = Int where 0 <= it <= 3

// The score and the stars may come from different dances.
pub data Best { score: Int, stars: StarCount }
pub Best is Json

pub data Records { by_room: Map<Text, Best> = Map() }
pub Records is Json

pub fn Records.add(edit self, room: Str, latest: Best) {
  claim @by_room.get(room) is some(best)
    and best.score >= latest.score
    and best.stars >= latest.stars

  // A poor dance never costs the player anything that they've won.
  claim every id, earlier in old @by_room {
    @by_room.get(id) is some(best) and best.score >= earlier.score and best.stars >= earlier.stars
  }

  held = @by_room.get(room) else latest
  @by_room[room] = Best {
    score: max(held.score, latest.score),
    stars: max(held.stars, latest.stars),
  }
}

pub fn Records.stars(self, room: Str) -> Int { @by_room.get(room)?.stars else 0 }

test "the best score and the most stars are both kept" {
  var records = Records {}
  records.add("rug", Best { score: 800, stars: 1 })
  records.add("rug", Best { score: 360, stars: 2 })
  expect records.by_room.get("rug") == Best { score: 800, stars: 2 }
  expect records.stars("cake") == 0
}
