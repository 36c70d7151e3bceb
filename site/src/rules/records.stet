// The best that the player has done in each room.
import json { Json }

pub type StarCount = Int where 0 <= it <= 3

// The score and the stars may come from different dances.
pub data Best { score: Int, stars: StarCount }
pub Best is Json

pub data Records { by_room: Map<Text, Best> = Map() }
pub Records is Json

pub fn Records.add(edit self, room: Str, latest: Best) {
  claim @by_room.get(room) is some(best)
    and best.score >= latest.score
    and best.stars >= latest.stars

  // A poor dance never costs the player anything that they've won.
  claim every id, earlier in old @by_room {
    @by_room.get(id) is some(best) and best.score >= earlier.score and best.stars >= earlier.stars
  }

  // Nothing is won that no dance earned: each part of the record is this dance's, or was held.
  claim @by_room.get(room) is some(best)
    and (best.score == latest.score or (old @by_room).get(room)?.score == best.score)
    and (best.stars == latest.stars or (old @by_room).get(room)?.stars == best.stars)

  // No other room's record changes, and one that had none still has none.
  claim every id: Text { id == room or @by_room.get(id) == (old @by_room).get(id) }

  held = @by_room.get(room) else latest
  @by_room[room] = Best {
    score: max(held.score, latest.score),
    stars: max(held.stars, latest.stars),
  }
}

pub fn Records.stars(self, room: Str) -> Int { @by_room.get(room)?.stars else 0 }

test "the best score and the most stars are both kept" {
  var records = Records {}
  records.add("rug", Best { score: 800, stars: 1 })
  records.add("rug", Best { score: 360, stars: 2 })
  expect records.by_room.get("rug") == Best { score: 800, stars: 2 }
  expect records.stars("cake") == 0
}

test "a room's first dance is its record, even below zero, and leaves the other rooms alone" {
  var records = Records {}
  records.add("rug", Best { score: -150, stars: 0 })
  records.add("cake", Best { score: 800, stars: 3 })
  expect records.by_room.values() == [Best { score: -150, stars: 0 }, Best { score: 800, stars: 3 }]
}
