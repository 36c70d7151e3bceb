// Who touches a tile as the couple glide from one step to the next.
import ./couple { head_radius }
import ./glide { Glide }
import ./line { Line }
import ./tile { Partner }

// Whether this partner's head is seen over the tile, when the hands have come this far.
pub spec fn is_seen_on(line: Line, distance: Size, partner: Partner, tile: Int) -> Bool {
  require distance <= line.length()

  places = Glide(line, distance)
  (if partner == :broom { places.broom } else { places.mop }).reaches(tile, head_radius)
}
