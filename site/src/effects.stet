// What's seen and heard when a dusty tile changes.
import ./paint/bursts { Burst }
import ./rules/tile { Tile }

pub var rising: List<Burst> = []

pub fn announce(index: Int, tile: Tile, seconds: F64) {
  @rising.retain(burst => seconds - burst.start < bursts.seconds_long)
  @rising.push(Burst { index, tile, start: seconds })
}
