// What's seen and heard when a dusty tile changes.
import ./paint/bursts { Burst }
import ./rules/tile { Tile }
import ./sound

pub var rising: List<Burst> = []

pub fn announce(index: Int, tile: Tile, beat: Int, seconds: F64) {
  sound.play_change(index, tile, beat)
  @rising.retain(burst => seconds - burst.start < bursts.seconds_long)
  @rising.push(Burst { index, tile, start: seconds })
}
