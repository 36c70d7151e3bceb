// Plays the waltz, and the noises of the cleaning.
import storage
import ./rules/tile { Tile }
import ./speakers { Speakers, Voice }
import ./tune

live muted = storage.slot("muted", false)
pub live is_on = not @muted.value

pub fn toggle() { @muted.set(@is_on) }

// `delay` is in seconds.
pub fn play_beat(beat: Int, delay: F64) {
  if tune.melody(beat) is some(pitch) {
    play(:bell, pitch, delay)
    play(:glint, pitch + 12, delay)
  }

  pitches = tune.accompaniment(beat)
  for pitch in pitches {
    play(if pitches.size == 1 { :bass } else { :strum }, pitch, delay)
  }
}

// Drawing winds the tune on softly, like the handle of a music box.
pub fn hum_beat(beat: Int) {
  play(:glint, tune.melody(beat) else tune.accompaniment(beat)[0], 0.0)
}

pub fn play_change(index: Int, tile: Tile, beat: Int) {
  match tile {
    :shining => for i in 0..2 {
      play(:glint, tune.chime(beat, index + i) + 12 * i, 0.07 * F64(i))
    }
    :muddy => for i in 0..2 { play(:squelch, 42 - 5 * i, 0.06 * F64(i)) }
    else => play(:strum, tune.chime(beat, index) - 12, 0.0)
  }
}

// The last chord climbs higher for each star.
pub fn play_ending(stars: Int) {
  play(:bass, 48, 0.2)
  for i, pitch in [60, 67, 72, 76, 79, 84][..3 + stars] { play(:bell, pitch, 0.2 + 0.1 * F64(i)) }
}

fn play(voice: Voice, pitch: Int, delay: F64) {
  if @is_on { Speakers.play(voice, pitch, delay) }
}
