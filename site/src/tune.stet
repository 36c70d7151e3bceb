// The waltz. Pitches are MIDI's numbers, in which 60 is middle C.
import ./rules/couple { beats_per_bar }

data Chord { bass: Int, upper: [Int; 3] }

const c = Chord { bass: 48, upper: [60, 64, 67] }
const c_over_g = Chord { ..c, bass: 43 }
const c7 = Chord { bass: 52, upper: [58, 64, 67] }
const d_minor = Chord { bass: 50, upper: [57, 62, 65] }
const f = Chord { bass: 53, upper: [57, 60, 65] }
const g7 = Chord { bass: 43, upper: [59, 65, 67] }
const g7_over_d = Chord { ..g7, bass: 50 }

// On a beat that's held, the note before goes on ringing.
const held = 0

const bars: List<(Chord, [Int; 3])> = [
  (c, [76, held, 79]),
  (c_over_g, [84, held, 79]),
  (g7_over_d, [77, held, 76]),
  (g7, [74, held, held]),
  (g7_over_d, [74, held, 77]),
  (g7, [83, held, 81]),
  (c, [79, held, 78]),
  (c_over_g, [79, held, held]),
  (c, [76, 79, 84]),
  (c7, [88, held, 86]),
  (f, [84, held, 81]),
  (d_minor, [77, 81, 86]),
  (c_over_g, [84, held, 79]),
  (g7, [77, 76, 74]),
  (c, [72, held, held]),
  (g7, [67, 71, 74]),
]

fn bar_at(beat: Int) -> (Chord, [Int; 3]) { bars[beat / beats_per_bar % bars.size] }

pub fn melody(beat: Int) -> Int? {
  pitch = bar_at(beat).1[beat % beats_per_bar]
  if pitch == held { none } else { pitch }
}

// Oom, pah, pah.
pub fn accompaniment(beat: Int) -> List<Int> {
  chord = bar_at(beat).0
  if beat % beats_per_bar == 0 { [chord.bass] } else { chord.upper }
}

// One of the high notes that suit this beat's chord.
pub fn chime(beat: Int, choice: Int) -> Int { bar_at(beat).0.upper[choice % 3] + 24 }

pub fn hertz(pitch: Int) -> F64 { 440.0 * 2.0.pow(F64(pitch - 69) / 12.0) }

expect hertz(69) == 440.0 and hertz(57) == 220.0
expect accompaniment(0) == [48] and accompaniment(2) == [60, 64, 67]
expect melody(1) is none and melody(3) == 84 and melody(48) == 76
