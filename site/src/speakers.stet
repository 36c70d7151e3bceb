// Makes the sound of one note. It's behind a port so that a test can listen.
import browser
import ./tune

pub table Voice | wave: OscillatorType | volume: F64 | seconds: F64 {
  bell          | :sine                | 0.16        | 1.5
  glint         | :sine                | 0.04        | 0.6
  strum         | :triangle            | 0.05        | 0.35
  bass          | :triangle            | 0.22        | 0.9
  squelch       | :sawtooth            | 0.04        | 0.2
}

pub port Speakers {
  play(voice: Voice, pitch: Int, delay: F64)
}

pub data WebAudio {}

pub WebAudio is Speakers {
  fn play(self, voice: Voice, pitch: Int, delay: F64) { sound_note(voice, pitch, delay) }
}

// A browser allows sound only after a click or a key press, so this is made for the first note.
var audio: AudioContext? = none

fn sound_note(voice: Voice, pitch: Int, delay: F64) {
  context = ready_context() else return
  start = context.current_time + delay
  tone = OscillatorNode(context, frequency: tune.hertz(pitch), type: voice.wave)
  volume = GainNode(context, gain: 0)
  volume.gain.set_value_at_time(0, start)
  volume.gain.linear_ramp_to_value_at_time(voice.volume, start + 0.008)
  volume.gain.exponential_ramp_to_value_at_time(0.001, start + voice.seconds)
  tone.connect(volume)
  volume.connect(context.destination)
  tone.start(start)
  tone.stop(start + voice.seconds)
}

// Notes are dropped while the browser holds the sound back, or they'd all come at once later.
fn ready_context() -> AudioContext? {
  if not window.supports("AudioContext") or not may_have_been_pressed() { return none }
  context = @audio else AudioContext()
  @audio = context
  if context.state == :running { return context }
  resume(context)
  none
}

fn may_have_been_pressed() -> Bool {
  not window.supports("UserActivation") or window.navigator.user_activation.has_been_active
}

action resume(context: AudioContext) {
  restart if running

  // If the browser refuses, the game goes on in silence.
  await context.resume() catch _ {}
}
