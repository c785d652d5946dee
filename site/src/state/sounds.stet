// The clink of glass and the buzz of a transformer, which are made here and not recorded.
import browser
import storage
import ../paint/strands { warm_up_seconds }
import ../rules/bench { Bench }

// Where the page used to save. It's only read, and only counts until there's a newer choice.
live earlier = storage.slot("is_muted", false)
live muting = storage.slot("is_muted", @earlier.value, area: :unsent)
pub live is_muted = @muting.value

pub fn toggle() { @muting.set(not @is_muted) }

// A browser allows sound only after a click or a key press, so this is made for the first one.
var audio: AudioContext? = none

fn context() -> AudioContext? {
  if @is_muted { return none }
  if @audio is none and window.supports("AudioContext") { @audio = AudioContext() }
  @audio
}

// Plays a tone for some seconds, and returns its volume for the caller to shape.
fn play(output: AudioContext, tone: OscillatorNode, seconds: F64) -> AudioParam {
  volume = GainNode(output, gain: 0)
  tone.connect(volume)
  volume.connect(output.destination)
  tone.start(output.current_time)
  tone.stop(output.current_time + seconds)
  volume.gain
}

// A longer run rings lower, by the steps of a pentatonic scale.
const pitches = [1568.0, 1319.0, 1175.0, 1047.0, 880.0, 784.0, 659.0, 587.0]

fn clink(length: Int) {
  output = context() else return
  pitch = pitches[length.clamp(1, pitches.size) - 1]
  volume = play(output, OscillatorNode(output, frequency: pitch), 0.35)
  volume.set_value_at_time(0.06, output.current_time)
  volume.exponential_ramp_to_value_at_time(0.0005, output.current_time + 0.35)
}

// The buzz follows the light as it stutters, and then dies away.
pub fn buzz() {
  output = context() else return
  now = output.current_time
  volume =
    play(output, OscillatorNode(output, frequency: 120, type: :sawtooth), warm_up_seconds + 2.0)
  for step in 0..100 {
    seconds = warm_up_seconds * F64(step) / 100.0
    volume.set_value_at_time(0.03 * strands.powers(seconds)[0], now + seconds)
  }

  volume.set_target_at_time(0, now + warm_up_seconds, 0.4)
}

// A run clinks as it's laid, and a sign buzzes as it lights.
pub fn play_move(before: Bench, after: Bench) {
  if after.laid().first_where(run => not before.runs.has(run)) is some(run) { clink(run.length()) }
  if after.is_lit() { buzz() }
}
