// Plinks and chimes, which are made as they're needed.
import browser
import storage
import ../paint/timing { Beat, time_per_cell }
import ../rules/stones { Side, reaches }

// These are steps of a pentatonic scale, so any of them sound well together.
const scale = [1.0, 1.125, 1.25, 1.5]

live setting = storage.slot("sound", true)

pub live is_on = @setting.value

// A browser allows sound only after a click or a key press, so this is made for the first note.
var audio: AudioContext? = none

pub fn toggle() { @setting.set(not @is_on) }

fn pitch_of(side: Side) -> F64 {
  if side == :gold { 523.25 } else { 392.0 }
}

pub fn accompany(beat: Beat) {
  if not @is_on { return }
  match (beat.stage, beat.turn.before.thrower(), beat.turn.throw) {
    (:skipping, some(side), some(throw)) => for touch, reach in reaches(throw.stride) {
      ring(pitch_of(side) * scale[touch], time_per_cell * reach, 0.25)
    }
    (:gathering, _, _) => for side in Side.all {
      if beat.turn.leaves_won().any(leaf => leaf.capture?.side == side) { chime(side) }
    }
    else => {}
  }
}

fn chime(side: Side) {
  for i, step in [1.0, 1.25, 1.5, 2.0] { ring(pitch_of(side) * step, 90ms * i, 1.2) }
}

// The note slides up to its pitch, as the sound of a drop does.
fn ring(pitch: F64, delay: Duration, seconds: F64) {
  if @audio is none and window.supports("AudioContext") { @audio = AudioContext() }
  context = @audio else return
  start = context.current_time + F64(delay.ms()) / 1000.0

  tone = OscillatorNode(context)
  tone.frequency.set_value_at_time(pitch * 0.6, start)
  tone.frequency.exponential_ramp_to_value_at_time(pitch, start + 0.035)

  volume = GainNode(context)
  volume.gain.set_value_at_time(0.001, start)
  volume.gain.exponential_ramp_to_value_at_time(0.12, start + 0.01)
  volume.gain.exponential_ramp_to_value_at_time(0.001, start + seconds)

  tone.connect(volume)
  volume.connect(context.destination)
  tone.start(start)
  tone.stop(start + seconds)
}
