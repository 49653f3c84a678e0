// The thump of the stamp, and the buzzer. A change of rule is silent, since a sound there would
// alert the inspector, and so alter the delay that's being measured.
import browser
import storage
import ./warning

live setting = storage.slot("sound", true, shows_notice: false)
pub live is_on = @setting.value

var audio: AudioContext? = none

pub fn toggle() {
  @setting.set(not @is_on)
  warning.note_save(:sound, @setting.has_failed)
}

pub fn stamp(is_right: Bool) {
  if not @is_on { return }

  // A browser allows sound only after a press, so this is made for the first answer. If it's
  // refused, a panic would undo that answer.
  if @audio is none and window.supports("AudioContext") {
    @audio = AudioContext() catch _ { return }
  }

  context = @audio else return
  (pitch, loudness, seconds) = if is_right { (220.0, 0.35, 0.12) } else { (130.0, 0.1, 0.4) }
  (start, end) = (context.current_time, context.current_time + seconds)

  tone = OscillatorNode(context, type: if is_right { :triangle } else { :sawtooth })
  tone.frequency.set_value_at_time(pitch, start)
  tone.frequency.exponential_ramp_to_value_at_time(70.0, end)
  volume = GainNode(context)
  volume.gain.set_value_at_time(loudness, start)
  volume.gain.exponential_ramp_to_value_at_time(0.001, end)

  tone.connect(volume)
  volume.connect(context.destination)
  tone.start(start)
  tone.stop(end)
}
