// The radio's beeps, which are off until they're asked for.
import browser
import icons { Icon }
import ./rules/patterns { Mark }

var is_on = false
var audio: AudioContext? = none

pub view SoundSwitch() {
  <button class="ghost icon" aria-label="Sound" aria-pressed={@is_on} on.click={toggle()}>
    <Icon name={if @is_on { icons.volume_2 } else { icons.volume_x }}/>
  </button>
}

fn toggle() {
  // A browser only allows sound that was started by a click or a key.
  if @audio is none and window.supports("AudioContext") { @audio = AudioContext() }
  @is_on = not @is_on
  beep(:dot, is_flipped: false)
}

// A flipped mark comes through as a rasp.
pub fn beep(mark: Mark, is_flipped: Bool) {
  if not @is_on { return }
  context = @audio else return
  start = context.current_time
  end = start + (if mark == :dash { 0.24 } else { 0.08 })
  tone = if is_flipped {
    OscillatorNode(context, frequency: 140.0, type: :sawtooth)
  } else {
    OscillatorNode(context, frequency: 660.0, type: :sine)
  }

  // Fading in and out keeps the speaker from clicking.
  volume = GainNode(context, gain: 0.0)
  volume.gain.set_target_at_time(0.12, start, 0.005)
  volume.gain.set_target_at_time(0.0, end, 0.005)
  tone.connect(volume)
  volume.connect(context.destination)
  tone.start(start)
  tone.stop(end + 0.05)
}
