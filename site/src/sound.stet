// The train's noises, which are made of a few plain tones.
import browser
import icons { Icon }
import storage
import ./clicks
import ./cues { Cue }

live is_on = storage.slot("sound", true, shows_notice: false)
pub live has_failed_to_save = @is_on.has_failed

// A browser allows sound only after a click or a key press, so this is made for the first tone.
var audio: AudioContext? = none

pub fn play(cue: Cue) {
  if not @is_on.value { return }
  match cue {
    :whistle => for pitch in [587.0, 740.0, 880.0] {
      tone(pitch, 0.25, 0.04)
      tone(pitch, 1.1, 0.04, delay: 0.22)
    }
    :clack => for delay in [0.0, 0.09] { tone(130.0, 0.06, 0.05, delay: delay, bend: 0.6) }
    :squeal => tone(1900.0, 1.6, 0.015, bend: 0.8)
    :thud(area) => tone(240.0 - 25.0 * F64(area), 0.2, 0.14, bend: 0.4)
    :chime(stars) => for i, pitch in [659.0, 784.0, 1047.0][..stars] {
      tone(pitch, 1.0, 0.1, delay: 0.15 * F64(i))
    }
  }
}

// As it fades, the pitch slides to `bend` times what it was.
fn tone(pitch: F64, seconds: F64, loudness: F64, delay: F64 = 0.0, bend: F64 = 1.0) {
  if @audio is none and window.supports("AudioContext") { @audio = AudioContext() }
  context = @audio else return
  start = context.current_time + delay
  wave = OscillatorNode(context, type: :triangle)
  wave.frequency.set_value_at_time(pitch, start)
  wave.frequency.exponential_ramp_to_value_at_time(pitch * bend, start + seconds)
  volume = GainNode(context)
  volume.gain.set_value_at_time(0.0, start)
  volume.gain.linear_ramp_to_value_at_time(loudness, start + 0.01)
  volume.gain.exponential_ramp_to_value_at_time(0.001, start + seconds)
  wave.connect(volume)
  volume.connect(context.destination)
  wave.start(start)
  wave.stop(start + seconds)
}

pub view SoundButton() {
  <button
    class="ghost icon"
    aria-label="Sound"
    data-tip="Sound"
    aria-pressed={@is_on.value}
    on.click={if clicks.kind(event) != :second { @is_on.set(not @is_on.value) }}
  >
    <Icon name={if @is_on.value { icons.volume_2 } else { icons.volume_x }}/>
  </button>
}
