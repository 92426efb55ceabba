// Sounds, which are all made from short sliding tones.
import browser
import storage
import ./rules/replay { Event }

live muted = storage.slot("muted", false)
pub live is_muted = @muted.value

var audio: AudioContext? = none

pub fn toggle() { @muted.set(not @is_muted) }

// Pitches are in hertz, and times are in seconds.
data Tone { from: F64, to: F64, length: F64, delay: F64 = 0.0, shape: OscillatorType = :triangle }

fn tones_for(event: Event) -> List<Tone> {
  match event {
    :thrown => [Tone { from: 220, to: 760, length: 0.25, shape: :sine }]
    :bounced => [Tone { from: 170, to: 60, length: 0.14 }]
    :trampled(:weed) => [Tone { from: 520, to: 1040, length: 0.16 }]
    :trampled(:tulip) => [Tone { from: 330, to: 140, length: 0.35 }]
    :caught => [Tone { from: 420, to: 300, length: 0.07 }]
    :ended(:home) => [bark(520, 0), bark(410, 0.17), bark(290, 0.34)]
    :ended(_) => [Tone { from: 740, to: 430, length: 0.7, shape: :sine }]
  }
}

fn bark(pitch: F64, delay: F64) -> Tone {
  Tone { from: pitch, to: pitch * 0.55, length: 0.15, delay }
}

// Some browsers only allow sound that was set up in the handler of a click or a key press.
pub fn wake() {
  if @audio is none and window.supports("AudioContext") { @audio = AudioContext() }
}

pub fn play(event: Event) {
  if @is_muted { return }
  context = @audio else return
  for tone in tones_for(event) { sound_out(context, tone) }
}

fn sound_out(context: AudioContext, tone: Tone) {
  start = context.current_time + tone.delay
  end = start + tone.length
  voice = OscillatorNode(context, type: tone.shape)
  voice.frequency.set_value_at_time(tone.from, start)
  voice.frequency.exponential_ramp_to_value_at_time(tone.to, end)
  volume = GainNode(context)
  volume.gain.set_value_at_time(0.001, start)
  volume.gain.exponential_ramp_to_value_at_time(0.22, start + 0.015)
  volume.gain.exponential_ramp_to_value_at_time(0.004, end)
  voice.connect(volume)
  volume.connect(context.destination)
  voice.start(start)
  voice.stop(end)
}
