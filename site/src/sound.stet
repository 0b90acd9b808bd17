// The machine's noises, which are made from plain tones.
import browser
import storage
import ./rules/machine { Event }

pub table Noise | from: F64 | to: F64 | seconds: F64 | volume: F64 {
  click         | 1900.0    | 500.0   | 0.03         | 0.2
  clack         | 900.0     | 120.0   | 0.07         | 0.35
  clink         | 2600.0    | 2300.0  | 0.09         | 0.07
  whir          | 110.0     | 230.0   | 0.15         | 0.16
  whiff         | 330.0     | 150.0   | 0.2          | 0.12
  idea          | 880.0     | 1320.0  | 0.3          | 0.1
}

live setting = storage.slot("sound", true)
pub live is_on = @setting.value

// A browser allows sound only after a click or a key press, so this is made for the first noise.
var audio: AudioContext? = none

pub fn toggle() { @setting.set(not @is_on) }

pub fn noise_of(event: Event) -> Noise? {
  match event {
    :pushed_over(_, _) => :clack
    :thought(:pushed) | :stroke(:pushed) => :whir
    :thought(:missed(_)) | :stroke(:missed) => :whiff
    :thought(:measured(_, _)) => :idea
    :thought(:tried(_)) | :stroke(:finished(_, _)) | :switch_won(_) | :duel_ended(_) => none
  }
}

pub fn make(noise: Noise) {
  if not @is_on { return }
  if @audio is none and window.supports("AudioContext") { @audio = AudioContext() }
  context = @audio else return
  if context.state == :suspended { wake() }

  start = context.current_time
  end = start + noise.seconds
  tone = OscillatorNode(context, type: :triangle)
  tone.frequency.set_value_at_time(noise.from, start)
  tone.frequency.exponential_ramp_to_value_at_time(noise.to, end)
  volume = GainNode(context)
  volume.gain.set_value_at_time(noise.volume, start)
  volume.gain.exponential_ramp_to_value_at_time(0.001, end)
  tone.connect(volume)
  volume.connect(context.destination)
  tone.start(start)
  tone.stop(end)
}

// A touch that has only just begun doesn't count as a click, so the first noise may find the audio
// still asleep. The machine works as well in silence, so a refusal is ignored.
action wake() {
  overlap if running

  context = @audio else return
  await context.resume() catch _ {}
}
