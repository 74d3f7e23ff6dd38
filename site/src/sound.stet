// Plays the calls. A browser allows sound only after a click or a key press, so it begins off.
import browser
import ./whistles { Whistle }

// Notes are played into `fog`, which passes them to the speakers with a dull echo.
type Speaker { context: AudioContext, fog: GainNode }

var speaker: Speaker? = none
pub var is_on = false

pub fn toggle() {
  if not window.supports("AudioContext") { return }
  if @speaker is none { @speaker = connect() }
  @is_on = not @is_on
}

fn connect() -> Speaker {
  context = AudioContext()
  fog = GainNode(context, gain: 0.12)
  delay = DelayNode(context, delay_time: 0.31)
  muffle = BiquadFilterNode(context, type: :lowpass, frequency: 1400.0)
  decay = GainNode(context, gain: 0.35)
  fog.connect(context.destination)
  fog.connect(delay)
  delay.connect(muffle)
  muffle.connect(decay)
  decay.connect(fog)
  Speaker { context, fog }
}

// A call is "bob-WHITE": a short note, and then one that whips upward. An answer falls gently.
pub fn play(whistle: Whistle) {
  out = @speaker else return
  if whistle.is_answer {
    slide(out, whistle, 0.0, 1.125, 1.0)
  } else {
    slide(out, whistle, 0.0, 1.0, 1.0)
    slide(out, whistle, 0.35, 1.0, 1.5)
  }
}

// One note, `delay` seconds from now, which slides between two multiples of the whistle's pitch.
fn slide(out: Speaker, whistle: Whistle, delay: F64, from: F64, to: F64) {
  start = out.context.current_time + delay
  tone = OscillatorNode(out.context, type: :sine)
  tone.frequency.set_value_at_time(whistle.pitch * from, start)
  tone.frequency.exponential_ramp_to_value_at_time(whistle.pitch * to, start + 0.16)

  swell = GainNode(out.context, gain: 0.0)
  swell.gain.set_value_at_time(0.0, start)
  swell.gain.linear_ramp_to_value_at_time(whistle.volume, start + 0.05)
  swell.gain.linear_ramp_to_value_at_time(0.0, start + 0.26)

  side = StereoPannerNode(out.context, pan: whistle.pan)
  tone.connect(swell)
  swell.connect(side)
  side.connect(out.fog)
  tone.start(start)
  tone.stop(start + 0.3)
}
