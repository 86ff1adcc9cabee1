// The sounds, which are all synthesized.
import browser
import random
import storage
import ./smell { Verdict }
import ./trial { Outcome }

live muted = storage.slot("deodorant-judge.muted", false)
pub live is_on = not @muted.value

// A browser allows sound only after a click or a key press, so this is made for the first sound.
var audio: AudioContext? = none

pub fn toggle() { @muted.set(@is_on) }

// Two short sniffs and a long one, in time with the judge's nose.
pub fn play_sniff() {
  context = speaker() else return
  for (delay, length) in [(0.05, 0.18), (0.5, 0.18), (0.9, 0.55)] { inhale(context, delay, length) }
}

pub fn play_verdict(verdict: Verdict) {
  match verdict {
    :stinks => groan([147.0, 110.0])
    :passes => chime([659.3, 987.8])
  }
}

pub fn play_outcome(outcome: Outcome) {
  match outcome {
    :proved => chime([523.3, 659.3, 784.0, 1046.5, 1318.5])
    :lucky => chime([523.3, 659.3, 740.0])
    :wrong => groan([196.0, 185.0, 174.6, 164.8])
  }
}

fn speaker() -> AudioContext? {
  if not @is_on { return none }
  if @audio is none and window.supports("AudioContext") { @audio = AudioContext() }
  @audio
}

fn chime(notes: [F64]) {
  context = speaker() else return
  for index, frequency in notes {
    start = context.current_time + F64(index) * 0.11
    tone = OscillatorNode(context, frequency: frequency, type: :triangle)
    tone.connect(swell(context, start, start + 0.01, start + 0.7))
    tone.start(start)
    tone.stop(start + 0.7)
  }
}

// A muted trombone, whose notes each sag.
fn groan(notes: [F64]) {
  context = speaker() else return
  for index, frequency in notes {
    start = context.current_time + F64(index) * 0.3
    end = start + (if index == notes.size - 1 { 1.1 } else { 0.5 })
    tone = OscillatorNode(context, type: :sawtooth)
    tone.frequency.set_value_at_time(frequency, start)
    tone.frequency.linear_ramp_to_value_at_time(frequency * 0.9, end)
    mute = BiquadFilterNode(context, type: :lowpass, frequency: 700.0, q: 5.0)
    tone.connect(mute)
    mute.connect(swell(context, start, start + 0.06, end))
    tone.start(start)
    tone.stop(end)
  }
}

// A breath is noise, heard through a filter whose pitch rises.
fn inhale(context: AudioContext, delay: F64, length: F64) {
  start = context.current_time + delay
  end = start + length
  air = AudioBufferSourceNode(context, buffer: noise(context), loop_value: true)
  nostril = BiquadFilterNode(context, type: :bandpass, q: 2.0)
  nostril.frequency.set_value_at_time(1500.0, start)
  nostril.frequency.linear_ramp_to_value_at_time(3800.0, end)
  air.connect(nostril)
  nostril.connect(swell(context, start, start + length * 0.7, end))
  air.start(start)
  air.stop(end)
}

fn noise(context: AudioContext) -> AudioBuffer {
  var rng = random.new(1)
  samples = List.filled_by(8192, _ => F32(rng.float() * 2.0 - 1.0))
  buffer = AudioBuffer(length: samples.size, sample_rate: context.sample_rate)
  buffer.copy_to_channel(samples, 0)
  buffer
}

// A way to the speakers that opens up and then dies away.
fn swell(context: AudioContext, start: F64, peak: F64, end: F64) -> GainNode {
  volume = GainNode(context, gain: 0.0)
  volume.gain.set_value_at_time(0.0, start)
  volume.gain.linear_ramp_to_value_at_time(0.18, peak)
  volume.gain.exponential_ramp_to_value_at_time(0.002, end)
  volume.connect(context.destination)
  volume
}
