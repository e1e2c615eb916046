// Makes every sound from oscillators and random noise, with Web Audio.
import browser
import random

const reverb_seconds = 3.2

// How quickly a sound swells, as a time constant.
const swell_seconds = 0.035

// Notes go to `voices`. `din` is endless noise, which is shaped to suggest a ship, rain or ice.
pub type Synth {
  context: BaseAudioContext,
  master: GainNode,
  voices: GainNode,
  din_filter: BiquadFilterNode,
  din_volume: GainNode,
}

pub fn Synth.new(context: BaseAudioContext) -> Synth {
  limiter = DynamicsCompressorNode(context, threshold: -10, ratio: 8)

  // It's silent until it's told that it isn't muted.
  master = GainNode(context, gain: 0)
  master.connect(limiter)
  limiter.connect(context.destination)

  voices = GainNode(context, gain: 0.7)
  reverb = ConvolverNode(context, buffer: noise_buffer(context, reverb_seconds, decay: 3.0))
  voices.connect(master)
  voices.connect(reverb)
  reverb.connect(master)

  hiss =
    AudioBufferSourceNode(context, buffer: noise_buffer(context, 2.0, decay: 0.0), loop_value: true)
  din_filter = BiquadFilterNode(context, type: :bandpass, frequency: 200, q: 1.2)
  din_volume = GainNode(context, gain: 0)
  hiss.connect(din_filter)
  din_filter.connect(din_volume)
  din_volume.connect(master)
  hiss.start()
  Synth { context, master, voices, din_filter, din_volume }
}

// Noise that dies away is the echo of a very large room, which is what the reverb is given.
fn noise_buffer(context: BaseAudioContext, seconds: F64, decay: F64) -> AudioBuffer {
  length = (context.sample_rate * seconds).to_int_clamped(1, 1_000_000)
  buffer = context.create_buffer(2, length, context.sample_rate)
  var rng = random.new(1)
  for channel in 0..2 {
    var samples = List<F32>()
    for i in 0..length {
      samples.push(F32((rng.float() * 2.0 - 1.0) * (1.0 - F64(i) / F64(length)).pow(decay)))
    }

    buffer.copy_to_channel(samples, channel)
  }

  buffer
}

// `pan` goes from -1 for the left ear to 1 for the right, and `brightness` is how many overtones
// get through.
pub data Timbre { volume: F64, pan: F64, brightness: F64 }

// A whale slides up to each note, wavers on it, and lets it fall away. This returns the note's
// envelope, by which it can be cut short.
pub fn Synth.moan(self, hertz: F64, seconds: F64, timbre: Timbre) -> GainNode {
  (start, end) = (@context.current_time, @context.current_time + seconds)
  throat = BiquadFilterNode(@context, type: :lowpass, q: 4)
  throat.frequency.set_value_at_time(hertz, start)
  throat.frequency.exponential_ramp_to_value_at_time(
    hertz * timbre.brightness,
    start + seconds * 0.4,
  )
  throat.frequency.exponential_ramp_to_value_at_time(hertz, end + 0.4)
  envelope = @envelope(seconds, timbre)
  throat.connect(envelope)

  waver = OscillatorNode(@context, frequency: 5.2)
  waver_cents = GainNode(@context, gain: 0)
  waver_cents.gain.set_target_at_time(22, start + 0.15, 0.3)
  waver.connect(waver_cents)
  waver.start(start)
  waver.stop(end + 1.0)

  for (shape, octave, share) in overtones {
    tone = OscillatorNode(@context, type: shape)
    tone.frequency.set_value_at_time(hertz * octave * 0.82, start)
    tone.frequency.set_target_at_time(hertz * octave, start, 0.035)
    tone.frequency.set_target_at_time(hertz * octave * 0.92, end, 0.4)
    waver_cents.connect(tone.detune)
    level = GainNode(@context, gain: share)
    tone.connect(level)
    level.connect(throat)
    tone.start(start)
    tone.stop(end + 1.0)
  }

  envelope
}

// It fades just as fast as the next note swells. So however quickly notes replace one another,
// their volumes add up to no more than one's.
pub fn Synth.cut_short(self, envelope: GainNode) {
  envelope.gain.set_target_at_time(0, @context.current_time, swell_seconds)
}

// Each has a shape, a multiple of the note's frequency, and a share of its volume.
const overtones: List<(OscillatorType, F64, F64)> = [
  (:sine, 1.0, 0.55), (:sawtooth, 1.0, 0.16), (:triangle, 0.5, 0.3),
]

pub fn Synth.thud(self) {
  start = @context.current_time
  tone = OscillatorNode(@context, type: :triangle)
  tone.frequency.set_value_at_time(130, start)
  tone.frequency.exponential_ramp_to_value_at_time(45, start + 0.25)
  tone.connect(@envelope(0.1, Timbre { volume: 0.3, pan: 0.0, brightness: 1.0 }))
  tone.start(start)
  tone.stop(start + 1.0)
}

// Whatever is connected to this swells, lasts for `seconds`, and fades.
fn Synth.envelope(self, seconds: F64, timbre: Timbre) -> GainNode {
  start = @context.current_time
  volume = GainNode(@context, gain: 0)
  volume.gain.set_target_at_time(timbre.volume, start, swell_seconds)
  volume.gain.set_target_at_time(0, start + seconds * 0.9, 0.09)
  place = StereoPannerNode(@context, pan: timbre.pan)
  volume.connect(place)
  place.connect(@voices)
  volume
}

pub fn Synth.set_din(self, hertz: F64, volume: F64) {
  @din_filter.frequency.set_target_at_time(hertz, @context.current_time, 0.1)
  @din_volume.gain.set_target_at_time(volume, @context.current_time, 0.1)
}

pub fn Synth.set_muted(self, is_muted: Bool) {
  @master.gain.set_target_at_time(if is_muted { 0.0 } else { 0.9 }, @context.current_time, 0.03)
}
