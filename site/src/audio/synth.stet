// Makes notes audible, with Web Audio's oscillators and filters. There are no recordings.
import browser
import math { pi }
import random
import ../rules/floor_plan { spot_of, width }
import ../rules/sounds { step_ms }
import ../rules/tune { Note }
import ./timbres { Noise, noise_of, tone_of }

const noise_seconds = 3.0

// This share of the noise stays in even a familiar sound, so that a clock is still a clock.
const least_noise = 0.3

// A hum is made of one swell for each step. Each lasts for two steps, and this shape keeps the
// power level where they overlap.
const hum_shape = List.filled_by(17, index => (pi * F64(index) / 16.0).sin())
const hum_seconds = 2.0 * F64(step_ms) / 1000.0

pub type Synth { context: BaseAudioContext, input: GainNode, white_noise: AudioBuffer }

pub fn Synth.new(context: BaseAudioContext) -> Synth {
  input = GainNode(context, gain: 0.7)
  room = ConvolverNode(context, buffer: noise_buffer(context, fade: 2.4))
  echo = GainNode(context, gain: 0.55)
  limiter = DynamicsCompressorNode(context, threshold: -9, knee: 6, ratio: 16, attack: 0.001)
  input.connect(limiter)
  input.connect(room)
  room.connect(echo)
  echo.connect(limiter)
  limiter.connect(context.destination)
  Synth { context, input, white_noise: noise_buffer(context) }
}

// Noise that fades away is also a fair model of a room's echo.
fn noise_buffer(context: BaseAudioContext, fade: F64 = 0.0) -> AudioBuffer {
  rate = context.sample_rate
  length = (noise_seconds * rate).to_int_clamped()
  var rng = random.new(fade.to_int_clamped()), samples = List<F32>()
  for index in 0..length {
    samples.push(F32((2.0 * rng.float() - 1.0) * (-fade * F64(index) / rate).exp()))
  }

  buffer = AudioBuffer(length: length, sample_rate: rate)
  buffer.copy_to_channel(samples, 0)
  buffer
}

// `start` is a time on the context's clock.
pub fn Synth.play_step(self, notes: [Note], start: F64) {
  // Each note is played once, unchanged, and nothing else is.
  claim Synth.play.calls.size == notes.size
  claim every note in notes { Synth.play(note: note) called }

  for note in notes { @play(note, start) }
}

fn Synth.play(self, note: Note, start: F64) {
  volume = GainNode(@context, gain: F64(note.loudness) / 100.0)
  position = StereoPannerNode(@context, pan: 1.4 * (spot_of(note.source).x / width - 0.5))
  volume.connect(position)
  position.connect(@input)
  @play_tone(note, start, volume)
  @play_noise(note, start, volume)
}

fn Synth.play_tone(self, note: Note, start: F64, output: AudioNode) {
  tone = tone_of(note.source)
  ring = tone.shortest_ring + tone.ring * note.sweetness()
  for (multiple, gain) in [(1.0, tone.gain), (tone.overtone, tone.gain * tone.overtone_gain)] {
    frequency = note.frequency() * multiple
    wave = OscillatorNode(@context)
    wave.frequency.set_value_at_time(note.bent_frequency(tone.bend) * multiple, start)
    wave.frequency.exponential_ramp_to_value_at_time(frequency, start + tone.slide)

    (envelope, end) = @envelope(note, start, gain, tone.attack, ring / multiple.sqrt())
    wave.connect(envelope)
    envelope.connect(output)
    wave.start(start)
    wave.stop(end)
  }
}

fn Synth.play_noise(self, note: Note, start: F64, output: AudioNode) {
  noise = noise_of(note.source)
  (source, boost) = @start_noise(noise, start)
  band = BiquadFilterNode(@context, type: :bandpass, frequency: noise.center, q: noise.resonance)
  roughness = 1.0 - (1.0 - least_noise) * note.sweetness()
  (envelope, end) = @envelope(note, start, noise.gain * boost * roughness, 0.003, noise.length)
  source.connect(band)
  band.connect(envelope)
  envelope.connect(output)
  source.stop(end)
}

// Also returns the gain that makes up for all that the band's filter takes out.
fn Synth.start_noise(self, noise: Noise, start: F64) -> (AudioScheduledSourceNode, F64) {
  if noise.rattle is some(rate) {
    clicks = OscillatorNode(@context, type: :sawtooth)
    clicks.frequency.set_value_at_time(rate, start)
    clicks.frequency.linear_ramp_to_value_at_time(rate * 1.6, start + noise.length)
    clicks.start(start)
    return (clicks, (noise.center * noise.resonance / rate).sqrt())
  }

  // Each burst comes from a different part of the buffer, or a hum would audibly loop.
  hiss = AudioBufferSourceNode(@context, buffer: @white_noise, loop_value: true)
  hiss.start(start, (start * 3.7).floor_mod(noise_seconds))
  (hiss, (@context.sample_rate * noise.resonance / (pi * noise.center)).sqrt())
}

// Also returns the time at which it has fallen silent.
fn Synth.envelope(
  self,
  note: Note,
  start: F64,
  peak: F64,
  attack: F64,
  decay: F64,
) -> (GainNode, F64) {
  node = GainNode(@context, gain: 0)
  if note.source.kind == :hum {
    node.gain.set_value_curve_at_time(hum_shape.map(level => level * peak), start, hum_seconds)
    return (node, start + hum_seconds)
  }

  node.gain.set_value_at_time(0, start)
  node.gain.linear_ramp_to_value_at_time(peak, start + attack)
  node.gain.set_target_at_time(0, start + attack, decay / 6.0)
  (node, start + attack + decay)
}
