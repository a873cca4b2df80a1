// Makes the band's instruments out of oscillators, filters and noise.
import browser
import random
import ./arrangement { Sound }

// This is E flat, as brass bands like it.
const keynote_hertz = 311.13

// `brightness` is how many harmonics get through, and `attack` is in seconds.
type Brass { volume: F64, brightness: F64, attack: F64 }

// A note begins to fade this many seconds before its end.
const release = 0.04

const cornet = Brass { volume: 0.17, brightness: 6.0, attack: 0.025 }
const euphonium = Brass { volume: 0.08, brightness: 3.5, attack: 0.04 }
const horn = Brass { volume: 0.05, brightness: 3.5, attack: 0.03 }
const tuba = Brass { volume: 0.16, brightness: 4.0, attack: 0.035 }
const trombone = Brass { volume: 0.1, brightness: 5.0, attack: 0.03 }

pub type Synthesizer { context: BaseAudioContext, mixer: GainNode, noise: AudioBuffer }

// The band plays in a courtyard, so its sound is mixed with a little echo.
pub fn Synthesizer.new(context: BaseAudioContext) -> Synthesizer {
  mixer = GainNode(context, gain: 0.7)
  limiter = DynamicsCompressorNode(context, threshold: -10, knee: 6, ratio: 12, attack: 0.002)
  courtyard = ConvolverNode(context, buffer: noise_buffer(context, fade: 6.0))
  mixer.connect(limiter).connect(context.destination)
  mixer.connect(courtyard).connect(GainNode(context, gain: 0.35)).connect(limiter)
  Synthesizer { context, mixer, noise: noise_buffer(context) }
}

// Books a sound, and returns its volume control, by which it can be called off. Brass stops at
// `end`, and what's struck rings for as long as it does. `missed` is how many seconds late it is.
pub fn Synthesizer.play(self, played: Sound, at: F64, end: F64, missed: F64 = 0.0) -> GainNode {
  hertz = keynote_hertz * 2.0.pow(F64(played.height) / 12.0)
  voice = match played.instrument {
    :cornet => @blow(cornet, hertz, at, end)
    :euphonium => @blow(euphonium, hertz, at, end)
    :horn => @blow(horn, hertz, at, end)
    :tuba => @blow(tuba, hertz, at, end)
    :groan => @blow(trombone, hertz, at, end, sag_cents: 450.0, missed: missed)
    :bell => @strike(@sine(hertz * 2.0, hertz * 2.0, at), 0.2, at, 1.0)
    :bass_drum => @strike(@sine(120.0, 48.0, at), 0.5, at, 0.35)
    :snare => @strike(@hiss(:bandpass, 2600.0, at), 0.4, at, 0.16)
    :cymbal => @strike(@hiss(:highpass, 5500.0, at), 0.16, at, 1.4)
  }

  control = GainNode(@context)
  voice.connect(control).connect(@mixer)
  control
}

// Two players, not quite in tune, lip up to the note. What makes a sawtooth sound like brass is
// that it gets brighter as it gets louder.
fn Synthesizer.blow(
  self,
  brass: Brass,
  hertz: F64,
  at: F64,
  end: F64,
  sag_cents: F64 = 0.0,
  missed: F64 = 0.0,
) -> GainNode {
  // A late note with no time to speak is left out, since its swell would undo its fade.
  if end - release <= at + brass.attack { return GainNode(@context) }

  bore = BiquadFilterNode(@context, type: :lowpass, q: 1.5)
  bore.frequency.set_value_at_time(hertz, at)
  bore.frequency.linear_ramp_to_value_at_time(
    hertz * brass.brightness * 1.4,
    at + brass.attack * 2.0,
  )
  bore.frequency.set_target_at_time(hertz * brass.brightness, at + brass.attack * 2.0, 0.1)

  // A slide that's joined late is joined where it would have got to.
  sagged = sag_cents * missed / (missed + end - at)
  for (cents, share) in [(-2.0, 1.0), (7.0, 0.45)] {
    lips = OscillatorNode(@context, type: :sawtooth, frequency: hertz)
    lips.detune.set_value_at_time(cents - sagged - 45.0, at)
    lips.detune.linear_ramp_to_value_at_time(cents - sagged, at + brass.attack * 1.5)
    lips.detune.linear_ramp_to_value_at_time(cents - sag_cents, end)
    lips.connect(GainNode(@context, gain: share)).connect(bore)
    lips.start(at)
    lips.stop(end + 0.15)
  }

  breath = GainNode(@context, gain: 0)
  breath.gain.set_value_at_time(0, at)
  breath.gain.linear_ramp_to_value_at_time(brass.volume, at + brass.attack)
  breath.gain.set_target_at_time(brass.volume * 0.8, at + brass.attack, 0.1)
  breath.gain.set_target_at_time(0, end - release, 0.02)
  bore.connect(breath)
  breath
}

// Lets a source die away, as a thing does when it's hit.
fn Synthesizer.strike(self, source: AudioNode, volume: F64, at: F64, seconds: F64) -> GainNode {
  decay = GainNode(@context, gain: 0)
  decay.gain.set_value_at_time(volume, at)
  decay.gain.exponential_ramp_to_value_at_time(0.001, at + seconds)
  decay.gain.set_value_at_time(0, at + seconds)
  source.connect(decay)
  decay
}

fn Synthesizer.sine(self, from_hertz: F64, to_hertz: F64, at: F64) -> AudioNode {
  tone = OscillatorNode(@context)
  tone.frequency.set_value_at_time(from_hertz, at)
  tone.frequency.exponential_ramp_to_value_at_time(to_hertz, at + 0.1)
  tone.start(at)
  tone.stop(at + 1.0)
  tone
}

fn Synthesizer.hiss(self, shape: BiquadFilterType, hertz: F64, at: F64) -> AudioNode {
  source = AudioBufferSourceNode(@context, buffer: @noise)
  source.start(at)
  source.connect(BiquadFilterNode(@context, type: shape, frequency: hertz, q: 0.6))
}

// Returns about a second and a half of white noise, which dies away if it's given a fade.
fn noise_buffer(context: BaseAudioContext, fade: F64 = 0.0) -> AudioBuffer {
  size = 70_000
  var rng = random.new(1)
  samples = List.filled_by(size, i => {
    F32((rng.float() * 2.0 - 1.0) * (-fade * F64(i) / F64(size)).exp())
  })

  buffer = context.create_buffer(1, size, context.sample_rate)
  buffer.copy_to_channel(samples, 0)
  buffer
}
