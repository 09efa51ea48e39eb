// Makes the sound. Each voice is one oscillator that never stops, and a note only moves its pitch
// and its volume, so notes join as a singer's do and can be changed in mid-flight without a click.
import browser
import random
import ./setup { Voice }

// These are time constants, in seconds.
const glide = 0.004
const release = 0.06
const click_decay = 0.012

pub const echo_seconds = 2.2

// `harmonics` has the strength of each, from the fundamental up.
data Timbre { harmonics: List<F64>, volume: F64, attack: F64, pan: F64, vibrato_hertz: F64 }

fn timbre(voice: Voice) -> Timbre {
  match voice {
    :player => Timbre {
      harmonics: [1.0, 0.45, 0.25, 0.1, 0.06, 0.03],
      volume: 0.2,
      attack: 0.006,
      pan: 0.0,
      vibrato_hertz: 5.2,
    }
    :jay => Timbre {
      harmonics: [1.0, 0.04, 0.35, 0.02, 0.1],
      volume: 0.14,
      attack: 0.014,
      pan: -0.6,
      vibrato_hertz: 4.7,
    }
    :martin => Timbre {
      harmonics: [1.0, 0.7, 0.45, 0.25, 0.12, 0.06],
      volume: 0.19,
      attack: 0.018,
      pan: 0.2,
      vibrato_hertz: 4.3,
    }
    :finch => Timbre {
      harmonics: [1.0, 0.15, 0.05],
      volume: 0.1,
      attack: 0.014,
      pan: 0.65,
      vibrato_hertz: 5.7,
    }
  }
}

data Singer { tone: OscillatorNode, level: GainNode }

pub type Synth { context: BaseAudioContext, singers: List<Singer>, metronome: Singer }

pub fn Synth.new(context: BaseAudioContext) -> Synth {
  hall = new_hall(context)
  singers = Voice.all.map(voice => new_singer(context, timbre(voice), hall))
  metronome = silent(context, OscillatorNode(context), context.destination)
  Synth { context, singers, metronome }
}

// Here `at` is on the audio context's clock.
pub fn Synth.sing(self, voice: Voice, pitch: Int?, at: F64) {
  singer = @singers[Int(voice)]
  if pitch is some(number) {
    singer.tone.frequency.set_target_at_time(hertz(number), at, glide)
    singer.level.gain.set_target_at_time(timbre(voice).volume, at, timbre(voice).attack)
  } else {
    singer.level.gain.set_target_at_time(0, at, release)
  }
}

pub fn Synth.click(self, is_strong: Bool, at: F64) {
  @metronome.tone.frequency.set_value_at_time(if is_strong { 2093 } else { 1568 }, at)
  @metronome.level.gain.set_target_at_time(if is_strong { 0.12 } else { 0.07 }, at, 0.0005)
  @metronome.level.gain.set_target_at_time(0, at + 0.003, click_decay)
}

pub fn Synth.hush(self, at: F64) {
  for singer in @singers + [@metronome] {
    singer.tone.frequency.cancel_scheduled_values(at)
    singer.level.gain.cancel_scheduled_values(at)
    singer.level.gain.set_target_at_time(0, at, release)
  }
}

fn hertz(pitch: Int) -> F64 { 440.0 * 2.0.pow(F64(pitch - 69) / 12.0) }

fn new_singer(context: BaseAudioContext, sound: Timbre, output: AudioNode) -> Singer {
  wave = PeriodicWave(context, imag: [0.0] + sound.harmonics)
  tone = OscillatorNode(context, periodic_wave: wave)

  vibrato = OscillatorNode(context, frequency: sound.vibrato_hertz)
  cents = GainNode(context, gain: 6)
  vibrato.connect(cents)
  cents.connect(tone.detune)
  vibrato.start()

  panner = StereoPannerNode(context, pan: sound.pan)
  panner.connect(output)
  silent(context, tone, panner)
}

// Starts a tone with its volume at zero.
fn silent(context: BaseAudioContext, tone: OscillatorNode, output: AudioNode) -> Singer {
  level = GainNode(context, gain: 0)
  tone.connect(level).connect(output)
  tone.start()
  Singer { tone, level }
}

// Returns a node that passes its sound to the speakers, along with the echo of a small hall.
fn new_hall(context: BaseAudioContext) -> AudioNode {
  hall = GainNode(context)
  hall.connect(context.destination)
  echo = ConvolverNode(context, buffer: fading_noise(context))
  hall.connect(echo).connect(GainNode(context, gain: 0.45)).connect(context.destination)
  hall
}

fn fading_noise(context: BaseAudioContext) -> AudioBuffer {
  buffer =
    context.create_buffer(2, (echo_seconds * context.sample_rate).floor(), context.sample_rate)
  length = buffer.length
  var noise = random.new(1)
  for channel in 0..2 {
    var samples = List<F32>()
    for i in 0..length {
      fade = 1.0 - F64(i) / F64(length)
      samples.push(F32((2.0 * noise.float() - 1.0) * fade * fade * fade))
    }

    buffer.copy_to_channel(samples, channel)
  }

  buffer
}
