// Makes a synthetic trace from a seed. It uses only whole numbers and `Rng.below`, so a seed gives
// the same trace on every machine and in later releases.
import random { Rng }

pub const sample_count = 300

pub type Index = Int where 0 <= it < sample_count
pub type Seed = Int where it >= 0

// An onset is the first sample that its wave moves.
pub data Onsets { p: Index, s: Index }

pub data Seismogram { samples: List<Int>, onsets: Onsets }

// The times are in samples.
type Wave {
  onset: Index,
  // Its sign is the direction of the first motion.
  amplitude: Int where -900 <= it <= -250 or 250 <= it <= 900,
  period: Int where 6 <= it <= 24,
  // A slow rise makes an emergent onset, which is hard to pick.
  rise_time: Int where 1 <= it <= 12,
  decay_time: Int where 20 <= it <= 80,
}

// What a trace is the sum of.
type Parts { noise: List<Int>, p_wave: Wave, s_wave: Wave }

pub fn generate(seed: Seed) -> Seismogram {
  claim never panics
  claim result.samples.size == sample_count

  // S comes after P, and there's noise to compare with before P, and some of the wave after S.
  claim 50 <= result.onsets.p < result.onsets.s <= sample_count - 50

  // The onsets that a player is graded against are where the waves start in these samples.
  claim p_starts_at(result.onsets.p, result.samples, draw_parts(seed))
  claim s_starts_at(result.onsets.s, result.samples, draw_parts(seed))

  Parts { noise, p_wave, s_wave } = draw_parts(seed)
  var samples = List<Int>()
  for index in 0..sample_count {
    invariant samples.size == index
    invariant every done in 0..index {
      samples[done] == noise[done] + p_wave.motion(done) + s_wave.motion(done)
    }

    samples.push(noise[index] + p_wave.motion(index) + s_wave.motion(index))
  }

  Seismogram { samples, onsets: Onsets { p: p_wave.onset, s: s_wave.onset } }
}

// Whether `onset` is the first sample that's anything but noise.
spec fn p_starts_at(onset: Index, samples: [Int], parts: Parts) -> Bool {
  samples[onset] != parts.noise[onset]
    and every index in 0..onset { samples[index] == parts.noise[index] }
}

// Whether `onset` is the first sample that's anything but noise and the P wave.
spec fn s_starts_at(onset: Index, samples: [Int], parts: Parts) -> Bool {
  samples[onset] != parts.noise[onset] + parts.p_wave.motion(onset) and every index in 0..onset {
    samples[index] == parts.noise[index] + parts.p_wave.motion(index)
  }
}

// The order of the draws decides which trace a seed gives.
fn draw_parts(seed: Seed) -> Parts {
  claim never panics
  claim result.noise.size == sample_count
  claim 50 <= result.p_wave.onset < result.s_wave.onset <= sample_count - 50

  // The greeting says that S is slower.
  claim result.p_wave.period < result.s_wave.period

  // The noise stays below the smallest amplitude of a wave.
  claim every value in result.noise { -180 <= value <= 180 }

  var rng = random.new(seed)
  p_onset = draw(edit rng, 50, 150)
  p_amplitude = draw(edit rng, 250, 500)
  p_wave = Wave {
    onset: p_onset,
    amplitude: p_amplitude * draw_sign(edit rng),
    period: draw(edit rng, 6, 10),
    rise_time: draw(edit rng, 1, 8),
    decay_time: draw(edit rng, 20, 40),
  }

  // S is slower than P, and arrives while P is still ringing. Its amplitude is larger, but its peak
  // in the samples isn't always.
  s_wave = Wave {
    onset: p_onset + draw(edit rng, 40, 100),
    amplitude: draw(edit rng, 550, 900) * draw_sign(edit rng),
    period: draw(edit rng, 14, 22),
    rise_time: draw(edit rng, 3, 12),
    decay_time: draw(edit rng, 40, 80),
  }

  noise_level = draw(edit rng, 25, 90)
  var noise = List<Int>(), value = 0
  for _ in 0..sample_count {
    invariant -180 <= value <= 180

    // Keeping half of the last value makes the noise wander, as ground noise does.
    value = value / 2 + draw(edit rng, 0, noise_level) - draw(edit rng, 0, noise_level)
    noise.push(value)
  }

  Parts { noise, p_wave, s_wave }
}

// Returns a number from `low` to `high`. `Rng.between` isn't promised to stay the same.
fn draw(edit rng: Rng, low: Int, high: Int) -> Int {
  require 0 <= low <= high <= 1000
  claim low <= result <= high

  low + rng.below(high - low + 1)
}

fn draw_sign(edit rng: Rng) -> Int { 2 * draw(edit rng, 0, 1) - 1 }

// Returns how far the wave moves the ground at a sample.
fn Wave.motion(self, index: Index) -> Int {
  // The onset that's revealed is where the wave really starts.
  claim if index < @onset { result == 0 }
  claim if index == @onset { result != 0 }

  if index < @onset { return 0 }
  age = index - @onset + 1
  risen = @amplitude * min(age, @rise_time) / @rise_time
  envelope = risen * @decay_time * @decay_time / (@decay_time * @decay_time + age * age)
  swing = sine(1000 * age / @period)

  // At the onset, both factors are too large for the divisions to round their product to 0.
  prove if age == 1 { swing >= 300 }
  prove if age == 1 { risen.abs() >= 20 }  // The least is 250 / 12.
  envelope * swing / 1000
}

// Approximates a sine by two parabolas. The angle is in thousandths of a turn, and the result is in
// thousandths.
fn sine(angle: Size) -> Int {
  claim -1000 <= result <= 1000

  into_half = angle % 500
  height = into_half * (500 - into_half) * 16 / 1000
  if angle % 1000 < 500 { height } else { -height }
}
