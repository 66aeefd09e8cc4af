// Makes a synthetic trace from a seed and a level. It uses only whole numbers and `Rng.below`, so
// they give the same trace on every machine and in later releases.
import random { Rng }
import ./levels { Easy, Hard, Level, max_noise_percent }

pub const sample_count = 300

pub type Index = Int where 0 <= it < sample_count
pub type Seed = Int where it >= 0

// Names a trace. The same seed at another level is a different trace.
pub data TraceId { seed: Seed, level: Level }

// An onset is the first sample that its wave moves.
pub data Onsets { p: Index, s: Index }

pub data Seismogram { samples: List<Int>, onsets: Onsets }

// The times are in samples.
type Wave {
  onset: Index,
  // Its sign is the direction of the first motion.
  amplitude: Int where -900 <= it <= -250 or 250 <= it <= 900,
  period: Int where 6 <= it <= 24,
  // A slow rise makes an emergent onset, which is hard to pick.
  rise_time: Int where 1 <= it <= 12,
  decay_time: Int where 20 <= it <= 80,
}

const max_p_amplitude = 500

// The loudest noise is the hardest level's, with the largest P wave.
const max_loudness = max_p_amplitude * max_noise_percent / 100

// What a trace is the sum of.
type Parts { noise: List<Int>, p_wave: Wave, s_wave: Wave }

pub fn generate(id: TraceId) -> Seismogram {
  claim never panics
  claim result.samples.size == sample_count

  // S comes after P, and there's noise to compare with before P, and some of the wave after S.
  claim 50 <= result.onsets.p < result.onsets.s <= sample_count - 50

  // The onsets that a player is graded against are where the waves start in these samples.
  claim p_starts_at(result.onsets.p, result.samples, draw_parts(id))
  claim s_starts_at(result.onsets.s, result.samples, draw_parts(id))

  // A hard trace is still fair.
  claim levels.has_strengths(id.level, result.samples, result.onsets.p, result.onsets.s)

  parts = draw_parts(id)
  Seismogram {
    samples: parts.samples(),
    onsets: Onsets { p: parts.p_wave.onset, s: parts.s_wave.onset },
  }
}

// What the two waves add to each sample of a trace. It's all zeros up to the P onset.
pub fn clean_samples(id: TraceId) -> List<Int> {
  claim never panics
  claim result.size == sample_count

  // These are the very waves in the trace: each value is its sample, less the noise there.
  claim every index in 0..sample_count {
    result[index] == generate(id).samples[index] - draw_parts(id).noise[index]
  }

  parts = draw_parts(id)
  List.filled_by(sample_count, index => parts.p_wave.motion(index) + parts.s_wave.motion(index))
}

fn Parts.samples(self) -> List<Int> {
  List.filled_by(sample_count, index => {
    @noise[index] + @p_wave.motion(index) + @s_wave.motion(index)
  })
}

// Whether `onset` is the first sample that's anything but noise.
spec fn p_starts_at(onset: Index, samples: [Int], parts: Parts) -> Bool {
  samples[onset] != parts.noise[onset]
    and every index in 0..onset { samples[index] == parts.noise[index] }
}

// Whether `onset` is the first sample that's anything but noise and the P wave.
spec fn s_starts_at(onset: Index, samples: [Int], parts: Parts) -> Bool {
  samples[onset] != parts.noise[onset] + parts.p_wave.motion(onset) and every index in 0..onset {
    samples[index] == parts.noise[index] + parts.p_wave.motion(index)
  }
}

// The order of the draws, here and in the functions below, decides which trace a seed gives.
fn draw_parts(id: TraceId) -> Parts {
  claim never panics
  claim result.noise.size == sample_count
  claim 50 <= result.p_wave.onset < result.s_wave.onset <= sample_count - 50

  // The greeting says that S is slower.
  claim result.p_wave.period < result.s_wave.period

  // At level 1, the noise stays below the smallest amplitude of a wave.
  claim if id.level == :one {
    every value in result.noise { -180 <= value <= 180 }
  }

  // At any level, it's too small for a strength's arithmetic to overflow.
  claim every value in result.noise { -2 * max_loudness <= value <= 2 * max_loudness }

  // Each level has a stream of its own, so that its onsets say nothing of another's.
  var rng = random.stream(id.seed, Int(id.level))
  (p_wave, s_wave) = draw_waves(edit rng)
  match id.level.recipe {
    :easy(recipe) => draw_easy_parts(edit rng, p_wave, s_wave, recipe)
    :hard(recipe) => loop {
      parts = draw_hard_parts(edit rng, p_wave, s_wave, recipe)
      if levels.is_fair(id.level, parts.samples(), p_wave.onset, s_wave.onset) { return parts }
    }
  }
}

fn draw_easy_parts(edit rng: Rng, p_wave: Wave, s_wave: Wave, recipe: Easy) -> Parts {
  loudness = draw(edit rng, recipe.min_loudness, recipe.max_loudness)
  Parts { noise: draw_noise(edit rng, loudness), p_wave, s_wave }
}

// One try at a hard trace, with new amplitudes and noise. The waves keep their onsets and shapes,
// or those that fit most easily would come up most often.
fn draw_hard_parts(edit rng: Rng, p_shape: Wave, s_shape: Wave, recipe: Hard) -> Parts {
  p_wave = Wave { ..p_shape, amplitude: draw_p_amplitude(edit rng) }
  s_wave = Wave { ..s_shape, amplitude: draw_s_amplitude(edit rng) }
  loudness = p_wave.amplitude.abs() * recipe.noise_percent / 100
  Parts { noise: draw_noise(edit rng, loudness), p_wave, s_wave }
}

fn draw_waves(edit rng: Rng) -> (Wave, Wave) {
  p_onset = draw(edit rng, 50, 150)
  p_wave = Wave {
    onset: p_onset,
    amplitude: draw_p_amplitude(edit rng),
    period: draw(edit rng, 6, 10),
    rise_time: draw(edit rng, 1, 8),
    decay_time: draw(edit rng, 20, 40),
  }

  // S is slower than P, and arrives while P is still ringing. Its amplitude is larger, but its peak
  // in the samples isn't always.
  s_wave = Wave {
    onset: p_onset + draw(edit rng, 40, 100),
    amplitude: draw_s_amplitude(edit rng),
    period: draw(edit rng, 14, 22),
    rise_time: draw(edit rng, 3, 12),
    decay_time: draw(edit rng, 40, 80),
  }

  (p_wave, s_wave)
}

fn draw_p_amplitude(edit rng: Rng) -> Int {
  draw(edit rng, 250, max_p_amplitude) * draw_sign(edit rng)
}

fn draw_s_amplitude(edit rng: Rng) -> Int { draw(edit rng, 550, 900) * draw_sign(edit rng) }

fn draw_noise(edit rng: Rng, loudness: Int) -> List<Int> {
  require 0 <= loudness <= max_loudness
  claim result.size == sample_count
  claim every value in result { -2 * loudness <= value <= 2 * loudness }

  var noise = List<Int>(), value = 0
  for _ in 0..sample_count {
    invariant -2 * loudness <= value <= 2 * loudness

    // Keeping half of the last value makes the noise wander, as ground noise does.
    value = value / 2 + draw(edit rng, 0, loudness) - draw(edit rng, 0, loudness)
    noise.push(value)
  }

  noise
}

// Returns a number from `low` to `high`. `Rng.between` isn't promised to stay the same.
fn draw(edit rng: Rng, low: Int, high: Int) -> Int {
  require 0 <= low <= high <= 1000
  claim low <= result <= high

  low + rng.below(high - low + 1)
}

fn draw_sign(edit rng: Rng) -> Int { 2 * draw(edit rng, 0, 1) - 1 }

// Returns how far the wave moves the ground at a sample.
fn Wave.motion(self, index: Index) -> Int {
  // The onset that's revealed is where the wave really starts.
  claim if index < @onset { result == 0 }
  claim if index == @onset { result != 0 }
  claim -900 <= result <= 900

  if index < @onset { return 0 }
  age = index - @onset + 1
  risen = @amplitude * min(age, @rise_time) / @rise_time
  envelope = risen * @decay_time * @decay_time / (@decay_time * @decay_time + age * age)
  swing = sine(1000 * age / @period)

  // At the onset, both factors are too large for the divisions to round their product to 0.
  prove if age == 1 { swing >= 300 }
  prove if age == 1 { risen.abs() >= 20 }  // The least is 250 / 12.
  envelope * swing / 1000
}

// Approximates a sine by two parabolas. The angle is in thousandths of a turn, and the result is in
// thousandths.
fn sine(angle: Size) -> Int {
  claim -1000 <= result <= 1000

  into_half = angle % 500
  height = into_half * (500 - into_half) * 16 / 1000
  if angle % 1000 < 500 { height } else { -height }
}
