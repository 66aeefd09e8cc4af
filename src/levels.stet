// The levels of difficulty: how much noise each has, and how far its waves stand above that.

// A level's position, `Int(level)`, chooses its stream of random numbers, so keep these in order.
pub table Level | number: Int | recipe: Recipe {
  one           | 1           | :easy(Easy { min_loudness: 25, max_loudness: 90 })
  two           | 2           | :hard(Hard { noise_percent: 37, min_p: 2.0, max_p: 3.0 })
  three         | 3           | :hard(Hard { noise_percent: 62, min_p: 1.5, max_p: 2.0 })
}

pub fn Level.next(self) -> Level? { Level.all.get(Int(self) + 1) }

pub type Recipe = easy(Easy) | hard(Hard)

// The noise's loudness is drawn from this range, and the waves may have any strength.
pub data Easy { min_loudness: Int, max_loudness: Int }

// The noise's loudness is a share of the P wave's amplitude, which tends to put P's strength in the
// middle of its range. A trace is only dealt if P's strength is from `min_p` to `max_p`, and S's is
// at least `min_s`.
pub data Hard {
  noise_percent: Int where 0 <= it <= max_noise_percent,
  min_p: Strength,
  max_p: Strength,
}

const min_s: Strength = 1.5

// The most that any level has. seismogram.stet works out its bounds on the noise from this.
pub const max_noise_percent = 62

// A wave's strength is the peak of `strength_span` samples from its onset, over the peak before it.
pub type Strength = Decimal(1)

const strength_span = 20

// Whether a trace with these onsets has its level's strengths.
pub fn is_fair(level: Level, samples: [Int], p_onset: Int, s_onset: Int) -> Bool {
  require 0 <= p_onset <= samples.size - strength_span
  require strength_span <= s_onset <= samples.size - strength_span
  claim result == has_strengths(level, samples, p_onset, s_onset)

  :hard(Hard { min_p, max_p, .. }) = level.recipe else return true
  before_p = peak(samples[..p_onset])
  p = peak(samples[p_onset..p_onset + strength_span])
  before_s = peak(samples[s_onset - strength_span..s_onset])
  s = peak(samples[s_onset..s_onset + strength_span])

  // A Strength's units are tenths. Multiplying, and not dividing, keeps this exact.
  is_p_fair = before_p > 0 and min_p.units * before_p <= 10 * p <= max_p.units * before_p
  is_s_fair = before_s > 0 and min_s.units * before_s <= 10 * s
  is_p_fair and is_s_fair
}

fn peak(samples: [Int]) -> Int {
  claim result == largest(samples)

  var so_far = 0
  for at, sample in samples {
    invariant so_far == largest(samples[..at])

    so_far = max(so_far, sample.abs())
  }

  so_far
}

// The table of strengths in README.md, in tenths. Level 1 has none to meet.
pub spec fn has_strengths(level: Level, samples: [Int], p_onset: Int, s_onset: Int) -> Bool {
  p = largest(samples[p_onset..p_onset + 20])
  before_p = largest(samples[..p_onset])
  s = largest(samples[s_onset..s_onset + 20])
  before_s = largest(samples[s_onset - 20..s_onset])
  (lowest, highest) = if level.number == 2 { (20, 30) } else { (15, 20) }
  level.number == 1
    or (before_p > 0
      and lowest * before_p <= 10 * p <= highest * before_p
      and before_s > 0
      and 15 * before_s <= 10 * s)
}

// The largest absolute value, or 0 if there are no samples.
spec fn largest(samples: [Int]) -> Int {
  claim every sample in samples { sample.abs() <= result }
  claim result == 0 or any sample in samples { sample.abs() == result }

  last = samples.last() else return 0
  max(largest(samples[..samples.size - 1]), last.abs())
}
