// The levels of difficulty, and how far a trace's waves stand above the noise at each.

pub table Level | number: Int {
  one           | 1
  two           | 2
  three         | 3
}

pub fn Level.next(self) -> Level? { Level.all.get(Int(self) + 1) }

// A wave's strength is the peak of this many samples from its onset, over the peak before it.
const window = 20

// Whether a trace with these onsets has its level's strengths.
pub fn is_fair(level: Level, samples: [Int], p_onset: Int, s_onset: Int) -> Bool {
  require 0 <= p_onset <= samples.size - window, window <= s_onset <= samples.size - window
  claim result == has_strengths(level, samples, p_onset, s_onset)

  before_p = peak(samples[..p_onset])
  p = peak(samples[p_onset..p_onset + window])
  before_s = peak(samples[s_onset - window..s_onset])
  s = peak(samples[s_onset..s_onset + window])
  is_s_clear = before_s > 0 and 2 * s >= 3 * before_s
  match level {
    :one => true
    :two => before_p > 0 and 2 * before_p <= p <= 3 * before_p and is_s_clear
    :three => before_p > 0 and 3 * before_p <= 2 * p <= 4 * before_p and is_s_clear
  }
}

fn peak(samples: [Int]) -> Int {
  claim result == largest(samples)

  var so_far = 0
  for at, sample in samples {
    invariant so_far == largest(samples[..at])

    so_far = max(so_far, sample.abs())
  }

  so_far
}

// The table of strengths in README.md, in tenths. Level 1 has none to meet.
pub spec fn has_strengths(level: Level, samples: [Int], p_onset: Int, s_onset: Int) -> Bool {
  p = largest(samples[p_onset..p_onset + 20])
  before_p = largest(samples[..p_onset])
  s = largest(samples[s_onset..s_onset + 20])
  before_s = largest(samples[s_onset - 20..s_onset])
  (lowest, highest) = if level.number == 2 { (20, 30) } else { (15, 20) }
  level.number == 1
    or (before_p > 0
      and lowest * before_p <= 10 * p <= highest * before_p
      and before_s > 0
      and 15 * before_s <= 10 * s)
}

// The largest absolute value, or 0 if there are no samples.
spec fn largest(samples: [Int]) -> Int {
  claim every sample in samples { sample.abs() <= result }
  claim result == 0 or any sample in samples { sample.abs() == result }

  last = samples.last() else return 0
  max(largest(samples[..samples.size - 1]), last.abs())
}
