// Measures a trace as README.md says to. It takes nothing from levels.stet's own way of measuring,
// so that a slip there can't change what's expected.
import ../levels { Level }
import ../seismogram { Onsets, Seismogram, TraceId }

// Returns a level's traces for the seeds from 0 up.
pub fn first_traces(level: Level, count: Size) -> List<Seismogram> {
  List.filled_by(count, seed => seismogram.generate(TraceId { seed, level }))
}

pub fn peak(samples: [Int]) -> Int {
  samples.map(sample => sample.abs()).max() else panic("no samples")
}

// The largest absolute value in each stretch of a trace that a player compares.
pub data Peaks { before_p: Int, first_two_of_p: Int, p: Int, before_s: Int, s: Int }

pub fn peaks_of(measured: Seismogram) -> Peaks {
  Seismogram { samples, onsets: Onsets { p, s } } = measured
  Peaks {
    before_p: peak(samples[..p]),
    first_two_of_p: peak(samples[p..p + 2]),
    p: peak(samples[p..p + 20]),
    before_s: peak(samples[s - 20..s]),
    s: peak(samples[s..s + 20]),
  }
}

pub fn Peaks.p_strength(self) -> F64 { F64(@p) / F64(@before_p) }

fn Peaks.s_strength(self) -> F64 { F64(@s) / F64(@before_s) }

// Whether the first sample that tops the noise is within 1 of the P onset.
pub fn Peaks.is_p_onset_visible(self) -> Bool { @first_two_of_p > @before_p }

// The table of strengths in README.md, where level 1 has none to meet.
pub fn expect_strengths(measured: Seismogram, level: Level) {
  peaks = peaks_of(measured)
  if level == :two { expect 2.0 <= peaks.p_strength() <= 3.0 }
  if level == :three { expect 1.5 <= peaks.p_strength() <= 2.0 }
  if level != :one { expect peaks.s_strength() >= 1.5 }
}
