import ./seismogram { Onsets, Seed, Seismogram, TraceId }

fn peak(samples: [Int]) -> Int {
  samples.map(sample => sample.abs()).max() else panic("no samples")
}

fn s_is_larger(seed: Int, level: Level = :one) -> Bool {
  generated = seismogram.generate(TraceId { seed: Seed(seed), level })
  peak(generated.samples[generated.onsets.s..]) > peak(generated.samples[..generated.onsets.s])
}

test "the greeting promises a larger S wave only as often as the traces have one" {
  exceptions = List.filled_by(2000, seed => seed).count(seed => not s_is_larger(seed))
  expect exceptions < 20
  expect welcome.contains("usually larger") == (exceptions > 0)
}

test "S is usually larger at the harder levels too" {
  level = each(Level.two, Level.three)
  expect List.filled_by(2000, seed => seed).count(seed => not s_is_larger(seed, level)) < 40
}

// What a player can measure of a trace's P wave, from `show` and `show clean`.
type Peaks { earlier_noise: Int, first_two: Int, first_twenty: Int, clean: Int }

fn Peaks.strength(self) -> F64 { F64(@first_twenty) / F64(@earlier_noise) }

fn p_peaks(seed: Seed, level: Level) -> Peaks {
  id = TraceId { seed, level }
  Seismogram { samples, onsets: Onsets { p, .. } } = seismogram.generate(id)
  Peaks {
    earlier_noise: peak(samples[..p]),
    first_two: peak(samples[p..p + 2]),
    first_twenty: peak(samples[p..p + 20]),
    clean: peak(seismogram.clean_samples(id)[p..p + 20]),
  }
}

fn survey(level: Level) -> List<Peaks> { List.filled_by(2000, seed => p_peaks(seed, level)) }

// Returns the range of a level's P strengths, widened to whole tenths, as in "1.5 to 2".
fn strength_range(level: Level) -> Text {
  tenths = survey(level).map(p => 10.0 * p.strength()).sorted_by(strength => strength)
  "{tenths[0].floor() / 10.0} to {tenths[tenths.size - 1].ceil() / 10.0}"
}

test "help gives the range of P's peak that the harder traces have" {
  expect help().contains("level 2, P's peak is {strength_range(:two)} times the earlier noise")
  expect help().contains("level 3 it's {strength_range(:three)} times")
}

test "help says that P is smaller in show clean, as it is in most traces but not all" {
  smaller = survey(each(Level.all)).count(p => p.clean < p.first_twenty)
  expect help().contains("P is usually smaller in show clean") == (1000 < smaller < 2000)
}

test "help calls level 1 the clearest only as often as it is" {
  exceptions = survey(:one).count(p => p.strength() <= 3.0)  // Level 2 can match these.
  expect exceptions < 200
  expect help().contains("Level 1 is usually the clearest") == (exceptions > 0)
}

test "help warns of faint waves at level 1, where some are fainter than level 3 allows" {
  Seismogram { samples, onsets: Onsets { s, .. } } =
    seismogram.generate(TraceId { seed: 104356, level: :one })
  expect (peak(samples[s..s + 20]), peak(samples[s - 20..s])) == (427, 383)
  expect p_peaks(120763, :one) is Peaks { first_twenty: 160, earlier_noise: 110, .. }
  expect help().contains("a wave there can be faint")
}

test "help warns of onsets that are out of sight, as over one in twenty are at each level" {
  hidden = survey(each(Level.all)).count(p => p.first_two <= p.earlier_noise)
  expect help().contains("first samples are often within the noise") == (hidden > 100)
}

test "the totals list each level that has a counted trace, lowest first" {
  var so_far = Totals()
  so_far.add(:three, Grade { pick: 52, onset: 50 }, Grade { pick: 100, onset: 100 })
  so_far.add(:one, Grade { pick: 60, onset: 50 }, Grade { pick: 120, onset: 100 })
  so_far.add(:three, Grade { pick: 47, onset: 50 }, Grade { pick: 104, onset: 100 })
  expect running_totals(so_far).lines() == [
    "Totals for 1 trace at level 1:",
    "  P: classes 0-4: 0 0 0 1 0, mean error 10.0",
    "  S: classes 0-4: 0 0 0 0 1, mean error 20.0",
    "Totals for 2 traces at level 3:",
    "  P: classes 0-4: 0 2 0 0 0, mean error 2.5",
    "  S: classes 0-4: 1 0 1 0 0, mean error 2.0",
  ]
}
