import ./helpers/measures { Peaks, first_traces, peak, peaks_of }
import ./seismogram { Seismogram, TraceId }

// Counts those of 2,000 traces on which nothing from the S onset on tops all that came before.
fn smaller_s_waves(level: Level) -> Int {
  first_traces(level, 2000).count(generated => {
    Seismogram { samples, onsets } = generated
    peak(samples[onsets.s..]) <= peak(samples[..onsets.s])
  })
}

test "the greeting promises a larger S wave only as often as the traces have one" {
  exceptions = smaller_s_waves(:one)
  expect exceptions < 20
  expect welcome.contains("usually larger") == (exceptions > 0)
}

test "S is usually larger at the harder levels too" {
  expect smaller_s_waves(each(Level.two, Level.three)) < 40
}

fn survey(level: Level) -> List<Peaks> {
  first_traces(level, 2000).map(generated => peaks_of(generated))
}

// Returns the range of a level's P strengths, widened to whole tenths, as in "1.5 to 2".
fn strength_range(level: Level) -> Text {
  tenths = survey(level).map(peaks => 10.0 * peaks.p_strength()).sorted_by(strength => strength)
  "{tenths[0].floor() / 10.0} to {tenths[tenths.size - 1].ceil() / 10.0}"
}

test "help gives the range of P's peak that the harder traces have" {
  expect help().contains("level 2, P's peak is {strength_range(:two)} times the earlier noise")
  expect help().contains("level 3 it's {strength_range(:three)} times")
}

test "help says that P is smaller in show clean, as it is in most traces but not all" {
  level = each(Level.all)
  var smaller = 0
  for seed, noisy in first_traces(level, 2000) {
    clean = Seismogram { ..noisy, samples: seismogram.clean_samples(TraceId { seed, level }) }
    if peaks_of(clean).p < peaks_of(noisy).p { smaller += 1 }
  }

  expect help().contains("P is usually smaller in show clean") == (1000 < smaller < 2000)
}

test "help calls level 1 the clearest only as often as it is" {
  exceptions = survey(:one).count(peaks => peaks.p_strength() <= 3.0)  // Level 2 can match these.
  expect exceptions < 200
  expect help().contains("Level 1 is usually the clearest") == (exceptions > 0)
}

test "help warns of faint waves at level 1, where some are fainter than level 3 allows" {
  faint_s = seismogram.generate(TraceId { seed: 104356, level: :one })
  faint_p = seismogram.generate(TraceId { seed: 120763, level: :one })
  expect peaks_of(faint_s) is Peaks { s: 427, before_s: 383, .. }
  expect peaks_of(faint_p) is Peaks { p: 160, before_p: 110, .. }
  expect help().contains("a wave there can be faint")
}

test "help warns of onsets that are out of sight, as over one in twenty are at each level" {
  hidden = survey(each(Level.all)).count(peaks => not peaks.is_p_onset_visible())
  expect help().contains("first samples are often within the noise") == (hidden > 100)
}

test "the totals list each level that has a counted trace, lowest first" {
  var so_far = Totals()
  so_far.add(:three, Grade { pick: 52, onset: 50 }, Grade { pick: 100, onset: 100 })
  so_far.add(:one, Grade { pick: 60, onset: 50 }, Grade { pick: 120, onset: 100 })
  so_far.add(:three, Grade { pick: 47, onset: 50 }, Grade { pick: 104, onset: 100 })
  expect running_totals(so_far).lines() == [
    "Totals for 1 trace at level 1:",
    "  P: classes 0-4: 0 0 0 1 0, mean error 10.0",
    "  S: classes 0-4: 0 0 0 0 1, mean error 20.0",
    "Totals for 2 traces at level 3:",
    "  P: classes 0-4: 0 2 0 0 0, mean error 2.5",
    "  S: classes 0-4: 1 0 1 0 0, mean error 2.0",
  ]
}
