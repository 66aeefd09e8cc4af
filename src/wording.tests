import ./seismogram { Seed, TraceId }

fn peak(samples: [Int]) -> Int {
  samples.map(sample => sample.abs()).max() else panic("no samples")
}

fn s_is_larger(seed: Int, level: Level = :one) -> Bool {
  generated = seismogram.generate(TraceId { seed: Seed(seed), level })
  peak(generated.samples[generated.onsets.s..]) > peak(generated.samples[..generated.onsets.s])
}

test "the greeting promises a larger S wave only as often as the traces have one" {
  exceptions = List.filled_by(2000, seed => seed).count(seed => not s_is_larger(seed))
  expect exceptions < 20
  expect welcome.contains("usually larger") == (exceptions > 0)
}

test "S is usually larger at the harder levels too" {
  level = each(Level.two, Level.three)
  expect List.filled_by(2000, seed => seed).count(seed => not s_is_larger(seed, level)) < 40
}

test "the totals list each level that has a counted trace, lowest first" {
  var so_far = Totals()
  so_far.add(:three, Grade { pick: 52, onset: 50 }, Grade { pick: 100, onset: 100 })
  so_far.add(:one, Grade { pick: 60, onset: 50 }, Grade { pick: 120, onset: 100 })
  so_far.add(:three, Grade { pick: 47, onset: 50 }, Grade { pick: 104, onset: 100 })
  expect running_totals(so_far).lines() == [
    "Totals for 1 trace at level 1:",
    "  P: classes 0-4: 0 0 0 1 0, mean error 10.0",
    "  S: classes 0-4: 0 0 0 0 1, mean error 20.0",
    "Totals for 2 traces at level 3:",
    "  P: classes 0-4: 0 2 0 0 0, mean error 2.5",
    "  S: classes 0-4: 1 0 1 0 0, mean error 2.0",
  ]
}
