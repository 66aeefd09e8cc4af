import ./seismogram { Seed, TraceId }

fn peak(samples: [Int]) -> Int {
  samples.map(sample => sample.abs()).max() else panic("no samples")
}

fn s_is_larger(seed: Int) -> Bool {
  generated = seismogram.generate(TraceId { seed: Seed(seed), level: :one })
  peak(generated.samples[generated.onsets.s..]) > peak(generated.samples[..generated.onsets.s])
}

test "the greeting promises a larger S wave only as often as the traces have one" {
  exceptions = List.filled_by(2000, seed => seed).count(seed => not s_is_larger(seed))
  expect exceptions < 20
  expect welcome.contains("usually larger") == (exceptions > 0)
}
