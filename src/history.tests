// The levels take turns, so that a seed can't be paired with its neighbor's level unnoticed.
fn nth(seed: Seed) -> TraceId { TraceId { seed, level: Level.all[seed % 3] } }

test "the latest 10,000 traces over all levels are remembered, and no others" {
  var history = History()
  for seed in 0..10_000 { history.add(nth(seed)) }
  expect history.has(nth(0)) and history.has(nth(9_999)) and not history.has(nth(10_000))

  history.add(nth(10_000))
  expect not history.has(nth(0))
  expect history.seeds == List.filled_by(10_000, at => Seed(at + 1))
  expect history.levels == List.filled_by(10_000, at => nth(at + 1).level)
}

test "the same seed at another level is another trace" {
  var history = History()
  history.add(TraceId { seed: 7, level: :one })
  history.add(TraceId { seed: 8, level: :two })
  history.add(TraceId { seed: 7, level: :three })
  expect Level.all.map(level => history.has(TraceId { seed: 7, level })) == [true, false, true]
  expect Level.all.map(level => history.has(TraceId { seed: 8, level })) == [false, true, false]
}
