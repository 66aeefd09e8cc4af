test "the latest 10,000 traces are remembered, and no others" {
  var history = History()
  for seed in 0..10_000 { history.add(seed) }
  expect history.has(0) and history.has(9_999) and not history.has(10_000)

  history.add(10_000)
  expect not history.has(0)
  expect history.seeds == List.filled_by(10_000, at => Seed(at + 1))
}
