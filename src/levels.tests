// A flat trace with onsets at 50 and 100, apart from the given samples.
fn is_fair_with(level: Level, spikes: [(Int, Int)]) -> Bool {
  var samples = List.filled(300, 0)
  for (index, value) in spikes { samples[index] = value }
  is_fair(level, samples, 50, 100)
}

fn is_p_fair(level: Level, p: Int) -> Bool {
  is_fair_with(level, [(0, -100), (69, p), (99, 100), (100, 150)])
}

test "each range of P strengths includes both of its ends" {
  sign = each(1, -1)
  peaks = [149, 150, 199, 200, 201, 300, 301]
  expect peaks.filter(p => is_p_fair(:two, sign * p)) == [200, 201, 300]
  expect peaks.filter(p => is_p_fair(:three, sign * p)) == [150, 199, 200]
}

test "S is measured on its first 20 samples, against just the 20 before" {
  level = each(Level.two, Level.three)
  expect is_fair_with(level, [(49, 100), (50, 200), (79, 900), (80, 100), (119, -150)])
  expect not is_fair_with(level, [(49, 100), (50, 200), (80, 100), (119, -149), (120, 900)])
}

test "a P peak after the first 20 samples doesn't count" {
  expect not is_fair_with(:two, [(0, 100), (70, 250), (99, 100), (100, 150)])
}

expect not is_fair_with(each(Level.two, Level.three), [])
