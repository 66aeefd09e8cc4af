test "each sample gets its index, its value and a bar that's scaled to the largest" {
  expect draw([0, 500, -1000, 21, -20], 98).lines() == [
    " 98     0                          |",
    " 99   500                          |############",
    "100 -1000  ########################|",
    "101    21                          |#",
    "102   -20                          |",
  ]
}

expect draw([0], 7) == "  7     0                          |\n"

test "the values can be read back" (samples: List<i16>) {
  values = samples.map(sample => Int(sample))
  expect draw(values, 0).lines().filter_map(line => line.words().get(1)?.to_int()) == values
}
