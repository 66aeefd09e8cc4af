import ./helpers/replies { values_in }

test "each sample gets its index, its value and a bar that's scaled to the largest" {
  expect draw([0, 500, -1000, 21, -20], 98).lines() == [
    " 98     0                          |",
    " 99   500                          |############",
    "100 -1000  ########################|",
    "101    21                          |#",
    "102   -20                          |",
  ]
}

expect draw([0], 7) == "  7     0                          |\n"

test "marks line up after the bars, and one outside the samples is left out" {
  marks = [
    Mark { index: 5, label: "a" },
    Mark { index: 5, label: "b" },
    Mark { index: 6, label: "c" },
    Mark { index: 7, label: "d" },
  ]
  expect draw([-1, 2], 5, marks).lines() == [
    "  5    -1              ############|                         < a, b",
    "  6     2                          |######################## < c",
  ]
}

test "the values can be read back" (samples: List<i16>) {
  values = samples.map(sample => Int(sample))
  expect values_in(draw(values, 0)) == values
}
