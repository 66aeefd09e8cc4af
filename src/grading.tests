test "each band ends where it should" {
  errors = [0, 1, 2, 3, 4, 6, 7, 12, 13, 299]
  expect errors.map(error => Int(weight_class(error))) == [0, 0, 1, 1, 2, 2, 3, 3, 4, 4]
}

expect Grade { pick: 96, onset: 100 }.class() == 2
expect Grade { pick: 104, onset: 100 }.class() == 2
expect Grade { pick: 0, onset: 299 }.error() == 299
