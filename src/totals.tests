test "a tally agrees with the whole list of picks" (grades: List<Grade>) {
  var tally = Tally()
  for graded in grades { tally.add(graded) }

  errors = grades.map(graded => (graded.pick - graded.onset).abs())
  expect tally.count() == grades.size
  expect tally.error_sum == errors.sum()
  expect tally.recent_errors == errors.last_items(5)
  for class in 0..=4 {
    expect tally.class_counts[class] == grades.count(graded => graded.class() == class)
  }
}
