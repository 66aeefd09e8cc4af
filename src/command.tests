expect parse("  P\t120 ") == :pick_p(120)
expect parse("New") == :new_trace(none)
expect parse("new 0") == :new_trace(TraceId { seed: 0, level: :one })

expect parse("new 9223372036854775807")
  == :new_trace(TraceId { seed: Int.max_value(), level: :one })

expect parse(" ") == :blank
expect parse("level") == :show_level
expect parse(" LEVEL  3 ") == :set_level(:three)

test "every sample can be picked" (index: Index) {
  expect parse("{index}") == :pick_next(index)
  expect parse("p {index}") == :pick_p(index)
  expect parse("s {index}") == :pick_s(index)
}

test "a pick has to be a sample's index" {
  prefix = each("", "p ", "s ")
  number = each("-1", "300", "12.5", "99999999999999999999")
  expect parse("{prefix}{number}") == :invalid(:bad_index)
}

test "a window lies within the trace, and runs forward" {
  expect parse("show") == :show(Window { first: 0, last: 299 })
  expect parse("show 7 7") == :show(Window { first: 7, last: 7 })
  expect parse("show 8 7") == :invalid(:backward_window)
  expect parse(each("show -1 7", "show 7 300")) == :invalid(:bad_index)
}

test "show clean takes a window as show does, or none" {
  expect parse(" SHOW  Clean") == :show_clean(Window { first: 0, last: 299 })
  expect parse("show clean 7 7") == :show_clean(Window { first: 7, last: 7 })
  expect parse("show clean 8 7") == :invalid(:backward_window)
  expect parse(each("show clean -1 7", "show clean 7 300", "show 7 clean")) == :invalid(:bad_index)
  expect parse(each("show clean 5", "show clean clean", "show clean 1 2 3", "show 1 2 clean"))
    == :invalid(:unknown_command)
}

test "a seed has to be a whole number in range" {
  expect parse(each("new -1", "new x", "new 9223372036854775808")) == :invalid(:bad_seed)
}

test "every trace can be named" (id: TraceId) {
  expect parse("new {id.seed} {id.level.number}") == :new_trace(id)
}

expect parse("new 007 02") == :new_trace(TraceId { seed: 7, level: :two })

test "a level has to be 1, 2 or 3, but a bad seed is refused first" {
  level = each("0", "4", "-1", "hard", "two", "2.0", "99999999999999999999")
  expect parse("level {level}") == :invalid(:bad_level)
  expect parse("new 5 {level}") == :invalid(:bad_level)
  expect parse("new {each("-1", "x")} {level}") == :invalid(:bad_seed)
}

test "anything else is unknown" {
  expect parse(each("p", "p 1 2", "1 2", "quit now", "new 1 2 3", "level 1 2", "onsets"))
    == :invalid(:unknown_command)
  expect parse([0xff, 0xfb, 0]) == :invalid(:unknown_command)
}

test "no line causes a panic" (line: List<u8>) { _ = parse(line) }
