// Reads what a player typed.
import ./levels { Level }
import ./seismogram { Index, Seed, TraceId, sample_count }

pub const max_line_size = 256

// A part of the trace, including both ends.
pub data Window { first: Index, last: Index } where first <= last

pub const whole_trace = Window { first: 0, last: sample_count - 1 }

pub type Command =
  | pick_next(Index)
  | pick_p(Index)
  | pick_s(Index)
  | new_trace(TraceId?)
  | set_level(Level)
  | show_level
  | show(Window)
  | show_clean(Window)
  | totals
  | help
  | quit
  | blank
  | invalid(Mistake)

pub type Mistake = unknown_command | bad_index | bad_seed | bad_level | backward_window | too_long

pub fn parse(line: [u8]) -> Command {
  parse_words(line.utf8_lossy().lower_ascii().words().list()) catch mistake { :invalid(mistake) }
}

fn parse_words(words: [Str]) -> Command {
  match words {
    [] => :blank
    ["p", index] => :pick_p(parse_index(index))
    ["s", index] => :pick_s(parse_index(index))
    ["new"] => :new_trace(none)
    ["new", seed] => :new_trace(TraceId { seed: parse_seed(seed), level: :one })
    ["new", seed, level] =>
      :new_trace(TraceId { seed: parse_seed(seed), level: parse_level(level) })
    ["level"] => :show_level
    ["level", level] => :set_level(parse_level(level))
    ["show"] => :show(whole_trace)
    ["show", "clean"] => :show_clean(whole_trace)
    ["show", "clean", first, last] => :show_clean(parse_window(first, last))
    ["show", first, last] if first != "clean" => :show(parse_window(first, last))
    ["totals"] => :totals
    ["help"] => :help
    ["quit"] => :quit
    [word] if word.bytes.any(byte => byte.is_digit()) => :pick_next(parse_index(word))
    else => fail Mistake.unknown_command
  }
}

fn parse_index(word: Str) -> Index {
  Index.of(word.to_int() else fail Mistake.bad_index) else fail Mistake.bad_index
}

fn parse_window(first_word: Str, last_word: Str) -> Window {
  first = parse_index(first_word)
  last = parse_index(last_word)
  if last < first { fail Mistake.backward_window }
  Window { first, last }
}

fn parse_seed(word: Str) -> Seed {
  Seed.of(word.to_int() else fail Mistake.bad_seed) else fail Mistake.bad_seed
}

fn parse_level(word: Str) -> Level {
  Level.all.first_where(level => word.to_int() == level.number) else fail Mistake.bad_level
}
