// Reads what a player typed.
import ./seismogram { Index, Seed }

pub const max_line_size = 256

pub type Command =
  | pick_next(Index)
  | pick_p(Index)
  | pick_s(Index)
  | new_trace(Seed?)
  | totals
  | help
  | quit
  | blank
  | invalid(Mistake)

pub type Mistake = unknown_command | bad_index | bad_seed | too_long

pub fn parse(line: [u8]) -> Command {
  parse_words(line.utf8_lossy().lower_ascii().words().list()) catch mistake { :invalid(mistake) }
}

fn parse_words(words: [Str]) -> Command {
  match words {
    [] => :blank
    ["p", index] => :pick_p(parse_index(index))
    ["s", index] => :pick_s(parse_index(index))
    ["new"] => :new_trace(none)
    ["new", seed] => :new_trace(parse_seed(seed))
    ["totals"] => :totals
    ["help"] => :help
    ["quit"] => :quit
    [word] if word.bytes.any(byte => byte.is_digit()) => :pick_next(parse_index(word))
    else => fail Mistake.unknown_command
  }
}

fn parse_index(word: Str) -> Index {
  Index.of(word.to_int() else fail Mistake.bad_index) else fail Mistake.bad_index
}

fn parse_seed(word: Str) -> Seed {
  Seed.of(word.to_int() else fail Mistake.bad_seed) else fail Mistake.bad_seed
}
