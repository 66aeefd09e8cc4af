// The traces that a session has counted, so that it can tell a replay.
import ./seismogram { Seed }

// A connection's memory is limited, so beyond this many traces the oldest is forgotten.
const max_traces = 10_000

// Fewer seeds than this take too little memory to matter.
const many_traces = 1000

// A Set would take more memory, and searching a full list takes less time than dealing a trace.
pub type History { pub readonly seeds: List<Seed> = [] }  // oldest first
  claim @seeds.size <= max_traces

pub fn History.new() -> History { History {} }

pub fn History.has(self, seed: Seed) -> Bool { @seeds.has(seed) }

pub fn History.is_large(self) -> Bool { @seeds.size >= many_traces }

pub fn History.add(edit self, seed: Seed) {
  // Left to double, the list would reach 128 KB, where it needs only 80.
  if @is_large() { @seeds.reserve(max_traces - @seeds.size) }

  if @seeds.size == max_traces { _ = @seeds.remove(0) }
  @seeds.push(seed)
}
