// The traces that a session has counted, so that it can tell a replay.
import ./levels { Level }
import ./seismogram { Seed, TraceId }

// A connection's memory is limited, so beyond this many traces the oldest is forgotten.
const max_traces = 10_000

// Fewer traces than this take too little memory to matter.
const many_traces = 1000

// Both lists are oldest first. They take 9 bytes for each trace, where one list of TraceIds would
// take 16, which is more than a session can afford. A Set would take more still.
pub type History { seeds: List<Seed> = [], levels: List<Level> = [] }
  claim @levels.size == @seeds.size <= max_traces

pub fn History.new() -> History { History {} }

// The remembered traces, oldest first.
pub spec fn History.traces(self) -> [TraceId] {
  range_list(0, @seeds.size).map(at => TraceId { seed: @seeds[at], level: @levels[at] })
}

pub fn History.has(self, id: TraceId) -> Bool {
  claim result == @traces().has(id)

  // `find` is several times as fast as the loop, which few traces then need.
  first = @seeds.find(id.seed) else return false
  for at in first..@seeds.size {
    if @seeds[at] == id.seed and @levels[at] == id.level { return true }
  }

  false
}

pub fn History.is_large(self) -> Bool { @seeds.size >= many_traces }

pub fn History.add(edit self, id: TraceId) {
  claim @traces() == (old self).traces().last_items(9_999) + [id]

  // Left to double, the lists would reach 144 KB, where they need only 90.
  if @is_large() {
    @seeds.reserve(max_traces - @seeds.size)
    @levels.reserve(max_traces - @levels.size)
  }

  if @seeds.size == max_traces {
    _ = @seeds.remove(0)
    _ = @levels.remove(0)
  }

  @seeds.push(id.seed)
  @levels.push(id.level)
}
