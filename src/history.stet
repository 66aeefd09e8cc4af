// The traces that a session has counted, so that it can tell a replay.
import ./budget { max_traces }
import ./levels { Level }
import ./seismogram { Seed, TraceId }

// Both lists are oldest first. One list of TraceIds would take 16 bytes for each trace, where
// budget.stet allows 9, and a Set would take more still.
pub type History { seeds: List<Seed> = [], levels: List<Level> = [] }
  claim @levels.size == @seeds.size <= max_traces

pub fn History.new() -> History { History {} }

// The remembered traces, oldest first.
pub spec fn History.traces(self) -> [TraceId] {
  range_list(0, @seeds.size).map(at => TraceId { seed: @seeds[at], level: @levels[at] })
}

pub fn History.has(self, id: TraceId) -> Bool {
  claim result == @traces().has(id)

  // `find` is several times as fast as a loop, and settles it for a seed that's new. But it only
  // finds a seed's first trace, which may be at another level, so the loop goes on from there.
  first = @seeds.find(id.seed) else return false
  for at in first..@seeds.size {
    if @seeds[at] == id.seed and @levels[at] == id.level { return true }
  }

  false
}

pub fn History.size(self) -> Size { @seeds.size }

pub fn History.add(edit self, id: TraceId) {
  claim @traces() == (old self).traces().last_items(9_999) + [id]

  if budget.should_reserve_history(@size()) {
    @seeds.reserve(max_traces - @seeds.size)
    @levels.reserve(max_traces - @levels.size)
  }

  if @seeds.size == max_traces {
    _ = @seeds.remove(0)
    _ = @levels.remove(0)
  }

  @seeds.push(id.seed)
  @levels.push(id.level)
}
