// The memory budget of one connection.
//
// The listener has one place for each `share` of the server's memory, so a full server only has
// enough if every session stays within that share. Two things can take much of it:
// - The history takes 9 bytes for each trace that it remembers, and so up to 90 KB.
// - When a client sends commands without waiting, the listener holds back up to 64 KB of replies,
//   since it's faster to send them together.
//
// Both won't fit at once. So a session has its replies held back while its history is small, and
// after that the history gets the room. slow/veterans.stet tries this on a full server.

pub const share = 128 << 10

// A connection that takes more than this is stopped, so a history can't grow without end.
pub const hard_limit = 1 << 20

// Beyond this many traces, a history forgets the oldest.
pub const max_traces = 10_000

// Up to this many traces, a history takes about 9 KB at most.
const handover_traces = 1000

// Whether a history of this many traces should take just the room for `max_traces`. Left to double
// as they grow, its lists would reach 144 KB.
pub fn should_reserve_history(traces: Size) -> Bool { traces >= handover_traces }

// Whether a session with a history of this many traces has room for replies that are held back.
pub fn can_hold_replies(traces: Size) -> Bool { traces < handover_traces }
