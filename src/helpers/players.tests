// Acts as a player in a scene. Each player's name stands for one connection, which is opened when
// it's first used, and stays open.
import server/scenarios { write_bytes }
import ../levels { Level }
import ../seismogram { Onsets, Seed, TraceId }
import ./replies { trace_name_in }

// Sends text, and returns what arrives within a second.
pub fn send(player: Str, text: Str) -> Text { write_bytes(player, text, 1s).bytes().utf8_lossy() }

pub fn receive(player: Str) -> Text { send(player, "") }

// Plays a whole round on a trace such as "1" or "1 3", and returns the reply to its S pick.
pub fn play(player: Str, trace_name: Str, p_pick: Int, s_pick: Int) -> Text {
  _ = send(player, "new {trace_name}\n{p_pick}\n")
  send(player, "{s_pick}\n")
}

// Scores a seed, or each from it to `through`, with both picks exact. Returns the last score.
pub fn play_exactly(player: Str, first: Seed, through: Seed? = none, level: Level = :one) -> Text {
  var score = ""
  for seed in first..=(through else first) {
    Onsets { p, s } = seismogram.generate(TraceId { seed, level }).onsets
    score = play(player, "{seed} {level.number}", p, s)
  }

  score
}

// Finishes the player's trace at level 1, and returns the seed that its score reveals.
pub fn finish_trace(player: Str) -> Int {
  trace_name_in(send(player, "10\n20\n")).to_int() else panic("no seed")
}
