// Plays the built server over real sockets, with a large class and with the largest inputs.
import exec
import net
import tasks
import unix
import ./built_server

// Sends the input and then `quit`, and returns all that the server says.
fn play(client: net.Conn, input: Str) -> Text {
  (_, output) = tasks.all(() => client.add("{input}quit\n".bytes), () => read_to_end(client))
  if not output.ends_with("Goodbye.\n") { panic("the session was cut short") }
  output
}

fn read_to_end(client: net.Conn) -> Text {
  var bytes = List<u8>()
  while client.next() is some(chunk) { bytes.extend(chunk) }
  bytes.utf8_lossy()
}

// Returns the lines that score `count` different traces, with `extra` after each.
fn rounds(first: Int, count: Size, extra: Str = "") -> Text {
  List.filled_by(count, at => "new {Int.max_value() - first - at}\n0\n299\n{extra}").join("")
}

// Returns the lines that score traces from `first` on, where each seed is played at each level.
fn mixed_rounds(first: Int, count: Size) -> Text {
  List
    .filled_by(count, at => {
      "new {Int.max_value() - (first + at) / 3} {(first + at) % 3 + 1}\n0\n299\n"
    })
    .join("")
}

fn main() {
  server = built_server.start()

  // A whole class is connected at once. Seed 1 has its onsets at 120 and 164.
  class = server.connect_class(100)
  outputs = tasks.map_index(class.size, pick => play(class[pick], "new 1\n{pick}\n164\n"))
  for pick, output in outputs {
    if not output.contains("P: picked {pick}, true onset 120, {120 - pick} early, class 4\n") {
      panic("a player got the wrong score")
    }
  }

  // A long session, and a line far beyond the limit, both fit in a connection's memory.
  input = "{rounds(0, 1000, "show\n")}{"x".repeat(8 << 20)}\ntotals\n"
  output = play(server.connect(), input)
  if output.count("Refused: a line can have") != 1 { panic("the long line wasn't refused once") }
  if output.count("P: classes 0-4: 0 0 0 0 1000,") != 2 { panic("the totals are wrong") }

  // So do whole clean drawings at every level, each asked for before its score and after it.
  drawn = mixed_rounds(0, 1000).replace("\n299\n", "\nshow clean\n299\nshow clean\n")
  cleaned = play(server.connect(), drawn)
  if cleaned.count("Refused: show clean") != 1000 { panic("a clean drawing wasn't refused") }
  if cleaned.count("Samples 0 to 299 without noise") != 1000 { panic("a clean drawing is missing") }

  // All of the latest 10,000 traces are remembered, and the session goes on beyond them. Each
  // trace from the second is replayed, and then the first, which has been forgotten.
  marathon = play(server.connect(), rounds(0, 10_001) + rounds(1, 10_000) + rounds(0, 1))
  if marathon.count("Not counted: ") != 10_000 { panic("the wrong traces were left out") }
  if marathon.count("Totals for 10,001 traces at level 1:") != 10_001 {
    panic("a replay was counted")
  }

  if marathon.count("Totals for 10,002 traces at level 1:") != 1 {
    panic("the oldest trace wasn't forgotten")
  }

  // The 10,000 are over all levels together, so the last trace here, at level 2, pushes out the
  // first, at level 1. The replays then go as above.
  mixed_input = mixed_rounds(0, 10_001) + mixed_rounds(1, 10_000) + mixed_rounds(0, 1)
  mixed = play(server.connect(), "{mixed_input}totals\n")
  if mixed.count("Not counted: ") != 10_000 { panic("the wrong traces were left out") }
  headings = mixed.lines().filter(line => line.starts_with("Totals for ")).last_items(3).join(" ")
  expected = "Totals for 3,335 traces at level 1: Totals for 3,334 traces at level 2: "
    + "Totals for 3,333 traces at level 3:"
  if headings != expected { panic("the levels' totals are wrong: {headings}") }

  // On Windows, :term is a kill.
  stopped = exec.stop(server.process, :term, 10s)
  if stopped is not :exited(0) and Process.system() is not :windows {
    panic("the server didn't stop cleanly")
  }
}
