// Plays the built server over real sockets, with a large class and with the largest inputs.
import exec
import net
import tasks
import unix
import ./built_server { Server }

fn main() {
  server = built_server.start()
  check_whole_class(server)
  check_pick_cut_short(server)
  check_long_session_and_line(server)
  check_clean_drawings(server)
  check_history_at_one_level(server)
  check_history_across_levels(server)
  check_shutdown(server)
}

// A whole class is connected at once. Seed 1 has its onsets at 120 and 164.
fn check_whole_class(server: Server) {
  class = server.connect_class(100)
  outputs = tasks.map_index(class.size, pick => play(class[pick], "new 1\n{pick}\n164\n"))
  for pick, output in outputs {
    if not output.contains("P: picked {pick}, true onset 120, {120 - pick} early, class 4\n") {
      panic("a player got the wrong score")
    }
  }
}

// A last line with no ending is ignored. This is here since a scene can't close just one side.
fn check_pick_cut_short(server: Server) {
  client = server.connect()
  client.add("new 1\n120\n".bytes)
  var replies = ""
  while not replies.ends_with("> Pick S: type an index after 120, or move P with p INDEX.\n") {
    chunk = client.next() else panic("the P pick got no reply")
    replies.add(chunk.utf8_lossy())
  }

  client.add("164".bytes)
  Net.shutdown(client)
  rest = read_to_end(client)
  if not rest.is_empty() { panic("a pick that was cut short got: {rest}") }
}

// A long session, and a line far beyond the limit, both fit in a connection's memory.
fn check_long_session_and_line(server: Server) {
  session = rounds(0, 1000, lines: "0\n299\nshow\n")
  output = play(server.connect(), "{session}{"x".repeat(8 << 20)}\ntotals\n")
  if output.count("Refused: a line can have") != 1 { panic("the long line wasn't refused once") }
  if output.count("P: classes 0-4: 0 0 0 0 1000,") != 2 { panic("the totals are wrong") }
}

// Whole clean drawings fit too, at every level. Each is asked for before its score and after it.
fn check_clean_drawings(server: Server) {
  input = rounds(0, 1000, levels: 3, lines: "0\nshow clean\n299\nshow clean\n")
  output = play(server.connect(), input)
  if output.count("Refused: show clean") != 1000 { panic("a clean drawing wasn't refused") }
  if output.count("Samples 0 to 299 without noise") != 1000 { panic("a clean drawing is missing") }
}

// All of the latest 10,000 traces are remembered, and the session goes on beyond them.
fn check_history_at_one_level(server: Server) {
  output = play(server.connect(), marathon(levels: 1))
  if output.count("Not counted: ") != 10_000 { panic("the wrong traces were left out") }
  if output.count("Totals for 10,001 traces at level 1:") != 10_001 {
    panic("a replay was counted")
  }

  if output.count("Totals for 10,002 traces at level 1:") != 1 {
    panic("the oldest trace wasn't forgotten")
  }
}

// The 10,000 are over all levels together, so the 10,001st trace, at level 2, pushes out the first,
// at level 1.
fn check_history_across_levels(server: Server) {
  output = play(server.connect(), "{marathon(levels: 3)}totals\n")
  if output.count("Not counted: ") != 10_000 { panic("the wrong traces were left out") }
  headings = output.lines().filter(line => line.starts_with("Totals for ")).last_items(3).join(" ")
  expected = "Totals for 3,335 traces at level 1: Totals for 3,334 traces at level 2: "
    + "Totals for 3,333 traces at level 3:"
  if headings != expected { panic("the levels' totals are wrong: {headings}") }
}

fn check_shutdown(server: Server) {
  // On Windows, :term is a kill.
  stopped = exec.stop(server.process, :term, 10s)
  if stopped is not :exited(0) and Process.system() is not :windows {
    panic("the server didn't stop cleanly")
  }
}

// Returns the input that deals `count` different traces, and types `lines` on each. The traces are
// numbered from `first`, and go down from the largest seed, with each seed at each of `levels`.
fn rounds(first: Int, count: Size, levels: Int = 1, lines: Str = "0\n299\n") -> Text {
  numbers = List.filled_by(count, at => first + at)
  numbers
    .map(number => "new {Int.max_value() - number / levels} {number % levels + 1}\n{lines}")
    .join("")
}

// Returns the input that scores 10,001 traces, replays each from the second on, and then replays
// the first, which has been forgotten.
fn marathon(levels: Int) -> Text {
  rounds(0, 10_001, levels) + rounds(1, 10_000, levels) + rounds(0, 1, levels)
}

// Sends the input and then `quit`, and returns all that the server says.
fn play(client: net.Conn, input: Str) -> Text {
  (_, output) = tasks.all(() => client.add("{input}quit\n".bytes), () => read_to_end(client))
  if not output.ends_with("Goodbye.\n") { panic("the session was cut short") }
  output
}

fn read_to_end(client: net.Conn) -> Text {
  var bytes = List<u8>()
  while client.next() is some(chunk) { bytes.extend(chunk) }
  bytes.utf8_lossy()
}
