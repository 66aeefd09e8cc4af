// Fills the built server with players who each use as much memory as a session can. README.md says
// how to run this.
import net
import tasks
import ../test/built_server

// Reads until `marker` has arrived, and keeps only the latest of what came before it.
fn read_past(client: net.Conn, marker: Str) {
  var tail = List<u8>()
  while not tail.contains(marker) {
    chunk = client.next() else panic("a session was cut short")
    tail = concat([tail.last_items(marker.size), chunk])
  }
}

fn main() {
  server = built_server.start_smallest()
  class = server.connect_class(built_server.smallest_places)

  // Everyone scores more traces than a session remembers, at each level in turn.
  rounds = List.filled_by(10_001, seed => "new {seed} {seed % 3 + 1}\n0\n299\n").join("")
  _ = tasks.map_index(
    class.size,
    at => tasks.all(
      () => class[at].add(rounds.bytes),
      () => read_past(class[at], "Totals for 3,334 traces at level 2:"),
    ),
  )

  // Then they all leave their replies unread for a while, at the same time.
  for player in class { player.add("{"show\n".repeat(2000)}quit\n".bytes) }
  _ = tasks.sleep(5s)
  _ = tasks.map_index(class.size, at => read_past(class[at], "Goodbye.\n"))
  _ = take server  // This kills it.
}
