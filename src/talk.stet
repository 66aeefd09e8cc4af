// Handles one player's connection: reads each line, and sends the reply.
import net
import tasks
import server/listener
import ./plot
import ./seismogram { Seed }

const max_line_size = 256

pub const options: listener.Options = listener.Options {
  idle_timeout: 30m,  // A student may study one trace for a long time.
  shutdown_timeout: 4s,
  limits: tasks.Limits { cpu: :per_slice(10s), memory: 1 << 20 },
}

pub fn handle_connection(edit connection: listener.Connection) {
  connection.send("Pick the Onset\n")
  connection.send(plot.draw(seismogram.generate(random_seed()).samples, 0))
  loop {
    connection.mark_idle()
    line = connection.read_line(max_line_size)
    if line == "quit" { return connection.send("Goodbye.\n") }

    // A typo doesn't close the connection, since the session would end with it.
    connection.send("Refused: that isn't a command.\n")
  }
}

// Nine digits are few enough to pass on to a classmate.
fn random_seed() -> Seed { Random.below(1_000_000_000) }

pub fn send_goodbye(socket: net.Conn, reason: listener.EndReason) {
  match reason {
    :full => _ = Net.write(socket, "The server is full. Try again later.\n")
    :idle => _ = Net.write(socket, "You've been away too long. Goodbye.\n")
    :draining => _ = Net.write(socket, "The server is shutting down. Goodbye.\n")
    :too_long | :stopped(_) | :closed | :aborted => {}
  }
}
