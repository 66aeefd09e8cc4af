// Handles one player's connection: reads each line, and sends the reply.
import net
import tasks
import server/listener
import ./budget
import ./command { Command }
import ./seismogram { Seed }
import ./session { Session }

pub const options: listener.Options = listener.Options {
  idle_timeout: 30m,        // A student may study one trace for a long time.
  evict_when_full: :never,  // That includes the first trace, before they've typed anything.
  shutdown_timeout: 4s,
  memory_per_connection: budget.share,
  limits: tasks.Limits { cpu: :per_slice(10s), memory: budget.hard_limit },
}

pub fn handle_connection(edit connection: listener.Connection) {
  // The rules in main.stet are about `send`, so there mustn't be another way to write.
  claim never uses network.io except [
    listener.Connection.send,
    listener.Connection.flush,
    listener.Connection.read_line,
    listener.Connection.skip_line,
  ]

  // Only `quit` ends the game, and only once every command has had its reply.
  claim if succeeds {
    (last read_command returned :quit)
      and Session.respond.calls.size == read_command.calls.size
      and listener.Connection.send.calls.size == read_command.calls.size + 1
  }

  // Otherwise it's the connection that failed.
  claim if fails {
    read_command failed _ or listener.Connection.send failed _ or listener.Connection.flush failed _
  }

  var game = Session(random_seed())
  connection.send(game.greeting())
  loop {
    connection.mark_idle()
    request = read_command(edit connection)
    connection.send(game.respond(request, random_seed()))
    if not budget.can_hold_replies(game.history_size()) { connection.flush() }

    // A typo doesn't close the connection, since the session would end with it.
    if request is :quit { return }
  }
}

fn read_command(edit connection: listener.Connection) -> Command {
  claim if fails {
    listener.Connection.skip_line failed _
      or any listener.Connection.read_line failed reason { reason is not :too_long }
  }

  line = connection.read_line(command.max_line_size) catch :too_long {
    connection.skip_line()
    return :invalid(:too_long)
  }

  command.parse(line)
}

// Shorter seeds would be easier to pass on, but a player could try them all against the samples.
fn random_seed() -> Seed { Random.below(Int.max_value()) }

pub fn send_goodbye(socket: net.Conn, reason: listener.EndReason) {
  match reason {
    :full => _ = Net.write(socket, "The server is full. Try again later.\n")
    :idle => _ = Net.write(socket, "You've been away too long. Goodbye.\n")
    :draining => _ = Net.write(socket, "The server is shutting down. Goodbye.\n")
    :too_long | :stopped(_) | :closed | :aborted => {}
  }
}
