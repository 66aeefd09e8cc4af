// pick-the-onset --listen HOST:PORT
//
// A training game in which players pick the P and S onsets of noisy synthetic traces.

import cli
import net
import tasks
import server/listener
import ./session { Session }
import ./talk

// Each seed that the player didn't choose is a whole 63-bit draw from the system, and is used once.
// So it owes nothing to the clock, to another player or to a seed that has been revealed.
claim before Session.new(seed) inside talk.handle_connection { is_fresh(seed) }

claim before Session.respond(_, _, spare_seed) inside talk.handle_connection {
  is_fresh(spare_seed)
}

spec fn is_fresh(seed: Int) -> Bool {
  (last Random.below(limit) returned drawn and drawn == seed and limit == (1 << 63) - 1)
    and Random.below.calls.size == Session.new.calls.size + Session.respond.calls.size + 1
}

// A connection has one session, which is given just the commands that its player typed, each once.
claim before Session.new(_) inside talk.handle_connection { Session.new never called }

claim before Session.respond(_, request, _) inside talk.handle_connection {
  (last talk.read_command returned typed and typed == request)
    and talk.read_command.calls.size == Session.respond.calls.size + 1
}

// A player is sent just what the session said, so nothing gets around `replies_hide_the_onsets`.
claim before listener.Connection.send(_, bytes) inside talk.handle_connection {
  if Session.respond called {
    last Session.respond returned reply and bytes == reply.bytes
  } else {
    last Session.greeting returned greeting and bytes == greeting.bytes
  }
}

// The greeting and each reply are sent once, before the next command is read.
claim before talk.read_command(_) inside talk.handle_connection {
  Session.respond.calls.size == talk.read_command.calls.size
    and listener.Connection.send.calls.size == talk.read_command.calls.size + 1
}

data Options is cli.Cli {
  listen: net.Address,  // where players connect
}

fn main() { serve(talk.options) }

fn serve(listener_options: listener.Options) {
  Options { listen: address } = cli.read<Options>("pick-the-onset")
  has_listened = listener.serve(
    address.host,
    address.port,
    listener_options,
    port => Console.line("listening on {address.line_with_port(port)}"),
    connection => talk.handle_connection(edit connection),
    talk.send_goodbye,
  )
  if not has_listened { tasks.quit(1) }
}
