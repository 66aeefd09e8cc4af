// pick-the-onset --listen HOST:PORT
//
// A training game in which players pick the P and S onsets of noisy synthetic traces.

import cli
import net
import tasks
import server/listener
import ./session { Session }
import ./talk

// Each seed that the player didn't choose is a whole 63-bit draw from the system, and is used once.
// So it owes nothing to the clock, to another player or to a seed that has been revealed.
claim before Session.new(seed) inside talk.handle_connection { is_fresh(seed) }

claim before Session.respond(_, _, spare_seed) inside talk.handle_connection {
  is_fresh(spare_seed)
}

spec fn is_fresh(seed: Int) -> Bool {
  (last Random.below(limit) returned drawn and drawn == seed and limit == (1 << 63) - 1)
    and Random.below.calls.size == Session.new.calls.size + Session.respond.calls.size + 1
}

data Options is cli.Cli {
  listen: net.Address,  // where players connect
}

fn main() {
  Options { listen: address } = cli.read<Options>("pick-the-onset")
  has_listened = listener.serve(
    address.host,
    address.port,
    talk.options,
    port => Console.line("listening on {address.line_with_port(port)}"),
    connection => talk.handle_connection(edit connection),
    talk.send_goodbye,
  )
  if not has_listened { tasks.quit(1) }
}
