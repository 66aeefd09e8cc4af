// pick-the-onset --listen HOST:PORT
//
// A training game in which players pick the P and S onsets of noisy synthetic traces.

import cli
import net
import tasks
import server/listener
import ./talk

data Options is cli.Cli {
  listen: net.Address,  // where players connect
}

fn main() {
  Options { listen: address } = cli.read<Options>("pick-the-onset")
  has_listened = listener.serve(
    address.host,
    address.port,
    talk.options,
    port => Console.line("listening on {address.line_with_port(port)}"),
    connection => talk.handle_connection(edit connection),
    talk.send_goodbye,
  )
  if not has_listened { tasks.quit(1) }
}
