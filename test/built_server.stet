// Starts the built server for a script. It has no main, so it isn't run as a script itself.
import exec
import net
import settings

// The server is killed when this is dropped.
pub data Server { process: exec.Child, port: net.Port }

pub fn start() -> Server { start_with([]) }

// How many players the smallest server holds.
pub const smallest_places = 64

// Starts a server with the least memory that one may have.
pub fn start_smallest() -> Server {
  start_with([exec.EnvVar { name: "STET_MEMORY", value: "16M" }])
}

fn start_with(take variables: List<exec.EnvVar>) -> Server {
  program = Env.get("PROGRAM") else panic("PROGRAM isn't set")
  port = settings.port("PORT") else panic("PORT isn't set")
  command = exec.any_program(program, ["--listen", "127.0.0.1:{port}"])
  options = exec.Start { output: :pipe, error: :inherit, settings: variables }
  :started(process) = exec.start(command, options) else panic("the server didn't start")

  // Its first output says that it's listening.
  if Exec.stream(process, :output)?.next() is none { panic("the server didn't start") }
  Server { process, port }
}

pub fn Server.connect(self) -> net.Conn { net.connect("127.0.0.1", @port) }

// Connects this many players, who are all there at once.
pub fn Server.connect_class(self, size: Size) -> List<net.Conn> {
  var class = List<net.Conn>()
  for _ in 0..size { class.push(@connect()) }
  class
}
