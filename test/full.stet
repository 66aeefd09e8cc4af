// Fills the built server with students who are still studying their first trace.
import exec
import net
import settings
import tasks

const turned_away = "The server is full. Try again later.\n"

// Returns the next reply, up to the end of its prompt or of the connection.
fn read_reply(client: net.Conn) -> Text {
  var reply = ""
  while not (reply.has('>') and reply.ends_with("\n")) {
    chunk = client.next() else break
    reply.add(chunk.utf8_lossy())
  }

  reply
}

fn main() {
  program = Env.get("PROGRAM") else panic("PROGRAM isn't set")
  port = settings.port("PORT") else panic("PORT isn't set")
  command = exec.any_program(program, ["--listen", "127.0.0.1:{port}"])

  // The least memory that a server may have, which holds 64 players.
  memory = exec.EnvVar { name: "STET_MEMORY", value: "16M" }
  :started(server) = exec.start(command, exec.Start { output: :pipe, settings: [memory] })
    else panic("the server didn't start")
  if Exec.stream(server, :output)?.next() is none { panic("the server didn't start") }

  var class = List<net.Conn>()
  for _ in 0..64 {
    student = net.connect("127.0.0.1", port)
    if not read_reply(student).starts_with("Pick the Onset\n") { panic("a student got no trace") }
    class.push(student)
  }

  // By default, a full listener gives away the place of a client that's sent nothing for 5 s.
  _ = tasks.sleep(6s)
  latecomer = net.connect("127.0.0.1", port)
  welcome = read_reply(latecomer)

  for student in class {
    student.add("120\n".bytes)
    reply = read_reply(student)
    if not reply.starts_with("Your P pick is 120.\n") { panic("a student's pick got: {reply}") }
  }

  if welcome != turned_away { panic("the latecomer wasn't turned away") }
  _ = take server  // This kills it.
}
