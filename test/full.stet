// Fills the built server with students who are still studying their first trace.
import net
import tasks
import ./built_server

const turned_away = "The server is full. Try again later.\n"

// Returns the next reply, up to the end of its prompt or of the connection.
fn read_reply(client: net.Conn) -> Text {
  var reply = ""
  while not (reply.has('>') and reply.ends_with("\n")) {
    chunk = client.next() else break
    reply.add(chunk.utf8_lossy())
  }

  reply
}

fn main() {
  server = built_server.start_smallest()

  var class = List<net.Conn>()
  for _ in 0..built_server.smallest_places {
    student = server.connect()
    if not read_reply(student).starts_with("Pick the Onset\n") { panic("a student got no trace") }
    class.push(student)
  }

  // By default, a full listener gives away the place of a client that's sent nothing for 5 s.
  _ = tasks.sleep(6s)
  latecomer = server.connect()
  welcome = read_reply(latecomer)

  for student in class {
    student.add("120\n".bytes)
    reply = read_reply(student)
    if not reply.starts_with("Your P pick is 120.\n") { panic("a student's pick got: {reply}") }
  }

  if welcome != turned_away { panic("the latecomer wasn't turned away") }
  _ = take server  // This kills it.
}
