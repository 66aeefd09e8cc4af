// Scenes of one connection: its greeting, its lines and its end.
import server/scenarios { wait, write_bytes }
import ../helpers/players { receive, send }
import ../helpers/replies { prompt_for_p, prompt_for_s, without_rows }
import ../main { with_server }

test "the greeting says that S is only usually larger" with scenarios {
  with_server(() => {
    expect without_rows(receive("ann")) == """
      Pick the Onset
      Each trace hides a P onset, and a later S onset whose wave is slower and usually larger.
      Find the first sample of each wave.
      Samples 0 to 299 (index, value, bar):
      {prompt_for_p(1)}
      """
  })
}

test "a line that's too long is refused whole, and the round goes on" with scenarios {
  with_server(() => {
    _ = send("ann", "new 1\n120\n")
    expect send("ann", "{" ".repeat(300)}130\n")
      .starts_with("Refused: a line can have at most 256 bytes.\n")
    expect send("ann", "{" ".repeat(253)}164\n")
      .contains("S: picked 164, true onset 164, exact, class 0\n")
  })
}

test "the limit on a line is 256 bytes, without its ending" with scenarios {
  ending = each("\n", "\r\n")
  with_server(() => {
    _ = receive("ann")
    expect send("ann", "{"7".pad_start(257)}{ending}")
      == "Refused: a line can have at most 256 bytes.\n{prompt_for_p(1)}"
    expect send("ann", "{"7".pad_start(256)}{ending}").starts_with("Your P pick is 7.\n")
  })
}

test "a typo keeps the connection open, and quit closes it" with scenarios {
  with_server(() => {
    expect receive("ann").starts_with("Pick the Onset\n")
    expect send("ann", "qiut\n").starts_with("Refused: that isn't a command.")

    reply = write_bytes("ann", "quit\r\n", 1s)
    expect reply.bytes() == "Goodbye.\n"
    expect reply.is_closed()
  })
}

test "nothing after quit is answered, even in the same write" with scenarios {
  with_server(() => {
    _ = send("ann", "new 1\n")
    reply = write_bytes("ann", "120\nquit\n164\n", 1s)
    expect reply.bytes().utf8_lossy() == "Your P pick is 120.\n{prompt_for_s(120)}Goodbye.\n"
    expect reply.is_closed()
  })
}

test "an HTTP request closes the connection, but only as its first line" with scenarios {
  request = "GET / HTTP/1.1{each("\n", "\r\n")}"
  with_server(() => {
    _ = receive("ann")
    reply = write_bytes("ann", request, 1s)
    expect reply.bytes().is_empty()
    expect reply.is_closed()

    _ = send("bob", "level\n")
    expect send("bob", request)
      == "Refused: that isn't a command. Type help for the list.\n{prompt_for_p(1)}"
  })
}

test "a player may think for half an hour" with scenarios {
  with_server(() => {
    _ = receive("ann")
    wait(29m)
    expect receive("ann") == ""
    wait(2m)
    expect receive("ann") == "You've been away too long. Goodbye.\n"
  })
}
