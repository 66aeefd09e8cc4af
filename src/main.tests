// These tests run the real main on a simulated network and clock.
import server/scenarios { checkpoint, send_sigterm, wait, write_bytes }

fn with_server(scenario: fn()) {
  scenarios.run(main, settings: ["--listen", "127.0.0.1:8090"], scenario)
}

// Sends text on the named connection, which stays open, and returns what arrives within a second.
fn send(player: Str, text: Str) -> Text { write_bytes(player, text, 1s).bytes().utf8_lossy() }

fn receive(player: Str) -> Text { send(player, "") }

test "a typo keeps the connection open, and quit closes it" with scenarios {
  with_server(() => {
    expect receive("ann").starts_with("Pick the Onset\n")
    expect send("ann", "qiut\n").starts_with("Refused: that isn't a command.")

    reply = write_bytes("ann", "quit\r\n", 1s)
    expect reply.bytes() == "Goodbye.\n"
    expect reply.is_closed()
  })
}

test "a player may think for half an hour" with scenarios {
  with_server(() => {
    _ = receive("ann")
    wait(29m)
    expect receive("ann") == ""
    wait(2m)
    expect receive("ann") == "You've been away too long. Goodbye.\n"
  })
}

test "a shutdown tells an idle player, and doesn't wait for them" with scenarios {
  with_server(() => {
    _ = receive("ann")
    since = checkpoint()
    send_sigterm()
    expect since.exit_codes() == [0]
    expect checkpoint().at - since.at < 1000
    expect receive("ann") == "The server is shutting down. Goodbye.\n"
  })
}
