// These tests run the real main on a simulated network and clock.
import server/scenarios { checkpoint, send_sigterm, wait, write_bytes }

fn with_server(scenario: fn()) {
  scenarios.run(main, settings: ["--listen", "127.0.0.1:8090"], scenario)
}

// Sends text on the named connection, which stays open, and returns what arrives within a second.
fn send(player: Str, text: Str) -> Text { write_bytes(player, text, 1s).bytes().utf8_lossy() }

fn receive(player: Str) -> Text { send(player, "") }

// Returns the index and the value from each line of a reply that holds a sample.
fn samples_in(reply: Str) -> List<(Int, Int)> {
  reply.lines()
    .filter_map(line => (try line.words().get(0)?.to_int(), try line.words().get(1)?.to_int()))
}

test "each player gets a trace of their own on connecting" with scenarios {
  with_server(() => {
    samples = samples_in(receive("ann"))
    expect samples.map(sample => sample.0) == List.filled_by(300, index => index)
    expect samples_in(receive("bob")) != samples
  })
}

test "a typo keeps the connection open, and quit closes it" with scenarios {
  with_server(() => {
    expect receive("ann").starts_with("Pick the Onset\n")
    expect send("ann", "qiut\n").starts_with("Refused: that isn't a command.")

    reply = write_bytes("ann", "quit\r\n", 1s)
    expect reply.bytes() == "Goodbye.\n"
    expect reply.is_closed()
  })
}

test "a player may think for half an hour" with scenarios {
  with_server(() => {
    _ = receive("ann")
    wait(29m)
    expect receive("ann") == ""
    wait(2m)
    expect receive("ann") == "You've been away too long. Goodbye.\n"
  })
}

test "a shutdown tells an idle player, and doesn't wait for them" with scenarios {
  with_server(() => {
    _ = receive("ann")
    since = checkpoint()
    send_sigterm()
    expect since.exit_codes() == [0]
    expect checkpoint().at - since.at < 1000
    expect receive("ann") == "The server is shutting down. Goodbye.\n"
  })
}
