// A scene is a test that runs the real server on a simulated network and clock. This file starts
// the server for each, and has the scenes of starting and stopping. The rest are in scenes/, by
// topic.
import server/scenarios { checkpoint, run_command, send_sigterm }
import ./helpers/players { receive }

const address = "127.0.0.1:8090"

pub fn with_server(scene: fn()) { scenarios.run(main, settings: ["--listen", address], scene) }

// How many players the small server holds.
pub const places = 3

fn small_server() -> u8 {
  serve(listener.Options { ..talk.options, max_connections: places }) catch _ { return 1 }
  0
}

pub fn with_small_server(scene: fn()) {
  scenarios.run(small_server, settings: ["--listen", address], scene)
}

test "a shutdown tells an idle player, and doesn't wait for them" with scenarios {
  with_server(() => {
    _ = receive("ann")
    since = checkpoint()
    send_sigterm()
    expect since.exit_codes() == [0]
    expect checkpoint().at - since.at < 1000
    expect receive("ann") == "The server is shutting down. Goodbye.\n"
  })
}

test "with no arguments, the program says that it needs --listen" with scenarios {
  scenarios.run(main, autostart: false, () => {
    ended = run_command("")
    expect ended.exit_code == 2
    expect ended.stderr.contains("error: --listen is needed")
  })
}

test "a second server on the same port says why it can't listen, and fails" with scenarios {
  with_server(() => {
    second = run_command("--listen {address}")
    expect second.exit_code == 1
    expect second.stdout == ""
    expect second.stderr.contains("the address is already in use")
    expect receive("ann").starts_with("Pick the Onset\n")
  })
}
