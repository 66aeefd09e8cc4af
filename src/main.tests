// These tests run the real main on a simulated network and clock.
import server/scenarios {
  checkpoint, close, run_command, send_sigterm, wait, write_bytes, write_bytes_until,
}
import ./helpers/players { receive, send }
import ./helpers/replies { prompt_for_p, without_rows }

pub fn with_server(scenario: fn()) {
  scenarios.run(main, settings: ["--listen", "127.0.0.1:8090"], scenario)
}

test "the greeting says that S is only usually larger" with scenarios {
  with_server(() => {
    expect without_rows(receive("ann")) == """
      Pick the Onset
      Each trace hides a P onset, and a later S onset whose wave is slower and usually larger.
      Find the first sample of each wave.
      Samples 0 to 299 (index, value, bar):
      {prompt_for_p(1)}
      """
  })
}

test "a line that's too long is refused whole, and the round goes on" with scenarios {
  with_server(() => {
    _ = send("ann", "new 1\n120\n")
    expect send("ann", "{" ".repeat(300)}130\n")
      .starts_with("Refused: a line can have at most 256 bytes.\n")
    expect send("ann", "{" ".repeat(253)}164\n")
      .contains("S: picked 164, true onset 164, exact, class 0\n")
  })
}

test "the limit on a line is 256 bytes, without its ending" with scenarios {
  ending = each("\n", "\r\n")
  with_server(() => {
    _ = receive("ann")
    expect send("ann", "{"7".pad_start(257)}{ending}")
      == "Refused: a line can have at most 256 bytes.\n{prompt_for_p(1)}"
    expect send("ann", "{"7".pad_start(256)}{ending}").starts_with("Your P pick is 7.\n")
  })
}

test "a typo keeps the connection open, and quit closes it" with scenarios {
  with_server(() => {
    expect receive("ann").starts_with("Pick the Onset\n")
    expect send("ann", "qiut\n").starts_with("Refused: that isn't a command.")

    reply = write_bytes("ann", "quit\r\n", 1s)
    expect reply.bytes() == "Goodbye.\n"
    expect reply.is_closed()
  })
}

test "a player may think for half an hour" with scenarios {
  with_server(() => {
    _ = receive("ann")
    wait(29m)
    expect receive("ann") == ""
    wait(2m)
    expect receive("ann") == "You've been away too long. Goodbye.\n"
  })
}

test "a shutdown tells an idle player, and doesn't wait for them" with scenarios {
  with_server(() => {
    _ = receive("ann")
    since = checkpoint()
    send_sigterm()
    expect since.exit_codes() == [0]
    expect checkpoint().at - since.at < 1000
    expect receive("ann") == "The server is shutting down. Goodbye.\n"
  })
}

test "a second server on the same port says why it can't listen, and fails" with scenarios {
  with_server(() => {
    second = run_command("--listen 127.0.0.1:8090")
    expect second.exit_code == 1
    expect second.stdout == ""
    expect second.stderr.contains("the address is already in use")
    expect receive("ann").starts_with("Pick the Onset\n")
  })
}

// The rest of this file lets five players come and go on a server with three places. A newcomer
// gets in exactly when there's room, and keeps their place until they leave, stop reading or are
// silent for 30 minutes.

const places = 3

fn small_server() -> u8 {
  serve(listener.Options { ..talk.options, max_connections: places }) catch _ { return 1 }
  0
}

type Player = Int where 0 <= it < 5

// A player who isn't connected joins, whatever their action is.
type Action = study | type_line | type_part_of_line | quit | hang_up

// One long pause is within the 30 minutes, even with all the other steps, and two are beyond them.
type Event = act(Player, Action) | short_pause | long_pause
type Events = List<Event> where it.size <= 30

// For each player who has a place, how many long pauses they've been silent for.
type Room { silences: Map<Int, Int> = Map() }

fn Room.join(edit self, player: Player) {
  name = "{player}"
  if @silences.size < places {
    expect receive(name).starts_with("Pick the Onset\n")
    @silences[player] = 0
  } else {
    expect_goodbye(name, "", "The server is full. Try again later.\n")
  }
}

fn expect_goodbye(player: Str, text: Str, goodbye: Str) {
  reply = write_bytes(player, text, 1s)
  expect reply.bytes().utf8_lossy() == goodbye
  expect reply.is_closed()
  close(player)
}

fn Room.act(edit self, player: Player, action: Action) {
  if not @silences.has(player) { return @join(player) }

  name = "{player}"
  match action {
    :study => expect receive(name) == ""
    :type_line => expect send(name, "p 7\n").starts_with("Your P pick is 7.\n")
    :type_part_of_line => expect send(name, " ") == ""
    :quit => expect_goodbye(name, "quit\n", "Goodbye.\n")
    :hang_up => close(name)
  }

  match action {
    :study => {}
    :type_line | :type_part_of_line => @silences[player] = 0
    :quit | :hang_up => _ = @silences.swap_remove(player)
  }
}

fn Room.pause_long(edit self) {
  wait(16m, jumps: 4)
  for player in @silences.keys() {
    @silences.increment(player)
    if @silences.get(player) == 2 {
      expect_goodbye("{player}", "", "You've been away too long. Goodbye.\n")
      _ = @silences.swap_remove(player)
    }
  }
}

test "only a player's own leaving or silence ends their session" (events: Events) with scenarios {
  scenarios.run(small_server, settings: ["--listen", "127.0.0.1:8090"], () => {
    var room = Room {}
    for player in 0..places { room.join(player) }
    for event in events {
      match event {
        :act(player, action) => room.act(player, action)
        :short_pause => wait(6s)
        :long_pause => room.pause_long()
      }
    }

    for player in room.silences.keys() { room.act(player, :type_line) }
  })
}

// Sends text, and leaves nearly all of the replies unread.
fn send_without_reading(player: Str, text: Str) {
  _ = write_bytes_until(player, text, 0s, _ => true)
}

// A session of 1,000 traces sends its replies another way, so that's tried too.
test "a client that stops reading loses its place after 60 seconds" with scenarios {
  traces = each(0, 1000)
  scenarios.run(small_server, settings: ["--listen", "127.0.0.1:8090"], () => {
    var room = Room {}
    for player in 0..places { room.join(player) }
    for seed in 0..traces { _ = send("0", "new {seed}\n0\n1\n") }

    send_without_reading("0", "show\n".repeat(2000))
    wait(59s)
    room.join(3)  // There's no place yet.

    wait(2s)
    _ = room.silences.swap_remove(0)
    room.join(3)
    room.join(4)  // Only that one place was freed.
    for player in 1..=3 { room.act(player, :type_line) }

    rest = write_bytes("0", "", 1s)
    expect rest.is_closed() and not rest.bytes().contains("Goodbye")
  })
}
