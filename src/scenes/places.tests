// Scenes in which five players come and go on a server with three places. A newcomer gets in
// exactly when there's room, and keeps their place until they leave, stop reading or are silent for
// 30 minutes.
import server/scenarios { close, wait, write_bytes, write_bytes_until }
import ../helpers/players { receive, send }
import ../main { places, with_small_server }

type Player = Int where 0 <= it < 5

// A player who isn't connected joins, whatever their action is.
type Action = study | type_line | type_part_of_line | quit | hang_up

// One long pause is within the 30 minutes, even with all the other steps, and two are beyond them.
type Event = act(Player, Action) | short_pause | long_pause
type Events = List<Event> where it.size <= 30

// For each player who has a place, how many long pauses they've been silent for.
type Room { silences: Map<Int, Int> = Map() }

fn Room.join(edit self, player: Player) {
  name = "{player}"
  if @silences.size < places {
    expect receive(name).starts_with("Pick the Onset\n")
    @silences[player] = 0
  } else {
    expect_goodbye(name, "", "The server is full. Try again later.\n")
  }
}

fn expect_goodbye(player: Str, text: Str, goodbye: Str) {
  reply = write_bytes(player, text, 1s)
  expect reply.bytes().utf8_lossy() == goodbye
  expect reply.is_closed()
  close(player)
}

fn Room.act(edit self, player: Player, action: Action) {
  if not @silences.has(player) { return @join(player) }

  name = "{player}"
  match action {
    :study => expect receive(name) == ""
    :type_line => expect send(name, "p 7\n").starts_with("Your P pick is 7.\n")
    :type_part_of_line => expect send(name, " ") == ""
    :quit => expect_goodbye(name, "quit\n", "Goodbye.\n")
    :hang_up => close(name)
  }

  match action {
    :study => {}
    :type_line | :type_part_of_line => @silences[player] = 0
    :quit | :hang_up => _ = @silences.swap_remove(player)
  }
}

fn Room.pause_long(edit self) {
  wait(16m, jumps: 4)
  for player in @silences.keys() {
    @silences.increment(player)
    if @silences.get(player) == 2 {
      expect_goodbye("{player}", "", "You've been away too long. Goodbye.\n")
      _ = @silences.swap_remove(player)
    }
  }
}

test "only a player's own leaving or silence ends their session" (events: Events) with scenarios {
  with_small_server(() => {
    var room = Room {}
    for player in 0..places { room.join(player) }
    for event in events {
      match event {
        :act(player, action) => room.act(player, action)
        :short_pause => wait(6s)
        :long_pause => room.pause_long()
      }
    }

    for player in room.silences.keys() { room.act(player, :type_line) }
  })
}

// Sends text, and leaves nearly all of the replies unread.
fn send_without_reading(player: Str, text: Str) {
  _ = write_bytes_until(player, text, 0s, _ => true)
}

// A session of 1,000 traces sends its replies another way, so that's tried too.
test "a client that stops reading loses its place after 60 seconds" with scenarios {
  traces = each(0, 1000)
  with_small_server(() => {
    var room = Room {}
    for player in 0..places { room.join(player) }
    for seed in 0..traces { _ = send("0", "new {seed}\n0\n1\n") }

    send_without_reading("0", "show\n".repeat(2000))
    wait(59s)
    room.join(3)  // There's no place yet.

    wait(2s)
    _ = room.silences.swap_remove(0)
    room.join(3)
    room.join(4)  // Only that one place was freed.
    for player in 1..=3 { room.act(player, :type_line) }

    rest = write_bytes("0", "", 1s)
    expect rest.is_closed() and not rest.bytes().contains("Goodbye")
  })
}
