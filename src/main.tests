// These tests run the real main on a simulated network and clock.
import tasks
import server/scenarios {
  checkpoint, close, run_command, send_sigterm, wait, write_bytes, write_bytes_until,
}
import ./helpers/measures { expect_strengths }
import ./helpers/players { play, play_exactly, receive, send }
import ./helpers/replies {
  marks_in, not_counted, onsets_in, prompt_for_p, prompt_for_s, rows_in, scored_prompt, totals_in,
  trace_name_in, values_in, without_rows,
}
import ./levels { Level }
import ./seismogram { Seismogram, TraceId }

pub fn with_server(scenario: fn()) {
  scenarios.run(main, settings: ["--listen", "127.0.0.1:8090"], scenario)
}

test "the greeting says that S is only usually larger" with scenarios {
  with_server(() => {
    expect without_rows(receive("ann")) == """
      Pick the Onset
      Each trace hides a P onset, and a later S onset whose wave is slower and usually larger.
      Find the first sample of each wave.
      Samples 0 to 299 (index, value, bar):
      {prompt_for_p(1)}
      """
  })
}

test "a seed with no level is the same trace as that seed at level 1" with scenarios {
  with_server(() => {
    expect receive("ann").ends_with(prompt_for_p(1))
    first = play("ann", "1", 121, 168)
    expect first == """
      P: picked 121, true onset 120, 1 late, class 0
      S: picked 168, true onset 164, 4 late, class 2
      To replay or share this trace: new 1
      Totals for 1 trace at level 1:
        P: classes 0-4: 1 0 0 0 0, mean error 1.0
        S: classes 0-4: 0 0 1 0 0, mean error 4.0
      {scored_prompt}
      """

    replay = play("ann", "1 1", 120, 164)
    expect replay.contains("To replay or share this trace: new 1\n{not_counted}\n")
    expect totals_in(replay) == totals_in(first)
  })
}

test "level N drops the trace for a random one at that level, which can be shared" with scenarios {
  with_server(() => {
    _ = send("ann", "100\n")
    dealt = send("ann", "level 3\n")
    expect without_rows(dealt) == "Samples 0 to 299 (index, value, bar):\n{prompt_for_p(3)}"
    expect rows_in(dealt).size == 300 and marks_in(dealt) == []

    score = send("ann", "10\n20\n")
    expect score.count(", class 4\n") == 2
    expect totals_in(score)[0] == "Totals for 1 trace at level 3:"
    name = trace_name_in(score)
    expect name.ends_with(" 3")

    _ = receive("bob")
    expect rows_in(send("bob", "new {name}\n")) == rows_in(dealt)
    shared_score = send("bob", "10\n20\n")
    expect onsets_in(shared_score) == onsets_in(score) and not shared_score.contains(not_counted)
    expect send("bob", "level\n").starts_with("Your level is 1.\n")

    // Asking for the level that I'm already at starts another trace too.
    again = send("ann", "level 3\n")
    expect again.ends_with(prompt_for_p(3)) and rows_in(again) != rows_in(dealt)
  })
}

test "a seed with no level means level 1, and leaves my level alone" with scenarios {
  with_server(() => {
    _ = send("ann", "level 2\n")
    dealt = send("ann", "new 1\n")
    expect values_in(dealt) == seismogram.generate(TraceId { seed: 1, level: :one }).samples
    expect dealt.ends_with(prompt_for_p(1))
    expect send("ann", "level\n") == "Your level is 2.\n{prompt_for_p(1)}"
    expect send("ann", "new\n").ends_with(prompt_for_p(2))
  })
}

test "a bad level is refused, and changes nothing" with scenarios {
  with_server(() => {
    _ = send("ann", "new 1\n120\n")
    prompt = prompt_for_s(120)
    for line in ["level 0", "level 4", "level hard", "new 5 4"] {
      expect send("ann", "{line}\n") == "Refused: a level is 1, 2 or 3.\n{prompt}"
    }

    expect send("ann", "new -1 4\n")
      == "Refused: a seed is a whole number from 0 to 9223372036854775807.\n{prompt}"
    score = send("ann", "164\n")
    expect score.count(", exact, class 0\n") == 2
    expect totals_in(score)[0] == "Totals for 1 trace at level 1:"
    expect send("ann", "level\n").starts_with("Your level is 1.\n")
  })
}

test "players who change level at once don't affect each other" with scenarios {
  with_server(() => {
    replies = simulate(only: [], () => tasks.map_index(3, player => {
      _ = send("player-{player}", "level {player + 1}\n0\n1\n")
      send("player-{player}", "level\ntotals\n")
    }))

    for player, reply in replies {
      expect reply.starts_with("Your level is {player + 1}.\n")
      expect reply.count("Totals for ") == 1 and reply.contains("1 trace at level {player + 1}:")
    }
  })
}

const three_late = [(123, 167), (63, 142), (122, 174), (79, 148), (82, 152)]

fn invites(reply: Str) -> Bool { reply.contains("Ready") }

fn ends_by_inviting(reply: Str, level: Int) -> Bool {
  reply.ends_with("\nReady for more? Type level {level}.\n{scored_prompt}")
}

test "five good traces in a row earn an invitation, on a counted score alone" with scenarios {
  with_server(() => {
    for at, (p_pick, s_pick) in three_late {
      score = play("ann", "{at + 1}", p_pick, s_pick)
      expect if at == 4 { ends_by_inviting(score, 2) } else { not invites(score) }
    }

    expect not invites(send("ann", "totals\n"))
    expect not invites(play("ann", "5", 79, 149))
    expect ends_by_inviting(play("ann", "6", 127, 169), 2)

    slip = play("ann", "7", 120, 167)
    expect slip.contains("4 late, class 2\n") and not invites(slip)
    expect send("ann", "level\n").starts_with("Your level is 1.\n")
  })
}

test "only traces at my level earn an invitation, and there's none from level 3" with scenarios {
  with_server(() => {
    _ = send("ann", "level 2\n")
    for at, (p_pick, s_pick) in three_late {
      expect not invites(play("ann", "{at + 1}", p_pick, s_pick))
    }

    for seed in 1..=5 {
      if seed == 3 { expect not invites(play("ann", "6", 0, 1)) }
      score = play_exactly("ann", seed, level: :two)
      expect if seed == 5 { ends_by_inviting(score, 3) } else { not invites(score) }
    }

    _ = send("ann", "level 3\n")
    for seed in 1..=5 { expect not invites(play_exactly("ann", seed, level: :three)) }
  })
}

// Plays a trace, checks its strengths from just what the player is sent, and returns its P onset.
fn checked_p_onset(seed: Int, level: Level) -> Int {
  reply = send("ann", "new {seed} {level.number}\n0\n1\n")
  received = Seismogram { samples: values_in(reply), onsets: onsets_in(reply) }
  expect received.samples.size == 300
  expect_strengths(received, level)
  received.onsets.p
}

test "hard traces arrive with their level's strengths, and onsets of their own" with scenarios {
  with_server(() => {
    _ = receive("ann")
    seeds = List.filled_by(1000, seed => seed) + [Int.max_value()]
    onsets = seeds.map(seed => Level.all.map(level => checked_p_onset(seed, level)))
    for (a, b) in [(0, 1), (0, 2), (1, 2)] {
      expect onsets.count(by_level => by_level[a] == by_level[b]) < 50
    }
  })
}

test "a line that's too long is refused whole, and the round goes on" with scenarios {
  with_server(() => {
    _ = send("ann", "new 1\n120\n")
    expect send("ann", "{" ".repeat(300)}130\n")
      .starts_with("Refused: a line can have at most 256 bytes.\n")
    expect send("ann", "{" ".repeat(253)}164\n")
      .contains("S: picked 164, true onset 164, exact, class 0\n")
  })
}

test "the limit on a line is 256 bytes, without its ending" with scenarios {
  ending = each("\n", "\r\n")
  with_server(() => {
    _ = receive("ann")
    expect send("ann", "{"7".pad_start(257)}{ending}")
      == "Refused: a line can have at most 256 bytes.\n{prompt_for_p(1)}"
    expect send("ann", "{"7".pad_start(256)}{ending}").starts_with("Your P pick is 7.\n")
  })
}

test "a typo keeps the connection open, and quit closes it" with scenarios {
  with_server(() => {
    expect receive("ann").starts_with("Pick the Onset\n")
    expect send("ann", "qiut\n").starts_with("Refused: that isn't a command.")

    reply = write_bytes("ann", "quit\r\n", 1s)
    expect reply.bytes() == "Goodbye.\n"
    expect reply.is_closed()
  })
}

test "a player may think for half an hour" with scenarios {
  with_server(() => {
    _ = receive("ann")
    wait(29m)
    expect receive("ann") == ""
    wait(2m)
    expect receive("ann") == "You've been away too long. Goodbye.\n"
  })
}

test "a shutdown tells an idle player, and doesn't wait for them" with scenarios {
  with_server(() => {
    _ = receive("ann")
    since = checkpoint()
    send_sigterm()
    expect since.exit_codes() == [0]
    expect checkpoint().at - since.at < 1000
    expect receive("ann") == "The server is shutting down. Goodbye.\n"
  })
}

test "a second server on the same port says why it can't listen, and fails" with scenarios {
  with_server(() => {
    second = run_command("--listen 127.0.0.1:8090")
    expect second.exit_code == 1
    expect second.stdout == ""
    expect second.stderr.contains("the address is already in use")
    expect receive("ann").starts_with("Pick the Onset\n")
  })
}

// The rest of this file lets five players come and go on a server with three places. A newcomer
// gets in exactly when there's room, and keeps their place until they leave, stop reading or are
// silent for 30 minutes.

const places = 3

fn small_server() -> u8 {
  serve(listener.Options { ..talk.options, max_connections: places }) catch _ { return 1 }
  0
}

type Player = Int where 0 <= it < 5

// A player who isn't connected joins, whatever their action is.
type Action = study | type_line | type_part_of_line | quit | hang_up

// One long pause is within the 30 minutes, even with all the other steps, and two are beyond them.
type Event = act(Player, Action) | short_pause | long_pause
type Events = List<Event> where it.size <= 30

// For each player who has a place, how many long pauses they've been silent for.
type Room { silences: Map<Int, Int> = Map() }

fn Room.join(edit self, player: Player) {
  name = "{player}"
  if @silences.size < places {
    expect receive(name).starts_with("Pick the Onset\n")
    @silences[player] = 0
  } else {
    expect_goodbye(name, "", "The server is full. Try again later.\n")
  }
}

fn expect_goodbye(player: Str, text: Str, goodbye: Str) {
  reply = write_bytes(player, text, 1s)
  expect reply.bytes().utf8_lossy() == goodbye
  expect reply.is_closed()
  close(player)
}

fn Room.act(edit self, player: Player, action: Action) {
  if not @silences.has(player) { return @join(player) }

  name = "{player}"
  match action {
    :study => expect receive(name) == ""
    :type_line => expect send(name, "p 7\n").starts_with("Your P pick is 7.\n")
    :type_part_of_line => expect send(name, " ") == ""
    :quit => expect_goodbye(name, "quit\n", "Goodbye.\n")
    :hang_up => close(name)
  }

  match action {
    :study => {}
    :type_line | :type_part_of_line => @silences[player] = 0
    :quit | :hang_up => _ = @silences.swap_remove(player)
  }
}

fn Room.pause_long(edit self) {
  wait(16m, jumps: 4)
  for player in @silences.keys() {
    @silences.increment(player)
    if @silences.get(player) == 2 {
      expect_goodbye("{player}", "", "You've been away too long. Goodbye.\n")
      _ = @silences.swap_remove(player)
    }
  }
}

test "only a player's own leaving or silence ends their session" (events: Events) with scenarios {
  scenarios.run(small_server, settings: ["--listen", "127.0.0.1:8090"], () => {
    var room = Room {}
    for player in 0..places { room.join(player) }
    for event in events {
      match event {
        :act(player, action) => room.act(player, action)
        :short_pause => wait(6s)
        :long_pause => room.pause_long()
      }
    }

    for player in room.silences.keys() { room.act(player, :type_line) }
  })
}

// Sends text, and leaves nearly all of the replies unread.
fn send_without_reading(player: Str, text: Str) {
  _ = write_bytes_until(player, text, 0s, _ => true)
}

// A session of 1,000 traces sends its replies another way, so that's tried too.
test "a client that stops reading loses its place after 60 seconds" with scenarios {
  traces = each(0, 1000)
  scenarios.run(small_server, settings: ["--listen", "127.0.0.1:8090"], () => {
    var room = Room {}
    for player in 0..places { room.join(player) }
    for seed in 0..traces { _ = send("0", "new {seed}\n0\n1\n") }

    send_without_reading("0", "show\n".repeat(2000))
    wait(59s)
    room.join(3)  // There's no place yet.

    wait(2s)
    _ = room.silences.swap_remove(0)
    room.join(3)
    room.join(4)  // Only that one place was freed.
    for player in 1..=3 { room.act(player, :type_line) }

    rest = write_bytes("0", "", 1s)
    expect rest.is_closed() and not rest.bytes().contains("Goodbye")
  })
}
