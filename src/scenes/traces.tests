// Scenes of which trace a player is dealt.
import server/scenarios
import ../helpers/players { finish_trace, receive, send }
import ../helpers/replies { rows_in }
import ../main { with_server }

test "each player gets a trace of their own on connecting" with scenarios {
  with_server(() => {
    rows = rows_in(receive("ann"))
    expect rows.map(row => row.index) == List.filled_by(300, index => index)
    expect rows_in(receive("bob")) != rows
  })
}

test "the seed that a score reveals gives another player the same trace" with scenarios {
  with_server(() => {
    rows = rows_in(receive("ann"))
    seed = finish_trace("ann")
    _ = receive("bob")
    expect rows_in(send("bob", "new {seed}\n")) == rows
    expect rows_in(send("bob", "new\n")) != rows
  })
}

// A player can try a billion seeds against a trace's first samples in under a minute.
test "no random seed is near zero, or near one that a player has seen" with scenarios {
  with_server(() => {
    var seeds: List<Int> = [0]
    for player in ["ann", "bob", "cat"] {
      _ = receive(player)
      for _ in 0..4 {
        seeds.push(finish_trace(player))
        _ = send(player, "new\n")
      }
    }

    seeds.sort()
    for at in 1..seeds.size { expect seeds[at] - seeds[at - 1] > 1_000_000_000_000 }
  })
}
