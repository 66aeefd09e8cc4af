// Scenes of playing a trace again, which is graded but isn't counted.
import server/scenarios
import ../helpers/players { finish_trace, play, receive, send }
import ../helpers/replies { marks_in, not_counted, scored_prompt, totals_in }
import ../main { with_server }
import ../seismogram { Seed, TraceId }

test "a replay is graded, but the first score stands in the totals" with scenarios {
  with_server(() => {
    _ = play("ann", "1", 130, 184)
    for _ in 0..5 {
      expect play("ann", "1", 120, 164) == """
        P: picked 120, true onset 120, exact, class 0
        S: picked 164, true onset 164, exact, class 0
        To replay or share this trace: new 1
        Not counted: you have already scored this trace.
        Totals for 1 trace at level 1:
          P: classes 0-4: 0 0 0 1 0, mean error 10.0
          S: classes 0-4: 0 0 0 0 1, mean error 20.0
        {scored_prompt}
        """
    }
  })
}

test "a worse replay isn't counted, after other traces and in another spelling" with scenarios {
  with_server(() => {
    picks = [(122, 166), (62, 141), (121, 173), (78, 147), (81, 151), (129, 171)]
    for at, (p_pick, s_pick) in picks { _ = play("ann", "{at + 1}", p_pick, s_pick) }

    six_traces = totals_in(send("ann", "totals\n"))
    expect six_traces == [
      "Totals for 6 traces at level 1:",
      "  P: classes 0-4: 0 6 0 0 0, mean error 2.0, last 5: 2.0",
      "  S: classes 0-4: 0 6 0 0 0, mean error 2.0, last 5: 2.0",
    ]

    replay = play("ann", "001", 0, 1)
    expect replay.count(", class 4\n") == 2
    expect replay.contains(not_counted)
    expect totals_in(replay) == six_traces

    seventh = play("ann", "7", 120, 163)
    expect not seventh.contains(not_counted)
    expect totals_in(seventh) == [
      "Totals for 7 traces at level 1:",
      "  P: classes 0-4: 1 6 0 0 0, mean error 1.7, last 5: 1.6",
      "  S: classes 0-4: 1 6 0 0 0, mean error 1.7, last 5: 1.6",
    ]
  })
}

test "a trace that first came at random is a replay when it's named" with scenarios {
  with_server(() => {
    _ = receive("ann")
    seed = finish_trace("ann")
    first = totals_in(send("ann", "totals\n"))
    expect first[0] == "Totals for 1 trace at level 1:"
    expect first.count(line => line.contains("classes 0-4: 0 0 0 0 1,")) == 2

    onsets = seismogram.generate(TraceId { seed: Seed(seed), level: :one }).onsets
    replay = play("ann", "{seed}", onsets.p, onsets.s)
    expect replay.count(", exact, class 0\n") == 2
    expect replay.contains(not_counted)
    expect totals_in(replay) == first
  })
}

test "a trace that was dropped unfinished isn't a replay" with scenarios {
  with_server(() => {
    expect play("ann", "2", 60, 60).starts_with("Refused: S has to come after")
    _ = send("ann", "new 3\n")
    score = play("ann", "2", 60, 139)
    expect not score.contains(not_counted)
    expect totals_in(score) == [
      "Totals for 1 trace at level 1:",
      "  P: classes 0-4: 1 0 0 0 0, mean error 0.0",
      "  S: classes 0-4: 1 0 0 0 0, mean error 0.0",
    ]
  })
}

test "a shared seed counts once for each classmate" with scenarios {
  with_server(() => {
    _ = play("ann", "1", 130, 184)
    score = play("bob", "1", 121, 168)
    expect not score.contains(not_counted)
    expect totals_in(score) == [
      "Totals for 1 trace at level 1:",
      "  P: classes 0-4: 1 0 0 0 0, mean error 1.0",
      "  S: classes 0-4: 0 0 1 0 0, mean error 4.0",
    ]
  })
}

test "until it's scored, a replay looks like a trace that's new to the player" with scenarios {
  with_server(() => {
    _ = play("ann", "1", 130, 184)
    _ = receive("bob")
    lines = ["new 1\n", "125\n", "show 115 170\n", "125\n"]
    replies = lines.map(line => send("ann", line))
    expect replies == lines.map(line => send("bob", line))
    expect marks_in(replies.join("")) == ["125 your P"]
    expect replies[3].starts_with("Refused: S has to come after your P pick at 125.\n")
  })
}
