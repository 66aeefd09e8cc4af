// Scenes of the running totals, and of how their means are rounded.
import server/scenarios
import ../helpers/players { play, play_exactly, receive, send }
import ../helpers/replies { means_in, not_counted, scored_prompt, totals_in }
import ../main { with_server }
import ../seismogram { Onsets, Seed, TraceId }

test "the totals count only finished traces, and show improvement" with scenarios {
  with_server(() => {
    _ = send("ann", "s 164\n120\n120\nnew 1\n120\n300\n")
    expect send("ann", "totals\n").starts_with("No traces scored yet.\n")

    for at, error in [30, 10, 5, 2, 1, 0] {
      seed = Seed(at + 1)
      Onsets { p, s } = seismogram.generate(TraceId { seed, level: :one }).onsets
      _ = send("ann", "new {seed}\n{p + error}\n{s - error / 5}\ns {s}\n")
    }

    expect send("ann", "totals\n") == """
      Totals for 6 traces at level 1:
        P: classes 0-4: 2 1 1 1 1, mean error 8.0, last 5: 3.6
        S: classes 0-4: 4 1 1 0 0, mean error 1.5, last 5: 0.6
      {scored_prompt}
      """

    _ = receive("bob")
    expect send("bob", "totals\n").starts_with("No traces scored yet.\n")
  })
}

test "one seed counts once at each level, in that level's totals" with scenarios {
  level_1: List<Text> = [
    "Totals for 1 trace at level 1:",
    "  P: classes 0-4: 0 0 0 1 0, mean error 10.0",
    "  S: classes 0-4: 0 0 0 0 1, mean error 20.0",
  ]
  level_3: List<Text> = [
    "Totals for 1 trace at level 3:",
    "  P: classes 0-4: 0 1 0 0 0, mean error 2.0",
    "  S: classes 0-4: 0 1 0 0 0, mean error 2.0",
  ]
  with_server(() => {
    Onsets { p, s } = seismogram.generate(TraceId { seed: 1, level: :three }).onsets
    expect play("ann", "1 3", p + 2, s + 2).contains("To replay or share this trace: new 1 3\n")

    easy = play("ann", "1", 130, 184)
    expect not easy.contains(not_counted)
    expect totals_in(easy) == level_1

    replay = play_exactly("ann", 1, level: :three)
    expect replay.contains(not_counted)
    expect totals_in(replay) == level_3
    expect send("ann", "totals\n").cut('>').0 == "{level_1.join("\n")}\n{level_3.join("\n")}\n"
  })
}

test "means of 37/20 and 39/20 both round up, in the score and in totals" with scenarios {
  with_server(() => {
    _ = play("ann", "1", 157, 203)
    score = play_exactly("ann", 2, through: 20)
    expect totals_in(score) == [
      "Totals for 20 traces at level 1:",
      "  P: classes 0-4: 19 0 0 0 1, mean error 1.9, last 5: 0.0",
      "  S: classes 0-4: 19 0 0 0 1, mean error 2.0, last 5: 0.0",
    ]
    expect totals_in(send("ann", "totals\n")) == totals_in(score)
  })
}

test "a halfway mean stands through a replay, and the next trace moves it" with scenarios {
  with_server(() => {
    _ = play("ann", "1", 123, 171)
    expect means_in(play_exactly("ann", 2, through: 20)) == ["0.2", "0.4"]

    replay = play("ann", "1", 0, 299)
    expect replay.contains(not_counted)
    expect means_in(replay) == ["0.2", "0.4"]
    expect means_in(play("ann", "21", 53, 150)) == ["0.1", "0.3"]
  })
}

test "a mean of 199/20 rounds up to 10.0" with scenarios {
  with_server(() => {
    _ = play("ann", "1", 20, 164)
    _ = play_exactly("ann", 2)
    _ = play("ann", "3", 20, 171)
    expect means_in(play_exactly("ann", 4, through: 20)) == ["10.0", "0.0"]
  })
}

test "a halfway mean rounds up at level 3 too" with scenarios {
  with_server(() => {
    _ = play("ann", "1 3", 69, 195)
    expect means_in(play_exactly("ann", 2, through: 20, level: :three)) == ["1.2", "1.5"]
  })
}

test "a third rounds down, and quarters round up" with scenarios {
  with_server(() => {
    _ = play("ann", "1", 121, 167)
    expect means_in(play_exactly("ann", 2, through: 3)) == ["0.3", "1.0"]
    expect means_in(play_exactly("ann", 4)) == ["0.3", "0.8"]
  })
}
