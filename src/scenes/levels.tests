// Scenes of choosing a level, of what its traces are like, and of the invitation to move up.
import tasks
import server/scenarios
import ../helpers/measures { expect_strengths }
import ../helpers/players { play, play_exactly, receive, send }
import ../helpers/replies {
  marks_in, not_counted, onsets_in, prompt_for_p, prompt_for_s, rows_in, scored_prompt, totals_in,
  trace_name_in, values_in, without_rows,
}
import ../levels { Level }
import ../main { with_server }
import ../seismogram { Seismogram, TraceId }

test "a seed with no level is the same trace as that seed at level 1" with scenarios {
  with_server(() => {
    expect receive("ann").ends_with(prompt_for_p(1))
    first = play("ann", "1", 121, 168)
    expect first == """
      P: picked 121, true onset 120, 1 late, class 0
      S: picked 168, true onset 164, 4 late, class 2
      To replay or share this trace: new 1
      Totals for 1 trace at level 1:
        P: classes 0-4: 1 0 0 0 0, mean error 1.0
        S: classes 0-4: 0 0 1 0 0, mean error 4.0
      {scored_prompt}
      """

    replay = play("ann", "1 1", 120, 164)
    expect replay.contains("To replay or share this trace: new 1\n{not_counted}\n")
    expect totals_in(replay) == totals_in(first)
  })
}

test "a seed with no level means level 1, and leaves my level alone" with scenarios {
  with_server(() => {
    _ = send("ann", "level 2\n")
    dealt = send("ann", "new 1\n")
    expect values_in(dealt) == seismogram.generate(TraceId { seed: 1, level: :one }).samples
    expect dealt.ends_with(prompt_for_p(1))
    expect send("ann", "level\n") == "Your level is 2.\n{prompt_for_p(1)}"
    expect send("ann", "new\n").ends_with(prompt_for_p(2))
  })
}

test "level N drops the trace for a random one at that level, which can be shared" with scenarios {
  with_server(() => {
    _ = send("ann", "100\n")
    dealt = send("ann", "level 3\n")
    expect without_rows(dealt) == "Samples 0 to 299 (index, value, bar):\n{prompt_for_p(3)}"
    expect rows_in(dealt).size == 300 and marks_in(dealt) == []

    score = send("ann", "10\n20\n")
    expect score.count(", class 4\n") == 2
    expect totals_in(score)[0] == "Totals for 1 trace at level 3:"
    name = trace_name_in(score)
    expect name.ends_with(" 3")

    _ = receive("bob")
    expect rows_in(send("bob", "new {name}\n")) == rows_in(dealt)
    shared_score = send("bob", "10\n20\n")
    expect onsets_in(shared_score) == onsets_in(score) and not shared_score.contains(not_counted)
    expect send("bob", "level\n").starts_with("Your level is 1.\n")

    // Asking for the level that I'm already at starts another trace too.
    again = send("ann", "level 3\n")
    expect again.ends_with(prompt_for_p(3)) and rows_in(again) != rows_in(dealt)
  })
}

test "a bad level is refused, and changes nothing" with scenarios {
  with_server(() => {
    _ = send("ann", "new 1\n120\n")
    prompt = prompt_for_s(120)
    for line in ["level 0", "level 4", "level hard", "new 5 4"] {
      expect send("ann", "{line}\n") == "Refused: a level is 1, 2 or 3.\n{prompt}"
    }

    expect send("ann", "new -1 4\n")
      == "Refused: a seed is a whole number from 0 to 9223372036854775807.\n{prompt}"
    score = send("ann", "164\n")
    expect score.count(", exact, class 0\n") == 2
    expect totals_in(score)[0] == "Totals for 1 trace at level 1:"
    expect send("ann", "level\n").starts_with("Your level is 1.\n")
  })
}

test "players who change level at once don't affect each other" with scenarios {
  with_server(() => {
    replies = simulate(only: [], () => tasks.map_index(3, player => {
      _ = send("player-{player}", "level {player + 1}\n0\n1\n")
      send("player-{player}", "level\ntotals\n")
    }))

    for player, reply in replies {
      expect reply.starts_with("Your level is {player + 1}.\n")
      expect reply.count("Totals for ") == 1 and reply.contains("1 trace at level {player + 1}:")
    }
  })
}

// Plays a trace, checks its strengths from just what the player is sent, and returns its P onset.
fn checked_p_onset(seed: Int, level: Level) -> Int {
  reply = send("ann", "new {seed} {level.number}\n0\n1\n")
  received = Seismogram { samples: values_in(reply), onsets: onsets_in(reply) }
  expect received.samples.size == 300
  expect_strengths(received, level)
  received.onsets.p
}

test "hard traces arrive with their level's strengths, and onsets of their own" with scenarios {
  with_server(() => {
    _ = receive("ann")
    seeds = List.filled_by(1000, seed => seed) + [Int.max_value()]
    onsets = seeds.map(seed => Level.all.map(level => checked_p_onset(seed, level)))
    for (a, b) in [(0, 1), (0, 2), (1, 2)] {
      expect onsets.count(by_level => by_level[a] == by_level[b]) < 50
    }
  })
}

const three_late = [(123, 167), (63, 142), (122, 174), (79, 148), (82, 152)]

fn invites(reply: Str) -> Bool { reply.contains("Ready") }

fn ends_by_inviting(reply: Str, level: Int) -> Bool {
  reply.ends_with("\nReady for more? Type level {level}.\n{scored_prompt}")
}

test "five good traces in a row earn an invitation, on a counted score alone" with scenarios {
  with_server(() => {
    for at, (p_pick, s_pick) in three_late {
      score = play("ann", "{at + 1}", p_pick, s_pick)
      expect if at == 4 { ends_by_inviting(score, 2) } else { not invites(score) }
    }

    expect not invites(send("ann", "totals\n"))
    expect not invites(play("ann", "5", 79, 149))
    expect ends_by_inviting(play("ann", "6", 127, 169), 2)

    slip = play("ann", "7", 120, 167)
    expect slip.contains("4 late, class 2\n") and not invites(slip)
    expect send("ann", "level\n").starts_with("Your level is 1.\n")
  })
}

test "only traces at my level earn an invitation, and there's none from level 3" with scenarios {
  with_server(() => {
    _ = send("ann", "level 2\n")
    for at, (p_pick, s_pick) in three_late {
      expect not invites(play("ann", "{at + 1}", p_pick, s_pick))
    }

    for seed in 1..=5 {
      if seed == 3 { expect not invites(play("ann", "6", 0, 1)) }
      score = play_exactly("ann", seed, level: :two)
      expect if seed == 5 { ends_by_inviting(score, 3) } else { not invites(score) }
    }

    _ = send("ann", "level 3\n")
    for seed in 1..=5 { expect not invites(play_exactly("ann", seed, level: :three)) }
  })
}

test "traces scored before I moved to their level count toward an invitation" with scenarios {
  with_server(() => {
    for at, (p_pick, s_pick) in [(77, 122), (104, 183), (114, 179), (100, 167)] {
      score = play("ann", "{at + 1} 2", p_pick, s_pick)
      expect score.count(", exact, class 0\n") == 2 and not invites(score)
    }

    _ = send("ann", "level 02\n")
    fifth = play("ann", "5 2", 81, 134)
    expect totals_in(fifth)[0] == "Totals for 5 traces at level 2:"
    expect ends_by_inviting(fifth, 3)
  })
}
