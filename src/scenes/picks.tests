// Scenes of picking a trace, and of its score.
import tasks
import server/scenarios
import ../helpers/players { receive, send }
import ../helpers/replies { prompt_for_p, prompt_for_s, scored_prompt }
import ../main { with_server }

// Seed 1 has its onsets at 120 and 164.
test "a round is scored after its second pick" with scenarios {
  with_server(() => {
    _ = send("ann", "new 1\n")
    expect send("ann", "123\n") == "Your P pick is 123.\n{prompt_for_s(123)}"
    expect send("ann", "123\n")
      .starts_with("Refused: S has to come after your P pick at 123.\n> Pick S")
    expect send("ann", "150\n") == """
      P: picked 123, true onset 120, 3 late, class 1
      S: picked 150, true onset 164, 14 early, class 4
      To replay or share this trace: new 1
      Totals for 1 trace at level 1:
        P: classes 0-4: 0 1 0 0 0, mean error 3.0
        S: classes 0-4: 0 0 0 0 1, mean error 14.0
      {scored_prompt}
      """
    expect send("ann", "164\n").starts_with("Refused: this trace is already scored.\n")
  })
}

test "a P pick on the last sample leaves no S to pick, until it's moved" with scenarios {
  with_server(() => {
    _ = send("ann", "new 1\n299\n")
    expect send("ann", "299\n")
      == "Refused: S has to come after your P pick at 299.\n{prompt_for_s(299)}"
    expect send("ann", "300\n")
      == "Refused: a sample index is a whole number from 0 to 299.\n{prompt_for_s(299)}"

    _ = send("ann", "p 120\n")
    expect send("ann", "164\n") == """
      P: picked 120, true onset 120, exact, class 0
      S: picked 164, true onset 164, exact, class 0
      To replay or share this trace: new 1
      Totals for 1 trace at level 1:
        P: classes 0-4: 1 0 0 0 0, mean error 0.0
        S: classes 0-4: 1 0 0 0 0, mean error 0.0
      {scored_prompt}
      """
  })
}

test "players who pick on one seed at once don't affect each other" with scenarios {
  with_server(() => {
    replies = simulate(only: [], () => tasks.map_index(3, player => {
      _ = send("player-{player}", "new 1\np {110 + player}\n")
      if player == 0 { send("player-0", "s 100\n") } else { send("player-{player}", "s 164\n") }
    }))

    expect replies[0].starts_with("Refused: S has to come after your P pick at 110.")
    expect replies[1].starts_with("P: picked 111, true onset 120, 9 early, class 3\n")
    expect replies[2].starts_with("P: picked 112, true onset 120, 8 early, class 3\n")
  })
}

test "help and a blank line leave the round where it was" with scenarios {
  with_server(() => {
    _ = send("ann", "new 1\n120\n")
    prompt = prompt_for_s(120)
    expect send("ann", "\n \t\r\n") == prompt + prompt

    help = send("ann", "HELP\n")
    expect help.starts_with("Commands:\n") and help.ends_with(prompt)
    expect send("ann", "164\n").starts_with("P: picked 120, true onset 120, exact, class 0\n")
  })
}

test "help is the same on another trace, and after its score" with scenarios {
  with_server(() => {
    _ = receive("ann")
    help = send("ann", "help\n").cut('>').0
    expect help.starts_with("Commands:\n")

    _ = send("ann", "new 28764 3\n")
    expect send("ann", "help\n") == help + prompt_for_p(3)
    _ = send("ann", "99\n193\n")
    expect send("ann", "help\n") == help + scored_prompt
  })
}
