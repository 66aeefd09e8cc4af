// Scenes of `show` and `show clean`.
import server/scenarios
import ../helpers/measures { peak }
import ../helpers/players { play, receive, send }
import ../helpers/replies {
  marks_in, onsets_in, prompt_for_p, prompt_for_s, rows_in, scored_prompt, trace_name_in, values_in,
}
import ../main { with_server }

test "show zooms in, and marks the true onsets only after the score" with scenarios {
  with_server(() => {
    expect marks_in(send("ann", "new 1\nshow\n")) == []
    expect rows_in(send("ann", "show 119 121\n")).map(row => (row.index, row.value))
      == [(119, 80), (120, 100), (121, 179)]
    expect marks_in(send("ann", "120\n100\nshow\n")) == ["120 your P"]
    expect marks_in(send("ann", "170\nshow\n"))
      == ["120 your P, true P", "164 true S", "170 your S"]
    expect marks_in(send("ann", "new 1\n")) == []
  })
}

test "an S pick on the true P onset is scored, and its sample has both marks" with scenarios {
  with_server(() => {
    expect play("ann", "1", 119, 120).lines()[..2] == [
      "P: picked 119, true onset 120, 1 early, class 0",
      "S: picked 120, true onset 164, 44 early, class 4",
    ]
    expect send("ann", "show 119 120\n") == """
      Samples 119 to 120 (index, value, bar):
      119    80                          |###################      < your P
      120   100                          |######################## < your S, true P
      {scored_prompt}
      """
  })
}

test "show clean draws a scored trace without its noise, just that once" with scenarios {
  with_server(() => {
    _ = play("ann", "1", 121, 168)
    expect send("ann", "show clean 117 125\n") == """
      Samples 117 to 125 without noise (index, value, bar):
      117     0                          |
      118     0                          |
      119     0                          |
      120    50                          |####                     < true P
      121   122                          |##########               < your P
      122    91                          |#######
      123  -119                ##########|
      124  -294  ########################|
      125  -289  ########################|
      {scored_prompt}
      """

    for line in ["show 117 125\n", "new 1\nshow 117 125\n"] {
      noisy = send("ann", line)
      expect noisy.lines().has("Samples 117 to 125 (index, value, bar):")
      expect not noisy.contains("without noise")
      expect values_in(noisy).last_items(9) == [57, 29, 80, 100, 179, 106, -97, -286, -292]
    }
  })
}

test "a clean drawing has P still ringing under S, and no bars before P" with scenarios {
  with_server(() => {
    _ = play("ann", "1", 121, 168)
    around_s = send("ann", "show clean 162 169\n")
    expect values_in(around_s) == [68, 79, 59, 40, 78, 166, 278, 354]
    expect marks_in(around_s) == ["164 true S", "168 your S"]

    quiet = send("ann", "show clean 0 2\n")
    expect values_in(quiet) == [0, 0, 0] and not quiet.has('#')
  })
}

test "a hard trace can be drawn clean, which leaves the totals alone" with scenarios {
  with_server(() => {
    _ = play("ann", "42 3", 101, 179)
    totals = send("ann", "totals\n")

    around_p = send("ann", "show clean 94 102\n")
    expect values_in(around_p) == [0, 0, -44, -133, -198, -174, 0, 254, 438]
    expect marks_in(around_p) == ["96 true P", "101 your P"]
    expect values_in(send("ann", "show clean 174 180\n")) == [30, 0, -66, -178, -305, -416, -489]

    whole = send("ann", "SHOW  Clean\n")
    expect whole.starts_with("Samples 0 to 299 without noise (index, value, bar):\n")
    expect values_in(whole).size == 300 and values_in(whole).last() == 84
    expect send("ann", "totals\n") == totals
  })
}

test "a hard trace's clean P wave may be smaller than the earlier noise" with scenarios {
  with_server(() => {
    _ = send("ann", "new 28764 3\n")
    expect send("ann", "show clean\n") == too_soon + prompt_for_p(3)
    expect send("ann", "99\n193\n").count(", exact, class 0\n") == 2

    lines = ["show 0 98\n", "show 99 118\n", "show clean 99 118\n"]
    expect lines.map(line => peak(values_in(send("ann", line)))) == [319, 488, 268]
  })
}

test "a random trace has the same clean drawing when it's shared" with scenarios {
  with_server(() => {
    score = send("ann", "level 2\n10\n20\n")
    clean = send("ann", "show clean\n")
    expect values_in(clean).find_where(value => value != 0) == onsets_in(score).p

    _ = play("bob", trace_name_in(score), 10, 20)
    expect send("bob", "show clean\n") == clean
  })
}

const too_soon = "Refused: show clean would give the onsets away. Pick P and S first.\n"

test "show clean is refused until the score, for any window and on a replay too" with scenarios {
  with_server(() => {
    lines = ["show clean\n", "show clean 0 2\n", "show clean 117 125\n"]
    _ = receive("ann")
    expect send("ann", "show clean\n") == too_soon + prompt_for_p(1)

    _ = play("ann", "1", 121, 168)
    _ = send("ann", "new 1\n")
    for line in lines { expect send("ann", line) == too_soon + prompt_for_p(1) }

    _ = send("ann", "122\n122\n")
    prompt = prompt_for_s(122)
    for line in lines { expect send("ann", line) == too_soon + prompt }
    expect send("ann", "show clean 9 3\n")
      == "Refused: in show FROM TO, FROM can't be after TO.\n{prompt}"

    _ = send("ann", "165\n")
    clean = send("ann", "show clean 117 125\n")
    expect values_in(clean) == [0, 0, 0, 50, 122, 91, -119, -294, -289]
    expect marks_in(clean) == ["120 true P", "122 your P"]
  })
}

test "a bad show clean is refused as a bad show is" with scenarios {
  with_server(() => {
    _ = play("ann", "1", 121, 168)
    for (line, why) in [
      ("show clean 0 300", "a sample index is a whole number from 0 to 299"),
      ("show clean x 5", "a sample index is a whole number from 0 to 299"),
      ("show clean 9 3", "in show FROM TO, FROM can't be after TO"),
      ("show clean 5", "that isn't a command. Type help for the list"),
      ("show clean 1 2 3", "that isn't a command. Type help for the list"),
    ] {
      expect send("ann", "{line}\n") == "Refused: {why}.\n{scored_prompt}"
    }
  })
}
