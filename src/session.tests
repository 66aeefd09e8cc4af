import ./command

fn Session.type_line(edit self, line: Str) -> Text { @respond(command.parse(line), 0) }

// Plays seed 1 until it has this many picks.
fn session_with_picks(count: Size) -> Session {
  var game = Session(1)
  for pick in ["110", "170"][..count] { _ = game.type_line(pick) }
  game
}

fn ends_with_its_only_prompt(reply: Str) -> Bool {
  lines = reply.lines()
  reply.ends_with("\n")
    and not reply.has('\r')
    and lines.find_where(line => line.starts_with(">")) == lines.size - 1
}

expect ends_with_its_only_prompt(Session(1).greeting())

test "each kind of reply ends with its only prompt, at each stage" {
  var game = session_with_picks(each(0..=2))
  line = each(
    "5",
    "200",
    "p 5",
    "s 5",
    "s 200",
    "new",
    "new 7",
    "show",
    "show 110 110",
    "totals",
    "help",
    "",
    "300",
    "new x",
    "show 8 7",
    "> Pick P",
  )
  expect ends_with_its_only_prompt(game.type_line(line))
}

test "any command but quit gets one prompt" (request: Command, spare_seed: Seed) {
  var game = session_with_picks(each(0..=2))
  reply = game.respond(request, spare_seed)
  expect if request is :quit { reply == "Goodbye.\n" } else { ends_with_its_only_prompt(reply) }
}

test "a blank line gets just the prompt" {
  for picks, prompt in [
    "> Pick P: type a sample index from 0 to 299, or help.\n",
    "> Pick S: type an index after 110, or move P with p INDEX.\n",
    "> Type new for another trace, or show to see the true onsets marked.\n",
  ] {
    var game = session_with_picks(picks)
    expect game.type_line("") == prompt
  }
}

test "help lists each command and the bands" {
  var game = session_with_picks(each(0..=2))
  lines = game.type_line("help").lines().map(line => copy line)
  usages = lines.filter_map(line => (try line.strip_prefix("  ")).cut_text("  ").0)
  expect usages == [
    "INDEX", "p INDEX", "s INDEX", "show", "show FROM TO", "new [SEED]", "totals", "help", "quit",
  ]
  expect lines.has(
    "Weight classes, by error in samples: 0 up to 1, 1 up to 3, 2 up to 6, 3 up to 12, 4 beyond."
  )
}

fn first_reply_line(line: Str) -> Text {
  var game = Session(1)
  game.type_line(line).cut('\n').0
}

test first_reply_line {
  "300"      => "Refused: a sample index is a whole number from 0 to 299."
  "new -1"   => "Refused: a seed is a whole number from 0 to 9223372036854775807."
  "show 8 7" => "Refused: in show FROM TO, FROM can't be after TO."
  "onsets"   => "Refused: that isn't a command. Type help for the list."
}
