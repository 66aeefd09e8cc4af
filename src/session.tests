import ./command
import ./helpers/replies { marks_in, prompt_for_p, rows_in, scored_prompt, values_in, without_rows }

fn Session.type_line(edit self, line: Str) -> Text { @respond(command.parse(line), 0) }

// Plays seed 1 until it has this many picks.
fn session_with_picks(count: Size) -> Session {
  var game = Session(1)
  for pick in ["110", "170"][..count] { _ = game.type_line(pick) }
  game
}

fn ends_with_its_only_prompt(reply: Str) -> Bool {
  lines = reply.lines()
  reply.ends_with("\n")
    and not reply.has('\r')
    and lines.find_where(line => line.starts_with(">")) == lines.size - 1
}

expect ends_with_its_only_prompt(Session(1).greeting())

test "each kind of reply ends with its only prompt, at each stage" {
  var game = session_with_picks(each(0..=2))
  line = each(
    "5",
    "200",
    "p 5",
    "s 5",
    "s 200",
    "new",
    "new 7",
    "new 7 3",
    "new 7 4",
    "level",
    "level 2",
    "show",
    "show 110 110",
    "show clean",
    "show clean 110 110",
    "totals",
    "help",
    "",
    "300",
    "new x",
    "show 8 7",
    "> Pick P",
  )
  expect ends_with_its_only_prompt(game.type_line(line))
}

test "any command but quit gets one prompt" (request: Command, spare_seed: Seed) {
  var game = session_with_picks(each(0..=2))
  reply = game.respond(request, spare_seed)
  expect if request is :quit { reply == "Goodbye.\n" } else { ends_with_its_only_prompt(reply) }
}

test "a blank line gets just the prompt" {
  for picks, prompt in [
    "> Level 1. Pick P: type a sample index from 0 to 299, or help.\n",
    "> Pick S: type an index after 110, or move P with p INDEX.\n",
    "> Type new for another trace, or show to see the true onsets marked.\n",
  ] {
    var game = session_with_picks(picks)
    expect game.type_line("") == prompt
  }
}

test "help lists each command, the bands and the levels" {
  var game = session_with_picks(each(0..=2))
  lines = game.type_line("help").lines().map(line => copy line)
  usages = lines.filter_map(line => (try line.strip_prefix("  ")).cut_text("  ").0)
  expect usages == [
    "INDEX", "p INDEX", "s INDEX", "show", "show FROM TO", "show clean", "show clean FROM TO",
    "new", "new SEED LEVEL", "level N", "level", "totals", "help", "quit",
  ]
  expect lines[usages.size + 1..lines.size - 1] == [
    "Weight classes, by error in samples: 0 up to 1, 1 up to 3, 2 up to 6, 3 up to 12, 4 beyond.",
    "Level 1 is usually the clearest, but a wave there can be faint.",
    "At level 2, P's peak is 2 to 3 times the earlier noise, and at level 3 it's 1.5 to 2 times.",
    "That peak has noise in it, so P is usually smaller in show clean.",
    "A wave's first samples are often within the noise, so it may start before you can see it.",
    "Each level has its own totals, and a trace counts at its own level.",
  ]
}

fn first_reply_line(line: Str) -> Text {
  var game = Session(1)
  game.type_line(line).cut('\n').0
}

test first_reply_line {
  "300"      => "Refused: a sample index is a whole number from 0 to 299."
  "new -1"   => "Refused: a seed is a whole number from 0 to 9223372036854775807."
  "new 1 4"  => "Refused: a level is 1, 2 or 3."
  "show 8 7" => "Refused: in show FROM TO, FROM can't be after TO."
  "onsets"   => "Refused: that isn't a command. Type help for the list."
}

// The rest of this file plays generated games against a model that's written from SPEC.md and
// README.md. The claims stop at a Score and a Tally, and this checks the text that a player reads.

// Picks are made near the onsets, so that they often tie, cross, and land at the ends of the bands.
type Miss = Int where -14 <= it <= 14
type Slip = Int where -4 <= it <= 4
type Spot = near_p(Miss) | near_s(Miss) | anywhere(Index)

// Traces often come from just three seeds, so that they're dropped, dealt again and replayed.
type FewSeeds = Int where 0 <= it < 3
type Source = few(FewSeeds) | any_seed(Seed)

fn Source.seed(self) -> Seed {
  match self {
    :few(seed) => seed
    :any_seed(seed) => seed
  }
}

fn Source.at(self, level: Level) -> TraceId { TraceId { seed: @seed(), level } }

type Step =
  | bare(Spot)
  | p(Spot)
  | s(Spot)
  | deal(Source)
  | deal_at(Source, Level)
  | deal_random(Source)
  | set_level(Level, Source)
  | show_level
  | show_clean(Window)
  | whole_round(Source, Level, Miss, Miss)
  | close_rounds(Source, Level, Slip, Slip)
  | totals

type Steps = List<Step> where it.size <= 40

// The first score of a trace.
type Counted { id: TraceId, p_error: Int, s_error: Int }

type Model {
  level: Level = :one,
  id: TraceId,
  p_pick: Int? = none,
  is_scored: Bool = false,
  counted: List<Counted> = [],
}

fn Model.onsets(self) -> Onsets { seismogram.generate(@id).onsets }

fn Model.index_of(self, spot: Spot) -> Int {
  match spot {
    :near_p(miss) => @onsets().p + miss
    :near_s(miss) => @onsets().s + miss
    :anywhere(index) => index
  }
}

table model_class(error: Int) -> Int {
  0..=1  => 0
  2..=3  => 1
  4..=6  => 2
  7..=12 => 3
  else   => 4
}

fn model_grade(pick: Int, onset: Int) -> Text {
  miss = if pick < onset {
    "{onset - pick} early"
  } else if pick > onset {
    "{pick - onset} late"
  } else {
    "exact"
  }

  "picked {pick}, true onset {onset}, {miss}, class {model_class((pick - onset).abs())}"
}

// Counts up in tenths, for as long as the next is at least as near to the exact mean.
fn model_mean(errors: [Int]) -> Text {
  target = 10 * errors.sum()
  var tenths = 0
  while ((tenths + 1) * errors.size - target).abs() <= (tenths * errors.size - target).abs() {
    tenths += 1
  }

  "{tenths / 10}.{tenths % 10}"
}

fn model_tally(errors: [Int]) -> Text {
  counts = List.filled_by(5, class => "{errors.count(error => model_class(error) == class)}")
  recent = if errors.size > 5 { ", last 5: {model_mean(errors.last_items(5))}" } else { "" }
  "classes 0-4: {counts.join(" ")}, mean error {model_mean(errors)}{recent}"
}

fn Model.counted_at(self, level: Level) -> List<Counted> {
  @counted.filter(first => first.id.level == level)
}

fn Model.totals_at(self, level: Level) -> Text {
  counted = @counted_at(level)
  if counted.is_empty() { return "" }
  traces = if counted.size == 1 { "1 trace" } else { "{counted.size} traces" }
  "Totals for {traces} at level {level.number}:\n"
    + "  P: {model_tally(counted.map(first => first.p_error))}\n"
    + "  S: {model_tally(counted.map(first => first.s_error))}\n"
}

fn Model.totals(self) -> Text {
  if @counted.is_empty() { return "No traces scored yet.\n" }
  @totals_at(:one) + @totals_at(:two) + @totals_at(:three)
}

fn Model.invitation(self) -> Text {
  latest = @counted_at(@level).last_items(5).flat_map(first => [first.p_error, first.s_error])
  is_ready = @id.level == @level
    and @level.number < 3
    and latest.count(error => model_class(error) <= 1) == 10
  if is_ready { "Ready for more? Type level {@level.number + 1}.\n" } else { "" }
}

fn Model.pick_p(edit self, pick: Int) -> Text {
  if @is_scored { return "Refused: this trace is already scored.\n" }
  @p_pick = pick
  "Your P pick is {pick}.\n"
}

fn Model.pick_s(edit self, pick: Int) -> Text {
  if @is_scored { return "Refused: this trace is already scored.\n" }
  p_pick = @p_pick else return "Refused: pick P first.\n"
  if pick <= p_pick {
    return "Refused: S has to come after your P pick at {p_pick}.\n"
  }

  Onsets { p, s } = @onsets()
  @is_scored = true
  is_replay = @counted.any(first => first.id == @id)
  if not is_replay {
    @counted.push(Counted { id: @id, p_error: (p_pick - p).abs(), s_error: (pick - s).abs() })
  }

  suffix = if @id.level.number > 1 { " {@id.level.number}" } else { "" }
  notice = if is_replay { "Not counted: you have already scored this trace.\n" } else { "" }
  "P: {model_grade(p_pick, p)}\nS: {model_grade(pick, s)}\n"
    + "To replay or share this trace: new {@id.seed}{suffix}\n{notice}{@totals_at(@id.level)}"
    + if is_replay { "" } else { @invitation() }
}

fn expect_reply(edit game: Session, line: Str, expected: Str) {
  reply = game.type_line(line)
  expect ends_with_its_only_prompt(reply)
  expect reply.cut('>').0 == expected
}

fn expect_deal(edit model: Model, id: TraceId, reply: Str) {
  model = Model { ..model, id, p_pick: none, is_scored: false }
  expect reply.count(">") == 1 and reply.ends_with(prompt_for_p(id.level.number))
  expect values_in(reply) == seismogram.generate(id).samples
  expect marks_in(reply) == []
}

fn expect_clean(edit game: Session, model: Model, window: Window) {
  Window { first, last } = window
  line = "show clean {first} {last}"
  if not model.is_scored {
    refusal = "Refused: show clean would give the onsets away. Pick P and S first.\n"
    return expect_reply(edit game, line, refusal)
  }

  clean = game.type_line(line)
  heading = "Samples {first} to {last} without noise (index, value, bar):\n"
  expect clean.starts_with(heading) and without_rows(clean) == heading + scored_prompt
  expect values_in(clean) == seismogram.clean_samples(model.id)[first..last + 1]

  noisy = game.type_line("show {first} {last}")
  expect clean.lines().size == noisy.lines().size
  expect rows_in(clean).map(row => row.marks) == rows_in(noisy).map(row => row.marks)
}

fn play(edit game: Session, edit model: Model, step: Step) {
  match step {
    :bare(spot) => {
      pick = model.index_of(spot)
      expected = if model.p_pick is none { model.pick_p(pick) } else { model.pick_s(pick) }
      expect_reply(edit game, "{pick}", expected)
    }
    :p(spot) => {
      pick = model.index_of(spot)
      expect_reply(edit game, "p {pick}", model.pick_p(pick))
    }
    :s(spot) => {
      pick = model.index_of(spot)
      expect_reply(edit game, "s {pick}", model.pick_s(pick))
    }
    :deal(source) => expect_deal(edit model, source.at(:one), game.type_line("new {source.seed()}"))
    :deal_at(source, level) => expect_deal(
      edit model,
      source.at(level),
      game.type_line("new {source.seed()} {level.number}"),
    )
    :deal_random(source) => {
      reply = game.respond(command.parse("new"), source.seed())
      expect_deal(edit model, source.at(model.level), reply)
    }
    :set_level(level, source) => {
      model.level = level
      reply = game.respond(command.parse("level {level.number}"), source.seed())
      expect_deal(edit model, source.at(level), reply)
    }
    :show_level => expect_reply(edit game, "level", "Your level is {model.level.number}.\n")
    :show_clean(window) => expect_clean(edit game, model, window)
    :whole_round(source, level, p_miss, s_miss) => {
      for part in [Step.deal_at(source, level), :bare(:near_p(p_miss)), :bare(:near_s(s_miss))] {
        play(edit game, edit model, part)
      }
    }
    // Several good rounds in a row, so that moving up is often earned, or just missed.
    :close_rounds(source, level, p_slip, s_slip) => {
      for offset in 0..3 {
        play(edit game, edit model, :whole_round(:any_seed(source.seed() ^ offset), level, 0, 0))
      }

      play(edit game, edit model, :whole_round(:any_seed(source.seed() ^ 3), level, p_slip, s_slip))
    }
    :totals => expect_reply(edit game, "totals", model.totals())
  }
}

test "a session's replies agree with the model" (first: Source, steps: Steps) {
  id = first.at(:one)
  var game = Session(id.seed), model = Model { id }
  expect_deal(edit model, id, game.greeting())
  for step in steps { play(edit game, edit model, step) }
  play(edit game, edit model, :totals)
}

test "a long session that misses by each amount agrees with the model" {
  level = each(Level.all)
  var game = Session(0), model = Model { id: TraceId { seed: 0, level: :one } }
  for miss in -14..=14 {
    play(edit game, edit model, :whole_round(:any_seed(miss + 14), level, miss, -miss / 2))
  }

  // Each of these misses is made on a replay, and then on a new trace.
  for miss in -14..=14 {
    play(edit game, edit model, :whole_round(:any_seed(miss + 14), level, 0, miss))
    play(edit game, edit model, :whole_round(:any_seed(miss + 114), level, 0, miss))
  }
}

// Most means that are halfway between two tenths take a multiple of 20 traces, and the games above
// seldom count so many at one level.
test "the means of 40 traces agree with the model" (level: Level, misses: [(Miss, Miss); 40]) {
  var game = Session(0), model = Model { id: TraceId { seed: 0, level: :one } }
  for seed, (p_miss, s_miss) in misses {
    play(edit game, edit model, :whole_round(:any_seed(seed), level, p_miss, s_miss))
    play(edit game, edit model, :totals)
  }
}

test "one slip in either pick holds the invitation back for five traces, as in the model" {
  level = each(Level.all)
  (p_slip, s_slip) = each((3, -3), (-4, 0), (0, 4))
  var game = Session(0), model = Model { id: TraceId { seed: 0, level: :one } }
  play(edit game, edit model, :set_level(level, :few(0)))
  for seed in 0..12 {
    (p_miss, s_miss) = if seed == 5 { (p_slip, s_slip) } else { (0, 0) }
    play(edit game, edit model, :whole_round(:any_seed(seed), level, p_miss, s_miss))
  }
}
