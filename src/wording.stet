// The text of each reply. The goodbyes that the server sends unasked are in talk.stet.
import ./command { Mistake, Window }
import ./grading { Grade, bands }
import ./levels { Level }
import ./plot { Mark }
import ./round { Refusal, Score, Stage }
import ./seismogram { Index, TraceId, sample_count }
import ./totals { LevelTotals, Tally, Totals }

const last_index = sample_count - 1

type Tenths = Decimal(1)

pub const welcome = """
  Pick the Onset
  Each trace hides a P onset, and a later S onset whose wave is slower and usually larger.
  Find the first sample of each wave.

  """

pub const goodbye = "Goodbye.\n"

pub const not_counted = "Not counted: you have already scored this trace.\n"

pub fn help() -> Text {
  classes = List.filled_by(bands.size, class => "{class} up to {bands[class]}").join(", ")
  """
    Commands:
      INDEX               pick the next onset: first P, then S
      p INDEX             pick P, or move your P pick
      s INDEX             pick S, and score both picks
      show                draw the trace again, with your picks marked
      show FROM TO        zoom in, which makes a small wave easier to see
      show clean          draw the trace without its noise, once it's scored
      show clean FROM TO  zoom in on that
      new                 start a random trace at your level
      new SEED LEVEL      start that trace, which is at level 1 if you leave LEVEL out
      level N             set your level, and start a random trace at it
      level               show your level
      totals              show your running totals
      help                show this list
      quit                leave the game
    Weight classes, by error in samples: {classes}, 4 beyond.
    Level 1 is usually the clearest, but a wave there can be faint.
    At level 2, P's peak is 2 to 3 times the earlier noise, and at level 3 it's 1.5 to 2 times.
    That peak has noise in it, so P is usually smaller in show clean.
    A wave's first samples are often within the noise, so it may start before you can see it.
    Each level has its own totals, and a trace counts at its own level.

    """
}

// Every reply but the goodbye ends with a prompt, which is the only line that begins with ">".
pub fn prompt(stage: Stage, level: Level) -> Text {
  match stage {
    :needs_p =>
      "> Level {level.number}. Pick P: type a sample index from 0 to {last_index}, or help.\n"
    :needs_s(p_pick) => "> Pick S: type an index after {p_pick}, or move P with p INDEX.\n"
    :scored(_) => "> Type new for another trace, or show to see the true onsets marked.\n"
  }
}

pub fn trace_part(samples: [Int], stage: Stage, window: Window) -> Text {
  drawing(samples, stage, window, "")
}

pub fn clean_part(samples: [Int], stage: Stage, window: Window) -> Text {
  drawing(samples, stage, window, " without noise")
}

fn drawing(samples: [Int], stage: Stage, window: Window, qualifier: Str) -> Text {
  Window { first, last } = window
  "Samples {first} to {last}{qualifier} (index, value, bar):\n"
    + plot.draw(samples[first..last + 1], first, marks(stage))
}

fn marks(stage: Stage) -> List<Mark> {
  match stage {
    :needs_p => []
    :needs_s(p_pick) => [Mark { index: p_pick, label: "your P" }]
    :scored(Score { p, s, .. }) => [
      Mark { index: p.pick, label: "your P" },
      Mark { index: s.pick, label: "your S" },
      Mark { index: p.onset, label: "true P" },
      Mark { index: s.onset, label: "true S" },
    ]
  }
}

pub fn p_picked(pick: Index) -> Text { "Your P pick is {pick}.\n" }

pub fn score(result: Score) -> Text {
  TraceId { seed, level } = result.id
  name = if level == :one { "{seed}" } else { "{seed} {level.number}" }
  "{grade("P", result.p)}{grade("S", result.s)}To replay or share this trace: new {name}\n"
}

fn grade(phase: Str, graded: Grade) -> Text {
  direction = if graded.pick < graded.onset { "early" } else { "late" }
  miss = if graded.error() == 0 { "exact" } else { "{graded.error()} {direction}" }
  "{phase}: picked {graded.pick}, true onset {graded.onset}, {miss}, class {graded.class()}\n"
}

pub fn running_totals(so_far: Totals) -> Text {
  played = Level.all.filter(level => so_far.at(level).p.count() > 0)
  if played.is_empty() { return "No traces scored yet.\n" }
  played.map(level => level_totals(so_far, level)).join("")
}

pub fn level_totals(so_far: Totals, level: Level) -> Text {
  LevelTotals { p, s } = so_far.at(level)
  traces = p.count().with_noun("trace", "traces")
  "Totals for {traces} at level {level.number}:\n{tally("P", p)}{tally("S", s)}"
}

pub fn player_level(level: Level) -> Text { "Your level is {level.number}.\n" }

pub fn invitation(next: Level) -> Text { "Ready for more? Type level {next.number}.\n" }

fn tally(phase: Str, picks: Tally) -> Text {
  counts = picks.class_counts.map(count => "{count}").join(" ")
  var line = "  {phase}: classes 0-4: {counts}, mean error {mean(picks.error_sum, picks.count())}"

  // Once it can differ, the recent mean shows whether the player is improving.
  recent = picks.recent_errors
  if picks.count() > recent.size {
    line.add(", last {recent.size}: {mean(recent.sum(), recent.size)}")
  }

  line + "\n"
}

fn mean(sum: Int, count: Int) -> Text {
  require sum >= 0, count > 0
  claim Tenths.read(result) is some(shown) and is_nearest_tenth(shown, sum, count)

  rounded = Tenths.from_ratio(sum, count, :half_up) else panic("a mean error is under 300")
  rounded.text()
}

// Whether the exact mean is within 0.05 of `shown`, where a tie goes to the tenth above.
spec fn is_nearest_tenth(shown: Tenths, sum: Int, count: Int) -> Bool {
  (10 * shown.units - 5) * count <= 100 * sum < (10 * shown.units + 5) * count
}

pub fn refusal(reason: Refusal) -> Text {
  match reason {
    :no_p_pick => refused("pick P first")
    :not_after_p(p_pick) => refused("S has to come after your P pick at {p_pick}")
    :already_scored => refused("this trace is already scored")
    :not_scored => refused("show clean would give the onsets away. Pick P and S first")
  }
}

pub fn mistake(kind: Mistake) -> Text {
  match kind {
    :unknown_command => refused("that isn't a command. Type help for the list")
    :bad_index => refused("a sample index is a whole number from 0 to {last_index}")
    :bad_seed => refused("a seed is a whole number from 0 to {Int.max_value()}")
    :bad_level => refused("a level is 1, 2 or 3")
    :backward_window => refused("in show FROM TO, FROM can't be after TO")
    :too_long => refused("a line can have at most {command.max_line_size} bytes")
  }
}

fn refused(why: Str) -> Text { "Refused: {why}.\n" }
