// Reads a reply as a player would, and spells out the text that many tests expect. It takes nothing
// from wording.stet or plot.stet, so that a slip there can't change what's expected.
import ../seismogram { Onsets }

pub fn prompt_for_p(level: Int) -> Text {
  "> Level {level}. Pick P: type a sample index from 0 to 299, or help.\n"
}

pub fn prompt_for_s(p_pick: Int) -> Text {
  "> Pick S: type an index after {p_pick}, or move P with p INDEX.\n"
}

pub const scored_prompt = "> Type new for another trace, or show to see the true onsets marked.\n"

pub const not_counted = "Not counted: you have already scored this trace."

// One sample's line in a drawing. Most have no marks.
pub data Row { index: Int, value: Int, marks: Text }

fn is_row(line: Str) -> Bool { line.has('|') }

fn read_row(line: Str) -> Row {
  (drawn, marks) = line.cut_text(" < ")
  [index, value, _bar] = drawn.words().list() else panic("a row isn't an index, a value and a bar")
  Row {
    index: index.to_int() else panic("a row's index isn't a number"),
    value: value.to_int() else panic("a row's value isn't a number"),
    marks: marks else "",
  }
}

pub fn rows_in(reply: Str) -> List<Row> {
  reply.lines().filter(line => is_row(line)).map(line => read_row(line))
}

// Returns all of a reply but its rows.
pub fn without_rows(reply: Str) -> Text {
  reply.split('\n').filter(line => not is_row(line)).join("\n")
}

pub fn values_in(reply: Str) -> List<Int> { rows_in(reply).map(row => row.value) }

// Returns each marked row of a reply, as in "120 true P".
pub fn marks_in(reply: Str) -> List<Text> {
  rows_in(reply).filter(row => not row.marks.is_empty()).map(row => "{row.index} {row.marks}")
}

// Returns the true onsets that a score reveals.
pub fn onsets_in(score: Str) -> Onsets {
  [p, s] = score.lines().filter_map(line => line.cut_text("true onset ").1?.cut(',').0.to_int())
    else panic("no score")
  Onsets { p, s }
}

// Returns the name that a score gives its trace, which is what follows `new`, as in "1" or "1 3".
pub fn trace_name_in(score: Str) -> Text {
  score.cut_text("To replay or share this trace: new ").1?.cut('\n').0 else panic("no name")
}

// Returns a reply's totals, without the prompt.
pub fn totals_in(reply: Str) -> List<Text> {
  reply.lines()
    .filter(line => line.starts_with("Totals for ") or line.contains("classes 0-4"))
    .map(line => copy line)
}

// Returns the overall mean errors in a reply, P's and then S's.
pub fn means_in(reply: Str) -> List<Text> {
  reply.lines().filter_map(line => copy (try line.cut_text("mean error ").1).cut(',').0)
}
