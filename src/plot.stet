// Draws a trace as text, with one line for each sample: its index, its value and a bar.

const half_width = 24

// A label at the end of one sample's line.
pub data Mark { index: Int, label: Text }

// Draws samples whose indexes start at `first`. The largest of them gets a full bar.
pub fn draw(samples: [Int], first: Int, marks: [Mark] = []) -> Text {
  peak = samples.map(sample => sample.abs()).max() else 0
  var text = ""
  for offset, sample in samples {
    index = first + offset
    labels = marks.filter(mark => mark.index == index).map(mark => mark.label).join(", ")
    var drawn = bar(sample, peak)
    if not labels.is_empty() { drawn = "{drawn.pad_end(2 * half_width + 1)} < {labels}" }
    text.add("{column(index, 3)} {column(sample, 5)}  {drawn}\n")
  }

  text
}

fn column(number: Int, width: Size) -> Text { "{number}".pad_start(width) }

fn bar(sample: Int, peak: Int) -> Text {
  length = if peak == 0 { 0 } else { (sample.abs() * half_width + peak / 2) / peak }
  filled = "#".repeat(length)
  if sample < 0 {
    filled.pad_start(half_width) + "|"
  } else {
    " ".repeat(half_width) + "|" + filled
  }
}
