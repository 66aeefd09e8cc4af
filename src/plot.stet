// Draws a trace as text, with one line for each sample: its index, its value and a bar.

const half_width = 24

// Draws samples whose indexes start at `first`. The largest of them gets a full bar.
pub fn draw(samples: [Int], first: Int) -> Text {
  peak = samples.map(sample => sample.abs()).max() else 0
  var text = ""
  for offset, sample in samples {
    line = "{column(first + offset, 3)} {column(sample, 5)}  {bar(sample, peak)}"
    text.add("{line}\n")
  }

  text
}

fn column(number: Int, width: Size) -> Text { "{number}".pad_start(width) }

fn bar(sample: Int, peak: Int) -> Text {
  length = if peak == 0 { 0 } else { (sample.abs() * half_width + peak / 2) / peak }
  filled = "#".repeat(length)
  if sample < 0 {
    filled.pad_start(half_width) + "|"
  } else {
    " ".repeat(half_width) + "|" + filled
  }
}
