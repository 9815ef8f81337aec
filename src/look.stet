// The styles and small pieces that the parts of the screen share. Nothing is told by color alone.
import extra/tui { Frame, Run, Style }
import ./tally

pub const plain = Style {}
pub const muted = Style { dim: true }
pub const strong = Style { bold: true }
pub const selection = Style { reverse: true }
pub const covered = Style { color: :green }
pub const untested = Style { color: :red }
pub const revealed = Style { color: :magenta }
pub const suite_on = Style { color: :cyan }
pub const suite_off = Style { dim: true, strike: true }
pub const warning = Style { color: :yellow }

// For branches and a suite's reach, which may be rounded up to 100%.
pub fn percent(part: Size, whole: Size) -> Text {
  claim result == percent_text(part, whole)

  format_permille(tally.permille(part, whole))
}

// For the heading and the Covered column, where 100% means that no line is untested.
pub fn covered_percent(part: Size, whole: Size) -> Text {
  claim result == covered_percent_text(part, whole)

  // However little is left, it never reads as 100%.
  claim if part < whole { not result.starts_with("100") }

  format_permille(tally.covered_permille(part, whole))
}

fn format_permille(permille: Int?) -> Text {
  tenths = permille else return "–"
  "{tenths / 10}.{tenths % 10}%"
}

// A percentage has one decimal place, and goes up if half a tenth or more is left over.
pub spec fn percent_text(part: Int, whole: Int) -> [u8] {
  if whole <= 0 { return "–" }
  left_over = part * 1000 % whole
  tenths = part * 1000 / whole + if 2 * left_over >= whole { 1 } else { 0 }
  signed_decimal(tenths / 10) + "." + signed_decimal(tenths % 10) + "%"
}

// Covered lines read the same, except from 99.95% up to, but not at, 100%.
pub spec fn covered_percent_text(part: Int, whole: Int) -> [u8] {
  if part < whole and part * 10_000 >= whole * 9995 { return "99.9%" }
  percent_text(part, whole)
}

// Returns the first of `count` rows to draw in `height`, so that the cursor is near the middle.
pub fn first_visible(cursor: Size, count: Size, height: Size) -> Size {
  claim if cursor < count and height > 0 { result <= cursor < result + height }
  claim if count <= height { result == 0 }

  max(min(cursor - height / 2, count - height), 0)
}

// Draws a line across the top of a frame, with a title in it.
pub fn draw_rule(edit frame: Frame, title: Str) {
  frame.put(0, 0, "─ {title} {"─".repeat(frame.columns)}", muted)
}

// Writes from the left edge, and unlike `Frame.put_row`, keeps the spaces at the end.
pub fn put_runs(edit frame: Frame, row: Int, runs: [Run], is_selected: Bool) {
  frame.put(0, row, "", plain)
  for run in runs {
    frame.append(run.text, if is_selected { selection } else { run.style })
  }
}
