// Draws a file's source. The margin has the line's number, its run count, the suites that reach
// it, and its branches.
import extra/tui { Frame, Run, Style }
import ./coverage { Coverage }
import ./folding { Row }
import ./listing { Listing }
import ./look
import ./measurement { LineNumber }
import ./open_file { OpenFile }
import ./source_file { SourceFile }
import ./suites_view { Notes, numbered_suites }
import ./tally

const runs_width = 7
const branches_width = 6

pub fn draw(edit frame: Frame, coverage: Coverage, open: OpenFile) {
  file = coverage.files[open.at]
  listing = open.listing
  look.draw_rule(edit frame, title(open))
  if file.source is :unreadable(reason) {
    return frame.put(1, 1, "This file isn't counted, as it can't be read: {reason}.", look.warning)
  }

  height = max(frame.rows - 1, 0)
  selected = listing.selected()
  first = look.first_visible(selected, listing.rows.size, height)
  for at in first..min(first + height, listing.rows.size) {
    row = listing.rows[at]
    screen_row = at - first + 1
    cells = margin(coverage, file, row)
    margin_width = cells.sum(cell => tui.display_width(cell.text))

    // The code goes first, so that the margin covers whatever has been scrolled to the left.
    code = code_for(coverage, file, listing, row)
    scrolled = if row.is_fold() { 0 } else { listing.first_column }
    frame.put(margin_width - scrolled, screen_row, code.text, code.style)

    has_cursor = at == selected and open.choices is none
    look.put_runs(edit frame, screen_row, cells, has_cursor)
  }
}

fn title(open: OpenFile) -> Text {
  if open.listing.lines.length() == 0 { return "Source" }
  var place = "Source · line {open.listing.cursor} of {open.listing.lines.length()}"
  if open.listing.first_column > 0 { place.add(", from column {open.listing.first_column + 1}") }
  if open.current_function() is some(name) { "{place} · {name}" } else { place }
}

fn code_for(coverage: Coverage, file: SourceFile, listing: Listing, row: Row) -> Run {
  if row.is_fold() {
    return Run { text: "⋯ {row.line_count()} lines folded, nothing untested", style: look.muted }
  }

  style = match status_of(coverage, file, row.first) {
    some(:never_run) => look.untested
    some(:revealed) => look.revealed
    else => look.plain
  }

  Run { text: listing.lines.at(row.first), style }
}

fn status_of(coverage: Coverage, file: SourceFile, line: LineNumber) -> tally.Status? {
  tally.status(try file.counts.lines.get(line), coverage.is_on)
}

fn margin(coverage: Coverage, file: SourceFile, row: Row) -> List<Run> {
  number = if row.is_fold() { "⋮" } else { "{row.first}" }
  var cells: List<Run> = [
    Run { text: number.pad_start("{file.length}".size + 1), style: look.muted },
  ]
  count = if row.is_fold() { Run { text: "" } } else { run_count(coverage, file, row.first) }
  cells.push(Run { text: count.text.pad_start(runs_width) + " ", style: count.style })

  marks = suite_marks(lines_reached(coverage, file, row), coverage.is_on)
  if row.is_fold() or file.counts.lines.has(row.first) {
    cells.push(Run { text: "[", style: look.muted })
    cells.append(marks)
    cells.push(Run { text: "]", style: look.muted })
  } else {
    cells.push(Run { text: " ".repeat(marks.size + 2) })
  }

  if not file.counts.branches.is_empty() {
    branches = if row.is_fold() {
      Run { text: "" }
    } else {
      branch_count(coverage, file, row.first)
    }

    cells.push(Run { text: (" " + branches.text).pad_start(branches_width), style: branches.style })
  }

  cells.push(Run { text: " │ ", style: look.muted })
  cells
}

fn run_count(coverage: Coverage, file: SourceFile, line: LineNumber) -> Run {
  runs = file.counts.lines.get(line) else return Run { text: "" }
  match tally.status(runs, coverage.is_on) {
    :covered => Run { text: compact(tally.total_runs(runs, coverage.is_on)), style: look.covered }
    :revealed => Run { text: "✗ 0", style: look.revealed }
    :never_run => Run { text: "✗ 0", style: look.untested }
  }
}

// Shortens a count to six characters or fewer, rounding down.
fn compact(count: i128) -> Text {
  if count < 100_000 { return "{count}" }
  var left = count
  for unit in "kMGTPEZY".chars {
    left /= 1000
    if left < 10_000 { return "{left}{unit}" }
  }

  "many"
}

fn branch_count(coverage: Coverage, file: SourceFile, line: LineNumber) -> Run {
  branches = file.counts.branches.get(line) else return Run { text: "" }
  taken = tally.count_taken(branches, coverage.is_on)
  Run {
    text: "{taken}/{branches.size}",
    style: if taken < branches.size { look.warning } else { look.muted },
  }
}

// Returns how many of the row's lines each suite ran.
fn lines_reached(coverage: Coverage, file: SourceFile, row: Row) -> List<Int> {
  var reached = List.filled(coverage.suites.size, 0)
  for line in row.first..=row.last {
    runs = file.counts.lines.get(line) else continue
    for suite, count in runs { reached[suite] += Int(count > 0) }
  }

  reached
}

// Each numbered suite has a column, and the rest share one.
fn suite_marks(reached: [Int], is_on: [Bool]) -> List<Run> {
  var marks =
    List.filled(min(reached.size, numbered_suites + 1), Run { text: "·", style: look.muted })
  for suite, lines in reached {
    edit mark = marks[min(suite, numbered_suites)]
    if lines > 0 and (is_on[suite] or mark.text == "·") {
      mark = Run {
        text: suites_view.key_of(suite),
        style: if is_on[suite] { look.suite_on } else { look.suite_off },
      }
    }
  }

  marks
}

// Says what each suite does for the cursor's row.
pub fn notes(coverage: Coverage, file: SourceFile, row: Row) -> Notes {
  reached = lines_reached(coverage, file, row)
  about_each = List.filled_by(coverage.suites.size, suite => {
    if row.is_fold() {
      return Run { text: "reaches {reached[suite]} of these lines" }
    }

    line_note(file, row.first, suite)
  })

  subject = if row.is_fold() { "lines {row.first} to {row.last}" } else { "line {row.first}" }

  Notes { subject, about_each }
}

fn line_note(file: SourceFile, line: LineNumber, suite: Size) -> Run {
  var parts = List<Text>()
  if file.counts.lines.get(line) is some(runs) {
    parts.push(match runs[suite] {
      0 => "never ran it"
      1 => "ran it once"
      else => "ran it {runs[suite]} times"
    })
  }

  if file.counts.branches.get(line) is some(branches) {
    parts.push(
      "took {branches.count(runs => runs[suite] > 0)} of {branches.size.with_noun("branch", "branches")}"
    )
  }

  if parts.is_empty() {
    Run { text: "–", style: look.muted }
  } else {
    Run { text: parts.join(", ") }
  }
}
