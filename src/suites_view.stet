// Draws the list of suites, with what each one does for the selected code.
import extra/tui { Frame, Run }
import ./coverage { Coverage }
import ./entries { Entry }
import ./look
import ./short_name
import ./source_file { SourceFile }

// The first suites can be switched with the keys 1 to 9.
pub const numbered_suites = 9

const max_rows = 5

// `about_each` has a note for each suite.
pub data Notes { subject: Text, about_each: List<Run> }

pub fn key_of(suite: Size) -> Text {
  if suite < numbered_suites { "{suite + 1}" } else { "+" }
}

pub fn height(coverage: Coverage, screen_rows: Size) -> Size {
  1 + min(min(coverage.suites.size, max_rows), screen_rows / 4)
}

pub fn draw(edit frame: Frame, coverage: Coverage, notes: Notes, cursor: Size?) {
  count = coverage.suites.size
  rows = max(frame.rows - 1, 0)
  title = if count > rows { "{count} suites (Tab scrolls)" } else { "Suites" }
  look.draw_rule(edit frame, "{title} · {notes.subject}")

  longest = coverage.suites.map(name => tui.display_width(name)).max() else 0
  name_width = min(longest, frame.columns / 4)
  first = look.first_visible(cursor else 0, count, rows)
  for suite in first..min(first + rows, count) {
    row = suite - first + 1
    is_on = coverage.is_on[suite]
    name = short_name.fit(coverage.suites[suite], coverage.suites, name_width)
    style = if cursor == suite { look.selection } else if is_on { look.plain } else { look.muted }
    frame.put(1, row, "{key_of(suite)} [{if is_on { "x" } else { " " }}] {name}", style)
    frame.put(name_width + 9, row, notes.about_each[suite].text, notes.about_each[suite].style)
  }
}

pub fn notes_on_entry(coverage: Coverage, entry: Entry) -> Notes {
  about_each =
    List.filled_by(coverage.suites.size, suite => share_note(entry, suite, coverage.is_on[suite]))
  Notes { subject: entry.name, about_each }
}

fn share_note(entry: Entry, suite: Size, is_on: Bool) -> Run {
  share = entry.summary.shares[suite]
  if share.reached == 0 {
    return Run { text: "reaches nothing here", style: look.muted }
  }

  part = look.percent(share.reached, entry.summary.tally.lines)
  reach = "reaches {share.reached.with_noun("line", "lines")} ({part})"
  alone = if share.alone == 0 { "none" } else { share.alone.with_commas() }
  if is_on { return Run { text: "{reach}, {alone} of them alone" } }
  Run {
    text: "{reach}, {alone} of them now untested",
    style: if share.alone > 0 { look.revealed } else { look.muted },
  }
}

// Replaces the note on each suite whose report is stale for this file with the reason.
pub fn Notes.mark_stale(edit self, file: SourceFile) {
  for suite, mismatch in file.stale {
    claimed = match mismatch {
      :stated_length(length) => "it's for {length.with_noun("line", "lines")}"
      :past_end(line) => "it names line {line}"
    }

    @about_each[suite] = Run {
      text: "stale: {claimed}, but the file has {file.length}",
      style: look.warning,
    }
  }
}
