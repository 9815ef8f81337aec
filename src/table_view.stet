// Draws a ranked table.
import extra/tui { Frame, Run, Style }
import ./coverage { Coverage }
import ./entries { Entry }
import ./look
import ./ranking { Ranking }
import ./tally { Tally }

// On a narrow screen, the columns of the highest `rank` are the first to go.
table Column | title: Str | width: Size | rank: Int {
  untested   | "Untested" | 10          | 0
  revealed   | "Revealed" | 11          | 2
  lines      | "Lines"    | 11          | 5
  percent    | "Covered"  | 9           | 1
  bar        | ""         | 11          | 3
  branches   | "Branches" | 10          | 4
}

const bar_width = 10
const min_name_width = 28

pub fn draw(edit frame: Frame, ranking: Ranking, coverage: Coverage) {
  has_suite_off = coverage.is_on.has(false)
  wanted = Column.all.filter(column => has_suite_off or column != :revealed)
  columns = columns_that_fit(wanted, frame.columns)
  name_width = max(frame.columns - columns.sum(column => column.width) - 1, 0)
  count = ranking.rows.size
  height = max(frame.rows - 1, 0)
  title = if count > height { " Name ({ranking.selected + 1} of {count})" } else { " Name" }
  frame.put(0, 0, tui.truncate(title, name_width).pad_end(name_width), look.muted)
  for column in columns {
    frame.append(column.title.pad_start(column.width), look.muted)
  }

  first = look.first_visible(ranking.selected, count, height)
  for at in first..min(first + height, count) {
    entry = ranking.rows[at]
    var runs = name_cell(entry, name_width)
    for column in columns { runs.append(cell(column, entry.summary.tally)) }
    runs.push(Run { text: " " })
    look.put_runs(edit frame, at - first + 1, runs, at == ranking.selected)
  }
}

fn columns_that_fit(wanted: [Column], width: Size) -> List<Column> {
  wanted.filter(column => {
    needed = wanted.sum(other => if other.rank <= column.rank { other.width } else { 0 })
    column.rank == 0 or needed + min_name_width <= width
  })
}

// However long the name is, its marks keep a third of the room.
fn name_cell(entry: Entry, width: Size) -> List<Run> {
  is_folder = entry.target is :folder
  all_marks = marks_for(entry)
  name = tui.truncate(
    " {entry.name}{if is_folder { "/" } else { "" }}",
    width - min(all_marks.size, width / 3),
  )
  room = width - tui.display_width(name)
  [
    Run { text: name, style: if is_folder { look.strong } else { look.plain } },
    Run { text: tui.truncate(all_marks, room).pad_end(room), style: look.warning },
  ]
}

pub fn marks_for(entry: Entry) -> Text {
  counts = [
    (entry.stale_files, "stale"),
    (entry.unreadable_files, "no source"),
    (entry.unreported_files, "no report"),
  ]
  var marks = List<Text>()
  for (count, word) in counts {
    if count > 0 {
      marks.push(if entry.target is :folder { "{count.with_commas()} {word}" } else { word })
    }
  }

  if marks.is_empty() { "" } else { " [{marks.join(", ")}]" }
}

fn cell(column: Column, tally: Tally) -> List<Run> {
  claim match column {
    :untested if tally.lines == 0 => reads(result, column, "–")
    :untested => reads(result, column, decimal_with_commas(tally.lines - tally.covered))
    :revealed if tally.revealed == 0 => reads(result, column, "")
    :revealed => reads(result, column, "+" + decimal_with_commas(tally.revealed))
    :lines => reads(result, column, decimal_with_commas(tally.lines))
    :percent => reads(result, column, look.covered_percent_text(tally.covered, tally.lines))
    :branches => reads(result, column, look.percent_text(tally.taken, tally.branches))
    // Like the percentage, the bar is full only if every line is covered.
    :bar => tally.covered >= tally.lines or is_partly_filled(result)
  }

  (text, style): (Text, Style) = match column {
    :bar => return bar(tally)
    :untested if tally.lines == 0 => ("–", look.muted)
    :untested => (
      tally.untested().with_commas(),
      if tally.untested() > 0 { look.untested } else { look.muted },
    )
    :revealed if tally.revealed == 0 => ("", look.plain)
    :revealed => ("+{tally.revealed.with_commas()}", look.revealed)
    :lines => (tally.lines.with_commas(), look.plain)
    :percent => (look.covered_percent(tally.covered, tally.lines), look.plain)
    :branches => (look.percent(tally.taken, tally.branches), look.plain)
  }

  [Run { text: text.pad_start(column.width), style }]
}

spec fn reads(runs: [Run], column: Column, text: [u8]) -> Bool {
  runs is [only] and only.text == text.pad_start(column.width, ' ')
}

// Whether a bar has ten cells, and at least the last of them is empty.
spec fn is_partly_filled(runs: [Run]) -> Bool {
  runs is [full, rest] and any filled in 0..10 {
    full.text == " " + "■".repeat(filled) and rest.text == "·".repeat(10 - filled)
  }
}

fn bar(tally: Tally) -> List<Run> {
  if tally.lines == 0 { return [Run { text: " ".repeat(bar_width + 1) }] }
  filled = tally.covered * bar_width / tally.lines
  [
    Run { text: " " + "■".repeat(filled), style: look.covered },
    Run { text: "·".repeat(bar_width - filled), style: look.untested },
  ]
}
