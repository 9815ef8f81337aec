// How the screen is laid out, and what each key does.
import extra/term_ui as ui
import extra/tui { Frame, Key, Run }
import ./app { Action, App }
import ./entries { Entry }
import ./look
import ./open_file { OpenFile }
import ./source_view
import ./suites_view
import ./table_view
import ./tally { Tally }

const help = """
  ↑ ↓ j k        Move. So do Page Up, Page Down, Home or g, and End or G.
  Enter → l      Open a folder, a file, a function or a fold.
  ← Esc h        Go back.
  n p            Go to the next or the previous gap in a file.
  z              Open every fold, or close them again.
  < >            Scroll the source sideways.
  1 to 9         Switch that suite off or on.
  Tab            Move among all the suites, and switch one with Space.
  q              Quit.

  A gap is an untested line, marked ✗, or a line with an untaken branch.
  The margin has the line's number, its runs in the suites that are on, the
  suites that reach it, as in [1·3], and its branches that were taken.

  Revealed       Untested only because a suite is switched off.
  Alone          Run by this suite and by no other that's on.
  Stale          A report disagrees with the file's length, and is left out.
  No source      The file can't be read, so it's left out.
  No report      --include found a file that no report names. Every line
                 that isn't blank counts as untested, even a comment.
  """

// This runs again after every key, so change the state only inside a handler.
pub fn show(edit app: App) {
  if app.is_help_open { return show_help(edit app) }

  ui.with_size((columns, rows) => {
    heading_height = show_heading(app, columns)
    if app.file is some(file) { show_file(app, file, rows) } else { show_folder(app) }

    suites_height = suites_view.height(app.coverage, rows)
    ui.canvas(height: :fixed(suites_height), (edit frame) => {
      suites_view.draw(edit frame, app.coverage, suite_notes(app), app.suite_cursor)
    })

    ui.label(hints(app), style: look.muted)

    // A page is what's left beside the heading, the hints and a table's titles.
    handle_keys(edit app, max(rows - suites_height - heading_height - 2, 1))
  })
}

fn show_help(edit app: App) {
  ui.panel("Help", height: :fill, padding: (1, 0), () => ui.scroll("help", () => {
    ui.text(help)
    if ui.is_pressed(:escape) or ui.is_pressed(:char('?')) or ui.is_pressed(:char('q')) {
      app.act(:toggle_help)
    }
  }))

  ui.label(" Esc close", style: look.muted)
}

fn show_folder(app: App) {
  ui.canvas((edit frame) => table_view.draw(edit frame, app.contents, app.coverage))
}

fn show_file(app: App, file: OpenFile, screen_rows: Size) {
  if file.choices is some(choices) {
    height = 1 + min(choices.rows.size, max(screen_rows / 4, 1))
    ui.canvas(
      height: :fixed(height),
      (edit frame) => table_view.draw(edit frame, choices, app.coverage),
    )
  }

  ui.canvas((edit frame) => source_view.draw(edit frame, app.coverage, file))
}

fn top_line(app: App, path: [Text]) -> Text {
  if path.is_empty() and app.coverage.left_out > 0 {
    return "Project ({app.coverage.left_out.with_noun("file", "files")} left out)"
  }

  (["Project"] + path).join(" › ")
}

// Returns how many rows it takes, with the top line.
fn show_heading(app: App, columns: Size) -> Size {
  (title, lines) = if app.file is some(file) {
    (
      top_line(app, app.coverage.files[file.at].location.shown()),
      heading_lines(app.contents.current(), columns),
    )
  } else {
    (top_line(app, app.folder), heading_lines(app.folder_total, columns))
  }

  height = 1 + lines.size
  ui.canvas(height: :fixed(height), (edit frame) => draw_heading(edit frame, title, lines))
  height
}

fn suite_notes(app: App) -> suites_view.Notes {
  selected = app.contents.current()
  var notes = suites_view.notes_on_entry(app.coverage, app.file?.choices?.current() else selected)
  if app.file is some(file) and file.choices is none and file.listing.current() is some(row) {
    notes = source_view.notes(app.coverage, app.coverage.files[file.at], row)
  }

  if selected.target is :file(at) { notes.mark_stale(app.coverage.files[at]) }
  notes
}

fn hints(app: App) -> Str {
  if app.suite_cursor is not none { return " ↑↓ move  Space switch on or off  Tab back  q quit" }
  if app.file is some(file) and file.choices is none {
    return " n next gap  Enter unfold  ← back  1-9 switch a suite  ? help  q quit"
  }

  " ↑↓ move  Enter open  ← back  1-9 switch a suite  Tab suites  ? help  q quit"
}

fn handle_keys(edit app: App, page: Size) {
  if ui.is_pressed(:char('q')) { ui.quit() }
  ui.on_event(event => {
    :key(key, :plain) = event else return false
    app.act(action_for(key, page) else return false)
    true
  })
}

fn action_for(key: Key, page: Size) -> Action? {
  match key {
    :down | :char('j') => :move(:down(1))
    :up | :char('k') => :move(:up(1))
    :page_down => :move(:down(page))
    :page_up => :move(:up(page))
    :home | :char('g') => :move(:first)
    :end | :char('G') => :move(:last)
    :enter | :char(' ') | :right | :char('l') => :open
    :left | :backspace | :escape | :char('h') => :back
    :char(c) if c is '1'..='9' => :toggle(Int(c) - Int('1'))
    :char('n') => :in_file(:jump(:forward))
    :char('p') => :in_file(:jump(:backward))
    :char('>') => :in_file(:scroll(:forward))
    :char('<') => :in_file(:scroll(:backward))
    :char('z') => :in_file(:toggle_folds)
    :char('?') => :toggle_help
    :tab => :switch_focus
    else => none
  }
}

fn draw_heading(edit frame: Frame, title: Str, lines: [List<Run>]) {
  // If the path is too long, it's the start that goes.
  trail = " {title}"
  frame.put(min(frame.columns - tui.display_width(trail), 0), 0, trail, look.strong)

  for at, line in lines {
    look.put_runs(edit frame, at + 1, line, is_selected: false)
    if width_of(line) > frame.columns { frame.put(frame.columns - 1, at + 1, "…", look.plain) }
  }
}

// The marks follow the numbers if there's room for both, and otherwise have a line of their own.
fn heading_lines(total: Entry, columns: Size) -> List<List<Run>> {
  numbers = heading_numbers(total.summary.tally)
  marks = Run { text: table_view.marks_for(total), style: look.warning }
  together = numbers + [marks]
  if marks.text.is_empty() or width_of(together) <= columns {
    [together]
  } else {
    [numbers, [marks]]
  }
}

fn width_of(line: [Run]) -> Int { line.sum(run => tui.display_width(run.text)) }

fn heading_numbers(tally: Tally) -> List<Run> {
  var runs: List<Run> = [Run { text: " {covered_phrase(tally)}" }]
  if tally.lines > 0 {
    style = if tally.untested() > 0 { look.untested } else { look.covered }
    runs.push(Run { text: ", " })
    runs.push(Run { text: "{tally.untested().with_commas()} untested", style })
  }

  if tally.revealed > 0 {
    runs.push(Run { text: " ({tally.revealed.with_commas()} revealed)", style: look.revealed })
  }

  runs
}

fn covered_phrase(tally: Tally) -> Text {
  claim if tally.lines > 0 {
    (
      look.covered_percent_text(tally.covered, tally.lines)
        + " of "
        + decimal_with_commas(tally.lines)
    ).is_prefix_of(result.bytes)
  }

  claim if tally.covered < tally.lines { not result.starts_with("100") }

  if tally.lines == 0 { return "No lines counted" }
  "{look.covered_percent(tally.covered, tally.lines)} of {tally.lines.with_noun("line", "lines")} covered"
}
