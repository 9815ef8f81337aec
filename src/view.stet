// How the screen is laid out, and what each key does.
import extra/term_ui as ui
import extra/tui { Frame, Key }
import ./app { Action, App }
import ./entries { Entry }
import ./look
import ./open_file { OpenFile }
import ./source_view
import ./suites_view
import ./table_view
import ./tally { Tally }

const help = """
  ↑ ↓ j k        Move. So do Page Up, Page Down, Home or g, and End or G.
  Enter → l      Open a folder, a file, a function or a fold.
  ← Esc h        Go back.
  n p            Go to the next or the previous gap in a file.
  z              Open every fold, or close them again.
  < >            Scroll the source sideways.
  1 to 9         Switch that suite off or on.
  Tab            Move among all the suites, and switch one with Space.
  q              Quit.

  A gap is an untested line, marked ✗, or a line with an untaken branch.
  The margin has the line's number, its runs in the suites that are on, the
  suites that reach it, as in [1·3], and its branches that were taken.

  Revealed       Untested only because a suite is switched off.
  Alone          Run by this suite and by no other that's on.
  Stale          A report disagrees with the file's length, and is left out.
  No source      The file can't be read, so it's left out.
  No report      --include found a file that no report names. Every line
                 that isn't blank counts as untested, even a comment.
  """

// This runs again after every key, so change the state only inside a handler.
pub fn show(edit app: App) {
  if app.is_help_open { return show_help(edit app) }

  ui.with_size((_, rows) => {
    if app.file is some(file) { show_file(app, file, rows) } else { show_folder(app) }

    suites_height = suites_view.height(app.coverage, rows)
    ui.canvas(height: :fixed(suites_height), (edit frame) => {
      suites_view.draw(edit frame, app.coverage, suite_notes(app), app.suite_cursor)
    })

    ui.label(hints(app), style: look.muted)

    // A page is what's left beside the heading, the hints and a table's titles.
    handle_keys(edit app, max(rows - suites_height - 4, 1))
  })
}

fn show_help(edit app: App) {
  ui.panel("Help", height: :fill, padding: (1, 0), () => ui.scroll("help", () => {
    ui.text(help)
    if ui.is_pressed(:escape) or ui.is_pressed(:char('?')) or ui.is_pressed(:char('q')) {
      app.act(:toggle_help)
    }
  }))

  ui.label(" Esc close", style: look.muted)
}

fn show_folder(app: App) {
  show_heading(top_line(app, app.folder), app.folder_total)
  ui.canvas((edit frame) => table_view.draw(edit frame, app.contents, app.coverage))
}

fn show_file(app: App, file: OpenFile, screen_rows: Size) {
  show_heading(top_line(app, app.coverage.files[file.at].path), app.contents.current())
  if file.choices is some(choices) {
    height = 1 + min(choices.rows.size, max(screen_rows / 4, 1))
    ui.canvas(
      height: :fixed(height),
      (edit frame) => table_view.draw(edit frame, choices, app.coverage),
    )
  }

  ui.canvas((edit frame) => source_view.draw(edit frame, app.coverage, file))
}

fn top_line(app: App, path: [Text]) -> Text {
  if path.is_empty() and app.coverage.left_out > 0 {
    return "Project ({app.coverage.left_out.with_noun("file", "files")} left out)"
  }

  (["Project"] + path).join(" › ")
}

fn show_heading(title: Str, total: Entry) {
  ui.canvas(height: :fixed(2), (edit frame) => draw_heading(edit frame, title, total))
}

fn suite_notes(app: App) -> suites_view.Notes {
  selected = app.contents.current()
  var notes = suites_view.notes_on_entry(app.coverage, app.file?.choices?.current() else selected)
  if app.file is some(file) and file.choices is none and file.listing.current() is some(row) {
    notes = source_view.notes(app.coverage, app.coverage.files[file.at], file.listing, row)
  }

  if selected.target is :file(at) { notes.mark_stale(app.coverage.files[at]) }
  notes
}

fn hints(app: App) -> Str {
  if app.suite_cursor is not none { return " ↑↓ move  Space switch on or off  Tab back  q quit" }
  if app.file is some(file) and file.choices is none {
    return " n next gap  Enter unfold  ← back  1-9 switch a suite  ? help  q quit"
  }

  " ↑↓ move  Enter open  ← back  1-9 switch a suite  Tab suites  ? help  q quit"
}

fn handle_keys(edit app: App, page: Size) {
  if ui.is_pressed(:char('q')) { ui.quit() }
  ui.on_event(event => {
    :key(key, :plain) = event else return false
    app.act(action_for(key, page) else return false)
    true
  })
}

fn action_for(key: Key, page: Size) -> Action? {
  match key {
    :down | :char('j') => :move(:down(1))
    :up | :char('k') => :move(:up(1))
    :page_down => :move(:down(page))
    :page_up => :move(:up(page))
    :home | :char('g') => :move(:first)
    :end | :char('G') => :move(:last)
    :enter | :char(' ') | :right | :char('l') => :open
    :left | :backspace | :escape | :char('h') => :back
    :char(c) if c is '1'..='9' => :toggle(Int(c) - Int('1'))
    :char('n') => :in_file(:jump(:forward))
    :char('p') => :in_file(:jump(:backward))
    :char('>') => :in_file(:scroll(:forward))
    :char('<') => :in_file(:scroll(:backward))
    :char('z') => :in_file(:toggle_folds)
    :char('?') => :toggle_help
    :tab => :switch_focus
    else => none
  }
}

fn draw_heading(edit frame: Frame, title: Str, total: Entry) {
  // If the path is too long, it's the start that goes.
  trail = " {title}"
  frame.put(min(frame.columns - tui.display_width(trail), 0), 0, trail, look.strong)

  tally = total.summary.tally
  frame.put(1, 1, covered_phrase(tally), look.plain)
  if tally.lines > 0 {
    style = if tally.untested() > 0 { look.untested } else { look.covered }
    frame.append(", ", look.plain)
    frame.append("{tally.untested().with_commas()} untested", style)
  }

  if tally.revealed > 0 {
    frame.append(" ({tally.revealed.with_commas()} revealed)", look.revealed)
  }

  frame.append(table_view.marks_for(total), look.warning)
}

fn covered_phrase(tally: Tally) -> Text {
  claim if tally.lines > 0 {
    (
      look.covered_percent_text(tally.covered, tally.lines)
        + " of "
        + decimal_with_commas(tally.lines)
    ).is_prefix_of(result.bytes)
  }

  claim if tally.covered < tally.lines { not result.starts_with("100") }

  if tally.lines == 0 { return "No lines counted" }
  "{look.covered_percent(tally.covered, tally.lines)} of {tally.lines.with_noun("line", "lines")} covered"
}
