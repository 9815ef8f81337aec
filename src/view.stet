// How the screen is laid out, and what each key does.
import extra/term_ui as ui
import extra/tui { Frame, Key }
import ./app { Action, App }
import ./entries { Entry }
import ./look
import ./table_view

// This runs again after every key, so change the state only inside a handler.
pub fn show(edit app: App) {
  ui.canvas(
    height: :fixed(2),
    (edit frame) => draw_heading(edit frame, app.folder, app.folder_total),
  )
  ui.with_size((_, rows) => {
    ui.canvas((edit frame) => table_view.draw(edit frame, app.contents))
    handle_keys(edit app, max(rows - 2, 1))
  })

  ui.label(" ↑↓ move  Enter open  ← back  q quit", style: look.muted)
}

fn handle_keys(edit app: App, page: Size) {
  if ui.is_pressed(:char('q')) { ui.quit() }
  ui.on_event(event => {
    :key(key, :plain) = event else return false
    app.act(action_for(key, page) else return false)
    true
  })
}

fn action_for(key: Key, page: Size) -> Action? {
  match key {
    :down | :char('j') => :move(:down(1))
    :up | :char('k') => :move(:up(1))
    :page_down => :move(:down(page))
    :page_up => :move(:up(page))
    :home | :char('g') => :move(:first)
    :end | :char('G') => :move(:last)
    :enter | :right | :char('l') => :open
    :left | :backspace | :escape | :char('h') => :back
    else => none
  }
}

fn draw_heading(edit frame: Frame, path: [Text], total: Entry) {
  // If the path is too long, it's the start that goes.
  trail = " " + (["Project"] + path).join(" › ")
  frame.put(min(frame.columns - tui.display_width(trail), 0), 0, trail, look.strong)

  tally = total.summary.tally
  if tally.lines == 0 {
    frame.put(1, 1, "No lines counted", look.plain)
  } else {
    frame.put(
      1,
      1,
      "{look.percent(tally.covered, tally.lines)} of {tally.lines.with_noun("line", "lines")} covered, ",
      look.plain,
    )
    frame.append(
      "{tally.untested().with_commas()} untested",
      if tally.untested() > 0 { look.untested } else { look.covered },
    )
  }

  frame.append(table_view.marks_for(total), look.warning)
}
