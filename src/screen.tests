// Draws the screen with no terminal, and reads it back, for the other tests.
import extra/term_ui as ui
import extra/tui { Frame }
import ./app { App }
import ./view

// Types the keys into a session that has already begun, and returns the screen after them.
pub fn press(edit session: ui.Session, edit app: App, keys: Str) -> Frame {
  session.send_keys(keys)
  session.render((edit provider) => with ui.View = edit provider { view.show(edit app) })
}

// The same, in a new session.
pub fn render(edit app: App, keys: Str = "", size: (Int, Int) = (80, 24)) -> Frame {
  var session = ui.Session.new(size)
  press(edit session, edit app, keys)
}

pub fn rows_of(frame: Frame) -> List<Text> { frame.text().lines().map(row => squeezed(row)) }

pub fn selection_of(frame: Frame) -> Text { squeezed(ui.highlighted_text(frame)) }

// Leaves single spaces between the words, and none around them.
fn squeezed(row: Str) -> Text { row.words().list().join(" ") }
