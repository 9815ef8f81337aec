// Lets a script type into the built program, PROGRAM, on a terminal of its own.
import exec { any_argument }
import tasks
import extra/tui

// `screen` is a terminal emulator that plays the program's output.
pub type Driver { child: exec.Child, screen: tui.Pane }

// Starts the program in `folder`, on the reports unit.info and browser.info that are there.
pub fn start(
  includes: [Text] = [],
  excludes: [Text] = [],
  root: Text? = none,
  folder: Path = ".",
) -> Driver {
  program = Env.get("PROGRAM") else panic("PROGRAM isn't set")
  options = exec.Start {
    input: :terminal,
    output: :terminal,
    error: :terminal,
    folder,
    rows: 24,
    columns: 80,
    input_permit: exec.any_input(),
  }

  command: Command = "{program} --root={any_argument(root)} --include={any_argument(includes)} --exclude={any_argument(excludes)} unit.info browser.info"
  :started(child) = exec.start(command, options) else panic("it didn't start")
  Driver { child, screen: tui.Pane.new(80, 24, 0) }
}

// Types the keys, and waits until the screen shows `expected`.
pub fn Driver.press(edit self, keys: Str, expected: Str) {
  terminal = Exec.stream(@child, :input) else panic("it has no terminal")
  terminal.add(keys.bytes)
  while not @screen.frame(0).text().contains(expected) {
    output = tasks.limit_waits(60s, () => terminal.next()) catch _ { none }
    _ = @screen.push(output else panic("it didn't show {expected}, but {@screen.frame(0).text()}"))
  }
}

// Returns the screen's rows, with single spaces between their words.
pub fn Driver.rows(self) -> List<Text> {
  @screen.frame(0).text().lines().map(row => row.words().list().join(" "))
}

pub fn Driver.quit(take self) {
  terminal = Exec.stream(@child, :input) else panic("it has no terminal")
  terminal.add("q".bytes)
  @expect_exit(0)
}

pub fn Driver.expect_exit(take self, code: Int) {
  terminal = Exec.stream(@child, :input) else panic("it has no terminal")

  // Read to the end, since it can't end while the terminal's buffer is full.
  while tasks.limit_waits(60s, () => terminal.next()) is not none {}
  if exec.wait_for_end(take @child) != :exited(code) { panic("it didn't exit with {code}") }
}
