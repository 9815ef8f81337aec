// untested [--root FOLDER] [--strip PREFIX] [--include PATTERN] [--exclude PATTERN] REPORT...
//
// Loads the reports, and shows the browser on the terminal until the user quits.
import cli
import io
import screen_io { ScreenIo }
import system
import terminal
import extra/term_ui as ui
import ./app { App }
import ./disk/load
import ./pattern { Pattern }
import ./pattern_set { PatternSet }
import ./scope { Scope }
import ./view

// Merges LCOV coverage reports, one for each test suite, and browses the code that no test ran.
// In a PATTERN, * matches within a name, and ** any number of names. A single name matches at any
// depth, and a folder matches everything below it.
data Options {
  reports: Reports,
  root: cli.File?,    // the folder that holds the sources, if it isn't this one
  strip: List<Text>,  // take this folder off the front of the reports' paths
  // of the root's files, show just those that match, even if no report names them
  include: List<Pattern>,
  // leave out the files that match, such as vendor, ./test or 'src/**/*.test.js'
  exclude: List<Pattern>,
}

type Reports = List<cli.File> where it.size > 0

Options is cli.Cli {
  reports as "REPORT",
  root as "--root FOLDER",
  strip as "--strip PREFIX",
  include as "--include PATTERN",
  exclude as "--exclude PATTERN"
}

// How long the program has to finish after a signal such as SIGTERM.
const time_to_stop = 5s

// Takes over the terminal, runs the view until it ends, and then puts the terminal back.
fn run_on_screen(edit app: App) -> ui.Ending {
  // With the mouse off, the terminal lets the user select and copy source code.
  options = ui.Options { uses_mouse: false }
  (ending, received) = terminal.full_screen(time_to_stop, screen => with ScreenIo = screen.io() {
    ui.run(edit app, options, (edit draft, edit provider) => with ui.View = edit provider {
      view.show(edit draft)
    })
  })

  // If a signal stopped the program, it exits by that signal once main has returned.
  if received is some(signal) { Signals.exit_with_signal(signal) }
  ending
}

fn main() -> u8 {
  options = cli.read<Options>("untested") catch e { return cli.report(e) }
  root: Path = if options.root is some(folder) { folder.path() } else { "." }
  reports = options.reports.map(report => report.path())
  scope = Scope { includes: PatternSet(options.include), excludes: PatternSet(options.exclude) }
  loaded = load.read(reports, root, options.strip, scope) catch e {
    return match e {
      load.Failure(failure) => io.report(1, "untested: {system.unquoted_line(failure.message)}")
      io.Error(error) => io.report(1, "untested: {system.unquoted_line(error.unquoted())}")
    }
  }

  var app = App.new(loaded)
  ending = run_on_screen(edit app) catch e {
    return io.report(1, "untested: can't use the terminal: {e}")
  }

  match ending {
    :quit => 0
    :interrupted => 130  // as a shell reports Ctrl-C
  }
}
