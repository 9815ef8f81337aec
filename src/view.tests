// A Session runs the view with no terminal.
import ./coverage { Coverage }
import ./measurement { Measurement }
import ./sample
import ./source_file

fn frame_after(keys: Str, size: (Int, Int) = (80, 24)) -> Frame {
  frame_of(sample.project(), keys, size)
}

fn frame_of(take project: Coverage, keys: Str, size: (Int, Int)) -> Frame {
  var app = App.new(project), session = ui.Session.new(size)
  session.send_keys(keys)
  session.render((edit provider) => with ui.View = edit provider { show(edit app) })
}

// Returns the screen's rows, with single spaces between their words.
fn rows_after(keys: Str, size: (Int, Int) = (80, 24)) -> List<Text> {
  frame_after(keys, size).text().lines().map(row => row.words().list().join(" "))
}

fn selection_after(keys: Str) -> Text {
  ui.highlighted_text(frame_after(keys)).words().list().join(" ")
}

test "the root's folders and files are ranked by untested lines" {
  expect rows_after("")[..5] == [
    "Project",
    "91.8% of 49 lines covered, 4 untested [1 stale, 1 no source]",
    "Name Untested Lines Covered Branches",
    "src/ [1 stale, 1 no source] 3 9 66.6% ■■■■■■···· 100.0%",
    "main.c 1 40 97.5% ■■■■■■■■■· –",
  ]
}

test "a folder opens, and marks the files that couldn't be measured" {
  expect rows_after("\r")[0] == "Project › src"
  expect rows_after("\r")[3..6]
    == ["cart.c 3 9 66.6% ■■■■■■···· 100.0%", "gone.c [no source] – 0 – –", "old.c [stale] – 0 – –"]
}

test "the selection stops at either end, and going back returns to the folder that was left" {
  expect selection_after("jjj").starts_with("main.c") and selection_after("Gkk").starts_with("src/")
  expect selection_after("\rjjhh").starts_with("src/")
}

test "a narrow screen keeps the names and the untested lines" {
  expect rows_after("", (30, 12))[2] == "Name Untested"
}

test "the suites say what they reach of the selected row" {
  expect rows_after("")[20].starts_with("─ Suites · src ─")
  expect rows_after("")[21..23] == [
    "1 [x] unit reaches 3 lines (33.3%), 1 of them alone",
    "2 [x] browser reaches 5 lines (55.5%), 3 of them alone",
  ]
  expect rows_after("\rG")[21..23] == [
    "1 [x] unit stale: it names line 9, but the file has 2",
    "2 [x] browser reaches nothing here",
  ]
}

test "switching a suite off reveals its lines, and the selection follows its row" {
  rows = rows_after("2")
  expect rows[1..5] == [
    "6.1% of 49 lines covered, 46 untested (42 revealed) [1 stale, 1 no source]",
    "Name Untested Revealed Covered Branches",
    "main.c 40 +39 0.0% ·········· –",
    "src/ [1 stale, 1 no source] 6 +3 33.3% ■■■······· 50.0%",
  ]
  expect rows[22] == "2 [ ] browser reaches 5 lines (55.5%), 3 of them now untested"
  expect selection_after("2").starts_with("src/")
  expect rows_after("22") == rows_after("") and rows_after("9") == rows_after("")
}

test "Tab reaches a suite that has no number" {
  suites = List.filled_by(12, i => "suite{i + 1}")
  reports =
    suites.map(name => Measurement { lines: Map.of_pairs([(1, u64(Int(name == "suite12")))]) })
  project = Coverage.new(suites, [source_file.merge(["a.c"], "one", reports)])
  screen = frame_of(project, "\tG ", (80, 24)).text()
  expect screen.contains("+ [ ] suite12") and screen.contains("1 untested (1 revealed)")
}
