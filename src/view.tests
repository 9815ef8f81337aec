// A Session runs the view with no terminal.
import ./sample

fn frame_after(keys: Str, size: (Int, Int) = (80, 24)) -> Frame {
  var app = App.new(sample.project()), session = ui.Session.new(size)
  session.send_keys(keys)
  session.render((edit provider) => with ui.View = edit provider { show(edit app) })
}

// Returns the screen's rows, with single spaces between their words.
fn rows_after(keys: Str, size: (Int, Int) = (80, 24)) -> List<Text> {
  frame_after(keys, size).text().lines().map(row => row.words().list().join(" "))
}

fn selection_after(keys: Str) -> Text {
  ui.highlighted_text(frame_after(keys)).words().list().join(" ")
}

test "the root's folders and files are ranked by untested lines" {
  expect rows_after("")[..5] == [
    "Project",
    "91.8% of 49 lines covered, 4 untested [1 stale, 1 no source]",
    "Name Untested Lines Covered Branches",
    "src/ [1 stale, 1 no source] 3 9 66.6% ■■■■■■···· 100.0%",
    "main.c 1 40 97.5% ■■■■■■■■■· –",
  ]
}

test "a folder opens, and marks the files that couldn't be measured" {
  expect rows_after("\r")[0] == "Project › src"
  expect rows_after("\r")[3..6]
    == ["cart.c 3 9 66.6% ■■■■■■···· 100.0%", "gone.c [no source] – 0 – –", "old.c [stale] – 0 – –"]
}

test "the selection stops at either end, and going back returns to the folder that was left" {
  expect selection_after("jjj").starts_with("main.c") and selection_after("Gkk").starts_with("src/")
  expect selection_after("\rjjhh").starts_with("src/")
}

test "a narrow screen keeps the names and the untested lines" {
  expect rows_after("", (30, 12))[2] == "Name Untested"
}
