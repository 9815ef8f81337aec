import ./coverage { Coverage }
import ./fixtures { location_of }
import ./location { Location }
import ./measurement { Function, Measurement }
import ./sample
import ./screen { press, render, rows_of, selection_of }
import ./source_file { SourceFile }

fn frame_after(keys: Str, size: (Int, Int) = (80, 24)) -> Frame {
  frame_of(sample.project(), keys, size)
}

fn frame_of(take project: Coverage, keys: Str, size: (Int, Int)) -> Frame {
  var app = App.new(project)
  render(edit app, keys, size)
}

fn rows_after(keys: Str, size: (Int, Int) = (80, 24)) -> List<Text> {
  rows_of(frame_after(keys, size))
}

fn selection_after(keys: Str) -> Text { selection_of(frame_after(keys)) }

test "the root's folders and files are ranked by untested lines" {
  expect rows_after("")[..5] == [
    "Project",
    "91.8% of 49 lines covered, 4 untested [1 stale, 1 no source]",
    "Name Untested Lines Covered Branches",
    "src/ [1 stale, 1 no source] 3 9 66.7% ■■■■■■···· 100.0%",
    "main.c 1 40 97.5% ■■■■■■■■■· –",
  ]
}

test "one untested line in thousands keeps the folder, the file and the function below 100%" {
  report = Measurement {
    lines: Map.of_pairs(List.filled_by(3000, at => (at + 1, u64(Int(at > 0))))),
    functions: [Function { name: "f", first_line: 1, last_line: 3000 }],
  }

  file = source_file.merge(location_of("src/a.c"), "x\n".repeat(3000), [report])
  (keys, name) = each(("", "src/"), ("\r", "a.c"), ("\r\r", "f"))
  rows = rows_of(frame_of(Coverage.new(["unit"], [file]), keys, (80, 24)))
  expect rows[1] == "99.9% of 3,000 lines covered, 1 untested"
  expect rows[3] == "{name} 1 3,000 99.9% ■■■■■■■■■· –"
  expect rows[22] == "1 [x] unit reaches 2,999 lines (100.0%), 2,999 of them alone"
}

test "a folder opens, and marks the files that couldn't be measured" {
  expect rows_after("\r")[0] == "Project › src"
  expect rows_after("\r")[3..6]
    == ["cart.c 3 9 66.7% ■■■■■■···· 100.0%", "gone.c [no source] – 0 – –", "old.c [stale] – 0 – –"]
}

test "the selection stops at either end, and going back returns to the folder that was left" {
  expect selection_after("jjj").starts_with("main.c") and selection_after("Gkk").starts_with("src/")
  expect selection_after("\rjjhh").starts_with("src/")
}

test "a narrow screen keeps the names and the untested lines" {
  expect rows_after("", (30, 12))[2..4] == ["[1 stale, 1 no source]", "Name Untested"]
}

test "the suites say what they reach of the selected row" {
  expect rows_after("")[20].starts_with("─ Suites · src ─")
  expect rows_after("")[21..23] == [
    "1 [x] unit reaches 3 lines (33.3%), 1 of them alone",
    "2 [x] browser reaches 5 lines (55.6%), 3 of them alone",
  ]
  expect rows_after("\rG")[21..23] == [
    "1 [x] unit stale: it names line 9, but the file has 2",
    "2 [x] browser reaches nothing here",
  ]
}

test "switching a suite off reveals its lines, and the selection follows its row" {
  rows = rows_after("2")
  expect rows[1..5] == [
    "6.1% of 49 lines covered, 46 untested (42 revealed) [1 stale, 1 no source]",
    "Name Untested Revealed Covered Branches",
    "main.c 40 +39 0.0% ·········· –",
    "src/ [1 stale, 1 no source] 6 +3 33.3% ■■■······· 50.0%",
  ]
  expect rows[22] == "2 [ ] browser reaches 5 lines (55.6%), 3 of them now untested"
  expect selection_after("2").starts_with("src/")
  expect rows_after("22") == rows_after("") and rows_after("9") == rows_after("")
}

test "a report for another length is marked stale, however long the file's name is" {
  reports = [Measurement { stated_lengths: [1] }, Measurement { lines: Map.of_pairs([(1, 1)]) }]
  file = source_file.merge(location_of("long".repeat(30)), "one\ntwo\n", reports)
  rows = rows_of(frame_of(Coverage.new(["unit", "browser"], [file]), "", (80, 24)))
  expect rows[3].ends_with("… [stale] 0 1 100.0% ■■■■■■■■■■ –")
  expect rows[21] == "1 [x] unit stale: it's for 1 line, but the file has 2"
}

test "Tab reaches a suite that has no number" {
  suites = List.filled_by(12, i => "suite{i + 1}")
  reports =
    suites.map(name => Measurement { lines: Map.of_pairs([(1, u64(Int(name == "suite12")))]) })
  project = Coverage.new(suites, [source_file.merge(location_of("a.c"), "one", reports)])
  screen = frame_of(project, "\tG ", (80, 24)).text()
  expect screen.contains("+ [ ] suite12") and screen.contains("1 untested (1 revealed)")
}

// Returns the names that a standard screen shows for up to five suites.
fn names_on_screen(suites: [Text]) -> List<Text> {
  file = source_file.merge(location_of("a.c"), "one", suites.map(_ => Measurement {}))
  rows = rows_of(frame_of(Coverage.new(suites, [file]), "", (80, 24)))
  rows[23 - suites.size..23].map(row => Text(row[6..].trim_suffix(" reaches nothing here")))
}

test "long names that start alike show where they differ" {
  suites: List<Text> = [
    "coverage/reports/2027/unit/lcov.info", "coverage/reports/2027/e2e/lcov.info", "api",
  ]
  expect names_on_screen(suites) == ["unit…", "e2e…", "api"]
}

test "long names that differ within a word show where" {
  suites: List<Text> = ["CheckoutIntegrationTestsChrome", "CheckoutIntegrationTestsFirefox"]
  expect names_on_screen(suites) == ["…Chrome", "…Firefox"]
  expect names_on_screen(suites + ["PaymentIntegrationTestsChrome"])
    == ["Checkout…Chrome", "Checkout…Firefox", "PaymentIntegrationT…"]
}

test "a difference in a later word doesn't stand in for one that's cut off" {
  endings: List<Text> = ["/22_", "/22/Firefox", "Slow_Firefox", "Slow-"]
  expect Set.of(names_on_screen(endings.map(end => "CheckoutIntegrationTests{end}"))).size == 4
}

type Folder = packages | coverage | integration | unit

test "suites with different paths never look the same" (folders: List<List<Folder>>) {
  top = each("", "/home/builder/project/")
  paths = folders.map(names => top + names.map(name => "{name}/").join("") + "lcov.info")
  suites: List<Text> = Set.of(paths + ["api"]).keys().first_items(5)
  expect Set.of(names_on_screen(suites)).size == suites.size
}

table Filler | letters: Str {
  capitals   | "CheckoutIntegrationTests"
  lower_case | "checkoutintegrationtests"
  wide       | "結合試験結合試験結合試験"
  dash       | "-"
  underscore | "_"
  slash      | "/"
}

table Variant | letters: Str {
  chrome      | "Chrome"
  firefox     | "Firefox"
  edge        | "edge"
  node        | "22"
  accented    | "été"
}

test "two names show the part in which they differ, whatever is around it" (
  before: List<Filler>,
  after: List<Filler>,
  variants: (Variant, Variant),
) {
  if variants.0 == variants.1 { return }
  (start, end) =
    (before.map(part => part.letters).join(""), after.map(part => part.letters).join(""))
  shown = names_on_screen([start + variants.0.letters + end, start + variants.1.letters + end])
  for at, variant in [variants.0, variants.1] {
    // A name that shows its difference before it's cut off needn't show any more.
    expect shown[at].contains(variant.letters)
      or shown[at].starts_with("{start}{variant.letters.char_list()[0]}")
  }
}

test "suites never look the same, even if they differ within words or between them" (
  endings: List<(Filler, Variant, Filler, Variant?)>,
) {
  start = each(Filler.all).letters
  names =
    endings.map(((a, b, c, d)) => "{start}{a.letters}{b.letters}{c.letters}{d?.letters else ""}")
  suites: List<Text> = Set.of(names + ["api"]).keys().first_items(5)
  expect Set.of(names_on_screen(suites)).size == suites.size
}

test "a file opens at its first gap, with its covered stretches folded" {
  expect rows_after("j\r")[..2] == ["Project › main.c", "97.5% of 40 lines covered, 1 untested"]
  expect rows_after("j\r")[3..10] == [
    "⋮ [·2] │ ⋯ 17 lines folded, nothing untested",
    "18 1 [·2] │ step18();",
    "19 1 [·2] │ step19();",
    "20 ✗ 0 [··] │ step20();",
    "21 1 [·2] │ step21();",
    "22 1 [·2] │ step22();",
    "⋮ [·2] │ ⋯ 18 lines folded, nothing untested",
  ]
  expect selection_after("j\r") == "20 ✗ 0 [··] │"
    and selection_after("j\rg\rjn") == "20 ✗ 0 [··] │"
  expect rows_after("j\rg")[20].starts_with("─ Suites · lines 1 to 17 ─")
  expect rows_after("j\rg")[21..23]
    == ["1 [x] unit reaches 0 of these lines", "2 [x] browser reaches 17 of these lines"]
  expect rows_after("j\rg\r")[3] == "1 1 [·2] │ step1();"
  expect selection_after("j\rh").starts_with("main.c")
}

test "the margin adds up the runs of the suites that are on, and marks who reaches each line" {
  both = rows_after("\r\r\rzgj")
  expect both.has("2 1203 [12] 2/2 │ if (n > 9)") and both.has("3 3 [·2] │ return bulk(n);")
  expect both.has("1 [x] unit ran it 1200 times, took 1 of 2 branches")
  unit = rows_after("\r\r\r2")
  expect unit.has("2 1200 [12] 1/2 │ if (n > 9)") and unit.has("3 ✗ 0 [·2] │ return bulk(n);")
}

test "a stale file shows its source with no counts, and a missing one says why" {
  stale = rows_after("\rG\r")
  expect stale[1] == "No lines counted [stale]" and stale[3..5] == ["1 │ one", "2 │ two"]
  expect stale[21] == "1 [x] unit stale: it names line 9, but the file has 2"
  expect rows_after("\rj\rjnz\r1")[3]
    == "This file isn't counted, as it can't be read: no such file or folder."
}

test "files that no report names are marked, and counted after the other marks" {
  found =
    ["new.c", "newer.c"].map(name => source_file.unreported(location_of("src/{name}"), "one\n", 2))
  project = Coverage.new(["unit", "browser"], sample.project().files.value + found)
  marks = "[1 stale, 1 no source, 2 no report]"
  top = rows_of(frame_of(project, "", (100, 24)))
  expect top[1] == "88.2% of 51 lines covered, 6 untested {marks}"
  expect top[3] == "src/ {marks} 5 11 54.5% ■■■■■····· 100.0%"
  expect rows_of(frame_of(project, "\r", (80, 24)))[4] == "new.c [no report] 1 1 0.0% ·········· –"
}

// In src, a.c has 2,000 lines, of which the one suite ran 1,000. So many others have each mark.
fn marked_project(stale: Size, unreadable: Size, unreported: Size) -> Coverage {
  report = Measurement { lines: Map.of_pairs(List.filled_by(2000, at => (at + 1, u64(at % 2)))) }
  old_report = Measurement { stated_lengths: [2] }
  var files: List<SourceFile> = [
    source_file.merge(location_of("src/a.c"), "x\n".repeat(2000), [report]),
  ]
  for n in 0..stale {
    files.push(source_file.merge(location_of("src/s{n}"), "x", [old_report]))
  }

  for n in 0..unreadable {
    files.push(SourceFile { location: location_of("src/g{n}"), source: :unreadable("") })
  }

  for n in 0..unreported {
    files.push(source_file.unreported(location_of("src/n{n}"), "x", 1))
  }

  Coverage.new(["unit"], files)
}

fn rows_at(edit app: App, columns: Size) -> List<Text> {
  rows_of(render(edit app, size: (columns, 24)))
}

// Whether a row has all of some text, or if there's no room, as much as fits before an ellipsis.
fn shows_what_fits(row: Str, text: Str, room: Int) -> Bool {
  row == if text.size <= room { Text(text) } else { "{text[..room - 1]}…" }
}

test "at any width, the heading and its marks are whole, or show that they were cut" {
  counts = [each(0, 12, 1200), each(0, 1200), each(0, 1, 1200)]
  var app = App.new(marked_project(counts[0], counts[1], counts[2]))
  if each(false, true) { app.act(:toggle(0)) }
  var named = List<Text>()
  for at, word in ["stale", "no source", "no report"] {
    if counts[at] > 0 { named.push("{counts[at].with_commas()} {word}") }
  }

  marks = if named.is_empty() { Text("") } else { "[{named.join(", ")}]" }
  whole = rows_at(edit app, 200)[1]
  expect whole.ends_with(marks)
  heading = whole.trim_suffix(marks).trim()
  for columns in 8..=125 {
    rows = rows_at(edit app, columns)
    room = columns - 1  // The first column is a margin.
    if whole.size <= room or marks.is_empty() {
      expect shows_what_fits(rows[1], whole, room)
    } else {
      expect shows_what_fits(rows[1], heading, room) and shows_what_fits(rows[2], marks, room)
    }

    // The table follows at once, and the suites and the keys stay at the bottom.
    titles = if whole.size <= room or marks.is_empty() { rows[2] } else { rows[3] }
    expect titles.contains("Untest") and rows[22].starts_with("1 [") and rows[23].starts_with("↑↓")
    if columns >= 80 { expect rows[1].ends_with(marks) or rows[2] == marks }
  }
}

test "a file's marks go on a line of their own too" {
  rows = rows_after("\rG\r", (20, 24))
  expect rows[1..3] == ["No lines counted", "[stale]"] and rows[3].starts_with("─ Source")
}

test "a page is as many rows as the table shows, wherever the marks are" {
  (columns, page) = each((120, 18), (80, 17))
  rows = rows_of(frame_of(marked_project(12, 12, 120), "\r\x1b[6~", (columns, 24)))
  expect rows[20 - page].starts_with("Name ({page + 1} of 145)")
}

test "long lines scroll sideways under the margin" {
  file = source_file.merge(location_of("a.c"), "0123456789abcdefTAIL", [
    Measurement { lines: Map.of_pairs([(1, 1)]) },
  ])
  expect frame_of(Coverage.new(["unit"], [file]), "\r>><", (80, 24))
    .text()
    .contains(" 1      1 [1] │ TAIL")
}

test "a file's functions are ranked above its source, and ranked again when a suite is switched" {
  expect rows_after("\r\r")[3..6] == [
    "refund 3 3 0.0% ·········· –",
    "bulk 0 2 100.0% ■■■■■■■■■■ –",
    "total 0 4 100.0% ■■■■■■■■■■ 100.0%",
  ]
  expect rows_after("\r\r")[6].starts_with("─ Source · line 11 of 14 · refund ─")

  rows = rows_after("\r\rG2")
  expect rows[1] == "33.3% of 9 lines covered, 6 untested (3 revealed)"
  expect rows[4..6] == ["bulk 2 +2 0.0% ·········· –", "total 1 +1 75.0% ■■■■■■■··· 50.0%"]
  expect rows[6].starts_with("─ Source · line 2 of 14 · total ─")
}

test "a function opens at its first gap, and going back selects the function at the cursor" {
  expect selection_after("\r\r\r") == "11 ✗ 0 [··] │"
  expect selection_after("\r\r\r2nh").starts_with("total")
  expect selection_after("\r\r\rhh").starts_with("cart.c")
}

test "the source follows the selected function, and starts at the top of a covered one" {
  expect rows_after("\r\rzj")[6].starts_with("─ Source · line 7 of 14 · bulk ─")

  // A fold may hold several functions, so the title names none.
  expect rows_after("\r\rj")[6].starts_with("─ Source · line 7 of 14 ─")
  expect selection_after("\r\rj\r").starts_with("⋮")
}

test "n goes from the functions into the source" {
  expect selection_after("\r\rjn") == "11 ✗ 0 [··] │"
}

test "going back from the list of suites stays in the folder" {
  expect rows_after("\r\tjh") == rows_after("\r")
  expect rows_after("\t")[23].contains("Space switch")
}

test "the last row of a long table or a long file can be reached, and is on the screen" {
  report = Measurement { lines: Map.of_pairs(List.filled_by(50, at => (at + 1, u64(0)))) }
  files = List.filled_by(30, i => source_file.merge(location_of("{i + 10}.c"), "x\n".repeat(50), [
    report,
  ]))
  size = (80, each(8, 15, 24))
  table = frame_of(Coverage.new(["unit"], files), "G", size)
  expect selection_of(table).starts_with("39.c") and table.text().contains("30 of 30")
  source = frame_of(Coverage.new(["unit"], files), "\rG", size)
  expect selection_of(source).starts_with("50 ")
}

test "Page Down and Page Up move by a page, and stop at the last row and the first" {
  report = Measurement { lines: Map.of_pairs(List.filled_by(50, at => (at + 1, u64(0)))) }
  project =
    Coverage.new(["unit"], [source_file.merge(location_of("a.c"), "x\n".repeat(50), [report])])
  (down, up) = ("\x1b[6~", "\x1b[5~")
  var keys = ""
  for (key, line) in [("\r", 1), (down, 19), (down, 37), (down, 50), (up, 32), (up, 14), (up, 1)] {
    keys.add(key)
    expect selection_of(frame_of(project, keys, (80, 24))).starts_with("{line} ")
  }
}

// Returns the style in which some text is drawn.
fn style_after(keys: Str, text: Str) -> tui.Style? {
  runs = frame_after(keys).runs().flat_map(row => row)
  runs.first_where(run => run.text.contains(text))?.style
}

test "what's untested, revealed or partly taken has its own color, and nothing else does" {
  expect style_after("j\r", "step20();") == look.untested
  expect style_after("j\r", each("step19();", "step21();")) == look.plain
  expect style_after("j\r", "1 untested") == look.untested
  expect style_after("\r\r\r2", "return bulk(n);") == look.revealed
  expect style_after("\r\r\r2", "1/2") == look.warning
  expect style_after("\r\r\rz", "2/2") == look.muted
  expect style_after("1", "1 of them now untested") == look.revealed
}

test "no keys and no size of screen cause a panic" (choices: List<u8>, columns: u8, rows: u8) {
  keys: List<Str> = [
    "\r", "\r", "\r", "j", "k", "h", "g", "G", "n", "p", "z", "<", ">", "1", "2", "3", "\t",
    "\x1b[5~", "\x1b[6~",
  ]
  var app = App.new(sample.project()), session = ui.Session.new((columns % 100, rows % 30))
  for choice in choices.first_items(30) {
    _ = press(edit session, edit app, keys[choice % keys.size])
  }
}

type Line = Int where 1 <= it <= 6

test "no names and no source text cause a panic" (
  suites: [Text; 2],
  path: [Text; 2],
  source: [Text; 6],
  functions: List<(Text, Line, Line?)>,
  columns: u8,
) {
  report = Measurement {
    lines: Map.of_pairs([(1, 0), (3, u64.max_value())]),
    functions: functions.map(((name, first_line, last_line)) => Function {
      name,
      first_line,
      last_line,
    }),
  }

  file =
    source_file.merge(Location.inside(copy path[..]), source.join("\n") + "\n", [report, report])
  var app = App.new(Coverage.new(copy suites[..], [file])), session = ui.Session.new((columns, 24))
  for keys in ["", "\r", "\r", "j1", "\rz>", "Gh"] { _ = press(edit session, edit app, keys) }
}

test "the help fits a standard screen, and closing it leaves everything as it was" {
  expect rows_after("?").any(row => row.contains("No source"))
  expect rows_after("?").any(row => row.contains("No report --include found a file"))
  expect rows_after("?").any(row => row.contains("counts as untested, even a comment."))
  expect rows_after("j?2\r?") == rows_after("j") and rows_after("j?q") == rows_after("j")
}

test "a key that does nothing changes nothing" { expect rows_after("x0nz>") == rows_after("") }
