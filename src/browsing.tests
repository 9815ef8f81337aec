// These tests load reports from a fake disk and read the screen. They don't run main, so they wait
// for no key and can be run again while the disk fails.
import io
import system { FakeDisk }
import ./app { App }
import ./fixtures { record, write_file, write_partly_run, write_sources }
import ./disk/load
import ./screen { render, rows_of }

with Fs, Disk, FileInfo, FileControl = FakeDisk.new()

// Loads the reports, and returns the screen's rows, with single spaces between their words.
fn rows_for(reports: [Path], strip: [Text] = [], keys: Str = "", columns: Int = 80) -> List<Text> {
  var app = App.new(load.read(reports, ".", strip))
  rows_of(render(edit app, keys, (columns, 24)))
}

const indexes: List<Text> = ["src/index.js", "packages/a/src/index.js", "packages/b/src/index.js"]

// The first `taken` of `count` branches, all on line 1, were taken.
fn branch_record(name: Str, taken: Size, count: Size) -> Text {
  branches = List.filled_by(count, at => "BRDA:1,0,{at},{Int(at < taken)}\n")
  "SF:{name}\n{branches.join("")}end_of_record\n"
}

// Writes a report that ran each of lib.js's five lines once, and has these BRDA lines.
fn write_branches(report: Path, branches: Str, more: Str = "") {
  write_file("lib.js", "x\n".repeat(5))
  listed = branches.words().map(branch => "BRDA:{branch}\n").join("")
  io.save(report, record("lib.js", [1, 1, 1, 1, 1]) + "SF:lib.js\n{listed}{more}end_of_record\n")
}

// Returns the branches that lines 1 and 2 show, once some suites have been switched off.
fn branches_shown(reports: [Path], switched: Str = "") -> List<Text> {
  rows = rows_for(reports, keys: "\r{switched}z")
  rows[3..5].map(row => Text(row.trim_suffix(" │ x").cut_last(' ').1 else row))
}

fn key_for(name: Str, reports: [Path]) -> Text {
  at = reports.find_where(report => report.display() == name) else panic("{name} isn't given")
  "{at + 1}"
}

// Writes a source file, and a report that gives its functions in FN lines.
fn write_rust(name: Str, lines: [Text], functions: Str, runs: [Int]) {
  write_file(name, lines.join("\n"))
  listed = functions.words().map(function => "FN:{function}\n").join("")
  write_file("unit.info", record(name, runs) + "SF:{name}\n{listed}end_of_record\n")
}

const demo = embed "../demo/"
const demo_reports: List<Path> = ["reports/api.info", "reports/browser.info", "reports/unit.info"]

fn write_demo() {
  for (path, contents) in demo { write_file(path, contents.utf8_lossy()) }
}

const up = "\x1b[A"
const down = "\x1b[B"
const right = "\x1b[C"
const left = "\x1b[D"
const home = "\x1b[H"
const end = "\x1b[F"
const backspace = "\x7f"
const escape = "\x1b"

// Where a report's paths lead

test "each package's report is credited to that package's file" {
  write_sources(indexes)
  write_file("coverage/lcov.info", record("src/index.js", [0, 0, 0, 0]))
  write_file("packages/a/coverage/lcov.info", record("src/index.js", [1, 1, 0, 0]))
  write_file("packages/b/coverage/lcov.info", record("src/index.js", [0, 0, 1, 1]))
  rows = rows_for([
    "coverage/lcov.info", "packages/a/coverage/lcov.info", "packages/b/coverage/lcov.info",
  ])
  expect rows[1] == "33.3% of 12 lines covered, 8 untested"
  expect rows[3..6] == ["packages/ 4 8 50.0% ■■■■■····· –", "src/ 4 4 0.0% ·········· –", ""]
}

test "a report in a package starts at the root if more of its paths lead to files from there" {
  write_sources(indexes)
  write_file(
    "packages/a/coverage/all.info",
    record("src/index.js", [1, 0, 0, 0]) + record("packages/b/src/index.js", [1, 1, 1, 1]),
  )
  expect rows_for(["packages/a/coverage/all.info"])[1] == "62.5% of 8 lines covered, 3 untested"
  expect rows_for(["packages/a/coverage/all.info"], keys: "j\r")[3..5]
    == ["b/ 0 4 100.0% ■■■■■■■■■■ –", ""]
}

test "a file that's gone from a package isn't taken for the root's file of that name" {
  write_sources(["packages/a/src/x.js", "packages/a/src/y.js", "src/old.js"])
  write_file(
    "packages/a/unit.info",
    ["src/x.js", "src/y.js", "src/old.js"].map(name => record(name, [1, 1, 0, 0])).join(""),
  )
  write_file("e2e.info", record("packages/a/src/x.js", [0, 1, 1, 0]))
  reports: List<Path> = ["packages/a/unit.info", "e2e.info"]
  top = rows_for(reports)
  expect top[1] == "62.5% of 8 lines covered, 3 untested [1 no source]"
  expect top[3].starts_with("packages/") and top[4] == ""
  inside = rows_for(reports, keys: "\r\r\r")
  expect inside[0] == "Project › packages › a › src" and inside[5] == "old.js [no source] – 0 – –"
}

test "a report from Windows is merged with the others" {
  write_sources(["src/a.c"])
  (name, strip) = each(
    (`src\a.c`, List<Text>()),
    (`C:\ci\job\src\a.c`, [`C:\ci\job`]),
    (`C:\ci\job\src\a.c`, ["C:/ci/job"]),
  )
  write_file("linux.info", record("src/a.c", [1, 1, 0, 0]))
  write_file("win.info", record(name, [0, 1, 1, 0]))
  expect rows_for(["linux.info", "win.info"], strip)[1] == "75.0% of 4 lines covered, 1 untested"
  expect rows_for(["linux.info", "win.info"], strip, "\r\r")[4] == "2 2 [12] │ two"
}

test "a path on a drive has no source unless it's stripped" {
  write_sources(["src/a.c"])
  write_file("linux.info", record("src/a.c", [1, 1, 0, 0]))
  write_file("win.info", record(`C:\ci\job\src\a.c`, [0, 1, 1, 0]))
  expect rows_for(["linux.info", "win.info"])[1]
    == "50.0% of 4 lines covered, 2 untested [1 no source]"
}

// Percentages

test "a percentage that's exactly halfway goes up" {
  write_partly_run([("a.c", 7, 16), ("b.c", 1, 16), ("c.c", 5, 16)])
  rows = rows_for(["unit.info"])
  expect rows[1] == "27.1% of 48 lines covered, 35 untested"
  expect rows[3..6] == [
    "b.c 15 16 6.3% ·········· –",
    "c.c 11 16 31.3% ■■■······· –",
    "a.c 9 16 43.8% ■■■■······ –",
  ]
}

test "a percentage is rounded once, from the whole counts" {
  write_partly_run([("a.c", 1, 3), ("b.c", 201, 400), ("c.c", 6, 11), ("d.c", 199, 2000)])
  expect rows_for(["unit.info"])[3..7] == [
    "d.c 1,801 2,000 10.0% ·········· –",
    "b.c 199 400 50.3% ■■■■■····· –",
    "c.c 5 11 54.5% ■■■■■····· –",
    "a.c 2 3 33.3% ■■■······· –",
  ]
}

test "a function's lines and branches are rounded" {
  write_file("a.c", "x\n".repeat(15))
  lines = record("a.c", [1, 1, 1, 1, 1, 1, 1, 1, 0, 1, 0, 0, 0, 0, 0])
  functions = "SF:a.c\nFN:1,9,f\nFN:10,15,g\nend_of_record\n"
  write_file("unit.info", lines + functions + branch_record("a.c", 5, 9))
  rows = rows_for(["unit.info"], keys: "\r")
  expect rows[1] == "60.0% of 15 lines covered, 6 untested"
  expect rows[3..5] == ["g 5 6 16.7% ■········· –", "f 1 9 88.9% ■■■■■■■■·· 55.6%"]
}

test "percentages are rounded whichever suites are on" {
  write_file("a.c", "x\n".repeat(7))
  write_file("unit.info", record("a.c", [1, 1, 1, 0, 0, 0, 0]))
  write_file("api.info", record("a.c", [0, 0, 1, 1, 1, 1, 0]))
  rows = rows_for(["unit.info", "api.info"])
  expect rows[1] == "85.7% of 7 lines covered, 1 untested"
  expect rows[21..23] == [
    "1 [x] unit reaches 3 lines (42.9%), 2 of them alone",
    "2 [x] api reaches 4 lines (57.1%), 3 of them alone",
  ]
  expect rows_for(["unit.info", "api.info"], keys: "2")[1]
    == "42.9% of 7 lines covered, 4 untested (3 revealed)"
}

test "a little can round to 0.0%, and a file with nothing to measure has no percentage" {
  write_partly_run([("a.c", 1, 2000), ("b.c", 1, 2001), ("c.c", 4, 4), ("old.c", 2, 3)])
  write_file("old.c", "shorter\n")
  expect rows_for(["unit.info"])[3..7] == [
    "b.c 2,000 2,001 0.0% ·········· –",
    "a.c 1,999 2,000 0.1% ·········· –",
    "old.c [stale] – 0 – –",
    "c.c 0 4 100.0% ■■■■■■■■■■ –",
  ]
  expect rows_for(["unit.info"], keys: "jj\r")[1] == "No lines counted [stale]"
}

test "at 99.95%, only branches and a suite's reach round up to 100%" {
  write_partly_run([("a.c", 1999, 2000)])
  write_file("unit.info", io.read_text("unit.info") + branch_record("a.c", 1999, 2000))
  rows = rows_for(["unit.info"])
  expect rows[1] == "99.9% of 2,000 lines covered, 1 untested"
  expect rows[3] == "a.c 1 2,000 99.9% ■■■■■■■■■· 100.0%"
  expect rows[22] == "1 [x] unit reaches 1,999 lines (100.0%), 1,999 of them alone"
}

// Branches

test "reports that number a line's branches differently don't hide the one that neither took" {
  write_branches("a.info", "2,1,0,1 2,2,0,0 2,3,0,1")
  write_branches("b.info", "2,2,0,1 2,3,0,0 2,4,0,1")
  reports: List<Path> = ["a.info", "b.info"]
  expect rows_for(reports)[3] == "lib.js 0 5 100.0% ■■■■■■■■■■ 66.7%"
  source = rows_for(reports, keys: "\r")
  expect source[3..8]
    == ["1 2 [12] │ x", "2 2 [12] 2/3 │ x", "3 2 [12] │ x", "4 2 [12] │ x", "5 2 [12] │ x"]
  expect source[21..23]
    == ["1 [x] a ran it once, took 2 of 3 branches", "2 [x] b ran it once, took 2 of 3 branches"]
  expect rows_for(reports, keys: each("\r1", "\r2"))[4] == "2 1 [12] 2/3 │ x"
  expect rows_for(reports, keys: "\r12")[4] == "2 ✗ 0 [12] 0/3 │ x"
}

test "each line's branches are matched by number only if the reports that count agree on it" {
  write_branches("a.info", "1,0,0,1 1,0,1,0 2,0,0,1 2,0,1,0")
  write_branches("b.info", "1,0,0,0 1,0,1,1 2,0,0,0 2,0,1,1")
  write_branches("c.info", "2,5,0,1 2,6,0,0 2,7,0,-")
  var reports: List<Path> = ["b.info"]
  reports.insert(each(0, 1), "a.info")
  reports.insert(each(0, 1, 2), "c.info")
  expect rows_for(reports)[3] == "lib.js 0 5 100.0% ■■■■■■■■■■ 60.0%"
  expect branches_shown(reports) == ["2/2", "1/3"]
  expect rows_for(reports, keys: key_for("c.info", reports))[3].ends_with("60.0%")
  expect branches_shown(reports, key_for("c.info", reports)) == ["2/2", "1/3"]
  expect branches_shown(reports, key_for("a.info", reports)) == ["1/2", "1/3"]

  write_branches("c.info", "2,5,0,1 2,6,0,0 2,7,0,-", more: "DA:9,1\n")
  expect branches_shown(reports) == ["2/2", "2/2"]
}

// Functions' names

test "a function whose name would be blank is named after the one above it" {
  save = "pub async fn save<T>(x: T) -> usize"
  lines: List<Text> = [save, "where", "    T: AsRef<str>,", `{`, "    x.as_ref().len()", "}"]
  write_rust("s.rs", lines, "1,_RINvC1m4saveReE 4,_RNCINvC1m4savepE0", [1, 1, 1, 0, 0, 0])
  rows = rows_for(["unit.info"], keys: "\r", columns: 120)
  expect rows[3..6] == [
    "{save} (line 4) 3 3 0.0% ·········· –",
    "(outside any function) 0 2 100.0% ■■■■■■■■■■ –",
    "{save} 0 1 100.0% ■■■■■■■■■■ –",
  ]
  expect rows[6].starts_with("─ Source · line 4 of 6 · {save} (line 4) ─")
  expect rows[21].starts_with("─ Suites · {save} (line 4) ─")

  write_rust("s.rs", lines, "4,_RNCINvC1m4savepE0", [1, 1, 1, 0, 0, 0])
  expect rows_for(["unit.info"], keys: "\r")[3] == "(line 4) 3 3 0.0% ·········· –"
}

test "a name that would begin with ) is replaced too, and a tie goes by the new name" {
  rest: List<Text> = ["    to: &str,", `) -> usize {`, "    to.len()", "}"]
  write_rust(
    "t.rs",
    [Text("pub async fn send(")] + rest + [Text("pub async fn drop(")] + rest,
    "1,_RNvC1m4send 3,_RNCNvC1m4send0 6,_RNvC1m4drop 8,_RNCNvC1m4drop0",
    [1, 1, 1, 0, 0, 1, 1, 1, 0, 0],
  )
  expect rows_for(["unit.info"], keys: "\r")[3..5] == [
    "pub async fn drop( (line 8) 2 3 33.3% ■■■······· –",
    "pub async fn send( (line 3) 2 3 33.3% ■■■······· –",
  ]
}

// The source and the suites

test "the margin, the title and a suite's note are all about the right line" {
  write_file("a.c", "0123456789abcdefTAIL\nx\nx\n")
  branches = "SF:a.c\nBRDA:1,0,0,5\nBRDA:3,0,0,7\nBRDA:3,0,1,0\nend_of_record\n"
  write_file("u.info", record("a.c", [100_000, 99_999]) + branches)
  rows = rows_for(["u.info"], keys: "\r")
  expect rows[2].starts_with("─ Source · line 3 of 3 ─")
  expect rows[3..6] == ["1 100k [1] 1/1 │ 0123456789abcdefTAIL", "2 99999 [1] │ x", "3 1/2 │ x"]
  expect rows[22] == "1 [x] u took 1 of 2 branches"

  scrolled = rows_for(["u.info"], keys: "\r<>")
  expect scrolled[2].starts_with("─ Source · line 3 of 3, from column 17 ─")
  expect scrolled[3] == "1 100k [1] 1/1 │ TAIL"
  expect rows_for(["u.info"], keys: "\rg")[22] == "1 [x] u ran it 100000 times, took 1 of 1 branch"
}

test "a suite that's scrolled out of sight can be switched, and Tab brings it into view" {
  write_file("a.c", "x\n")
  reports: List<Path> = ["a.info", "b.info", "c.info", "d.info", "e.info", "f.info"]
  for at, report in reports { io.save(report, record("a.c", [Int(at == 5)])) }
  rows = rows_for(reports, keys: "6")
  expect rows[1] == "0.0% of 1 line covered, 1 untested (1 revealed)"
  expect rows[17].starts_with("─ 6 suites (Tab scrolls) · a.c ─")
  expect rows[18..23].map(row => Text(row.trim_suffix(" reaches nothing here")))
    == ["1 [x] a", "2 [x] b", "3 [x] c", "4 [x] d", "5 [x] e"]
  expect rows_for(reports, keys: "6\t{end}")[22]
    == "6 [ ] f reaches 1 line (100.0%), 1 of them now untested"
}

// The demo

test "the demo shows the README's numbers" {
  write_demo()
  rows = rows_for(demo_reports)
  expect rows[1] == "73.6% of 53 lines covered, 14 untested [1 stale]"
  expect rows[3] == "src/ [1 stale] 14 53 73.6% ■■■■■■■··· 68.2%"
  expect rows_for(demo_reports, keys: "\r\r\r")[..2]
    == ["Project › src › checkout › payment.c", "56.3% of 16 lines covered, 7 untested"]
}

test "the README's walk leads to an untested line, and switching a suite off reveals three more" {
  write_demo()
  walk = "\r\r\r{down}\r{down}"
  rows = rows_for(demo_reports, keys: walk)
  expect rows[2].starts_with("─ Source · line 6 of 26 · pay ─")
  expect rows[8] == "6 ✗ 0 [···] │ return -1;" and rows[10] == "8 1 [·2·] │ account->declined++;"

  switched = rows_for(demo_reports, keys: "{walk}2")
  expect switched[1] == "37.5% of 16 lines covered, 10 untested (3 revealed)"
  expect switched[10..13].all(row => row.contains("✗ 0 [·2·]"))
  expect rows_for(demo_reports, keys: "{walk}22") == rows
}

test "each way to open, move and go back works in the demo" {
  write_demo()
  opened = "{right}l "
  expect rows_for(demo_reports, keys: opened)[0] == "Project › src › checkout › payment.c"
  for (keys, name) in [(down, "pay"), (end, "pay"), (end + up, "refund"), (end + home, "refund")] {
    expect rows_for(demo_reports, keys: opened + keys)[19].starts_with("─ Suites · {name} ─")
  }

  expect rows_for(demo_reports, keys: opened + left + backspace + escape) == rows_for(demo_reports)
}

test "the table loses its columns one by one as the screen narrows" {
  write_demo()
  (widths, row) = each(
    ((79, 79), "14 53 73.6% ■■■■■■■··· 68.2%"),
    ((78, 68), "14 73.6% ■■■■■■■··· 68.2%"),
    ((67, 58), "14 73.6% ■■■■■■■···"),
    ((57, 47), "14 73.6%"),
    ((46, 46), "14"),
  )
  expect rows_for(demo_reports, columns: each(widths.0, widths.1)).has("src/ [1 stale] {row}")
}

test "a top line that's too long loses its start" {
  write_demo()
  expect rows_for(demo_reports, keys: "\r\r\r", columns: 26)[0] == "src › checkout › payment.c"
}
