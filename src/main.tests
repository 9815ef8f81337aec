// These tests run the real main on a fake terminal. Time is simulated, so waiting takes no time.
import file_details
import sockets { FakeSignals }
import system { FakeDisk, FakeEnv, FakeLog, FakeStdin, FakeStdout }
import unix { FakeTerminal }
import extra/tui
import ./fixtures { record, write_file, write_sources }
import ./screen { render, rows_of }

fn disk_with_report() -> FakeDisk {
  var disk = FakeDisk.new()
  disk.files["cart.c"] = copy "one\ntwo\n".bytes
  disk.files["unit.info"] = copy "SF:cart.c\nDA:1,1\nDA:2,0\nend_of_record\n".bytes
  disk
}

with Env = FakeEnv { arguments: ["unit.info"] },
  Fs, Disk, FileInfo, FileControl = disk_with_report(),
  Log = FakeLog.new(),
  Signals = FakeSignals.new(),
  Stdin = FakeStdin { input: [], stays_open: true },
  Stdout, Console = FakeStdout.new(),
  Terminal = FakeTerminal.new()

test "q quits, and the terminal is put back" {
  // If the q were lost, the program would rightly keep running.
  run_as_written()
  Stdin.after(1s, "j")
  Stdin.after(2s, "q")
  expect main() == 0 and Terminal.mode is :normal
  expect Stdout.out.contains("cart.c")
}

test "Ctrl-C isn't a success" {
  run_as_written()
  Stdin.after(1s, "\x03")
  expect main() == 130
}

test "the terminal is put back after SIGTERM" {
  run_as_written()  // If the signal were lost, the program would rightly keep running.
  Signals.after(1s, :term)
  _ = main()
  expect Terminal.mode is :normal and Signals.exit_signal == :term
}

test "it says so if there's no terminal" {
  Terminal.attached = false
  expect main() == 1 and Log.lines.any(line => line.contains("can't use the terminal"))
}

test "a report that can't be used is named, and the screen isn't opened" {
  Fs.files["unit.info"] = copy "SF:cart.c\nDA:1\n".bytes
  expect main() == 1 and Stdout.out.is_empty()
  expect Log.lines
    == ["untested: unit.info:2: a field is missing, or isn't a whole number from 0 up"]
}

test "a missing report is named" {
  _ = Fs.files.swap_remove("unit.info")
  expect main() == 1 and Log.lines == ["untested: unit.info: no such file or folder"]
}

test "--root and --strip say where a report's files are" {
  run_as_written()
  io.make_folders("work")
  io.save("work/pay.c", "one\n")
  io.save("ci.info", "SF:/ci/pay.c\nDA:1,1\nend_of_record\n")
  Env.arguments = ["--root", "work", "--strip", "/ci", "ci.info"]
  Stdin.after(1s, "q")
  expect main() == 0 and Stdout.out.contains("100.0%")
}

test "it needs a report" {
  Env.arguments = []
  expect main() == 2
}

// Loads the reports, and returns the screen's rows, with single spaces between their words.
fn rows_for(reports: [Path], strip: [Text] = [], keys: Str = "", columns: Int = 80) -> List<Text> {
  var app = App.new(load.read(reports, ".", strip))
  rows_of(render(edit app, keys, (columns, 24)))
}

const indexes: List<Text> = ["src/index.js", "packages/a/src/index.js", "packages/b/src/index.js"]

test "each package's report is credited to that package's file" {
  write_sources(indexes)
  write_file("coverage/lcov.info", record("src/index.js", [0, 0, 0, 0]))
  write_file("packages/a/coverage/lcov.info", record("src/index.js", [1, 1, 0, 0]))
  write_file("packages/b/coverage/lcov.info", record("src/index.js", [0, 0, 1, 1]))
  rows = rows_for([
    "coverage/lcov.info", "packages/a/coverage/lcov.info", "packages/b/coverage/lcov.info",
  ])
  expect rows[1] == "33.3% of 12 lines covered, 8 untested"
  expect rows[3..6] == ["packages/ 4 8 50.0% ■■■■■····· –", "src/ 4 4 0.0% ·········· –", ""]
}

test "a report in a package starts at the root if more of its paths lead to files from there" {
  write_sources(indexes)
  write_file(
    "packages/a/coverage/all.info",
    record("src/index.js", [1, 0, 0, 0]) + record("packages/b/src/index.js", [1, 1, 1, 1]),
  )
  expect rows_for(["packages/a/coverage/all.info"])[1] == "62.5% of 8 lines covered, 3 untested"
  expect rows_for(["packages/a/coverage/all.info"], keys: "j\r")[3..5]
    == ["b/ 0 4 100.0% ■■■■■■■■■■ –", ""]
}

test "a file that's gone from a package isn't taken for the root's file of that name" {
  write_sources(["packages/a/src/x.js", "packages/a/src/y.js", "src/old.js"])
  write_file(
    "packages/a/unit.info",
    ["src/x.js", "src/y.js", "src/old.js"].map(name => record(name, [1, 1, 0, 0])).join(""),
  )
  write_file("e2e.info", record("packages/a/src/x.js", [0, 1, 1, 0]))
  reports: List<Path> = ["packages/a/unit.info", "e2e.info"]
  top = rows_for(reports)
  expect top[1] == "62.5% of 8 lines covered, 3 untested [1 no source]"
  expect top[3].starts_with("packages/") and top[4] == ""
  inside = rows_for(reports, keys: "\r\r\r")
  expect inside[0] == "Project › packages › a › src" and inside[5] == "old.js [no source] – 0 – –"
}

test "a report from Windows is merged with the others" {
  write_sources(["src/a.c"])
  (name, strip) = each(
    (`src\a.c`, List<Text>()),
    (`C:\ci\job\src\a.c`, [`C:\ci\job`]),
    (`C:\ci\job\src\a.c`, ["C:/ci/job"]),
  )
  write_file("linux.info", record("src/a.c", [1, 1, 0, 0]))
  write_file("win.info", record(name, [0, 1, 1, 0]))
  expect rows_for(["linux.info", "win.info"], strip)[1] == "75.0% of 4 lines covered, 1 untested"
  expect rows_for(["linux.info", "win.info"], strip, "\r\r")[4] == "2 2 [12] │ two"
}

test "a path on a drive has no source unless it's stripped" {
  write_sources(["src/a.c"])
  write_file("linux.info", record("src/a.c", [1, 1, 0, 0]))
  write_file("win.info", record(`C:\ci\job\src\a.c`, [0, 1, 1, 0]))
  expect rows_for(["linux.info", "win.info"])[1]
    == "50.0% of 4 lines covered, 2 untested [1 no source]"
}

fn shop_report(prefix: Str = "") -> Text {
  record("{prefix}src/a.js", [1, 1, 1, 0])
    + record("{prefix}test/a.test.js", [1, 1, 1, 1])
    + record("{prefix}vendor/v.js", [1, 0, 0, 0])
}

// A project with tests, vendored code and src/new.js, which its report doesn't name.
fn write_shop(report: Str) {
  write_sources(["src/a.js", "test/a.test.js", "vendor/v.js"])
  write_file("src/new.js", "one\ntwo\n   \nfour\nfive\n")
  write_file("unit.info", report)
}

fn set_options(options: Str, report: Str = "unit.info") {
  Env.arguments = options.words().map(word => Text(word)) + [Text(report)]
}

// Runs main, and returns the screen's rows after some keys.
fn rows_with(
  options: Str,
  keys: Str = "",
  report: Str = "unit.info",
  columns: Size = 80,
) -> List<Text> {
  set_options(options, report)
  Terminal.columns = columns
  Stdout.out.clear()
  if not keys.is_empty() { Stdin.after(1s, keys) }
  Stdin.after(2s, "q")
  expect main() == 0

  // The screen is read as it was just before the program left it.
  var pane = tui.Pane.new(columns, 24, 0)
  _ = pane.push(Stdout.out.cut_bytes("\x1b[?1049l").0)
  rows_of(pane.frame(0))
}

// Expects main to exit with 1 before it opens the screen, and returns its message.
fn refusal_of(options: Str) -> Text {
  set_options(options)
  Stdout.out.clear()
  Log.lines.clear()
  expect main() == 1 and Stdout.out.is_empty()
  Log.lines.join("\n").trim_prefix("untested: ")
}

test "with no pattern, or an --exclude that matches nothing, the reports decide what's shown" {
  run_as_written()
  write_shop(shop_report())
  expect rows_with("")[..2] == ["Project", "66.7% of 12 lines covered, 4 untested"]
  expect rows_with("--exclude vend") == rows_with("")
}

test "files that are left out are counted only in the root's top line" {
  run_as_written()
  write_shop(shop_report() + record("/usr/include/x.h", [1]))
  options = "--exclude vendor/ --exclude *.test.js --exclude /usr"
  rows = rows_with(options)
  expect rows[..2] == ["Project (3 files left out)", "75.0% of 4 lines covered, 1 untested"]
  expect rows[3..5] == ["src/ 1 4 75.0% ■■■■■■■··· –", ""]
  expect rows_with(options, "\r")[0] == "Project › src"
  expect rows_with("--exclude vendor")[0] == "Project (1 file left out)"
}

test "only --exclude leaves out a file that's outside the root" {
  run_as_written()
  write_shop(shop_report() + record(each("/usr/include/x.h", `C:\ci\x.h`, "../x.h"), [1]))
  expect rows_with(each("--include src/a.js", "--include src/a.js --include x.h"))[..2]
    == ["Project (2 files left out)", "75.0% of 4 lines covered, 1 untested [1 no source]"]
}

test "each --include that matches nothing that's shown is named" {
  write_shop(shop_report())
  message = "no file that would be shown matches --include scr"
  expect refusal_of("--include src --include scr") == message
  expect refusal_of("--include scr --include src --include vendor/ --exclude v.js")
    == "{message} or --include vendor/"
}

test "patterns that leave no readable file are refused" {
  write_shop(shop_report() + each("", record("gone.c", [1])))
  expect refusal_of("--exclude *.js") == "the patterns leave no readable file"
}

test "an empty pattern, or one that goes up, is a usage error" {
  option = each("--include", "--exclude")
  Env.arguments = [option, each("", "../x"), "unit.info"]
  expect main() == 2 and Log.lines[0].contains(option)
}

test "reports with no readable source are refused, whatever the patterns" {
  write_shop(shop_report("/ci/job/"))
  expect refusal_of(each("--include src", "--exclude /ci", "--include src --exclude /ci"))
    == refusal_of("")
  expect refusal_of("").ends_with("Try --root or --strip")
}

const src_heading: List<Text> = [
  "Project (2 files left out)",
  "37.5% of 8 lines covered, 5 untested [1 no report]",
]

test "--include finds a file that no report names, and its lines stay untested" {
  run_as_written()
  write_shop(shop_report())
  top = rows_with("--include src")
  expect top[..2] == src_heading
  expect top[22] == "1 [x] unit reaches 3 lines (37.5%), 3 of them alone"
  expect rows_with("--include src", "\r")[3..6]
    == ["new.js [no report] 4 4 0.0% ·········· –", "a.js 1 4 75.0% ■■■■■■■··· –", ""]
  source = rows_with("--include src", "\r\r")
  expect source[..2]
    == ["Project › src › new.js", "0.0% of 4 lines covered, 4 untested [no report]"]
  expect source[3..8]
    == ["1 ✗ 0 [·] │ one", "2 ✗ 0 [·] │ two", "3 │", "4 ✗ 0 [·] │ four", "5 ✗ 0 [·] │ five"]
  expect rows_with("--include src", "1")[1]
    == "0.0% of 8 lines covered, 8 untested (3 revealed) [1 no report]"
}

test "a file counts once however many patterns match it, in any order" {
  run_as_written()
  write_shop(shop_report())
  write_sources(["src/test/t.js"])
  (excluded, heading) = each(
    ("./test", "25.0% of 16 lines covered, 12 untested [2 no report]"),
    ("test", "33.3% of 12 lines covered, 8 untested [1 no report]"),
  )
  var options: List<Text> = ["--include *.js"]
  options.insert(each(0, 1), "--include src/**/a.js")
  options.insert(each(0, 1, 2), "--exclude {excluded}")
  expect rows_with(options.join(" "))[..2] == ["Project (1 file left out)", heading]
}

test "the search passes over what a report names, and what's empty, binary or hidden" {
  run_as_written()
  write_shop(
    shop_report()
      + "SF:src/old.js\nDA:5,1\nend_of_record\n"
      + record("src/types.js", [])
      + record("src/gone.js", [1])
  )
  write_sources(["src/old.js", "src/types.js", "src/.cache/c.js", "src/.hidden.js"])
  write_file("src/empty.js", "")
  write_file("src/blank.js", " \t\r\n\n")
  write_file("src/logo.png", "PNG\x00\n")
  write_file("src/late.bin", "text\n".repeat(20_000) + "\x00")
  expect rows_with("--include src")[1]
    == "37.5% of 8 lines covered, 5 untested [1 stale, 1 no source, 1 no report]"
  expect rows_with("--include src", "\r")[3..9].map(row => Text(row.cut(' ').0))
    == ["new.js", "a.js", "gone.js", "old.js", "types.js", ""]
  expect refusal_of("--include src --include *.png").ends_with("matches --include *.png")
}

test "the search follows no link, and a pattern goes by where a report's path leads" {
  run_as_written()
  write_shop(shop_report().replace("vendor/v.js", `src\lib\v.js`))
  Fs.files["/elsewhere/x.js"] = copy "one\n".bytes
  file_details.make_symlink("new.js", "src/alias.js")
  file_details.make_symlink(".", "src/loop")
  file_details.make_symlink("../vendor", "src/lib")
  file_details.make_symlink("/elsewhere", "src/out")
  expect rows_with("--include src")[..2] == src_heading
}

test "a file that's left out still helps to choose its report's starting folder" {
  run_as_written()
  write_sources(indexes)
  report = "packages/a/coverage/all.info"
  write_file(
    report,
    record("src/index.js", [1, 0, 0, 0]) + record("packages/b/src/index.js", [1, 1, 1, 1]),
  )
  rows = rows_with("--include *.js --exclude packages/b", report: report)
  expect rows[1] == "12.5% of 8 lines covered, 7 untested [1 no report]"
  expect rows[3..6]
    == ["packages/ [1 no report] 4 4 0.0% ·········· –", "src/ 3 4 25.0% ■■········ –", ""]
}

test "a folder that can't be listed stops the program only if the search has to enter it" {
  run_as_written()
  write_shop(shop_report())
  write_sources(["node_modules/m.js"])
  if each(true, false) {
    file_details.chmod("node_modules", 0)
  } else {
    Fs.denied = ["node_modules"]
  }

  expect refusal_of("--include *.js") == "can't search node_modules: access is denied"
  expect rows_with("--include *.js --exclude node_modules")[1]
    == "50.0% of 16 lines covered, 8 untested [1 no report]"
  expect rows_with("--include ./src")[..2] == src_heading
}

test "a file that's found and can't be read is marked only as having no source" {
  run_as_written()
  write_shop(shop_report())
  file_details.chmod("src/new.js", 0)
  expect rows_with("--include src")[1] == "75.0% of 4 lines covered, 1 untested [1 no source]"
  expect refusal_of("--include new.js") == "the patterns leave no readable file"
}

test "a file that no report names is enough to show" {
  run_as_written()
  write_shop(shop_report())
  expect rows_with("--include new.js")[..2]
    == ["Project (3 files left out)", "0.0% of 4 lines covered, 4 untested [1 no report]"]
}

// Writes sources, each given as its name, the lines that ran and all its lines, and their report.
fn write_partly_run(files: [(Text, Size, Size)]) {
  var report = ""
  for (name, ran, length) in files {
    write_file(name, "x\n".repeat(length))
    report.add(record(name, List.filled_by(length, at => Int(at < ran))))
  }

  write_file("unit.info", report)
}

test "the heading, the row and the suite's reach are rounded up, but the bar isn't" {
  run_as_written()
  write_partly_run([("a.c", 2, 3)])
  rows = rows_with("")
  expect rows[1] == "66.7% of 3 lines covered, 1 untested"
  expect rows[3] == "a.c 1 3 66.7% ■■■■■■···· –"
  expect rows[22] == "1 [x] unit reaches 2 lines (66.7%), 2 of them alone"
}

test "a percentage that's exactly halfway goes up" {
  write_partly_run([("a.c", 7, 16), ("b.c", 1, 16), ("c.c", 5, 16)])
  rows = rows_for(["unit.info"])
  expect rows[1] == "27.1% of 48 lines covered, 35 untested"
  expect rows[3..6] == [
    "b.c 15 16 6.3% ·········· –",
    "c.c 11 16 31.3% ■■■······· –",
    "a.c 9 16 43.8% ■■■■······ –",
  ]
}

test "a percentage is rounded once, from the whole counts" {
  write_partly_run([("a.c", 1, 3), ("b.c", 201, 400), ("c.c", 6, 11), ("d.c", 199, 2000)])
  expect rows_for(["unit.info"])[3..7] == [
    "d.c 1,801 2,000 10.0% ·········· –",
    "b.c 199 400 50.3% ■■■■■····· –",
    "c.c 5 11 54.5% ■■■■■····· –",
    "a.c 2 3 33.3% ■■■······· –",
  ]
}

// The first `taken` of `count` branches, all on line 1, were taken.
fn branch_record(name: Str, taken: Size, count: Size) -> Text {
  branches = List.filled_by(count, at => "BRDA:1,0,{at},{Int(at < taken)}\n")
  "SF:{name}\n{branches.join("")}end_of_record\n"
}

test "a function's lines and branches are rounded" {
  write_file("a.c", "x\n".repeat(15))
  lines = record("a.c", [1, 1, 1, 1, 1, 1, 1, 1, 0, 1, 0, 0, 0, 0, 0])
  functions = "SF:a.c\nFN:1,9,f\nFN:10,15,g\nend_of_record\n"
  write_file("unit.info", lines + functions + branch_record("a.c", 5, 9))
  rows = rows_for(["unit.info"], keys: "\r")
  expect rows[1] == "60.0% of 15 lines covered, 6 untested"
  expect rows[3..5] == ["g 5 6 16.7% ■········· –", "f 1 9 88.9% ■■■■■■■■·· 55.6%"]
}

test "percentages are rounded whichever suites are on" {
  write_file("a.c", "x\n".repeat(7))
  write_file("unit.info", record("a.c", [1, 1, 1, 0, 0, 0, 0]))
  write_file("api.info", record("a.c", [0, 0, 1, 1, 1, 1, 0]))
  rows = rows_for(["unit.info", "api.info"])
  expect rows[1] == "85.7% of 7 lines covered, 1 untested"
  expect rows[21..23] == [
    "1 [x] unit reaches 3 lines (42.9%), 2 of them alone",
    "2 [x] api reaches 4 lines (57.1%), 3 of them alone",
  ]
  expect rows_for(["unit.info", "api.info"], keys: "2")[1]
    == "42.9% of 7 lines covered, 4 untested (3 revealed)"
}

test "a little can round to 0.0%, and a file with nothing to measure has no percentage" {
  write_partly_run([("a.c", 1, 2000), ("b.c", 1, 2001), ("c.c", 4, 4), ("old.c", 2, 3)])
  write_file("old.c", "shorter\n")
  expect rows_for(["unit.info"])[3..7] == [
    "b.c 2,000 2,001 0.0% ·········· –",
    "a.c 1,999 2,000 0.1% ·········· –",
    "old.c [stale] – 0 – –",
    "c.c 0 4 100.0% ■■■■■■■■■■ –",
  ]
  expect rows_for(["unit.info"], keys: "jj\r")[1] == "No lines counted [stale]"
}

test "at 99.95%, only branches and a suite's reach round up to 100%" {
  write_partly_run([("a.c", 1999, 2000)])
  write_file("unit.info", io.read_text("unit.info") + branch_record("a.c", 1999, 2000))
  rows = rows_for(["unit.info"])
  expect rows[1] == "99.9% of 2,000 lines covered, 1 untested"
  expect rows[3] == "a.c 1 2,000 99.9% ■■■■■■■■■· 100.0%"
  expect rows[22] == "1 [x] unit reaches 1,999 lines (100.0%), 1,999 of them alone"
}

// Writes a report that ran each of lib.js's five lines once, and has these BRDA lines.
fn write_branches(report: Path, branches: Str, more: Str = "") {
  write_file("lib.js", "x\n".repeat(5))
  listed = branches.words().map(branch => "BRDA:{branch}\n").join("")
  io.save(report, record("lib.js", [1, 1, 1, 1, 1]) + "SF:lib.js\n{listed}{more}end_of_record\n")
}

test "reports that number a line's branches differently don't hide the one that neither took" {
  write_branches("a.info", "2,1,0,1 2,2,0,0 2,3,0,1")
  write_branches("b.info", "2,2,0,1 2,3,0,0 2,4,0,1")
  reports: List<Path> = ["a.info", "b.info"]
  expect rows_for(reports)[3] == "lib.js 0 5 100.0% ■■■■■■■■■■ 66.7%"
  source = rows_for(reports, keys: "\r")
  expect source[3..8]
    == ["1 2 [12] │ x", "2 2 [12] 2/3 │ x", "3 2 [12] │ x", "4 2 [12] │ x", "5 2 [12] │ x"]
  expect source[21..23]
    == ["1 [x] a ran it once, took 2 of 3 branches", "2 [x] b ran it once, took 2 of 3 branches"]
  expect rows_for(reports, keys: each("\r1", "\r2"))[4] == "2 1 [12] 2/3 │ x"
  expect rows_for(reports, keys: "\r12")[4] == "2 ✗ 0 [12] 0/3 │ x"
}

// Returns the branches that lines 1 and 2 show, once some suites have been switched off.
fn branches_shown(reports: [Path], switched: Str = "") -> List<Text> {
  rows = rows_for(reports, keys: "\r{switched}z")
  rows[3..5].map(row => Text(row.trim_suffix(" │ x").cut_last(' ').1 else row))
}

fn key_for(name: Str, reports: [Path]) -> Text {
  at = reports.find_where(report => report.display() == name) else panic("{name} isn't given")
  "{at + 1}"
}

test "each line's branches are matched by number only if the reports that count agree on it" {
  write_branches("a.info", "1,0,0,1 1,0,1,0 2,0,0,1 2,0,1,0")
  write_branches("b.info", "1,0,0,0 1,0,1,1 2,0,0,0 2,0,1,1")
  write_branches("c.info", "2,5,0,1 2,6,0,0 2,7,0,-")
  var reports: List<Path> = ["b.info"]
  reports.insert(each(0, 1), "a.info")
  reports.insert(each(0, 1, 2), "c.info")
  expect rows_for(reports)[3] == "lib.js 0 5 100.0% ■■■■■■■■■■ 60.0%"
  expect branches_shown(reports) == ["2/2", "1/3"]
  expect rows_for(reports, keys: key_for("c.info", reports))[3].ends_with("60.0%")
  expect branches_shown(reports, key_for("c.info", reports)) == ["2/2", "1/3"]
  expect branches_shown(reports, key_for("a.info", reports)) == ["1/2", "1/3"]

  write_branches("c.info", "2,5,0,1 2,6,0,0 2,7,0,-", more: "DA:9,1\n")
  expect branches_shown(reports) == ["2/2", "2/2"]
}

// Writes the folder real, with two reports in it, and the link proj, through which api.info goes.
fn write_linked_project(folder: Path) {
  io.make_folders("{folder}/real/src")
  file_details.make_symlink("real", "{folder}/proj")
  link = "{io.real_path(folder).trim_suffix("/")}/proj"
  io.save("{folder}/real/src/a.c", "one\ntwo\n")
  io.save("{folder}/real/unit.info", record("src/a.c", [1, 0]))
  io.save("{folder}/real/api.info", record("{link}/src/a.c", [0, 1]))
}

test "a link that --root names is followed, by a relative path as by an absolute one" {
  run_as_written()
  write_linked_project(".")
  write_linked_project("..")
  (root, folder) = each(
    ("/here/proj", "proj"),
    ("proj", "proj"),
    ("./proj", "proj"),
    ("proj/", "proj"),
    ("../proj", "../proj"),
  )
  api = "{folder}/api.info"
  rows = rows_with("--root {root} {folder}/unit.info", report: api)
  expect rows[1] == "100.0% of 2 lines covered, 0 untested"
  expect rows[3..5] == ["src/ 0 2 100.0% ■■■■■■■■■■ –", ""]
  expect rows_with("--root {root}", report: api)[1] == "50.0% of 2 lines covered, 1 untested"
}

test "a link that --root doesn't name isn't followed" {
  run_as_written()
  write_linked_project(".")
  expect rows_with("--root real proj/unit.info", report: "proj/api.info")[1]
    == "50.0% of 2 lines covered, 1 untested [1 no source]"
}

// Writes a source file, and a report that gives its functions in FN lines.
fn write_rust(name: Str, lines: [Text], functions: Str, runs: [Int]) {
  write_file(name, lines.join("\n"))
  listed = functions.words().map(function => "FN:{function}\n").join("")
  write_file("unit.info", record(name, runs) + "SF:{name}\n{listed}end_of_record\n")
}

test "a function whose name would be blank is named after the one above it" {
  save = "pub async fn save<T>(x: T) -> usize"
  lines: List<Text> = [save, "where", "    T: AsRef<str>,", `{`, "    x.as_ref().len()", "}"]
  write_rust("s.rs", lines, "1,_RINvC1m4saveReE 4,_RNCINvC1m4savepE0", [1, 1, 1, 0, 0, 0])
  rows = rows_for(["unit.info"], keys: "\r", columns: 120)
  expect rows[3..6] == [
    "{save} (line 4) 3 3 0.0% ·········· –",
    "(outside any function) 0 2 100.0% ■■■■■■■■■■ –",
    "{save} 0 1 100.0% ■■■■■■■■■■ –",
  ]
  expect rows[6].starts_with("─ Source · line 4 of 6 · {save} (line 4) ─")
  expect rows[21].starts_with("─ Suites · {save} (line 4) ─")

  write_rust("s.rs", lines, "4,_RNCINvC1m4savepE0", [1, 1, 1, 0, 0, 0])
  expect rows_for(["unit.info"], keys: "\r")[3] == "(line 4) 3 3 0.0% ·········· –"
}

test "a name that would begin with ) is replaced too, and a tie goes by the new name" {
  rest: List<Text> = ["    to: &str,", `) -> usize {`, "    to.len()", "}"]
  write_rust(
    "t.rs",
    [Text("pub async fn send(")] + rest + [Text("pub async fn drop(")] + rest,
    "1,_RNvC1m4send 3,_RNCNvC1m4send0 6,_RNvC1m4drop 8,_RNCNvC1m4drop0",
    [1, 1, 1, 0, 0, 1, 1, 1, 0, 0],
  )
  expect rows_for(["unit.info"], keys: "\r")[3..5] == [
    "pub async fn drop( (line 8) 2 3 33.3% ■■■······· –",
    "pub async fn send( (line 3) 2 3 33.3% ■■■······· –",
  ]
}

// src has 100 files that u.info partly ran, 12 stale, 12 missing and 120 that have no report.
fn write_marked_project() {
  var report = ""
  for number in 100..200 {
    write_file("src/{number}.c", "x\n".repeat(120))
    report.add(record("src/{number}.c", List.filled_by(120, at => Int(at < 90))))
  }

  for number in 10..22 {
    write_file("src/old{number}.c", "x\n")
    report.add(record("src/old{number}.c", [1, 1]) + record("src/gone{number}.c", [1]))
  }

  for number in 0..120 { write_file("src/new{number}.c", "x\n") }
  write_file("u.info", report)
  write_file("v.info", record("src/100.c", [1]))
}

test "marks that don't fit beside the heading go on the next line" {
  run_as_written()
  write_marked_project()
  options = "--include src u.info"
  heading = "74.3% of 12,120 lines covered, 3,120 untested"
  marks = "[12 stale, 12 no source, 120 no report]"
  for keys in ["", "\r"] {
    expect rows_with(options, keys, "v.info")[1..3] == [heading, marks]
  }

  without_u = rows_with(options, "\r1G", "v.info")
  expect without_u[1..3]
    == ["0.0% of 12,120 lines covered, 12,119 untested (8,999 revealed)", marks]
  expect without_u[3].starts_with("Name (244 of 244)")
    and without_u[19].starts_with("old21.c [stale]")
  expect without_u[23].ends_with("q quit")

  wide = rows_with(options, report: "v.info", columns: 120)
  expect wide[1] == "{heading} {marks}" and wide[2].starts_with("Name")
}

test "counts in marks have commas, and a heading that's too wide ends in an ellipsis" {
  run_as_written()
  for number in 0..1200 { Fs.files["src/new{number}.c"] = copy "x\n".bytes }
  write_partly_run([("src/a.c", 1, 1)])
  rows = rows_with("--include src")
  expect rows[1] == "0.1% of 1,201 lines covered, 1,200 untested [1,200 no report]"
  expect rows[3] == "src/ [1,200 no report] 1,200 1,201 0.1% ·········· –"
  expect rows_with("--include src", columns: 40)[1..3]
    == ["0.1% of 1,201 lines covered, 1,200 unt…", "[1,200 no report]"]
}

const demo = embed "../demo/"

test "the demo shows the README's numbers" {
  for (path, contents) in demo { write_file(path, contents.utf8_lossy()) }
  reports: List<Path> = ["reports/api.info", "reports/browser.info", "reports/unit.info"]
  rows = rows_for(reports)
  expect rows[1] == "73.6% of 53 lines covered, 14 untested [1 stale]"
  expect rows[3] == "src/ [1 stale] 14 53 73.6% ■■■■■■■··· 68.2%"
  expect rows_for(reports, keys: "\r\r\r")[..2]
    == ["Project › src › checkout › payment.c", "56.3% of 16 lines covered, 7 untested"]
}
