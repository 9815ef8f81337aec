// These tests run the real main on a fake terminal. Time is simulated, so waiting takes no time.
import file_details
import sockets { FakeSignals }
import system { FakeDisk, FakeEnv, FakeLog, FakeStdin, FakeStdout }
import unix { FakeTerminal }
import extra/tui
import ./fixtures { record, write_file, write_partly_run, write_sources }
import ./screen { rows_of }

fn disk_with_report() -> FakeDisk {
  var disk = FakeDisk.new()
  disk.files["cart.c"] = copy "one\ntwo\n".bytes
  disk.files["unit.info"] = copy "SF:cart.c\nDA:1,1\nDA:2,0\nend_of_record\n".bytes
  disk
}

with Env = FakeEnv { arguments: ["unit.info"] },
  Fs, Disk, FileInfo, FileControl = disk_with_report(),
  Log = FakeLog.new(),
  Signals = FakeSignals.new(),
  Stdin = FakeStdin { input: [], stays_open: true },
  Stdout, Console = FakeStdout.new(),
  Terminal = FakeTerminal.new()

fn set_options(options: Str, report: Str = "unit.info") {
  Env.arguments = options.words().map(word => Text(word)) + [Text(report)]
}

// Runs main, and returns the screen's rows after some keys.
fn rows_from_main(
  options: Str,
  keys: Str = "",
  report: Str = "unit.info",
  columns: Size = 80,
) -> List<Text> {
  set_options(options, report)
  Terminal.columns = columns
  Stdout.out.clear()
  if not keys.is_empty() { Stdin.after(1s, keys) }
  Stdin.after(2s, "q")
  expect main() == 0

  // The screen is read as it was just before the program left it.
  var pane = tui.Pane.new(columns, 24, 0)
  _ = pane.push(Stdout.out.cut_bytes("\x1b[?1049l").0)
  rows_of(pane.frame(0))
}

// Expects main to exit with 1 before it opens the screen, and returns its message.
fn refusal_of(options: Str) -> Text {
  set_options(options)
  Stdout.out.clear()
  Log.lines.clear()
  expect main() == 1 and Stdout.out.is_empty()
  Log.lines.join("\n").trim_prefix("untested: ")
}

fn shop_report(prefix: Str = "") -> Text {
  record("{prefix}src/a.js", [1, 1, 1, 0])
    + record("{prefix}test/a.test.js", [1, 1, 1, 1])
    + record("{prefix}vendor/v.js", [1, 0, 0, 0])
}

// A project with tests, vendored code and src/new.js, which its report doesn't name.
fn write_shop(report: Str) {
  write_sources(["src/a.js", "test/a.test.js", "vendor/v.js"])
  write_file("src/new.js", "one\ntwo\n   \nfour\nfive\n")
  write_file("unit.info", report)
}

const src_heading: List<Text> = [
  "Project (2 files left out)",
  "37.5% of 8 lines covered, 5 untested [1 no report]",
]

// Writes the folder real, with two reports in it, and the link proj, through which api.info goes.
fn write_linked_project(folder: Path) {
  io.make_folders("{folder}/real/src")
  file_details.make_symlink("real", "{folder}/proj")
  link = "{io.real_path(folder).trim_suffix("/")}/proj"
  io.save("{folder}/real/src/a.c", "one\ntwo\n")
  io.save("{folder}/real/unit.info", record("src/a.c", [1, 0]))
  io.save("{folder}/real/api.info", record("{link}/src/a.c", [0, 1]))
}

// src has 100 files that u.info partly ran, 12 stale, 12 missing and 120 that have no report.
fn write_marked_project() {
  var report = ""
  for number in 100..200 {
    write_file("src/{number}.c", "x\n".repeat(120))
    report.add(record("src/{number}.c", List.filled_by(120, at => Int(at < 90))))
  }

  for number in 10..22 {
    write_file("src/old{number}.c", "x\n")
    report.add(record("src/old{number}.c", [1, 1]) + record("src/gone{number}.c", [1]))
  }

  for number in 0..120 { write_file("src/new{number}.c", "x\n") }
  write_file("u.info", report)
  write_file("v.info", record("src/100.c", [1]))
}

// The terminal

test "q quits, and the terminal is put back" {
  // If the q were lost, the program would rightly keep running.
  run_as_written()
  Stdin.after(1s, "j")
  Stdin.after(2s, "q")
  expect main() == 0 and Terminal.mode is :normal
  expect Stdout.out.contains("cart.c")
}

test "Ctrl-C isn't a success" {
  run_as_written()
  Stdin.after(1s, "\x03")
  expect main() == 130
}

test "the terminal is put back after SIGTERM" {
  run_as_written()  // If the signal were lost, the program would rightly keep running.
  Signals.after(1s, :term)
  _ = main()
  expect Terminal.mode is :normal and Signals.exit_signal == :term
}

test "it says so if there's no terminal" {
  Terminal.attached = false
  expect main() == 1 and Log.lines.any(line => line.contains("can't use the terminal"))
}

// The reports and the root

test "it needs a report" {
  Env.arguments = []
  expect main() == 2
}

test "a missing report is named" {
  _ = Fs.files.swap_remove("unit.info")
  expect main() == 1 and Log.lines == ["untested: unit.info: no such file or folder"]
}

test "a report that can't be used is named, and the screen isn't opened" {
  Fs.files["unit.info"] = copy "SF:cart.c\nDA:1\n".bytes
  expect main() == 1 and Stdout.out.is_empty()
  expect Log.lines
    == ["untested: unit.info:2: a field is missing, or isn't a whole number from 0 up"]
}

test "--root and --strip say where a report's files are" {
  run_as_written()
  io.make_folders("work")
  io.save("work/pay.c", "one\n")
  io.save("ci.info", "SF:/ci/pay.c\nDA:1,1\nend_of_record\n")
  Env.arguments = ["--root", "work", "--strip", "/ci", "ci.info"]
  Stdin.after(1s, "q")
  expect main() == 0 and Stdout.out.contains("100.0%")
}

test "a link that --root names is followed, by a relative path as by an absolute one" {
  run_as_written()
  write_linked_project(".")
  write_linked_project("..")
  (root, folder) = each(
    ("/here/proj", "proj"),
    ("proj", "proj"),
    ("./proj", "proj"),
    ("proj/", "proj"),
    ("../proj", "../proj"),
  )
  api = "{folder}/api.info"
  rows = rows_from_main("--root {root} {folder}/unit.info", report: api)
  expect rows[1] == "100.0% of 2 lines covered, 0 untested"
  expect rows[3..5] == ["src/ 0 2 100.0% ■■■■■■■■■■ –", ""]
  expect rows_from_main("--root {root}", report: api)[1] == "50.0% of 2 lines covered, 1 untested"
}

test "a link that --root doesn't name isn't followed" {
  run_as_written()
  write_linked_project(".")
  expect rows_from_main("--root real proj/unit.info", report: "proj/api.info")[1]
    == "50.0% of 2 lines covered, 1 untested [1 no source]"
}

test "a link above the root is followed into the root, and not into a folder beside it" {
  run_as_written()
  for path in ["real/pkg/a.c", "real/lib/b.c"] { write_file(path, "one\ntwo\n") }
  file_details.make_symlink("real", "proj")
  write_file(
    "unit.info",
    record("/here/proj/pkg/a.c", [1])
      + "SF:/here/real/pkg/a.c\nDA:2,1\nend_of_record\n"
      + record("/here/proj/lib/b.c", [1]),
  )
  heading = "100.0% of 2 lines covered, 0 untested"
  expect rows_from_main("--root proj/pkg")[1] == "{heading} [1 no source]"
  expect rows_from_main("--root proj/pkg --exclude b.c")[..2]
    == ["Project (1 file left out)", heading]
}

test "a path is shown and matched by where it is: inside, outside, on a drive or past a dead link" {
  run_as_written()
  write_file("usr/x.h", "one\ntwo\n")
  file_details.make_symlink("nothing", "dead")
  names: List<Text> = ["usr/x.h", "/usr/x.h", `C:\w\y.c`, "dead/../z.c", "-gone.c"]
  write_file("unit.info", names.map(name => record(name)).join(""))
  top = rows_from_main("")
  expect top[1] == "50.0% of 2 lines covered, 1 untested [4 no source]"
  expect top[3..9].map(row => Text(row.cut(' ').0))
    == ["usr/", "-gone.c", "/usr/", "C:/", "dead/", ""]
  expect rows_from_main("", "jj\r\r")[0] == "Project › /usr › x.h"
  included = rows_from_main("--include ./usr")
  expect included[0] == "Project (2 files left out)" and included[1].ends_with("[2 no source]")
}

// Patterns

test "with no pattern, or an --exclude that matches nothing, the reports decide what's shown" {
  run_as_written()
  write_shop(shop_report())
  expect rows_from_main("")[..2] == ["Project", "66.7% of 12 lines covered, 4 untested"]
  expect rows_from_main("--exclude vend") == rows_from_main("")
}

test "files that are left out are counted only in the root's top line" {
  run_as_written()
  write_shop(shop_report() + record("/usr/include/x.h", [1]))
  options = "--exclude vendor/ --exclude *.test.js --exclude /usr"
  rows = rows_from_main(options)
  expect rows[..2] == ["Project (3 files left out)", "75.0% of 4 lines covered, 1 untested"]
  expect rows[3..5] == ["src/ 1 4 75.0% ■■■■■■■··· –", ""]
  expect rows_from_main(options, "\r")[0] == "Project › src"
  expect rows_from_main("--exclude vendor")[0] == "Project (1 file left out)"
}

test "only --exclude leaves out a file that's outside the root" {
  run_as_written()
  write_shop(shop_report() + record(each("/usr/include/x.h", `C:\ci\x.h`, "../x.h"), [1]))
  expect rows_from_main(each("--include src/a.js", "--include src/a.js --include x.h"))[..2]
    == ["Project (2 files left out)", "75.0% of 4 lines covered, 1 untested [1 no source]"]
}

test "a file counts once however many patterns match it, in any order" {
  run_as_written()
  write_shop(shop_report())
  write_sources(["src/test/t.js"])
  (excluded, heading) = each(
    ("./test", "25.0% of 16 lines covered, 12 untested [2 no report]"),
    ("test", "33.3% of 12 lines covered, 8 untested [1 no report]"),
  )
  var options: List<Text> = ["--include *.js"]
  options.insert(each(0, 1), "--include src/**/a.js")
  options.insert(each(0, 1, 2), "--exclude {excluded}")
  expect rows_from_main(options.join(" "))[..2] == ["Project (1 file left out)", heading]
}

test "a file that's left out still helps to choose its report's starting folder" {
  run_as_written()
  write_sources(["src/index.js", "packages/a/src/index.js", "packages/b/src/index.js"])
  report = "packages/a/coverage/all.info"
  write_file(
    report,
    record("src/index.js", [1, 0, 0, 0]) + record("packages/b/src/index.js", [1, 1, 1, 1]),
  )
  rows = rows_from_main("--include *.js --exclude packages/b", report: report)
  expect rows[1] == "12.5% of 8 lines covered, 7 untested [1 no report]"
  expect rows[3..6]
    == ["packages/ [1 no report] 4 4 0.0% ·········· –", "src/ 3 4 25.0% ■■········ –", ""]
}

test "an empty pattern, or one that goes up, is a usage error" {
  option = each("--include", "--exclude")
  Env.arguments = [option, each("", "../x"), "unit.info"]
  expect main() == 2 and Log.lines[0].contains(option)
}

test "each --include that matches nothing that's shown is named" {
  write_shop(shop_report())
  message = "no file that would be shown matches --include scr"
  expect refusal_of("--include src --include scr") == message
  expect refusal_of("--include scr --include src --include vendor/ --exclude v.js")
    == "{message} or --include vendor/"
}

test "patterns that leave no readable file are refused" {
  write_shop(shop_report() + each("", record("gone.c", [1])))
  expect refusal_of("--exclude *.js") == "the patterns leave no readable file"
}

test "reports with no readable source are refused, whatever the patterns" {
  write_shop(shop_report("/ci/job/"))
  expect refusal_of(each("--include src", "--exclude /ci", "--include src --exclude /ci"))
    == refusal_of("")
  expect refusal_of("").ends_with("Try --root or --strip")
}

// The search for files that no report names

test "--include finds a file that no report names, and its lines stay untested" {
  run_as_written()
  write_shop(shop_report())
  top = rows_from_main("--include src")
  expect top[..2] == src_heading
  expect top[22] == "1 [x] unit reaches 3 lines (37.5%), 3 of them alone"
  expect rows_from_main("--include src", "\r")[3..6]
    == ["new.js [no report] 4 4 0.0% ·········· –", "a.js 1 4 75.0% ■■■■■■■··· –", ""]
  source = rows_from_main("--include src", "\r\r")
  expect source[..2]
    == ["Project › src › new.js", "0.0% of 4 lines covered, 4 untested [no report]"]
  expect source[3..8]
    == ["1 ✗ 0 [·] │ one", "2 ✗ 0 [·] │ two", "3 │", "4 ✗ 0 [·] │ four", "5 ✗ 0 [·] │ five"]
  expect rows_from_main("--include src", "1")[1]
    == "0.0% of 8 lines covered, 8 untested (3 revealed) [1 no report]"
}

test "a file that no report names is enough to show" {
  run_as_written()
  write_shop(shop_report())
  expect rows_from_main("--include new.js")[..2]
    == ["Project (3 files left out)", "0.0% of 4 lines covered, 4 untested [1 no report]"]
}

test "the search passes over what a report names, and what's empty, binary or hidden" {
  run_as_written()
  write_shop(
    shop_report()
      + "SF:src/old.js\nDA:5,1\nend_of_record\n"
      + record("src/types.js", [])
      + record("src/gone.js", [1])
  )
  write_sources(["src/old.js", "src/types.js", "src/.cache/c.js", "src/.hidden.js"])
  write_file("src/empty.js", "")
  write_file("src/blank.js", " \t\r\n\n")
  write_file("src/logo.png", "PNG\x00\n")
  write_file("src/late.bin", "text\n".repeat(20_000) + "\x00")
  expect rows_from_main("--include src")[1]
    == "37.5% of 8 lines covered, 5 untested [1 stale, 1 no source, 1 no report]"
  expect rows_from_main("--include src", "\r")[3..9].map(row => Text(row.cut(' ').0))
    == ["new.js", "a.js", "gone.js", "old.js", "types.js", ""]
  expect refusal_of("--include src --include *.png").ends_with("matches --include *.png")
}

test "the search follows no link, and a pattern goes by where a report's path leads" {
  run_as_written()
  write_shop(shop_report().replace("vendor/v.js", `src\lib\v.js`))
  Fs.files["/elsewhere/x.js"] = copy "one\n".bytes
  file_details.make_symlink("new.js", "src/alias.js")
  file_details.make_symlink(".", "src/loop")
  file_details.make_symlink("../vendor", "src/lib")
  file_details.make_symlink("/elsewhere", "src/out")
  expect rows_from_main("--include src")[..2] == src_heading
}

test "a folder that can't be listed stops the program only if the search has to enter it" {
  run_as_written()
  write_shop(shop_report())
  write_sources(["node_modules/m.js"])
  if each(true, false) {
    file_details.chmod("node_modules", 0)
  } else {
    Fs.denied = ["node_modules"]
  }

  expect refusal_of("--include *.js") == "can't search node_modules: access is denied"
  expect rows_from_main("--include *.js --exclude node_modules")[1]
    == "50.0% of 16 lines covered, 8 untested [1 no report]"
  expect rows_from_main("--include ./src")[..2] == src_heading
}

test "a file that's found and can't be read is marked only as having no source" {
  run_as_written()
  write_shop(shop_report())
  file_details.chmod("src/new.js", 0)
  expect rows_from_main("--include src")[1] == "75.0% of 4 lines covered, 1 untested [1 no source]"
  expect refusal_of("--include new.js") == "the patterns leave no readable file"
}

// The heading

test "the heading, the row and the suite's reach are rounded up, but the bar isn't" {
  run_as_written()
  write_partly_run([("a.c", 2, 3)])
  rows = rows_from_main("")
  expect rows[1] == "66.7% of 3 lines covered, 1 untested"
  expect rows[3] == "a.c 1 3 66.7% ■■■■■■···· –"
  expect rows[22] == "1 [x] unit reaches 2 lines (66.7%), 2 of them alone"
}

test "marks that don't fit beside the heading go on the next line" {
  run_as_written()
  write_marked_project()
  options = "--include src u.info"
  heading = "74.3% of 12,120 lines covered, 3,120 untested"
  marks = "[12 stale, 12 no source, 120 no report]"
  for keys in ["", "\r"] {
    expect rows_from_main(options, keys, "v.info")[1..3] == [heading, marks]
  }

  without_u = rows_from_main(options, "\r1G", "v.info")
  expect without_u[1..3]
    == ["0.0% of 12,120 lines covered, 12,119 untested (8,999 revealed)", marks]
  expect without_u[3].starts_with("Name (244 of 244)")
    and without_u[19].starts_with("old21.c [stale]")
  expect without_u[23].ends_with("q quit")

  wide = rows_from_main(options, report: "v.info", columns: 120)
  expect wide[1] == "{heading} {marks}" and wide[2].starts_with("Name")
}

test "counts in marks have commas, and a heading that's too wide ends in an ellipsis" {
  run_as_written()
  for number in 0..1200 { Fs.files["src/new{number}.c"] = copy "x\n".bytes }
  write_partly_run([("src/a.c", 1, 1)])
  rows = rows_from_main("--include src")
  expect rows[1] == "0.1% of 1,201 lines covered, 1,200 untested [1,200 no report]"
  expect rows[3] == "src/ [1,200 no report] 1,200 1,201 0.1% ·········· –"
  expect rows_from_main("--include src", columns: 40)[1..3]
    == ["0.1% of 1,201 lines covered, 1,200 unt…", "[1,200 no report]"]
}
