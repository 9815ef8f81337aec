// Gives the built program tens of thousands of patterns. It has ten seconds to load each time.
import io
import ./driver

const file_count = 30_000

fn path_of(number: Int) -> Text { "src/m{number / 100}/f{number}.c" }

fn main() {
  check_each_spelling()
  check_reported_files()
}

// Each way to write a pattern with no *, with N for a package's number. The last is one pattern,
// given over and over.
const spellings: List<Text> = ["pkg/pN/index.c", "./pkg/pN/", `pkg\.\pN`, "pN", "pkg"]

// The search has to find these files, and they all have the same name.
fn check_each_spelling() {
  count = 20_000
  for number in 0..count {
    io.make_folders("pkg/p{number}", durable: false)
    io.save("pkg/p{number}/index.c", "step();\n", durable: false)
  }

  io.save("main.c", "step();\n")
  io.save("unit.info", "SF:main.c\nDA:1,1\nend_of_record\n")
  io.save("browser.info", "SF:main.c\nend_of_record\n")
  untested = "20,000 untested [20,000 no report]"
  for spelling in spellings {
    patterns = List.filled_by(count, number => spelling.replace("N", "{number}"))
    check_loading(
      patterns,
      [],
      "Project (1 file left out)",
      "0.0% of 20,000 lines covered, {untested}",
    )
    check_loading(["*.c"], patterns, "Project", "100.0% of 1 line covered, 0 untested")

    // With a slash in front, they match nothing here.
    absolute = patterns.map(pattern => "/{pattern}")
    check_loading(["*.c"], absolute, "Project", "0.0% of 20,001 lines covered, {untested}")
  }
}

fn check_reported_files() {
  write_project()
  paths = List.filled_by(file_count, number => path_of(number))
  check_loading(paths, [], "Project", "75.0% of 600,000 lines covered, 150,000 untested")
  check_loading(
    [],
    paths[..5000],
    "Project (5,000 files left out)",
    "75.0% of 500,000 lines covered, 125,000 untested",
  )

  started = Clock.monotonic()
  var refused = driver.start(includes: paths + ["src/m0/gone.c"])
  refused.press("", "no file that would be shown matches --include src/m0/gone.c")
  refused.expect_exit(1)
  check_time(started, "the refusal")
}

// Each file has 20 lines, of which the first 15 ran.
fn write_project() {
  runs = List.filled_by(20, at => "DA:{at + 1},{Int(at < 15)}\n").join("")
  var report = ""
  for folder in 0..file_count / 100 { io.make_folders("src/m{folder}", durable: false) }
  for number in 0..file_count {
    io.save("src/m{number / 100}/f{number}.c", "step();\n".repeat(20), durable: false)
    report.add("SF:{path_of(number)}\n{runs}end_of_record\n")
  }

  io.save("unit.info", report)
  io.save("browser.info", "SF:{path_of(0)}\nend_of_record\n")
}

fn check_loading(includes: [Text], excludes: [Text], top_line: Str, heading: Str) {
  started = Clock.monotonic()
  var program = driver.start(includes, excludes)
  program.press("", "q quit")
  check_time(started, heading)
  rows = program.rows()
  program.quit()
  if rows[0] != top_line or rows[1] != heading { panic("it shows {rows[..2]}, and not {heading}") }
}

fn check_time(started: MonotonicTime, shown: Str) {
  took = Clock.monotonic() - started
  if took > 10s { panic("it took {took} to show {shown}") }
}
