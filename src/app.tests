// Compares the whole program, from the text of the reports to each table, with a plain model that's
// written from SPEC.md and shares no code with it.
import io
import system { FakeDisk }
import ./load

with Fs, Disk, FileInfo, FileControl = FakeDisk.new()

const paths: List<Text> = ["top.c", "a/one.c", "a/two.c", "a/b/deep.c", "ab/one.c"]
const suite_count = 3
const file_length = 6

type Suite = Int where 0 <= it < suite_count
type FileNumber = Int where 0 <= it < 5
type Line = Int where 1 <= it <= file_length + 1  // The last is past the end of every file.
type RunCount = Int where 0 <= it <= 2

// One line of a report. `branch` is none if it's about the source line itself.
data Fact { suite: Suite, file: FileNumber, line: Line, branch: Bool?, runs: RunCount }

// Returns the facts that count for the files whose paths start with `prefix`.
fn counted(facts: [Fact], prefix: Str) -> List<Fact> {
  facts.filter(fact => {
    is_stale = facts.any(
      other => other.suite == fact.suite and other.file == fact.file and other.line > file_length
    )
    paths[fact.file].starts_with(prefix) and not is_stale
  })
}

fn distinct(facts: [Fact], keep: fn(Fact) -> Bool) -> Int {
  Set.of(
    facts.filter(keep).map(fact => "{fact.file} {fact.line} {fact.branch.map(b => "{b}") else ""}")
  ).size
}

fn expect_as_modeled(entry: Entry, facts: [Fact], is_on: [Bool]) {
  lines = facts.filter(fact => fact.branch is none)
  branches = facts.filter(fact => fact.branch is not none)
  covered = distinct(lines, fact => fact.runs > 0 and is_on[fact.suite])
  tally = entry.summary.tally
  expect tally.lines == distinct(lines, _ => true) and tally.covered == covered
  expect tally.revealed == distinct(lines, fact => fact.runs > 0) - covered
  expect tally.branches == distinct(branches, _ => true)
  expect tally.taken == distinct(branches, fact => fact.runs > 0 and is_on[fact.suite])

  for suite, share in entry.summary.shares {
    with_it = distinct(lines, fact => fact.runs > 0 and (is_on[fact.suite] or fact.suite == suite))
    without_it =
      distinct(lines, fact => fact.runs > 0 and is_on[fact.suite] and fact.suite != suite)
    expect share.alone == with_it - without_it
    expect share.reached == distinct(lines, fact => fact.runs > 0 and fact.suite == suite)
  }
}

fn load_app(facts: [Fact]) -> App {
  io.make_folders("a/b")
  io.make_folders("ab")
  for path in paths { Fs.files[path] = copy "x\n".repeat(file_length).bytes }
  for suite in 0..suite_count {
    var report = paths.map(path => "SF:{path}\nFN:2,4,middle\nend_of_record\n").join("")
    for fact in facts.filter(fact => fact.suite == suite) {
      record = if fact.branch is some(way) { "BRDA:{fact.line},0,{way}" } else { "DA:{fact.line}" }
      report.add("SF:{paths[fact.file]}\n{record},{fact.runs}\nend_of_record\n")
    }

    Fs.files["{suite}.info"] = report.into_bytes()
  }

  App.new(load.read(["0.info", "1.info", "2.info"], ".", []))
}

fn expect_ranked(rows: [Entry]) {
  expect rows.map(row => row.summary.tally.covered - row.summary.tally.lines).is_sorted()
}

fn expect_file_as_modeled(file: OpenFile, facts: [Fact], is_on: [Bool]) {
  for line in 1..=file_length {
    here = facts.filter(fact => fact.line == line)
    is_gap = distinct(here, _ => true) > distinct(here, fact => fact.runs > 0 and is_on[fact.suite])
    expect file.listing.gaps[line - 1] == is_gap
    expect not is_gap or file.listing.rows.any(row => row.start == line - 1 and row.end == line)
  }

  choices = file.choices else return
  expect_ranked(choices.rows.value)
  for row in choices.rows.value {
    expect_as_modeled(
      row,
      facts.filter(fact => (2 <= fact.line <= 4) == (row.name == "middle")),
      is_on,
    )
  }
}

type Step = down | open | back | toggle(Suite)

test "every table agrees with the model, after any steps" (facts: List<Fact>, steps: List<Step>) {
  run_as_written()  // A disk that fails only stops the program from starting.
  var app = load_app(facts), is_on = List.filled(suite_count, true)
  for step in steps.first_items(20) {
    if step is :toggle(suite) { is_on[suite] = not is_on[suite] }
    app.act(match step {
      :down => :move(:down(1))
      :open => :open
      :back => :back
      :toggle(suite) => :toggle(suite)
    })

    folder = app.folder.map(name => name + "/").join("")
    expect_as_modeled(app.folder_total, counted(facts, folder), is_on)
    expect_ranked(app.contents.rows.value)
    names = paths.filter_map(path => path.strip_prefix(folder)).map(rest => Text(rest.cut('/').0))
    expect app.contents.rows.map(row => row.name).sorted() == Set.of(names).keys().sorted()
    for row in app.contents.rows.value {
      prefix = folder + row.name + if row.target is :folder { "/" } else { "" }
      expect_as_modeled(row, counted(facts, prefix), is_on)
      stale = facts.filter(fact => paths[fact.file].starts_with(prefix) and fact.line > file_length)
      expect row.stale_files == Set.of(stale.map(fact => fact.file)).size
    }

    if app.file is some(file) {
      expect_file_as_modeled(file, counted(facts, folder + app.contents.current().name), is_on)
    }
  }
}
