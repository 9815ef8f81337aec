// Compares the whole program, from the text of the reports to each table and the screen, with a
// plain model that's written from SPEC.md and shares no code with it.
import io
import random
import system { FakeDisk }
import ./disk/load
import ./screen { render, rows_of }

with Fs, Disk, FileInfo, FileControl = FakeDisk.new()

const paths: List<Text> = ["top.c", "a/one.c", "a/two.c", "a/b/deep.c", "ab/one.c"]
const suite_count = 3
const file_length = 6

type Suite = Int where 0 <= it < suite_count
type FileNumber = Int where 0 <= it < 5
type Line = Int where 1 <= it <= file_length + 1  // The last is past the end of every file.
type RunCount = Int where 0 <= it <= 2
type BranchNumber = Int where 0 <= it < 3

// One line of a report. `branch` is none if it's about the source line itself.
data Fact { suite: Suite, file: FileNumber, line: Line, branch: BranchNumber?, runs: RunCount }

fn is_stale(facts: [Fact], suite: Int, file: Int) -> Bool {
  facts.any(fact => fact.suite == suite and fact.file == file and fact.line > file_length)
}

// Returns the facts that count for the files whose paths start with `prefix`.
fn counted(facts: [Fact], prefix: Str) -> List<Fact> {
  facts.filter(
    fact => paths[fact.file].starts_with(prefix) and not is_stale(facts, fact.suite, fact.file)
  )
}

// Returns how many of those files have a stale report.
fn stale_files(facts: [Fact], prefix: Str) -> Int {
  stale = facts.filter(
    fact => paths[fact.file].starts_with(prefix) and is_stale(facts, fact.suite, fact.file)
  )
  Set.of(stale.map(fact => fact.file)).size
}

// Every file has one function, "middle", and its other lines are outside any.
fn in_function(facts: [Fact], name: Str) -> List<Fact> {
  facts.filter(fact => (2 <= fact.line <= 4) == (name == "middle"))
}

fn distinct(facts: [Fact], keep: fn(Fact) -> Bool) -> Int {
  Set.of(
    facts.filter(keep).map(fact => "{fact.file} {fact.line} {fact.branch.map(b => "{b}") else ""}")
  ).size
}

// Returns how many branches these facts come to, and how many of them are taken.
fn branch_totals(facts: [Fact], is_on: [Bool]) -> (Int, Int) {
  var branches = 0, taken = 0
  on_branches = facts.filter(fact => fact.branch is not none)
  for _, here in on_branches.group_by(fact => (fact.file, fact.line)) {
    reports = here.group_by(fact => fact.suite).values()
    is_agreed = reports.all(report => distinct(report, _ => true) == distinct(here, _ => true))

    // Reports that agree are counted together. Otherwise, each is counted alone.
    groups: List<List<Fact>> = if is_agreed { [here] } else { reports }
    branches += groups.map(group => distinct(group, _ => true)).max() else 0
    taken += groups.map(group => distinct(group, fact => fact.runs > 0 and is_on[fact.suite])).max()
      else 0
  }

  (branches, taken)
}

data Totals { lines: Int, covered: Int, revealed: Int, branches: Int, taken: Int }

fn totals(facts: [Fact], is_on: [Bool]) -> Totals {
  ran = facts.filter(fact => fact.runs > 0 and is_on[fact.suite])
  covered = distinct(ran, fact => fact.branch is none)
  (branches, taken) = branch_totals(facts, is_on)
  Totals {
    lines: distinct(facts, fact => fact.branch is none),
    covered,
    revealed: distinct(facts, fact => fact.branch is none and fact.runs > 0) - covered,
    branches,
    taken,
  }
}

fn expect_as_modeled(entry: Entry, facts: [Fact], is_on: [Bool]) {
  tally = entry.summary.tally
  expect totals(facts, is_on) == Totals {
    lines: tally.lines,
    covered: tally.covered,
    revealed: tally.revealed,
    branches: tally.branches,
    taken: tally.taken,
  }

  lines = facts.filter(fact => fact.branch is none)
  for suite, share in entry.summary.shares {
    with_it = distinct(lines, fact => fact.runs > 0 and (is_on[fact.suite] or fact.suite == suite))
    without_it =
      distinct(lines, fact => fact.runs > 0 and is_on[fact.suite] and fact.suite != suite)
    expect share.alone == with_it - without_it
    expect share.reached == distinct(lines, fact => fact.runs > 0 and fact.suite == suite)
  }
}

fn load_app(facts: [Fact]) -> App {
  io.make_folders("a/b")
  io.make_folders("ab")
  for path in paths { Fs.files[path] = copy "x\n".repeat(file_length).bytes }
  for suite in 0..suite_count {
    var report = paths.map(path => "SF:{path}\nFN:2,4,middle\nend_of_record\n").join("")
    for fact in facts.filter(fact => fact.suite == suite) {
      record = if fact.branch is some(way) { "BRDA:{fact.line},0,{way}" } else { "DA:{fact.line}" }
      report.add("SF:{paths[fact.file]}\n{record},{fact.runs}\nend_of_record\n")
    }

    Fs.files["{suite}.info"] = report.into_bytes()
  }

  App.new(load.read(["0.info", "1.info", "2.info"], ".", []))
}

fn expect_ranked(rows: [Entry]) {
  expect rows.map(row => row.summary.tally.covered - row.summary.tally.lines).is_sorted()
}

fn expect_file_as_modeled(file: OpenFile, facts: [Fact], is_on: [Bool]) {
  for line in 1..=file_length {
    here = totals(facts.filter(fact => fact.line == line), is_on)
    is_gap = here.covered < here.lines or here.taken < here.branches
    expect file.listing.gaps.at(line) == is_gap
    expect not is_gap or file.listing.rows.any(row => row.first == line and row.last == line)
  }

  choices = file.choices else return
  expect_ranked(choices.rows.value)
  for row in choices.rows.value { expect_as_modeled(row, in_function(facts, row.name), is_on) }
}

type Step = down | open | back | toggle(Suite)

fn take_step(edit app: App, edit is_on: List<Bool>, step: Step) {
  if step is :toggle(suite) { is_on[suite] = not is_on[suite] }
  app.act(match step {
    :down => :move(:down(1))
    :open => :open
    :back => :back
    :toggle(suite) => :toggle(suite)
  })
}

test "every table agrees with the model, after any steps" (facts: List<Fact>, steps: List<Step>) {
  run_as_written()  // A disk that fails only stops the program from starting.
  var app = load_app(facts), is_on = List.filled(suite_count, true)
  for step in steps.first_items(20) {
    take_step(edit app, edit is_on, step)
    folder = app.folder.map(name => name + "/").join("")
    expect_as_modeled(app.folder_total, counted(facts, folder), is_on)
    expect_ranked(app.contents.rows.value)
    names = paths.filter_map(path => path.strip_prefix(folder)).map(rest => Text(rest.cut('/').0))
    expect app.contents.rows.map(row => row.name).sorted() == Set.of(names).keys().sorted()
    for row in app.contents.rows.value {
      prefix = folder + row.name + if row.target is :folder { "/" } else { "" }
      expect_as_modeled(row, counted(facts, prefix), is_on)
      expect row.stale_files == stale_files(facts, prefix)
    }

    if app.file is some(file) {
      expect_file_as_modeled(file, counted(facts, folder + app.contents.current().name), is_on)
    }
  }
}

fn percentage(part: Int, whole: Int) -> Text {
  if whole == 0 { return "–" }

  // Go up while the next tenth is at least as near.
  var tenths = 0
  while ((tenths + 1) * whole - 1000 * part).abs() <= (tenths * whole - 1000 * part).abs() {
    tenths += 1
  }

  "{tenths / 10}.{tenths % 10}%"
}

fn covered_percentage(total: Totals) -> Text {
  nearest = percentage(total.covered, total.lines)
  if nearest == "100.0%" and total.covered < total.lines { "99.9%" } else { nearest }
}

fn stale_mark(facts: [Fact], prefix: Str, is_folder: Bool) -> Text {
  count = stale_files(facts, prefix)
  if count == 0 { "" } else if is_folder { " [{count} stale]" } else { " [stale]" }
}

fn heading_for(total: Totals) -> Text {
  if total.lines == 0 { return "No lines counted" }
  part = "{covered_percentage(total)} of {total.lines.with_noun("line")}"
  revealed = if total.revealed > 0 { " ({total.revealed} revealed)" } else { "" }
  "{part} covered, {total.lines - total.covered} untested{revealed}"
}

fn table_row_for(name: Str, total: Totals) -> Text {
  branches = percentage(total.taken, total.branches)
  if total.lines == 0 { return "{name} – 0 – {branches}" }
  revealed = if total.revealed > 0 { " +{total.revealed}" } else { "" }
  bar = "■".repeat(10 * total.covered / total.lines).pad_end(10).replace(" ", "·")
  part = covered_percentage(total)
  "{name} {total.lines - total.covered}{revealed} {total.lines} {part} {bar} {branches}"
}

fn source_row_for(line: Int, facts: [Fact], is_on: [Bool]) -> Text {
  here = facts.filter(fact => fact.line == line)
  own = here.filter(fact => fact.branch is none)
  runs = own.sum(fact => if is_on[fact.suite] { fact.runs } else { 0 })
  marks = List.filled_by(suite_count, suite => {
    if own.any(fact => fact.suite == suite and fact.runs > 0) { "{suite + 1}" } else { Text("·") }
  })

  var row = "{line}"
  if not own.is_empty() {
    row.add(" {if runs == 0 { "✗ " } else { "" }}{runs} [{marks.join("")}]")
  }

  total = totals(here, is_on)
  if total.branches > 0 { row.add(" {total.taken}/{total.branches}") }
  row + " │ x"
}

// Returns what the list of suites says about a suite's part in a folder, a file or a function.
fn share_note_for(suite: Int, facts: [Fact], is_on: [Bool]) -> Text {
  ran = facts.filter(fact => fact.branch is none and fact.runs > 0)
  reached = distinct(ran, fact => fact.suite == suite)
  if reached == 0 { return "reaches nothing here" }
  others = distinct(ran, fact => fact.suite != suite and is_on[fact.suite])
  alone = distinct(ran, fact => fact.suite == suite or is_on[fact.suite]) - others
  part = percentage(reached, totals(facts, is_on).lines)
  count = if alone == 0 { "none" } else { "{alone}" }
  ending = if is_on[suite] { "alone" } else { "now untested" }
  "reaches {reached.with_noun("line")} ({part}), {count} of them {ending}"
}

// The same for one line, given the facts about it.
fn line_note_for(suite: Int, facts: [Fact]) -> Text {
  var parts = List<Text>()
  if facts.any(fact => fact.branch is none) {
    runs =
      facts.sum(fact => if fact.suite == suite and fact.branch is none { fact.runs } else { 0 })
    parts.push(match runs {
      0 => "never ran it"
      1 => "ran it once"
      else => "ran it {runs} times"
    })
  }

  branches = facts.filter(fact => fact.branch is not none)
  if not branches.is_empty() {
    taken = distinct(branches, fact => fact.suite == suite and fact.runs > 0)
    (count, _) = branch_totals(branches, List.filled(suite_count, true))
    parts.push("took {taken} of {count.with_noun("branch", "branches")}")
  }

  if parts.is_empty() { "–" } else { parts.join(", ") }
}

// Returns what's selected, and what a suite does there unless its report is stale.
fn suite_note_for(suite: Int, app: App, facts: [Fact], is_on: [Bool]) -> (Text, Text) {
  name = app.contents.current().name
  file = app.file else return (name, share_note_for(suite, facts, is_on))
  if file.choices?.current().name is some(function) {
    return (function, share_note_for(suite, in_function(facts, function), is_on))
  }

  row = file.listing.current() else panic("every file has lines")
  here = facts.filter(fact => row.first <= fact.line <= row.last)
  if row.last == row.first { return ("line {row.last}", line_note_for(suite, here)) }
  reached = distinct(here, fact => fact.suite == suite and fact.branch is none and fact.runs > 0)
  ("lines {row.first} to {row.last}", "reaches {reached} of these lines")
}

fn expect_suites_on_screen(screen: [Text], app: App, facts: [Fact], is_on: [Bool]) {
  selected = app.contents.current()
  path = (app.folder + [selected.name]).join("/")
    + if selected.target is :folder { "/" } else { "" }
  for suite in 0..suite_count {
    (subject, note) = suite_note_for(suite, app, counted(facts, path), is_on)
    is_marked = paths.find(path) is some(file) and is_stale(facts, suite, file)
    said = if is_marked { "stale: it names line 7, but the file has 6" } else { note }
    expect screen[19].starts_with("─ Suites · {subject} ─")
    expect screen[20 + suite]
      == "{suite + 1} [{if is_on[suite] { "x" } else { " " }}] {suite} {said}"
  }
}

fn expect_file_on_screen(screen: [Text], file: OpenFile, facts: [Fact], is_on: [Bool]) {
  for line in 1..=file_length {
    here = totals(facts.filter(fact => fact.line == line), is_on)
    is_gap = here.covered < here.lines or here.taken < here.branches
    is_shown = screen.any(row => row.starts_with("{line} ") and row.ends_with("│ x"))
    expect screen.has(source_row_for(line, facts, is_on))
      or (not is_gap and not is_shown and screen.any(row => row.contains("lines folded")))
  }

  choices = file.choices else return
  for at, row in choices.rows.value {
    expect screen[3 + at] == table_row_for(row.name, totals(in_function(facts, row.name), is_on))
  }
}

fn expect_screen_as_modeled(edit app: App, facts: [Fact], is_on: [Bool]) {
  screen = rows_of(render(edit app, size: (100, 24)))
  expect_suites_on_screen(screen, app, facts, is_on)

  folder = app.folder.map(name => name + "/").join("")
  path = if app.file is none { folder } else { folder + app.contents.current().name }
  expect screen[0] == "Project/{path}".trim_suffix("/").replace("/", " › ")
  expect screen[1]
    == heading_for(totals(counted(facts, path), is_on)) + stale_mark(facts, path, app.file is none)
  if app.file is some(file) {
    return expect_file_on_screen(screen, file, counted(facts, path), is_on)
  }

  for at, row in app.contents.rows.value {
    name = row.name + if row.target is :folder { "/" } else { "" }
    marked = name + stale_mark(facts, folder + name, row.target is :folder)
    expect screen[3 + at] == table_row_for(marked, totals(counted(facts, folder + name), is_on))
  }
}

// A generated list of facts is short, so it seldom has two about one line. This draws many.
fn many_facts(seed: u64) -> List<Fact> {
  var rng = random.new(seed)
  List.filled_by(rng.below(150), _ => Fact {
    suite: rng.below(suite_count),
    file: rng.below(paths.size),
    line: if rng.below(40) == 0 { file_length + 1 } else { 1 + rng.below(file_length) },
    branch: if rng.below(4) == 0 { rng.below(3) } else { none },
    runs: rng.below(3),
  })
}

test "the screen shows the model's numbers, from the root down to the source" (
  seed: u64,
  steps: List<Step>,
) {
  run_as_written()  // A disk that fails only stops the program from starting.
  facts = many_facts(seed)
  var app = load_app(facts), is_on = List.filled(suite_count, true)
  for step in steps.first_items(8) {
    take_step(edit app, edit is_on, step)
    expect_screen_as_modeled(edit app, facts, is_on)
  }

  // Whatever the steps were, go on down to a file, and switch a suite there.
  while app.file is none { app.act(:open) }
  for step in [Step.toggle(Int(seed % suite_count)), :open, :down, :down] {
    take_step(edit app, edit is_on, step)
    expect_screen_as_modeled(edit app, facts, is_on)
  }
}

// Crowds branches onto two lines of the first file. Each suite lists the line's usual numbers, or
// none, or some of its own, so the reports agree about as often as they don't.
fn crowded_branches(seed: u64) -> List<Fact> {
  var rng = random.new(seed), facts = List<Fact>()
  for line in 1..=2 {
    usual = rng.below(8)
    for suite in 0..suite_count {
      listed = [usual, usual, 0, rng.below(8)][rng.below(4)]
      for branch in 0..3 {
        if ((listed >> branch) & 1) == 1 {
          facts.push(Fact { suite, file: 0, line, branch, runs: rng.below(3) })
        }
      }
    }
  }

  if rng.below(4) == 0 {
    facts.push(Fact {
      suite: rng.below(suite_count),
      file: 0,
      line: file_length + 1,
      branch: none,
      runs: 1,
    })
  }

  facts
}

test "a line's branches are the model's, however each report numbers them" (seed: u64) {
  run_as_written()  // A disk that fails only stops the program from starting.
  facts = crowded_branches(seed)
  var app = load_app(facts), is_on = List.filled(suite_count, true)
  while app.contents.current().name != paths[0] { app.act(:move(:down(1))) }
  app.act(:open)
  app.act(:open)

  // This goes through every set of suites that can be on.
  for suite in [0, 1, 0, 2, 0, 1, 0, 2] {
    take_step(edit app, edit is_on, :toggle(suite))
    expect_as_modeled(app.contents.current(), counted(facts, paths[0]), is_on)
    expect_screen_as_modeled(edit app, facts, is_on)
  }
}
