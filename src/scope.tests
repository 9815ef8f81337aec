// Compares what's loaded under generated patterns with a plain model of README.md's rules.
import file_details
import system { FakeDisk }
import ./coverage { Coverage }
import ./entries
import ./fixtures { pattern_of }
import ./disk/load

with Fs, Disk, FileInfo, FileControl = FakeDisk.new()

const paths: List<Text> = ["top.c", "a/one.c", "a/two.h", "a/b/one.c", "b/a/x.h", "/usr/a/y.h"]

// `matched` has an x for each of `paths` that the pattern matches, worked out by hand.
table Sample | written: Str | matched: Str {
  any_a      | "a"          | ".xxxxx"
  root_a     | "./a"        | ".xxx.."
  any_b      | "b/"         | "...xx."
  sources    | "*.c"        | "xx.x.."
  headers    | "**/*.h"     | "..x.xx"
  shallow    | "*/one.c"    | ".x...."
  deep       | `a\**\one.c` | ".x.x.."
  absolute   | "/usr"       | ".....x"
}

// What the disk and the report have of a file. One that's there has two lines.
type State = reported | unreported | stale | no_lines | missing | binary | denied

fn State.is_named(self) -> Bool { self is :reported | :stale | :no_lines | :missing }

fn write_project(states: [State]) {
  var report = "SF:main.py\nDA:1,1\nend_of_record\n"
  Fs.files["project/main.py"] = copy "one\n".bytes
  for at, path in paths {
    state = states[at]
    lines = match state {
      :stale => "DA:3,1\n"
      :no_lines => ""
      else => "FN:1,f\nDA:1,1\nDA:2,0\nBRDA:1,0,0,0\n"
    }

    if state.is_named() { report.add("SF:{path}\n{lines}end_of_record\n") }
    if state is :missing { continue }
    on_disk = if path.starts_with("/") { path } else { "project/{path}" }
    Fs.files[on_disk] = copy (if state is :binary { "one\n\x00\n" } else { "one\ntwo\n" }).bytes
    if state is :denied { file_details.chmod(system.any_path(on_disk), 0) }
  }

  // Both reports name the same files, and each still has to count once.
  for name in ["unit.info", "browser.info"] { Fs.files[name] = copy report.bytes }
}

fn load_with(includes: [Sample], excludes: [Sample]) -> Coverage {
  scope = Scope { includes: patterns_of(includes), excludes: patterns_of(excludes) }
  load.read(["unit.info", "browser.info"], "project", [], scope)
}

fn patterns_of(samples: [Sample]) -> PatternSet {
  PatternSet(samples.map(sample => pattern_of(sample.written)))
}

fn has_match(samples: [Sample], at: Size) -> Bool {
  samples.any(sample => sample.matched[at] == 'x')
}

type Samples = List<Sample> where it.size <= 2

test "patterns choose the files that the model does, and change none that a report names" (
  states: [State; 6],
  includes: Samples,
  excludes: Samples,
) {
  run_as_written()
  write_project(states)
  var shown = List<Size>(), left_out = 0
  for at, path in paths {
    is_inside = not path.starts_with("/")
    is_wanted = if states[at].is_named() {
      includes.is_empty() or not is_inside or has_match(includes, at)
    } else {
      is_inside and has_match(includes, at) and states[at] is not :binary
    }

    if is_wanted and not has_match(excludes, at) {
      shown.push(at)
    } else if states[at].is_named() {
      left_out += 1
    }
  }

  has_source =
    shown.any(at => not paths[at].starts_with("/") and states[at] is not :missing | :denied)
  if includes.any(sample => not has_source or not shown.any(at => has_match([sample], at))) {
    expect load_with(includes, excludes) fails load.Failure { .. }
    return
  }

  // No sample matches main.py.
  var expected = shown.map(at => paths[at])
  if includes.is_empty() { expected.push("main.py") } else { left_out += 1 }
  loaded = load_with(includes, excludes)
  expect loaded.files.map(file => file.location.text()).sorted() == expected.sorted()
  expect loaded.left_out == left_out
  for file in load_with([], []).files.value {
    expect loaded.files.has(file) == expected.has(file.location.text())
  }

  reported = shown.count(at => states[at] is :reported and not paths[at].starts_with("/"))
  unreported = shown.count(at => states[at] is :unreported)
  total = entries.folder_total(loaded, [])
  expect total.unreported_files == unreported
  expect total.summary.tally.untested() == reported + 2 * unreported
  expect total.summary.shares[0].reached == reported + Int(includes.is_empty())
}

test "whatever the disk does, the search fails or lists the same files" {
  write_project([:reported, :unreported, :stale, :unreported, :unreported, :unreported])
  simulate(() => {
    loaded = load_with([:any_a], []) catch _ { return }
    expect loaded.files.map(file => file.location.text()).sorted() == paths[1..5].sorted()
    for file in loaded.files.value {
      is_found = file.source is :text(_) and file.location.names != ["a", "two.h"]
      expect file.is_unreported == is_found and file.counts.lines.size == 2 * Int(is_found)
    }
  })
}
