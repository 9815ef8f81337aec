import ./fixtures { location_of }
import ./measurement { Measurement }

// A file of `length` lines, of which each of two suites ran the first few.
fn file(path: Str, length: Size, unit: Size, browser: Size) -> SourceFile {
  reports = [unit, browser].map(reached => Measurement {
    lines: Map.of_pairs(List.filled_by(length, i => (i + 1, u64(Int(i < reached))))),
  })

  source_file.merge(location_of(path), "x\n".repeat(length), reports)
}

fn project() -> Coverage {
  Coverage.new(
    ["unit", "browser"],
    [
      file("src/tiny.c", 2, 2, 0),
      file("src/deep/huge.c", 98, 8, 4),
      file("src2/other.c", 100, 0, 99),
      file("main.c", 5, 1, 1),
    ],
  )
}

fn untested_in(coverage: Coverage, folder: [Text]) -> List<Text> {
  in_folder(coverage, folder).map(entry => "{entry.name} {entry.summary.tally.untested()}")
}

test "a folder's percentage comes from its lines, and not from its files' percentages" {
  total = folder_total(project(), ["src"]).summary.tally
  expect (total.covered, total.lines) == (10, 100)
  expect in_folder(project(), [])[0] == folder_total(project(), ["src"])
}

test "the most untested comes first" {
  expect untested_in(project(), []) == ["src 90", "main.c 4", "src2 1"]
  expect untested_in(project(), ["src"]) == ["deep 90", "tiny.c 0"]
}

// Returns a row with this many untested lines and untaken branches, among many that are covered.
fn row(name: Str, untested: Size, untaken: Size, stale: Size = 0, unreadable: Size = 0) -> Entry {
  covered = 90 - 10 * (untested + untaken)
  tally = Tally { lines: covered + untested, covered, branches: covered + untaken, taken: covered }
  summary = Summary { tally, shares: [] }
  Entry { name, target: :folder, summary, stale_files: stale, unreadable_files: unreadable }
}

test "ties go to untaken branches, then to files that couldn't be measured, and then to the name" {
  in_order = [
    row("g", 2, 0),
    row("f", 1, 2),
    row("e", 1, 1, stale: 2, unreadable: 1),
    row("d", 1, 1, unreadable: 2),
    row("c", 1, 1, stale: 1),
    row("a", 1, 1),
    row("b", 1, 1),
    row("A", 0, 5, stale: 5),
  ]
  expect ranked(in_order.reversed()) == in_order
}

test "having no report breaks no tie" {
  files = [
    file("c.c", 1, 0, 0),
    source_file.unreported(location_of("b.c"), "x\n", 2),
    file("a.c", 1, 0, 0),
  ]
  expect untested_in(Coverage.new(["unit", "browser"], files), []) == ["a.c 1", "b.c 1", "c.c 1"]
}

test "switching a suite off ranks everything again, and switching it on undoes that" {
  var coverage = project()
  coverage.toggle(1)
  expect untested_in(coverage, []) == ["src2 100", "src 90", "main.c 4"]
  coverage.toggle(1)
  expect coverage == project()
}

test "files that couldn't be measured are counted, and rank above covered ones" {
  stale = source_file.merge(location_of("z/old.c"), "x\n", [
    Measurement { stated_lengths: [2] },
    Measurement {},
  ])
  gone = SourceFile { location: location_of("z/gone.c"), source: :unreadable("missing") }
  [first, _] = in_folder(Coverage.new(["a", "b"], [file("a.c", 1, 1, 1), stale, gone]), [])
    else panic("two entries")
  expect first.name == "z" and first.stale_files == 1 and first.unreadable_files == 1
  expect first.summary.tally.lines == 0
}

test "a deleted file and a folder that took its name are kept apart" {
  gone = SourceFile { location: location_of("a"), source: :unreadable("it's a folder") }
  coverage = Coverage.new(["a", "b"], [gone, file("a/b.c", 1, 0, 0)])
  expect in_folder(coverage, []).map(entry => entry.target) == [:folder, :file(0)]
  expect in_folder(coverage, ["a"]).map(entry => entry.target) == [:file(1)]
}
