// One source file, with every suite's report on it merged. A suite is known by its position among
// the reports.
import ./branches
import ./branches_spec
import ./counts { Counts, Runs }
import ./location { Location }
import ./measurement { Function, LineNumber, Measurement, Mismatch }

pub type Source = text(Text) | unreadable(reason: Text)

pub data SourceFile {
  location: Location,
  source: Source,
  is_unreported: Bool = false,
  length: Size = 0,  // In lines.
  counts: Counts = Counts {},
  functions: List<Function> = [],     // As the reports list them, so there may be repeats.
  stale: Map<Int, Mismatch> = Map(),  // The suites whose reports were left out, and why.
}

// What a suite's report adds to a line's count: nothing, if the report is stale.
spec fn runs_in(counts: Map<LineNumber, u64>, line: LineNumber, fits: Bool) -> Int {
  if fits { counts.get(line) else 0 } else { 0 }
}

// `reports` has an entry for each suite, which is empty if its report doesn't name this file.
pub fn merge(take location: Location, take text: Text, reports: [Measurement]) -> SourceFile {
  // Exactly the reports that disagree with the file's length are marked stale.
  claim every suite, report in reports {
    result.stale.has(suite) == not report.fits(text.lines().size)
  }

  // The file has just the lines that a report lists, unless that report is stale.
  claim every line: LineNumber {
    result.counts.lines.has(line)
      == any report in reports { report.fits(text.lines().size) and report.lines.has(line) }
  }

  // Each suite's counts are those in its own report.
  claim every line, runs in result.counts.lines {
    runs.size == reports.size and every suite, report in reports {
      runs[suite] == runs_in(report.lines, line, report.fits(text.lines().size))
    }
  }

  // A stale report adds no branch, and has no say in whether a line's numbers agree.
  claim branches_spec.is_merge_of(
    result.counts.branches,
    reports.map(report => if report.fits(text.lines().size) { report.branches } else { Map() }),
  )

  // A stale report's functions are left out too, as they'd divide the file in the wrong places.
  claim every function: Function {
    result.functions.has(function) == any report in reports {
      report.fits(text.lines().size) and report.functions.has(function)
    }
  }

  claim result.location == old location and result.source == :text(old text)
  claim result.length == text.lines().size

  length = text.lines().size
  var stale = Map<Int, Mismatch>()
  for suite, report in reports {
    if report.mismatch(length) is some(mismatch) { stale[suite] = mismatch }
  }

  usable = List.filled_by(reports.size, suite => if stale.has(suite) {
    Measurement {}
  } else {
    reports[suite]
  })

  counts = Counts {
    lines: side_by_side(usable.map(report => report.lines)),
    branches: branches.merge(usable.map(report => report.branches)),
  }

  functions = usable.flat_map(report => report.functions)
  SourceFile { location, source: :text(text), length, counts, functions, stale }
}

// Returns a file that no report names. Nothing says which of its lines are code, so each that isn't
// blank counts.
pub fn unreported(take location: Location, take text: Text, suite_count: Size) -> SourceFile {
  claim every line: LineNumber {
    result.counts.lines.has(line)
      == (text.lines().get(line - 1) is some(held)
        and any byte in held.bytes { byte != ' ' and byte != '\t' })
  }

  claim every _, runs in result.counts.lines {
    runs.size == suite_count and every count in runs { count == 0 }
  }

  claim result.counts.branches.size == 0 and result.functions.size == 0 and result.stale.size == 0
  claim result.is_unreported
    and result.location == old location
    and result.source == :text(old text)

  lines = text.lines()
  length = lines.size
  var counts = Counts {}
  for at, line in lines {
    if not is_blank(line) { counts.lines[at + 1] = List.filled(suite_count, u64(0)) }
  }

  SourceFile { location, source: :text(text), is_unreported: true, length, counts }
}

fn is_blank(line: Str) -> Bool { line.bytes.all(byte => byte is ' ' | '\t') }

// Turns a map for each suite into one map that has every suite's count.
fn side_by_side(by_suite: [Map<LineNumber, u64>]) -> Map<LineNumber, Runs> {
  claim every line: LineNumber {
    result.has(line) == any counts in by_suite { counts.has(line) }
  }

  claim every line, runs in result {
    identical(runs, by_suite.map(counts => counts.get(line) else 0))
  }

  var merged = Map<LineNumber, Runs>()
  for listed in by_suite {
    for line, _ in listed {
      if not merged.has(line) {
        merged[line] = by_suite.map(counts => counts.get(line) else 0)
      }
    }
  }

  merged
}
