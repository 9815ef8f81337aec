// Counts what's covered, given which suites are on. `is_on` has an entry for each suite.
import ./counts { Counts, Runs, is_reached }
import ./location { Location }
import ./measurement { LineNumber }
import ./source_file

pub data Tally {
  lines: Size = 0,     // Executable lines, whichever suites are on.
  covered: Size = 0,   // Those that a suite that's on ran.
  revealed: Size = 0,  // Those that are untested only because the suites that ran them are off.
  branches: Size = 0,
  taken: Size = 0,
}

// One suite's part in a tally, whether it's on or off.
pub data Share {
  reached: Size,  // The lines that it ran.
  alone: Size,    // Those of them that no other suite that's on ran.
}

pub data Summary { tally: Tally, shares: List<Share> }

pub type Status = covered | revealed | never_run

spec fn is_revealed(runs: [u64], is_on: [Bool]) -> Bool {
  (any count in runs { count > 0 }) and not is_reached(runs, is_on)
}

pub fn status(runs: [u64], is_on: [Bool]) -> Status {
  claim (result is :covered) == is_reached(runs, is_on)
  claim (result is :never_run) == every count in runs { count == 0 }

  var found = Status.never_run
  for suite, count in runs {
    if count > 0 {
      if is_on[suite] { return :covered }
      found = :revealed
    }
  }

  found
}

// Returns how often the suites that are on ran a line, all together.
pub fn total_runs(runs: [u64], is_on: [Bool]) -> i128 {
  claim result == range_list(0, runs.size)
    .sum(suite => if is_on.get(suite) == true { Int(runs[suite]) } else { 0 })
  claim (result > 0) == is_reached(runs, is_on)

  var total: i128 = 0
  for suite, count in runs {
    if is_on[suite] { total += count }
  }

  total
}

spec fn is_only_reached_by(suite: Int, runs: [u64], is_on: [Bool]) -> Bool {
  (runs.get(suite) else 0) > 0
    and every other, count in runs { other == suite or count == 0 or is_on.get(other) != true }
}

fn is_alone(runs: [u64], is_on: [Bool], suite: Size) -> Bool {
  claim result == is_only_reached_by(suite, runs, is_on)

  if runs[suite] == 0 { return false }
  for other, count in runs {
    if other != suite and count > 0 and is_on[other] { return false }
  }

  true
}

pub fn count(counts: Counts, is_on: [Bool]) -> Tally {
  claim result.lines == counts.lines.size
  claim result.covered == counts.lines.count((_, runs) => is_reached(runs, is_on))
  claim result.revealed == counts.lines.count((_, runs) => is_revealed(runs, is_on))
  claim result.branches == counts.branches.values().sum(here => here.size)
  claim result.taken
    == counts.branches.values().sum(here => here.count(runs => is_reached(runs, is_on)))

  var branches = 0, taken = 0
  for _, here in counts.branches {
    branches += here.size
    taken += count_taken(here, is_on)
  }

  Tally {
    lines: counts.lines.size,
    covered: counts.lines.count((_, runs) => status(runs, is_on) is :covered),
    revealed: counts.lines.count((_, runs) => status(runs, is_on) is :revealed),
    branches,
    taken,
  }
}

// Returns how many of a line's branches a suite that's on took.
pub fn count_taken(branches: [Runs], is_on: [Bool]) -> Size {
  claim result == branches.count(runs => is_reached(runs, is_on))

  branches.count(runs => status(runs, is_on) is :covered)
}

pub fn summarize(counts: Counts, is_on: [Bool]) -> Summary {
  claim result.tally == count(counts, is_on) and result.shares.size == is_on.size
  claim every suite, part in result.shares { part == share(counts, is_on, suite) }

  shares = List.filled_by(is_on.size, suite => share(counts, is_on, suite))
  Summary { tally: count(counts, is_on), shares }
}

fn share(counts: Counts, is_on: [Bool], suite: Size) -> Share {
  claim result.reached == counts.lines.count((_, runs) => (runs.get(suite) else 0) > 0)
  claim result.alone == counts.lines.count((_, runs) => is_only_reached_by(suite, runs, is_on))

  Share {
    reached: counts.lines.count((_, runs) => runs[suite] > 0),
    alone: counts.lines.count((_, runs) => is_alone(runs, is_on, suite)),
  }
}

// Switching a suite off uncovers as many lines as it was said to run alone, and takes no line out
// of the total. Nothing calls this: it's here for its claim.
pub fn switching_off_reveals_share(counts: Counts, is_on: [Bool], suite: Size) -> Bool {
  require suite < is_on.size, is_on[suite]
  claim result

  var without = copy is_on
  without[suite] = false
  (before, after) = (count(counts, is_on), count(counts, without))
  alone = share(counts, is_on, suite).alone
  proof counts_after_switching_off(counts.lines.entry_list(), is_on, without, suite)
  after.lines == before.lines
    and after.covered == before.covered - alone
    and after.revealed == before.revealed + alone
}

proof fn counts_after_switching_off(
  lines: [MapEntry<LineNumber, Runs>],
  is_on: [Bool],
  without: [Bool],
  suite: Size,
) {
  require suite < is_on.size, is_on[suite], without == is_on.with_item_at(suite, false)
  claim lines.count(line => is_reached(line.value, without))
    == lines.count(line => is_reached(line.value, is_on))
      - lines.count(line => is_only_reached_by(suite, line.value, is_on))
  claim lines.count(line => is_revealed(line.value, without))
    == lines.count(line => is_revealed(line.value, is_on))
      + lines.count(line => is_only_reached_by(suite, line.value, is_on))

  if lines.last() is some(last) {
    counts_after_switching_off(lines[..lines.size - 1], is_on, without, suite)
  }
}

// Whichever suites are on, none has any part in a file that no report names. This too is here for
// its claim.
pub fn unreported_stays_untested(location: Location, text: Str, is_on: [Bool]) -> Summary {
  claim result.tally.covered == 0 and result.tally.revealed == 0
  claim every part in result.shares { part.reached == 0 and part.alone == 0 }

  summarize(source_file.unreported(location, text, is_on.size).counts, is_on)
}

pub fn Tally.untested(self) -> Int { @lines - @covered }

pub fn Tally.untaken(self) -> Int { @branches - @taken }

// Returns `part` in tenths of a percent of `whole`, or none if that's 0. It's rounded to the
// nearest, and a half goes up.
pub fn permille(part: Size, whole: Size) -> Int? {
  claim (result is none) == (whole == 0)
  claim if result is some(tenths) { -whole < 2 * (tenths * whole - part * 1000) <= whole }

  if whole == 0 { none } else { (part * 2000 + whole) / (2 * whole) }
}

// The same for covered lines, but it stops at 99.9% while a line is untested.
pub fn covered_permille(covered: Size, lines: Size) -> Int? {
  claim (result is none) == (lines == 0)
  claim if covered < lines { (result else 0) < 1000 }

  // Even then, it's less than a tenth of a point from the true value.
  claim if result is some(tenths) { -lines < tenths * lines - covered * 1000 < lines }

  nearest = try permille(covered, lines)
  if covered < lines { min(nearest, 999) } else { nearest }
}
