// Decides which lines of a file are shown, and which are folded away. Lines here count from 0.
import ./counts { Counts, is_reached }
import ./tally

// This many lines stay in view on each side of a gap.
const context = 2

// A shorter stretch isn't worth folding.
const shortest_fold = 5

// One row of the listing: the lines from `start` up to but not including `end`.
pub data Row { start: Size, end: Size }

pub fn Row.is_fold(self) -> Bool { @end > @start + 1 }

// A gap is a line that's untested, or that has an untaken branch.
pub spec fn is_gap(counts: Counts, is_on: [Bool], at: Int) -> Bool {
  (any line, runs in counts.lines { line == at + 1 and not is_reached(runs, is_on) })
    or any line, here in counts.branches {
      line == at + 1 and any runs in here { not is_reached(runs, is_on) }
    }
}

// Returns whether each line of a file is a gap.
pub fn find_gaps(counts: Counts, is_on: [Bool], length: Size) -> List<Bool> {
  claim result.size == length
  claim every at, found in result { found == is_gap(counts, is_on, at) }

  var gaps = List.filled(length, false)
  for line, runs in counts.lines {
    if tally.status(runs, is_on) is not :covered { gaps[line - 1] = true }
  }

  for line, here in counts.branches {
    if here.any(runs => tally.status(runs, is_on) is not :covered) { gaps[line - 1] = true }
  }

  gaps
}

// Returns the rows for a file with these gaps. `opened` has the folds that the user has opened.
pub fn fold(gaps: [Bool], opened: [Row]) -> List<Row> {
  claim shows_every_gap(result, gaps)

  // A fold has at least five lines, none of them opened or within two lines of a gap.
  claim every row in result {
    row.end == row.start + 1 or is_foldable(gaps, opened, row.start, row.end)
  }

  // Every such stretch is folded, as far as it goes.
  claim every row in result {
    not is_foldable(gaps, opened, row.start, max(row.start + 5, row.end + 1))
  }

  var rows = List<Row>(), start = 0
  while start < gaps.size {
    var end = start
    while end < gaps.size and can_hide(gaps, opened, end) { end += 1 }
    if end - start < shortest_fold { end = start + 1 }
    rows.push(Row { start, end })
    start = end
  }

  rows
}

pub spec fn shows_every_gap(rows: [Row], gaps: [Bool]) -> Bool {
  covers_in_order(rows, gaps.size) and every row in rows {
    row.end == row.start + 1 or every at in row.start..row.end { not gaps[at] }
  }
}

// Whether every line is in exactly one row, in order.
spec fn covers_in_order(rows: [Row], length: Int) -> Bool {
  (rows.last()?.end else 0) == length and every i, row in rows {
    row.start < row.end <= length and row.start == if i == 0 { 0 } else { rows[i - 1].end }
  }
}

spec fn is_foldable(gaps: [Bool], opened: [Row], start: Int, end: Int) -> Bool {
  start + 5 <= end <= gaps.size and every at in start..end { is_hideable(gaps, opened, at) }
}

spec fn is_hideable(gaps: [Bool], opened: [Row], at: Int) -> Bool {
  (every near in at - 2..=at + 2 { gaps.get(near) != true })
    and every row in opened { at < row.start or at >= row.end }
}

fn can_hide(gaps: [Bool], opened: [Row], at: Size) -> Bool {
  claim result == is_hideable(gaps, opened, at)

  nearby = gaps[max(at - context, 0)..min(at + context + 1, gaps.size)]
  not nearby.has(true) and not opened.any(row => row.start <= at < row.end)
}
