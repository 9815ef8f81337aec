// Decides which lines of a file are shown, and which are folded away.
import ./by_line { ByLine }
import ./counts { Counts, is_reached }
import ./measurement { LineNumber }
import ./tally

// This many lines stay in view on each side of a gap.
const context = 2

// A shorter stretch isn't worth folding.
const shortest_fold = 5

// One row of the listing, and the lines that it stands for.
pub data Row { first: LineNumber, last: LineNumber }

pub fn Row.line_count(self) -> Int { @last - @first + 1 }

pub fn Row.is_fold(self) -> Bool { @last > @first }

// A gap is a line that's untested, or that has an untaken branch.
pub spec fn is_gap(counts: Counts, is_on: [Bool], line: Int) -> Bool {
  (any counted, runs in counts.lines { counted == line and not is_reached(runs, is_on) })
    or any counted, here in counts.branches {
      counted == line and any runs in here { not is_reached(runs, is_on) }
    }
}

pub spec fn are_the_gaps(gaps: ByLine<Bool>, counts: Counts, is_on: [Bool]) -> Bool {
  every line in 1..=gaps.length() { gaps.on(line) == is_gap(counts, is_on, line) }
}

// Returns whether each line of a file is a gap.
pub fn find_gaps(counts: Counts, is_on: [Bool], length: Size) -> ByLine<Bool> {
  claim result.length() == length and are_the_gaps(result, counts, is_on)

  var gaps = ByLine.of(List.filled(length, false))
  for line, runs in counts.lines {
    if tally.status(runs, is_on) is not :covered { gaps.set(line, true) }
  }

  for line, here in counts.branches {
    if here.any(runs => tally.status(runs, is_on) is not :covered) { gaps.set(line, true) }
  }

  gaps
}

// Returns the rows for a file with these gaps. `opened` has the folds that the user has opened.
pub fn fold(gaps: ByLine<Bool>, opened: [Row]) -> List<Row> {
  claim shows_every_gap(result, gaps)

  // A fold has at least five lines, none of them opened or within two lines of a gap.
  claim every row in result {
    row.last == row.first or is_foldable(gaps, opened, row.first, row.last)
  }

  // Every such stretch is folded, as far as it goes.
  claim every row in result {
    not is_foldable(gaps, opened, row.first, max(row.first + 4, row.last + 1))
  }

  var rows = List<Row>(), first = 1
  while first <= gaps.length() {
    var next = first
    while next <= gaps.length() and can_hide(gaps, opened, next) { next += 1 }
    if next - first < shortest_fold { next = first + 1 }
    rows.push(Row { first, last: next - 1 })
    first = next
  }

  rows
}

pub spec fn shows_every_gap(rows: [Row], gaps: ByLine<Bool>) -> Bool {
  covers_in_order(rows, gaps.length()) and every row in rows {
    row.last == row.first or every line in row.first..=row.last { gaps.on(line) == false }
  }
}

// Whether every line is in exactly one row, in order.
spec fn covers_in_order(rows: [Row], length: Int) -> Bool {
  (rows.last()?.last else 0) == length and every i, row in rows {
    row.first <= row.last <= length and row.first == if i == 0 { 1 } else { rows[i - 1].last + 1 }
  }
}

spec fn is_foldable(gaps: ByLine<Bool>, opened: [Row], first: Int, last: Int) -> Bool {
  first + 4 <= last <= gaps.length()
    and every line in first..=last { is_hideable(gaps, opened, line) }
}

spec fn is_hideable(gaps: ByLine<Bool>, opened: [Row], line: Int) -> Bool {
  (every near in line - 2..=line + 2 { gaps.on(near) != true })
    and every row in opened { line < row.first or line > row.last }
}

fn can_hide(gaps: ByLine<Bool>, opened: [Row], line: LineNumber) -> Bool {
  claim result == is_hideable(gaps, opened, line)

  not gaps.around(line, context).has(true) and not opened.any(row => row.first <= line <= row.last)
}
