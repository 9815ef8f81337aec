// Something for each line of a file. Lines count from 1 everywhere, as they do in a report and on
// the screen, and this is where a line's number becomes a position in a list.
import ./measurement { LineNumber }

pub type ByLine<T> { pub readonly in_order: List<T> }

pub fn ByLine.of<T>(take in_order: List<T>) -> ByLine<T> { ByLine { in_order } }

// This is also the last line's number.
pub fn ByLine.length(self) -> Size { @in_order.size }

pub fn ByLine.at(self, line: LineNumber) -> read T { @in_order[line - 1] }

pub fn ByLine.set(edit self, line: LineNumber, take item: T) { @in_order[line - 1] = item }

// Returns what's on a line, and on as many as `reach` lines on each side of it.
pub fn ByLine.around(self, line: LineNumber, reach: Size) -> [T] {
  @in_order[max(line - 1 - reach, 0)..min(line + reach, @in_order.size)]
}

pub fn ByLine.lines_where(self, passes: fn(T) -> Bool) -> List<LineNumber> {
  var lines = List<LineNumber>()
  for at, item in @in_order {
    if passes(item) { lines.push(at + 1) }
  }

  lines
}

// What claims use in place of `at`. It's none if the file has no such line.
pub spec fn ByLine.on<T: Copy>(self, line: Int) -> T? { @in_order.get(line - 1) }
