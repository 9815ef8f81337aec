// What one report says about one source file, whatever format it came in.

pub type LineNumber = Int where it >= 1

// One way out of a condition. `numbers` is its block and its branch, as the report gives them.
pub data Branch { line: LineNumber, numbers: Text }

// How often each branch that a report lists was taken.
pub type Listed = Map<Branch, u64>

// Many tools don't say where a function ends.
pub data Function { name: Text, first_line: LineNumber, last_line: LineNumber? = none }

pub data Measurement {
  lines: Map<LineNumber, u64> = Map(),  // How often each executable line ran.
  branches: Listed = Map(),
  functions: List<Function> = [],
  stated_lengths: List<Int> = [],  // Each length, in lines, that the report gives the file.
}

// How a report disagrees with a file's length.
pub type Mismatch =
  | stated_length(Int)  // It says that the file has this many lines.
  | past_end(Int)       // It names this line, which the file doesn't have.

// Whether a report could have been made from a file that has `length` lines.
pub spec fn Measurement.fits(self, length: Int) -> Bool {
  (every stated in @stated_lengths { stated == length })
    and (every line, _ in @lines { line <= length })
    and (every branch, _ in @branches { branch.line <= length })
    and every function in @functions {
      function.first_line <= length and (function.last_line else 0) <= length
    }
}

// Returns why the report is stale for a file that has `length` lines, or none if it isn't.
pub fn Measurement.mismatch(self, length: Size) -> Mismatch? {
  claim (result is none) == @fits(length)

  if @stated_lengths.first_where(stated => stated != length) is some(stated) {
    return :stated_length(stated)
  }

  var last = 0
  for line, _ in @lines { last = max(last, line) }
  for branch, _ in @branches { last = max(last, branch.line) }
  for function in @functions {
    last = max(last, max(function.first_line, function.last_line else 0))
  }

  if last > length { :past_end(last) } else { none }
}
