// What one report says about one source file, whatever format it came in.

pub type LineNumber = Int where it >= 1

// One way out of a condition. `label` tells it from the others on its line.
pub data Branch { line: LineNumber, label: Text }

// Many tools don't say where a function ends.
pub data Function { name: Text, first_line: LineNumber, last_line: LineNumber? = none }

pub data Measurement {
  lines: Map<LineNumber, u64> = Map(),  // How often each executable line ran.
  branches: Map<Branch, u64> = Map(),   // How often each branch was taken.
  functions: List<Function> = [],
  stated_lengths: List<Int> = [],  // Each length, in lines, that the report gives the file.
}
