// Every suite's counts for one file, side by side.
import ./measurement { LineNumber }

// How often each suite ran one line, or took one branch.
pub type Runs = List<u64>

// A line is a key here, so it's counted once however many reports list it.
pub data Counts {
  lines: Map<LineNumber, Runs> = Map(),
  branches: Map<LineNumber, List<Runs>> = Map(),  // Each line's branches, if it has any.
}

pub fn Counts.is_empty(self) -> Bool { @lines.is_empty() and @branches.is_empty() }

// Whether a suite that's on ran the line, or took the branch.
pub spec fn is_reached(runs: [u64], is_on: [Bool]) -> Bool {
  any suite, count in runs { count > 0 and is_on.get(suite) == true }
}
