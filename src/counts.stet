// Every suite's counts for one file, side by side.
import ./measurement { Branch, LineNumber }

// How often each suite ran one line, or took one branch.
pub type Runs = List<u64>

// A line or a branch is a key here, so it's counted once however many reports list it.
pub data Counts { lines: Map<LineNumber, Runs> = Map(), branches: Map<Branch, Runs> = Map() }

// Whether a suite that's on ran the line, or took the branch.
pub spec fn is_reached(runs: [u64], is_on: [Bool]) -> Bool {
  any suite, count in runs { count > 0 and is_on.get(suite) == true }
}

// Turns a map for each suite into one map that has every suite's count.
pub fn side_by_side<K: Key + Copy + Owned>(by_suite: [Map<K, u64>]) -> Map<K, Runs> {
  claim every key: K {
    result.has(key) == any counts in by_suite { counts.has(key) }
  }

  claim every key, runs in result {
    identical(runs, by_suite.map(counts => counts.get(key) else 0))
  }

  var merged = Map<K, Runs>()
  for listed in by_suite {
    for key, _ in listed {
      if not merged.has(key) { merged[key] = by_suite.map(counts => counts.get(key) else 0) }
    }
  }

  merged
}
