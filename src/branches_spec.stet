// What a merge of branches has to be, and the proofs about it. Nothing here runs.
import ./counts { Runs, is_reached }
import ./measurement { Branch, LineNumber, Listed }

// Whether a line is there just if a report lists a branch on it, and has the right branches.
pub spec fn is_merge_of(merged: Map<LineNumber, List<Runs>>, by_suite: [Listed]) -> Bool {
  (every line: LineNumber {
    merged.has(line) == any listed in by_suite { has_some_on(line, listed) }
  }) and every line, here in merged { is_merge_on(line, here, by_suite) }
}

pub spec fn is_merge_on(line: Int, here: [Runs], by_suite: [Listed]) -> Bool {
  (every runs in here { runs.size == by_suite.size })
    and if is_disputed(line, by_suite) {
      has_the_most_of_any_one(line, here, by_suite)
    } else {
      any known: List<Branch> {
        are_known_on(line, known, by_suite) and are_counts_of(known, here, by_suite)
      }
    }
}

// Whether one report lists a branch on this line that another, which has some there, doesn't.
spec fn is_disputed(line: Int, by_suite: [Listed]) -> Bool {
  any one in by_suite {
    any branch, _ in one {
      branch.line == line
        and any other in by_suite { has_some_on(line, other) and not other.has(branch) }
    }
  }
}

spec fn has_some_on(line: Int, listed: Listed) -> Bool {
  any branch, _ in listed { branch.line == line }
}

// Whether these are the branches that any report lists on a line, each once.
pub spec fn are_known_on(line: Int, known: [Branch], by_suite: [Listed]) -> Bool {
  known.all_distinct(branch => branch) and every branch: Branch {
    known.has(branch) == (branch.line == line and any listed in by_suite { listed.has(branch) })
  }
}

// Whether a line has just these branches, with each suite's own count for each.
pub spec fn are_counts_of(known: [Branch], here: [Runs], by_suite: [Listed]) -> Bool {
  here.size == known.size and every at, runs in here {
    every suite, listed in by_suite { runs.get(suite) == (listed.get(known[at]) else 0) }
  }
}

// Whether a line has as many branches as the most that any one report lists, and whichever suites
// are on, as many taken as the most that any one of those took.
spec fn has_the_most_of_any_one(line: Int, here: [Runs], by_suite: [Listed]) -> Bool {
  here.size == most_listed(line, by_suite) and every is_on: List<Bool> {
    here.count(runs => is_reached(runs, is_on)) == most_taken(line, by_suite, is_on)
  }
}

spec fn most_listed(line: Int, by_suite: [Listed]) -> Int {
  by_suite.map(listed => listed_on(line, listed)).max() else 0
}

spec fn most_taken(line: Int, by_suite: [Listed], is_on: [Bool]) -> Int {
  range_list(0, by_suite.size)
      .map(suite => if is_on.get(suite) == true { taken_on(line, by_suite[suite]) } else { 0 })
      .max()
    else 0
}

spec fn listed_on(line: Int, listed: Listed) -> Int {
  listed.count((branch, _) => branch.line == line)
}

spec fn taken_on(line: Int, listed: Listed) -> Int {
  listed.count((branch, runs) => branch.line == line and runs > 0)
}

// Where the reports disagree, a line never shows more taken than one suite that's on took by
// itself.
pub proof fn never_overstates(
  merged: Map<LineNumber, List<Runs>>,
  by_suite: [Listed],
  line: LineNumber,
  is_on: List<Bool>,
) {
  require is_merge_of(merged, by_suite), is_disputed(line, by_suite)

  spec shown = (merged.get(line) else []).count(runs => is_reached(runs, is_on))
  claim shown == 0 or any suite, listed in by_suite {
    is_on.get(suite) == true and shown <= taken_on(line, listed)
  }
}

// The rest proves that the code meets the spec.

// Whether each suite took as many of the `ranked` branches as of the others, and those come first.
pub spec fn has_taken_first(ranked: [Runs], by_number: [Runs], suite_count: Int) -> Bool {
  every rank, runs in ranked {
    runs.size == suite_count
      and every suite, times in runs { (times > 0) == (rank < count_taken_by(suite, by_number)) }
  }
}

pub spec fn count_taken_by(suite: Int, branches: [Runs]) -> Int {
  branches.count(runs => (runs.get(suite) else 0) > 0)
}

// How many of the known branches each report lists is enough to tell whether a line is disputed.
pub proof fn sizes_tell_a_dispute(
  line: LineNumber,
  known: [Branch],
  sizes: [Int],
  by_suite: [Listed],
) {
  require are_known_on(line, known, by_suite)
  require sizes == by_suite.map(listed => known.count(branch => listed.has(branch)))
  claim is_disputed(line, by_suite) == any size in sizes { size != 0 and size != known.size }
  claim (sizes.max() else 0) == most_listed(line, by_suite)

  prove every suite, listed in by_suite {
    sizes[suite] == listed_on(line, listed)
      and (sizes[suite] != 0) == has_some_on(line, listed)
      and (sizes[suite] == known.size) == every branch in known { listed.has(branch) }
  } by {
    known_count_the_same(line, known, listed)
  }
}

pub proof fn ranks_give_the_most(
  line: LineNumber,
  known: [Branch],
  by_number: [Runs],
  ranked: [Runs],
  by_suite: [Listed],
) {
  require are_known_on(line, known, by_suite), are_counts_of(known, by_number, by_suite)
  require ranked.size == most_listed(line, by_suite),
    has_taken_first(ranked, by_number, by_suite.size)
  claim has_the_most_of_any_one(line, ranked, by_suite)

  prove every suite, listed in by_suite {
    count_taken_by(suite, by_number) == taken_on(line, listed)
  } by {
    known_count_the_same(line, known, listed)
  }

  prove every listed in by_suite {
    0 <= taken_on(line, listed) <= listed_on(line, listed) <= most_listed(line, by_suite)
  }

  prove every is_on: List<Bool> {
    ranked.count(runs => is_reached(runs, is_on)) == most_taken(line, by_suite, is_on)
  } by {
    // Each suite took the first so many, so together they took as many as the one that took most.
    prove every rank, runs in ranked {
      is_reached(runs, is_on) == (rank < most_taken(line, by_suite, is_on))
    }

    count_first(ranked, most_taken(line, by_suite, is_on), runs => is_reached(runs, is_on))
  }
}

// Going through a line's known branches finds as many of a report's as going through the report.
proof fn known_count_the_same(line: LineNumber, known: [Branch], listed: Listed) {
  require known.all_distinct(branch => branch)
  require every branch, _ in listed { known.has(branch) == (branch.line == line) }
  claim known.count(branch => listed.has(branch)) == listed_on(line, listed)
  claim known.count(branch => (listed.get(branch) else 0) > 0) == taken_on(line, listed)

  count_by_keys(known, listed, 0)
  count_by_keys(known, listed, 1)
}

proof fn count_by_keys(keys: [Branch], listed: Listed, least: Int) {
  require keys.all_distinct(branch => branch)
  claim keys.count(branch => listed.get(branch) is some(times) and times >= least)
    == listed.count((branch, times) => keys.has(branch) and times >= least)

  if keys.last() is some(last) {
    earlier = keys[..keys.size - 1]
    count_by_keys(earlier, listed, least)
    if listed.entry_list().find_where(entry => entry.key == last) is some(at) {
      count_differs_at(
        listed.entry_list(),
        at,
        entry => keys.has(entry.key) and entry.value >= least,
        entry => earlier.has(entry.key) and entry.value >= least,
      )
    }
  }
}

proof fn count_first<T: Exact>(items: [T], first: Int, passes: fn(T) -> Bool) {
  require first >= 0, every at, item in items { passes(item) == (at < first) }
  claim items.count(passes) == min(first, items.size)

  if items.size > 0 { count_first(items[..items.size - 1], first, passes) }
}
