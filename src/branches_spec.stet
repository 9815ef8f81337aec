// What a merge of branches has to be, and the proofs about it. Nothing here runs.
import ./counts { Runs, is_reached }
import ./measurement { Branch, LineNumber, Listed }

pub spec fn is_merge_of(merged: Map<Branch, Runs>, by_suite: [Listed]) -> Bool {
  (every _, runs in merged { runs.size == by_suite.size })
    and (every branch: Branch {
      is_disputed(branch.line, by_suite) or is_matched_by_number(branch, merged, by_suite)
    })
    and every line: LineNumber {
      if is_disputed(line, by_suite) { has_the_most_of_any_one(line, merged, by_suite) }
    }
}

// Whether one report lists a branch on this line that another, which has some there, doesn't.
pub spec fn is_disputed(line: Int, by_suite: [Listed]) -> Bool {
  any one in by_suite {
    any branch, _ in one {
      branch.line == line
        and any other in by_suite { has_some_on(line, other) and not other.has(branch) }
    }
  }
}

pub spec fn has_some_on(line: Int, listed: Listed) -> Bool {
  any branch, _ in listed { branch.line == line }
}

// Whether a branch is there just if a report lists it, with each suite's own count.
spec fn is_matched_by_number(
  branch: Branch,
  merged: Map<Branch, Runs>,
  by_suite: [Listed],
) -> Bool {
  runs = merged.get(branch) else return every listed in by_suite { not listed.has(branch) }
  (any listed in by_suite { listed.has(branch) })
    and every suite, listed in by_suite { runs.get(suite) == (listed.get(branch) else 0) }
}

// Whether a line has as many branches as the most that any one report lists, and whichever suites
// are on, as many taken as the most that any one of those took.
pub spec fn has_the_most_of_any_one(
  line: Int,
  merged: Map<Branch, Runs>,
  by_suite: [Listed],
) -> Bool {
  merged.count((branch, _) => branch.line == line) == most_listed(line, by_suite)
    and every is_on: List<Bool> {
      merged.count((branch, runs) => branch.line == line and is_reached(runs, is_on))
        == most_taken(line, by_suite, is_on)
    }
}

spec fn most_listed(line: Int, by_suite: [Listed]) -> Int {
  by_suite.map(listed => listed_on(line, listed)).max() else 0
}

spec fn most_taken(line: Int, by_suite: [Listed], is_on: [Bool]) -> Int {
  range_list(0, by_suite.size)
      .map(suite => if is_on.get(suite) == true { taken_on(line, by_suite[suite]) } else { 0 })
      .max()
    else 0
}

pub spec fn listed_on(line: Int, listed: Listed) -> Int {
  listed.count((branch, _) => branch.line == line)
}

pub spec fn taken_on(line: Int, listed: Listed) -> Int {
  listed.count((branch, runs) => branch.line == line and runs > 0)
}

// Where the reports disagree, a line never shows more taken than one suite that's on took by
// itself.
pub proof fn never_overstates(
  merged: Map<Branch, Runs>,
  by_suite: [Listed],
  line: LineNumber,
  is_on: List<Bool>,
) {
  require is_merge_of(merged, by_suite), is_disputed(line, by_suite)

  spec shown = merged.count((branch, runs) => branch.line == line and is_reached(runs, is_on))
  claim shown == 0 or any suite, listed in by_suite {
    is_on.get(suite) == true and shown <= taken_on(line, listed)
  }
}

pub spec fn ranked_runs(branch: Branch, listed: Listed) -> u64? {
  if not is_ranked_below(listed_on(branch.line, listed), branch) { return none }
  u64(is_ranked_below(taken_on(branch.line, listed), branch))
}

pub spec fn is_ranked_below(count: Int, branch: Branch) -> Bool {
  branch.label is :rank(rank) and rank < count
}

pub proof fn ranks_give_the_most(
  line: LineNumber,
  merged: Map<Branch, Runs>,
  ranked: [Listed],
  by_suite: [Listed],
) {
  require ranked.size == by_suite.size
  require every suite, own in ranked {
    every branch: Branch {
      if branch.line == line { own.get(branch) == ranked_runs(branch, by_suite[suite]) }
    }
  }

  require every branch: Branch {
    merged.has(branch) == any own in ranked { own.has(branch) }
  }

  require every branch, runs in merged {
    identical(runs, ranked.map(own => own.get(branch) else 0))
  }

  claim has_the_most_of_any_one(line, merged, by_suite)

  prove every listed in by_suite {
    0 <= taken_on(line, listed) <= listed_on(line, listed) <= most_listed(line, by_suite)
  }

  prove every branch: Branch {
    if branch.line == line {
      merged.has(branch) == is_ranked_below(most_listed(line, by_suite), branch)
    }
  }

  count_ranks(line, merged, most_listed(line, by_suite))
  prove every is_on: List<Bool> {
    merged.count((branch, runs) => branch.line == line and is_reached(runs, is_on))
      == most_taken(line, by_suite, is_on)
  } by {
    prove every branch, runs in merged {
      if branch.line == line {
        is_reached(runs, is_on) == is_ranked_below(most_taken(line, by_suite, is_on), branch)
      }
    }

    count_ranks(line, merged, most_taken(line, by_suite, is_on))
  }
}

// A line that has each rank below `count` has exactly that many such branches.
proof fn count_ranks(line: LineNumber, merged: Map<Branch, Runs>, count: Size) {
  require every branch: Branch {
    if branch.line == line and is_ranked_below(count, branch) { merged.has(branch) }
  }

  claim merged.count((branch, _) => branch.line == line and is_ranked_below(count, branch)) == count

  if count > 0 {
    count_ranks(line, merged, count - 1)
    last = Branch { line, label: :rank(count - 1) }
    if merged.entry_list().find_where(entry => entry.key == last) is some(at) {
      count_differs_at(
        merged.entry_list(),
        at,
        entry => entry.key.line == line and is_ranked_below(count, entry.key),
        entry => entry.key.line == line and is_ranked_below(count - 1, entry.key),
      )
    }
  }
}
