// Merges the suites' branches in one file. Some runners number a line's branches afresh in each
// run. Where the reports disagree on a line's numbers, nothing says which branch is which, so each
// report's are known by rank instead, with the taken ones first.
import ./branches_spec {
  has_some_on, has_the_most_of_any_one, is_disputed, is_merge_of, is_ranked_below, listed_on,
  ranked_runs, ranks_give_the_most, taken_on,
}
import ./counts { Runs, side_by_side }
import ./measurement { Branch, LineNumber, Listed }

pub fn merge(by_suite: [Listed]) -> Map<Branch, Runs> {
  claim is_merge_of(result, by_suite)

  by_number = side_by_side(by_suite)
  disputed = disputed_lines(by_suite, by_number.keys())
  prove every line: LineNumber { disputed.has(line) == is_disputed(line, by_suite) }
  if disputed.is_empty() { return by_number }

  ranked = by_suite.map(listed => rank_on(disputed, listed))
  merged = side_by_side(ranked)
  prove every line in disputed { has_the_most_of_any_one(line, merged, by_suite) } by {
    ranks_give_the_most(line, merged, ranked, by_suite)
  }

  merged
}

// Returns the lines on which a report lists some of the `known` branches, but not all.
fn disputed_lines(by_suite: [Listed], known: [Branch]) -> Set<LineNumber> {
  claim every line: LineNumber {
    result.has(line) == any listed in by_suite {
      has_some_on(line, listed)
        and any branch in known { branch.line == line and not listed.has(branch) }
    }
  }

  var disputed = Set<LineNumber>()
  for listed in by_suite {
    lines = Set.of(listed.map((branch, _) => branch.line))
    for branch in known {
      if lines.has(branch.line) and not listed.has(branch) { disputed.add(branch.line) }
    }
  }

  disputed
}

// Returns one report's branches, with ranks for labels on these lines.
fn rank_on(lines: Set<LineNumber>, listed: Listed) -> Listed {
  claim every branch: Branch {
    result.get(branch)
      == if lines.has(branch.line) { ranked_runs(branch, listed) } else { listed.get(branch) }
  }

  var ranked = copy listed
  ranked.retain((branch, _) => not lines.has(branch.line))
  by_line = listed.entry_list().group_by(entry => entry.key.line)
  prove every line: LineNumber { by_line.has(line) or listed_on(line, listed) == 0 }
  for line, here in by_line {
    invariant every branch: Branch {
      ranked.get(branch)
        == if not lines.has(branch.line) {
          listed.get(branch)
        } else if _rest.has(branch.line) {
          none
        } else {
          ranked_runs(branch, listed)
        }
    }

    if not lines.has(line) { continue }
    taken = here.count(entry => entry.value > 0)
    prove here.size == listed_on(line, listed)
    prove taken == taken_on(line, listed)
    add_ranks(edit ranked, line, here.size, taken)
  }

  ranked
}

fn add_ranks(edit ranked: Listed, line: LineNumber, count: Size, taken: Size) {
  claim every branch: Branch {
    ranked.get(branch)
      == if branch.line == line and is_ranked_below(count, branch) {
        u64(is_ranked_below(taken, branch))
      } else {
        (old ranked).get(branch)
      }
  }

  for rank in 0..count {
    ranked[Branch { line, label: :rank(rank) }] = u64(rank < taken)
  }
}
