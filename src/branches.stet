// Merges the suites' branches in one file. branches_spec says what the answer has to be.
import ./branches_spec
import ./counts { Runs }
import ./measurement { Branch, LineNumber, Listed }

// Returns each line's branches.
pub fn merge(by_suite: [Listed]) -> Map<LineNumber, List<Runs>> {
  claim branches_spec.is_merge_of(result, by_suite)

  lines = by_line(all_listed(by_suite))
  prove every line, known in lines {
    known.has(known[0]) and branches_spec.are_known_on(line, known, by_suite)
  }

  var merged = Map<LineNumber, List<Runs>>()
  for line, known in lines { merged[line] = merge_line(line, known, by_suite) }

  merged
}

fn all_listed(by_suite: [Listed]) -> Set<Branch> {
  claim every branch: Branch {
    result.has(branch) == any listed in by_suite { listed.has(branch) }
  }

  var all = Set<Branch>()
  for listed in by_suite {
    for branch, _ in listed { all.add(branch) }
  }

  all
}

fn by_line(all: Set<Branch>) -> Map<LineNumber, List<Branch>> {
  claim every line: LineNumber {
    result.has(line) == any branch in all { branch.line == line }
  }

  claim every _, here in result { here.size > 0 and here.all_distinct(branch => branch) }
  claim every line, here in result {
    every branch: Branch {
      here.has(branch) == (branch.line == line and all.has(branch))
    }
  }

  all.keys().group_by(branch => branch.line)
}

// Branches are matched by their numbers if each report lists all of the line's, or none.
fn merge_line(line: LineNumber, known: [Branch], by_suite: [Listed]) -> List<Runs> {
  proved require branches_spec.are_known_on(line, known, by_suite)
  claim branches_spec.is_merge_on(line, result, by_suite)

  by_number = known.map(branch => by_suite.map(listed => listed.get(branch) else 0))
  sizes = by_suite.map(listed => count_listed(known, listed))
  proof branches_spec.sizes_tell_a_dispute(line, known, sizes, by_suite)
  prove branches_spec.are_counts_of(known, by_number, by_suite)
  if sizes.all(size => size == 0 or size == known.size) { return by_number }

  ranked = by_rank(by_number, by_suite.size, sizes.max() else 0)
  proof branches_spec.ranks_give_the_most(line, known, by_number, ranked, by_suite)
  ranked
}

fn count_listed(known: [Branch], listed: Listed) -> Int {
  claim result == known.count(branch => listed.has(branch))

  if listed.is_empty() { return 0 }  // With a report for each package, nearly all are.
  known.count(branch => listed.has(branch))
}

// Some runners number a line's branches afresh in each run, and then nothing says which is which.
// So the first of `count` branches gets the first that each suite took, and so on.
fn by_rank(by_number: [Runs], suite_count: Size, count: Size) -> List<Runs> {
  claim result.size == count and branches_spec.has_taken_first(result, by_number, suite_count)

  taken = List.filled_by(suite_count, suite => taken_by(suite, by_number))
  List.filled_by(count, rank => taken.map(own => own.get(rank) else 0))
}

// Returns a suite's count for each branch that it took.
fn taken_by(suite: Size, branches: [Runs]) -> List<u64> {
  claim result.size == branches_spec.count_taken_by(suite, branches) and not result.has(0)

  branches.filter_map(runs => if runs[suite] > 0 { runs[suite] } else { none })
}
