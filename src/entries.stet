// The rows of a ranked table.
import ./coverage { Coverage }
import ./location { Location }
import ./source_file { SourceFile }
import ./tally { Share, Summary, Tally }

// A file is known by its position in the Coverage, and a function by its position in the Outline.
pub type Target = folder | file(Size) | function(Size)

pub data Entry {
  name: Text,
  target: Target,
  summary: Summary,
  stale_files: Size = 0,  // Files in it that have a stale report.
  unreadable_files: Size = 0,
  unreported_files: Size = 0,
}

// A file that's somewhere below a folder. `child` is the name in that folder that leads to it.
data Member {
  at: Size,
  child: Child,
  summary: Summary,
  is_stale: Bool,
  is_unreadable: Bool,
  is_unreported: Bool,
}

data Child { name: Text, is_folder: Bool }

// Whether each of an entry's numbers is the total of these files'.
spec fn adds_up(entry: Entry, members: [Member]) -> Bool {
  total = entry.summary.tally
  total.lines == members.sum(member => member.summary.tally.lines)
    and total.covered == members.sum(member => member.summary.tally.covered)
    and total.revealed == members.sum(member => member.summary.tally.revealed)
    and total.branches == members.sum(member => member.summary.tally.branches)
    and total.taken == members.sum(member => member.summary.tally.taken)
    and entry.stale_files == members.count(member => member.is_stale)
    and entry.unreadable_files == members.count(member => member.is_unreadable)
    and entry.unreported_files == members.count(member => member.is_unreported)
    and every suite, share in entry.summary.shares {
      share.reached == members.sum(member => member.summary.shares.get(suite)?.reached else 0)
        and share.alone == members.sum(member => member.summary.shares.get(suite)?.alone else 0)
    }
}

spec fn child_of(row: Entry) -> Child { Child { name: row.name, is_folder: row.target is :folder } }

// Whether a row adds up just those of a folder's files that its name leads to, and opens them.
spec fn is_row_for_its_own(row: Entry, below: [Member]) -> Bool {
  own = below.filter(member => member.child == child_of(row))
  own.size > 0 and adds_up(row, own) and (row.target is :folder or row.target == :file(own[0].at))
}

// Whether there's exactly one row for each name that leads to some of these files.
spec fn has_one_row_each(rows: [Entry], below: [Member]) -> Bool {
  rows.all_distinct(row => child_of(row)) and every member in below {
    any row in rows { child_of(row) == member.child }
  }
}

// Returns everything at any depth below a folder, as one entry. The root is the empty path.
pub fn folder_total(coverage: Coverage, folder: [Text]) -> Entry {
  claim adds_up(result, files_below(coverage, folder))
  claim result.summary.shares.size == coverage.suites.size

  entry_for(folder.last() else "", :folder, files_below(coverage, folder), coverage.suites.size)
}

// Returns the files and folders that are directly in a folder, ranked.
pub fn in_folder(coverage: Coverage, folder: [Text]) -> List<Entry> {
  claim is_ranked(result)
  claim has_one_row_each(result, files_below(coverage, folder))
  claim every row in result { is_row_for_its_own(row, files_below(coverage, folder)) }
  claim every row in result { row.summary.shares.size == coverage.suites.size }

  // No untested line is left out of the table, or is in it twice.
  claim result.sum(row => left_in(row.summary))
    == files_below(coverage, folder).sum(member => left_in(member.summary))

  claim opens_every_file(result, coverage.files.value, folder)

  below = files_below(coverage, folder)
  rows = ranked(children(below, coverage.suites.size))
  prove every row in rows { opens_its_file(row, coverage.files.value, folder) } by {
    first_member_is_first_file(row, below, coverage, folder)
  }

  rows
}

// The members are in the files' order, so the first one with a name is the first file with it.
proof fn first_member_is_first_file(
  row: Entry,
  below: [Member],
  coverage: Coverage,
  folder: [Text],
) {
  require is_row_for_its_own(row, below), lists_files_below(below, coverage, folder)
  claim opens_its_file(row, coverage.files.value, folder)

  if below.find_where(member => member.child == child_of(row)) is some(first) {
    prove below.filter(member => member.child == child_of(row))[0] == below[first]
  }
}

// Switching a suite never takes a file's row away.
pub proof fn file_keeps_its_row(row: Entry, rows: [Entry], files: [SourceFile], folder: [Text]) {
  require opens_its_file(row, files, folder), opens_every_file(rows, files, folder)
  claim if row.target is :file(_) {
    any kept in rows { kept.name == row.name and kept.target == row.target }
  }
}

// Whether each file that's directly in the folder has a row, and each file's row opens that file.
pub spec fn opens_every_file(rows: [Entry], files: [SourceFile], folder: [Text]) -> Bool {
  (every row in rows { opens_its_file(row, files, folder) }) and every file in files {
    not is_directly_in(file.location, folder) or any row in rows {
      file.location.is_shown_as(folder.size, row.name) and row.target is :file(_)
    }
  }
}

pub spec fn opens_its_file(row: Entry, files: [SourceFile], folder: [Text]) -> Bool {
  :file(at) = row.target else return true
  at < files.size and every i in 0..=at {
    (is_directly_in(files[i].location, folder)
        and files[i].location.is_shown_as(folder.size, row.name))
      == (i == at)
  }
}

spec fn is_directly_in(location: Location, folder: [Text]) -> Bool {
  location.begins_with(folder) and location.names.size == folder.size + 1
}

spec fn left_in(summary: Summary) -> Int { summary.tally.lines - summary.tally.covered }

fn children(below: [Member], suite_count: Size) -> List<Entry> {
  claim has_one_row_each(result, below)
  claim every row in result { is_row_for_its_own(row, below) }
  claim every row in result { row.summary.shares.size == suite_count }
  claim result.sum(row => left_in(row.summary)) == below.sum(member => left_in(member.summary))

  groups = below.group_by(member => member.child)
  proof sum_by_groups(below, member => member.child, groups, member => left_in(member.summary))
  rows = groups.map((child, members) => {
    target: Target = if child.is_folder { :folder } else { :file(members[0].at) }
    entry_for(child.name, target, members, suite_count)
  })

  // The rows add up to the folder because each adds up its own group.
  prove every i, group in groups.entry_list() {
    left_in(rows[i].summary) == group.value.sum(member => left_in(member.summary))
  }

  rows
}

fn files_below(coverage: Coverage, folder: [Text]) -> List<Member> {
  claim lists_files_below(result, coverage, folder)

  var found = List<Member>()
  for at, file in coverage.files.value {
    if not file.location.is_below(folder) { continue }
    found.push(Member {
      at,
      child: Child {
        name: file.location.shown_name(folder.size),
        is_folder: file.location.names.size > folder.size + 1,
      },
      summary: coverage.summaries[at],
      is_stale: not file.stale.is_empty(),
      is_unreadable: file.source is :unreadable(_),
      is_unreported: file.is_unreported,
    })
  }

  found
}

// Whether each file below the folder is there once, under the right name and with its own numbers.
spec fn lists_files_below(members: [Member], coverage: Coverage, folder: [Text]) -> Bool {
  (every at, file in coverage.files.value {
    (any member in members { member.at == at })
      == (file.location.begins_with(folder) and file.location.names.size != folder.size)
  })
    and every i, member in members {
      describes_its_file(member, coverage, folder) and every j in 0..i { members[j].at < member.at }
    }
}

spec fn describes_its_file(member: Member, coverage: Coverage, folder: [Text]) -> Bool {
  coverage.files.get(member.at) is some(file)
    and coverage.summaries.get(member.at) == member.summary
    and file.location.is_shown_as(folder.size, member.child.name)
    and member.child.is_folder == (file.location.names.size != folder.size + 1)
    and member.is_stale == (file.stale.size > 0)
    and member.is_unreadable == (file.source is not :text(_))
    and member.is_unreported == file.is_unreported
}

// Only counts are added up, and never percentages.
fn entry_for(name: Str, target: Target, members: [Member], suite_count: Size) -> Entry {
  claim adds_up(result, members) and result.name == name and result.target == target
  claim result.summary.shares.size == suite_count
  claim left_in(result.summary) == members.sum(member => left_in(member.summary))

  tally = Tally {
    lines: members.sum(member => member.summary.tally.lines),
    covered: members.sum(member => member.summary.tally.covered),
    revealed: members.sum(member => member.summary.tally.revealed),
    branches: members.sum(member => member.summary.tally.branches),
    taken: members.sum(member => member.summary.tally.taken),
  }

  shares = List.filled_by(suite_count, suite => Share {
    reached: members.sum(member => member.summary.shares[suite].reached),
    alone: members.sum(member => member.summary.shares[suite].alone),
  })

  Entry {
    name,
    target,
    summary: Summary { tally, shares },
    stale_files: members.count(member => member.is_stale),
    unreadable_files: members.count(member => member.is_unreadable),
    unreported_files: members.count(member => member.is_unreported),
  }
}

// The most untested lines come first. Ties go to the most untaken branches, then to the most stale
// or unreadable files, since those may hide untested code, and then to the name.
spec fn may_precede(upper: Entry, lower: Entry) -> Bool {
  (a, b) = (upper.summary.tally, lower.summary.tally)
  if a.lines - a.covered != b.lines - b.covered { return a.lines - a.covered > b.lines - b.covered }
  if a.branches - a.taken != b.branches - b.taken {
    return a.branches - a.taken > b.branches - b.taken
  }

  if unmeasured(upper) != unmeasured(lower) { return unmeasured(upper) > unmeasured(lower) }
  upper.name <= lower.name
}

spec fn unmeasured(entry: Entry) -> Int { entry.stale_files + entry.unreadable_files }

pub spec fn is_ranked(rows: [Entry]) -> Bool {
  every i in 1..rows.size { may_precede(rows[i - 1], rows[i]) }
}

pub fn ranked(take entries: List<Entry>) -> List<Entry> {
  claim is_permutation(result, old entries) and is_ranked(result)

  // Whatever the ties do, no row has more untested lines than the one above it.
  claim every i in 1..result.size {
    result[i - 1].summary.tally.lines - result[i - 1].summary.tally.covered
      >= result[i].summary.tally.lines - result[i].summary.tally.covered
  }

  entries.sort_by(
    entry => (
      -entry.summary.tally.untested(),
      -entry.summary.tally.untaken(),
      -(entry.stale_files + entry.unreadable_files),
      entry.name[..],
    )
  )
  entries
}
