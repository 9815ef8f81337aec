// The rows of a ranked table.
import ./coverage { Coverage }
import ./tally { Summary }

// A file is known by its position in the Coverage, and a function by its position in the Outline.
pub type Target = folder | file(Size) | function(Size)

pub data Entry {
  name: Text,
  target: Target,
  summary: Summary,
  stale_files: Size = 0,  // Files in it that have a stale report.
  unreadable_files: Size = 0,
}

// Whether an entry's line counts are the totals of the files at these positions.
spec fn adds_up(coverage: Coverage, entry: Entry, members: [Size]) -> Bool {
  entry.summary.tally.lines == members.sum(i => coverage.summaries[i].tally.lines)
    and entry.summary.tally.covered == members.sum(i => coverage.summaries[i].tally.covered)
}

// Returns everything at any depth below a folder, as one entry. The root is the empty path.
pub fn folder_total(coverage: Coverage, folder: [Text]) -> Entry {
  claim adds_up(coverage, result, files_below(coverage, folder))

  entry_for(coverage, folder.last() else "", :folder, files_below(coverage, folder))
}

// Returns the files and folders that are directly in a folder, ranked.
pub fn in_folder(coverage: Coverage, folder: [Text]) -> List<Entry> {
  claim every entry in result {
    adds_up(
      coverage,
      entry,
      files_below(coverage, folder).filter(
        i => child_of(folder, coverage.files[i].path)
          == Child { name: entry.name, is_folder: entry.target is :folder }
      ),
    )
  }

  groups = files_below(coverage, folder).group_by(i => child_of(folder, coverage.files[i].path))
  ranked(groups.map((child, members) => {
    entry_for(
      coverage,
      child.name,
      if child.is_folder { :folder } else { :file(members[0]) },
      members,
    )
  }))
}

data Child { name: Text, is_folder: Bool }

// Returns the name in `folder` that leads to the file at `path`.
fn child_of(folder: [Text], path: [Text]) -> Child {
  Child { name: path[folder.size], is_folder: path.size > folder.size + 1 }
}

fn files_below(coverage: Coverage, folder: [Text]) -> List<Size> {
  claim every i: Size {
    result.has(i) == (i < coverage.files.size and is_below(coverage.files[i].path, folder))
  }

  claim every at in 1..result.size { result[at - 1] < result[at] }

  var found = List<Size>()
  for i, file in coverage.files.value {
    if is_below(file.path, folder) { found.push(i) }
  }

  found
}

fn is_below(path: [Text], folder: [Text]) -> Bool {
  path.size > folder.size and path[..folder.size] == folder
}

fn entry_for(coverage: Coverage, name: Str, target: Target, members: [Size]) -> Entry {
  Entry {
    name,
    target,
    summary: coverage.total(members),
    stale_files: members.count(i => not coverage.files[i].stale.is_empty()),
    unreadable_files: members.count(i => coverage.files[i].source is :unreadable(_)),
  }
}

// Puts the most untested lines first. Ties go to the most untaken branches, and then to the most
// files that couldn't be measured, since those may hide untested code.
pub fn ranked(take entries: List<Entry>) -> List<Entry> {
  claim is_permutation(result, old entries)
  claim every i in 1..result.size {
    result[i - 1].summary.tally.lines - result[i - 1].summary.tally.covered
      >= result[i].summary.tally.lines - result[i].summary.tally.covered
  }

  entries.sort_by(
    entry => (
      -entry.summary.tally.untested(),
      -entry.summary.tally.untaken(),
      -(entry.stale_files + entry.unreadable_files),
      entry.name[..],
    )
  )
  entries
}
