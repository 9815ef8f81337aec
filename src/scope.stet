// Which files are the project, by --include and --exclude.
import ./pattern { Pattern }
import ./source_file { SourceFile }

pub data Scope { includes: List<Pattern> = [], excludes: List<Pattern> = [] }

// A file outside the root needs no --include: its mark may be the only sign of a forgotten --strip.
pub fn Scope.keeps(self, path: [Text], is_outside_root: Bool) -> Bool {
  if @excludes.any(pattern => pattern.matches(path, is_outside_root)) { return false }
  is_outside_root or @includes.is_empty() or @includes.any(pattern => pattern.matches(path, false))
}

// Whether the search has to look at a path inside the root. With no --include, it looks at none.
pub fn Scope.is_searched(self, path: [Text]) -> Bool {
  @includes.any(pattern => pattern.could_match_within(path))
    and not @excludes.any(pattern => pattern.matches(path, false))
}

// The search never passes over a file that the patterns keep, or a folder on the way to it.
pub proof fn search_reaches_what_is_kept(scope: Scope, folder: List<Text>, path: List<Text>) {
  require folder.is_prefix_of(path), every name in path { not name.starts_with("/") }
  claim if scope.includes.size > 0 and scope.keeps(path, false) { scope.is_searched(folder) }

  prove every exclude in scope.excludes {
    if exclude.matches(folder, false) { exclude.matches(path, false) }
  } by {
    pattern.agrees_with_folders(exclude, folder, path)
  }
}

spec fn Scope.is_left_out(self, file: SourceFile) -> Bool {
  (any exclude in @excludes { exclude.matches(file.path, file.is_outside_root) })
    or (@includes.size > 0
      and not file.is_outside_root
      and every include in @includes { not include.matches(file.path, false) })
}

// Removes the files that are left out, and returns how many there were.
pub fn Scope.leave_out(self, edit files: List<SourceFile>) -> Size {
  // Each file that stays is there once, exactly as it was.
  claim identical(files, (old files).filter(file => not @is_left_out(file)))
  claim result == (old files).count(file => @is_left_out(file))

  count = files.size
  files.retain(file => @keeps(file.path, file.is_outside_root))
  count - files.size
}

// Returns each --include that matches none of these files.
pub fn Scope.unmatched_includes(self, files: [SourceFile]) -> List<Pattern> {
  @includes.filter(
    pattern => not files.any(file => pattern.matches(file.path, file.is_outside_root))
  )
}
