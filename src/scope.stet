// Which files are the project, by --include and --exclude.
import ./pattern { Pattern }
import ./source_file { SourceFile }

pub data Scope { includes: List<Pattern> = [], excludes: List<Pattern> = [] }

// A file outside the root needs no --include: its mark may be the only sign of a forgotten --strip.
pub fn Scope.keeps(self, path: [Text], is_outside_root: Bool) -> Bool {
  if @excludes.any(pattern => pattern.matches(path, is_outside_root)) { return false }
  is_outside_root or @includes.is_empty() or @includes.any(pattern => pattern.matches(path, false))
}

// Whether the search has to look at a path inside the root. With no --include, it looks at none.
pub fn Scope.is_searched(self, path: [Text]) -> Bool {
  @includes.any(pattern => pattern.could_match_within(path))
    and not @excludes.any(pattern => pattern.matches(path, false))
}

// Removes the files that are left out, and returns how many there were.
pub fn Scope.leave_out(self, edit files: List<SourceFile>) -> Size {
  count = files.size
  files.retain(file => @keeps(file.path, file.is_outside_root))
  count - files.size
}

// Returns each --include that matches none of these files.
pub fn Scope.unmatched_includes(self, files: [SourceFile]) -> List<Pattern> {
  @includes.filter(
    pattern => not files.any(file => pattern.matches(file.path, file.is_outside_root))
  )
}
