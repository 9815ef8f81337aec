// Which files are the project, by --include and --exclude.
import ./location { Location }
import ./pattern
import ./pattern_set { PatternSet }
import ./source_file { SourceFile }

pub data Scope { includes: PatternSet = PatternSet(), excludes: PatternSet = PatternSet() }

// A file outside the root needs no --include: its mark may be the only sign of a forgotten --strip.
pub fn Scope.keeps(self, location: Location) -> Bool {
  claim result == not @is_left_out_by_spec(location)

  if @excludes.matches(location) { return false }
  location.area.is_outside_root or @includes.all.is_empty() or @includes.matches(location)
}

// Whether the search has to look at a path inside the root. With no --include, it looks at none.
pub fn Scope.is_searched(self, path: [Text]) -> Bool {
  @includes.could_match_within(path) and not @excludes.matches(Location.inside(path))
}

// The search never passes over a file that the patterns keep, or a folder on the way to it.
pub proof fn search_reaches_what_is_kept(scope: Scope, folder: List<Text>, path: List<Text>) {
  require folder.is_prefix_of(path)
  claim if scope.includes.all.size > 0 and scope.keeps(Location.inside(path)) {
    scope.is_searched(folder)
  }

  prove every include in scope.includes.all {
    if include.matches_by_spec(Location.inside(path)) { include.could_match_within_by_spec(folder) }
  } by {
    pattern.agrees_with_folders(include, folder, path)
  }

  // No folder on the way is excluded, since the file would be too.
  prove every exclude in scope.excludes.all {
    if exclude.matches_by_spec(Location.inside(folder)) {
      exclude.matches_by_spec(Location.inside(path))
    }
  } by {
    pattern.agrees_with_folders(exclude, folder, path)
  }
}

spec fn Scope.is_left_out_by_spec(self, location: Location) -> Bool {
  // The proof of `remove_left_out` only needs to know that `keeps` agrees with this. If the prover
  // looks inside first, it gets lost in the patterns.
  opaque
  (any exclude in @excludes.all { exclude.matches_by_spec(location) })
    or (@includes.all.size > 0
      and not location.area.is_outside_root
      and every include in @includes.all { not include.matches_by_spec(location) })
}

// Removes the files that are left out, and returns how many there were.
pub fn Scope.remove_left_out(self, edit files: List<SourceFile>) -> Size {
  // Each file that stays is there once, exactly as it was.
  claim identical(files, (old files).filter(file => not @is_left_out_by_spec(file.location)))
  claim result == (old files).count(file => @is_left_out_by_spec(file.location))

  count = files.size
  files.retain(file => @keeps(file.location))
  count - files.size
}
