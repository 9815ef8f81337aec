// Any number of patterns, filed by their anchors, so that a path is only tried against the few that
// could match it. One with a * in its first name has an empty anchor, so it is always tried.
import ./location { Location }
import ./pattern { Pattern, has_anchor }
import ./source_file { SourceFile }

pub type PatternSet {
  pub readonly all: List<Pattern>,  // As they were given, so there may be repeats.
  by_anchor: Map<List<Text>, List<Pattern>>,
  on_the_way: Set<List<Text>>,  // The folders inside the root that lead to an anchor.
  has_single_name: Bool,
}
  claim every pattern in @all {
    @by_anchor.get(pattern.anchor()) is some(filed) and filed.has(pattern)
  }
  claim every _, filed in @by_anchor {
    every pattern in filed { @all.has(pattern) }
  }
  claim every pattern in @all {
    pattern.is_absolute()
      or every end in 0..pattern.anchor().size { @on_the_way.has(pattern.anchor()[..end]) }
  }
  claim @has_single_name == any pattern in @all { pattern.is_single_name() }

pub fn PatternSet.new(take all: List<Pattern> = []) -> PatternSet {
  claim result.all == old all

  by_anchor = Set.of(all).keys().group_by(pattern => pattern.anchor())
  var on_the_way = Set<List<Text>>()
  for pattern in all {
    if pattern.is_absolute() { continue }
    anchor = pattern.anchor()
    for end in 0..anchor.size { on_the_way.add(anchor[..end]) }
  }

  has_single_name = all.any(pattern => pattern.is_single_name())
  PatternSet { all, by_anchor, on_the_way, has_single_name }
}

// Whether any of the patterns matches a file or a folder, or any folder above it.
pub fn PatternSet.matches(self, location: Location) -> Bool {
  claim result == any pattern in @all { pattern.matches_by_spec(location) }

  // The patterns that are never tried couldn't have matched.
  prove every one in @all {
    if one.matches_by_spec(location) { has_anchor(location.names, one.anchor()) }
  } by {
    pattern.matches_have_the_anchor(one, location)
  }

  @any_anchored_in(location.names, pattern => pattern.matches(location))
}

// Whether any of the patterns could match a path inside the root, or anything below it.
pub fn PatternSet.could_match_within(self, path: [Text]) -> Bool {
  claim if any pattern in @all { pattern.could_match_within_by_spec(path) } { result }

  prove every one in @all {
    if one.could_match_within_by_spec(path) and not one.is_single_name() {
      @on_the_way.has(path) or has_anchor(path, one.anchor())
    }
  } by {
    pattern.folders_lead_to_the_anchor(one, path)
  }

  @has_single_name
    or @on_the_way.has(path)
    or @any_anchored_in(path, pattern => pattern.could_match_within(path))
}

// Returns each pattern that matches none of these files.
pub fn PatternSet.unmatched(self, files: [SourceFile]) -> List<Pattern> {
  var waiting = copy @by_anchor
  for file in files {
    for anchor in anchors_in(file.location.names) {
      edit filed = waiting.get(anchor) else continue
      filed.retain(pattern => not pattern.matches(file.location))
    }
  }

  left = Set.of(waiting.values().flat_map(filed => filed))
  @all.filter(pattern => left.has(pattern))
}

fn PatternSet.any_anchored_in(self, names: [Text], passes: fn(Pattern) -> Bool) -> Bool {
  claim if result {
    any pattern in @all { passes(pattern) }
  }

  claim if any pattern in @all { has_anchor(names, pattern.anchor()) and passes(pattern) } {
    result
  }

  if @all.is_empty() { return false }
  anchors_in(names).any(anchor => @by_anchor.get(anchor) is some(filed) and filed.any(passes))
}

// Returns each anchor that a pattern could have, if it matches the path with these names.
fn anchors_in(names: [Text]) -> List<[Text]> {
  claim every anchor: List<Text> {
    if has_anchor(names, anchor) {
      any found in result { found == anchor }
    }
  }

  var anchors: List<[Text]> = [names[..0]]
  for at in 0..names.size {
    anchors.push(names[..at + 1])
    if at > 0 { anchors.push(names[at..at + 1]) }
  }

  anchors
}
