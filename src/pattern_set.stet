// Any number of patterns, filed by their anchors and then by their keywords, so that a path is only
// tried against the few that could match it. One that has neither, such as *.c, is always tried.
import ./location { Location }
import ./pattern { Pattern }
import ./source_file { SourceFile }

type ByKeyword = Map<Text?, List<Pattern>>

pub type PatternSet {
  pub readonly all: List<Pattern>,  // As they were given, so there may be repeats.
  by_anchor: Map<List<Text>, ByKeyword>,
  on_the_way: Set<List<Text>>,  // The folders inside the root that lead to an anchor.
}
  claim every pattern in @all { is_filed(pattern, @by_anchor) }
  claim holds_only(@by_anchor, @all)
  claim every pattern in @all {
    pattern.is_absolute()
      or every end in 0..pattern.anchor().size { @on_the_way.has(pattern.anchor()[..end]) }
  }

spec fn is_filed(pattern: Pattern, by_anchor: Map<List<Text>, ByKeyword>) -> Bool {
  by_anchor.get(pattern.anchor()) is some(by_keyword)
    and by_keyword.get(pattern.keyword()) is some(filed)
    and filed.has(pattern)
}

spec fn holds_only(by_anchor: Map<List<Text>, ByKeyword>, all: [Pattern]) -> Bool {
  every _, by_keyword in by_anchor {
    every _, filed in by_keyword {
      every pattern in filed { all.has(pattern) }
    }
  }
}

pub fn PatternSet.new(take all: List<Pattern> = []) -> PatternSet {
  claim result.all == old all

  // Most patterns with a keyword could match in any folder, so the search is quicker if it tries
  // them first.
  var distinct = Set.of(all).keys()
  distinct.sort_by_int(pattern => Int(pattern.keyword() is none))
  by_anchor = file_each(distinct)

  var on_the_way = Set<List<Text>>()
  for pattern in all {
    if pattern.is_absolute() { continue }
    anchor = pattern.anchor()
    for end in 0..anchor.size { on_the_way.add(anchor[..end]) }
  }

  PatternSet { all, by_anchor, on_the_way }
}

fn file_each(patterns: [Pattern]) -> Map<List<Text>, ByKeyword> {
  claim every pattern in patterns { is_filed(pattern, result) }
  claim holds_only(result, patterns)

  var by_anchor = Map<List<Text>, ByKeyword>()
  for at, pattern in patterns {
    invariant every done in patterns[..at] { is_filed(done, by_anchor) }
    invariant holds_only(by_anchor, patterns)

    edit by_keyword = by_anchor.get_or_insert(pattern.anchor(), Map())
    by_keyword.get_or_insert(pattern.keyword(), []).push(pattern)
  }

  by_anchor
}

// Whether any of the patterns matches a file or a folder, or any folder above it.
pub fn PatternSet.matches(self, location: Location) -> Bool {
  claim result == any pattern in @all { pattern.matches_by_spec(location) }

  // The patterns that are never tried couldn't have matched.
  prove every one in @all {
    if one.matches_by_spec(location) {
      one.anchor().is_prefix_of(location.names)
        and (one.keyword() is not some(name) or location.names.has(name))
    }
  } by {
    pattern.matches_have_anchor_and_keyword(one, location)
  }

  if @all.is_empty() { return false }
  keywords = keywords_in(location.names)
  anchors_in(location.names).any(
    anchor => @by_anchor.get(anchor) is some(by_keyword) and keywords.any(keyword => {
      by_keyword.get(keyword) is some(filed) and filed.any(pattern => pattern.matches(location))
    })
  )
}

// Whether any of the patterns could match a path inside the root, or anything below it.
pub fn PatternSet.could_match_within(self, path: [Text]) -> Bool {
  claim if any pattern in @all { pattern.could_match_within_by_spec(path) } { result }

  // A pattern that could match here is either tried below, or has its anchor further down.
  prove every one in @all {
    if one.could_match_within_by_spec(path) {
      @on_the_way.has(path) or one.anchor().is_prefix_of(path)
    }
  } by {
    pattern.folders_lead_to_the_anchor(one, path)
  }

  // A keyword rules nothing out here, since it may be further down.
  @on_the_way.has(path) or anchors_in(path).any(anchor => {
    by_keyword = @by_anchor.get(anchor) else return false
    by_keyword.any((_, filed) => filed.any(pattern => pattern.could_match_within(path)))
  })
}

// Returns each pattern that matches none of these files.
pub fn PatternSet.unmatched(self, files: [SourceFile]) -> List<Pattern> {
  var waiting = copy @by_anchor
  for file in files {
    keywords = keywords_in(file.location.names)
    for anchor in anchors_in(file.location.names) {
      edit by_keyword = waiting.get(anchor) else continue
      for keyword in keywords {
        edit filed = by_keyword.get(keyword) else continue
        filed.retain(pattern => not pattern.matches(file.location))
      }
    }
  }

  var left = Set<Pattern>()
  for _, by_keyword in waiting {
    for _, filed in by_keyword { left.extend(filed) }
  }

  @all.filter(pattern => left.has(pattern))
}

// Returns each anchor that a pattern could have, if it matches the path with these names.
fn anchors_in(names: [Text]) -> List<[Text]> {
  claim every anchor: List<Text> {
    if anchor.is_prefix_of(names) {
      any found in result { found == anchor }
    }
  }

  var anchors: List<[Text]> = [names[..0]]
  for at in 0..names.size { anchors.push(names[..at + 1]) }
  anchors
}

// The same for keywords.
fn keywords_in(names: [Text]) -> List<Text?> {
  claim result.has(none) and every name in names { result.has(name) }

  var keywords: List<Text?> = [none]
  for name in names { keywords.push(name) }
  keywords
}
