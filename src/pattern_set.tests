// Compares a set with trying each of its patterns in turn.
import ./fixtures { lists_of, location_of, pattern_of }

table Word | written: Str {
  a        | "a"
  b        | "b"
  question | "?"
  star     | "*"
  stars    | "**"
  here     | "."
}

table Opening | written: Str {
  plain       | ""
  root        | "./"
  slash       | "/"
}

type Words = List<Word> where 1 <= it.size <= 3

data DrawnPattern { opening: Opening, words: Words }

fn DrawnPattern.written(self) -> Text {
  @opening.written + @words.map(word => word.written).join("/")
}

const names: List<Text> = ["a", "b", "?"]

fn files_at(paths: [List<Text>]) -> List<SourceFile> {
  paths.map(path => SourceFile { location: location_of(path.join("/")), source: :text("") })
}

test "a set gives the same answers as its patterns do one by one" (
  drawn: List<DrawnPattern>,
  shown: List<u8>,
) {
  patterns = drawn.map(pattern => pattern_of(pattern.written()))
  set = PatternSet(patterns)
  inside = lists_of(names, 3)
  for path in inside + [[]] {
    expect set.could_match_within(path) == patterns.any(pattern => pattern.could_match_within(path))
  }

  tops: List<Text> = ["/a", "/b", "C:"]
  outside = tops.flat_map(top => (lists_of(names, 2) + [[]]).map(rest => [top] + rest))
  files = files_at(inside + outside)
  for file in files {
    expect set.matches(file.location) == patterns.any(pattern => pattern.matches(file.location))
  }

  few = shown.map(at => files[at % files.size])
  expect set.unmatched(few)
    == patterns.filter(pattern => not few.any(file => pattern.matches(file.location)))
}
