// Compares a set with trying each of its patterns in turn.

table Word | written: Str {
  a        | "a"
  b        | "b"
  question | "?"
  star     | "*"
  stars    | "**"
  here     | "."
}

table Opening | written: Str {
  plain       | ""
  root        | "./"
  slash       | "/"
}

type Words = List<Word> where 1 <= it.size <= 3

data DrawnPattern { opening: Opening, words: Words }

fn DrawnPattern.read(self) -> Pattern {
  written = @opening.written + @words.map(word => word.written).join("/")
  Pattern.read(written) else panic("{written} is refused")
}

// Returns every path of up to three names that begins with one of these.
fn paths_from(first_names: [Text]) -> List<List<Text>> {
  var longest = first_names.map(name => List.filled(1, name)), all = copy longest
  for _ in 0..2 {
    longest = longest.flat_map(path => ["a", "b", "?"].map(name => path + [Text(name)]))
    all.extend(longest)
  }

  all
}

fn files_at(paths: [List<Text>], is_outside_root: Bool) -> List<SourceFile> {
  paths.map(path => SourceFile { path, source: :text(""), is_outside_root })
}

test "a set gives the same answers as its patterns do one by one" (
  drawn: List<DrawnPattern>,
  shown: List<u8>,
) {
  patterns = drawn.map(pattern => pattern.read())
  set = PatternSet(patterns)
  inside = paths_from(["a", "b", "?"])
  for path in inside + [[]] {
    expect set.could_match_within(path) == patterns.any(pattern => pattern.could_match_within(path))
  }

  files = files_at(inside, false) + files_at(paths_from(["/a", "/b", "C:"]), true)
  for file in files {
    expect set.matches(file.path, file.is_outside_root)
      == patterns.any(pattern => pattern.matches(file.path, file.is_outside_root))
  }

  few = shown.map(at => files[at % files.size])
  expect set.unmatched(few) == patterns.filter(
    pattern => not few.any(file => pattern.matches(file.path, file.is_outside_root))
  )
}
