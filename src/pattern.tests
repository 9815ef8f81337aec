import ./fixtures { lists_of, location_of, pattern_of }

fn matches_as_written(written: Str, shown: Str) -> Bool {
  pattern_of(written).matches(location_of(shown))
}

test matches_as_written {
  "a.c", "src/deep/a.c"         => true
  "src/", "lib/src/a.c"         => true
  "a.c/", "a.c"                 => true
  "vend", "vendor/v.js"         => false
  "SRC", "src/a.c"              => false
  "src/a.c", "lib/src/a.c"      => false
  "./test", "test/t.js"         => true
  "./test", "src/test/t.js"     => false
  `.\src\deep\`, "src/deep/a.c" => true
  `deep\`, "src/deep/a.c"       => true
  "src/.//a.c", "src/a.c"       => true
  ".", "src/a.c"                => true
  "*.c", "src/.c"               => true
  "*.c", "src/a.cc"             => false
  "é*é", "été"                  => true
  "src/*.c", "src/deep/a.c"     => false
  "src/**.c", "src/deep/a.c"    => false
  "src/**/a.c", "src/a.c"       => true
  "src/**/a.c", "src/x/y/a.c"   => true
  "?.c", "a.c"                  => false
  "[a].c", "a.c"                => false
  `[id]{a,b}?`, `[id]{a,b}?`    => true
  "/usr", "/usr/include/x.h"    => true
  "/usr", "usr/x.h"             => false
  "usr", "/usr/x.h"             => true
  "usr/x.h", "/usr/x.h"         => false
  "*/x.h", "/usr/x.h"           => false
  "*/usr", "/usr/x.h"           => false
  "**/usr/*.h", "/usr/x.h"      => true
  "./**/x.h", "/usr/x.h"        => false
  "/**", "/usr/x.h"             => true
  "/**", "src/a.c"              => false
  `C:\ci`, "C:/ci/a.c"          => true
  "./*", "C:/ci/a.c"            => false
}

test "an empty pattern, or one with .. as a name, is refused" {
  expect Pattern.read(each("", "/", `\`, "//", "..", "../x", "a/../b", `a\..`, "../")) is none
  expect Pattern.read(each("...", "..a", "a../b", " ")) is not none
}

test "many stars don't take long to fail" {
  expect not matches_as_written("**/a/".repeat(40) + "b", "a/".repeat(200) + "c")
  expect not matches_as_written("*a".repeat(40) + "b", "a".repeat(200))
}

// Whether a pattern's names match all of a path's, trying every way that they could.
fn matches_whole(names: [Text], path: [Text]) -> Bool {
  if names.is_empty() { return path.is_empty() }
  if names[0] == "**" {
    return matches_whole(names[1..], path) or (path.size > 0 and matches_whole(names, path[1..]))
  }

  path.size > 0
    and (names[0] == "*" or names[0] == path[0])
    and matches_whole(names[1..], path[1..])
}

test "every short pattern matches the paths that a plain search does" {
  paths = lists_of(["a", "b"], 5)
  for names in lists_of(["a", "b", "*", "**"], 5) {
    pattern = pattern_of(names.join("/"))
    for path in paths {
      is_expected = List
        .filled_by(path.size, last => {
          matches_whole(names, path[if names.size == 1 { last } else { 0 }..last + 1])
        })
        .has(true)
      expect (names, path, pattern.matches(Location.inside(path))) == (names, path, is_expected)
    }
  }
}

test "a pattern could match within a folder just if it matches some path there" {
  endings = lists_of(["a", "b"], 3)
  for names in lists_of(["a", "b", "*", "**"], 3) {
    pattern = pattern_of(names.join("/"))
    for folder in endings {
      expect pattern.could_match_within(folder)
        == endings.any(ending => pattern.matches(Location.inside(folder + ending)))
    }
  }

  expect not pattern_of("/**").could_match_within(["src"])
}
