// Divides a file's lines among its functions.
import unicode
import ./by_line { ByLine }
import ./counts { Counts }
import ./function_end { Guesser }
import ./measurement { Function, LineNumber }
import ./source_file { SourceFile }

pub data Part { name: Text, counts: Counts = Counts {} }

// `owners` has the position in `parts` for each line.
pub data Outline { parts: List<Part>, owners: ByLine<Size> }

// The first part has the lines that are outside any function. The functions' parts follow in order.
pub const outside_part = 0

pub fn Outline.has_functions(self) -> Bool { @parts.size > outside_part + 1 }

pub fn Outline.function_name_at(self, line: LineNumber) -> Text? {
  part = @owners.at(line)
  if part == outside_part { none } else { @parts[part].name }
}

pub fn Outline.lines_of(self, part: Size) -> List<LineNumber> {
  @owners.lines_where(owner => owner == part)
}

// Every function is listed, but what's outside them only is if it has something to count.
pub fn Outline.listed_parts(self) -> List<Size> {
  parts = List.filled_by(@parts.size, part => Size(part))
  parts.filter(part => part != outside_part or not @parts[part].counts.is_empty())
}

// Whether each counted line and branch is in its owner's part and no other, with the same runs.
pub spec fn Outline.divides(self, counts: Counts) -> Bool {
  (every line, _ in counts.lines { @has_owner(line) })
    and (every line, _ in counts.branches { @has_owner(line) })
    and every at, part in @parts {
      has_own(part.counts.lines, counts.lines, line => @owners.on(line) == at)
        and has_own(part.counts.branches, counts.branches, line => @owners.on(line) == at)
    }
}

spec fn Outline.has_owner(self, line: Int) -> Bool {
  @owners.on(line) is some(owner) and owner < @parts.size
}

spec fn has_own<V: Equal + Copy>(
  part: Map<LineNumber, V>,
  whole: Map<LineNumber, V>,
  is_own: fn(LineNumber) -> Bool,
) -> Bool {
  every line: LineNumber {
    part.get(line) == if is_own(line) { whole.get(line) } else { none }
  }
}

// A line belongs to the innermost function around it.
pub fn outline(file: SourceFile, lines: ByLine<Text>) -> Outline {
  claim result.divides(file.counts)

  // The parts add up to the file.
  claim result.parts.sum(part => part.counts.lines.size) == file.counts.lines.size

  functions = one_for_each_start(file.functions)
  owners = innermost(spans_of(functions, lines, file.counts), lines.length())
  var parts: List<Part> = [Part { name: "(outside any function)" }]
  for name in names_of(functions, lines) {
    invariant every part in parts {
      part.counts.lines.size == 0 and part.counts.branches.size == 0
    }

    parts.push(Part { name })
  }

  for line, runs in file.counts.lines {
    invariant every done, _ in file.counts.lines {
      _rest.has(done) or Outline { parts, owners }.has_owner(done)
    }

    invariant every at, part in parts {
      part.counts.branches.size == 0
        and has_own(
          part.counts.lines,
          file.counts.lines,
          done => not _rest.has(done) and owners.on(done) == at,
        )
    }

    invariant parts.sum(part => part.counts.lines.size) + _rest.size() == file.counts.lines.size

    parts[owners.at(line)].counts.lines[line] = runs
  }

  for line, here in file.counts.branches {
    invariant every done, _ in file.counts.branches {
      _rest.has(done) or Outline { parts, owners }.has_owner(done)
    }

    invariant every at, part in parts {
      has_own(part.counts.lines, file.counts.lines, line => owners.on(line) == at)
        and has_own(
          part.counts.branches,
          file.counts.branches,
          done => not _rest.has(done) and owners.on(done) == at,
        )
    }

    // Adding a branch moves no line. Without this, the proof takes a long search.
    invariant parts.sum(part => part.counts.lines.size) == file.counts.lines.size

    parts[owners.at(line)].counts.branches[line] = here
  }

  Outline { parts, owners }
}

data Span { part: Size, first: LineNumber, last: LineNumber }

fn spans_of(functions: [Function], lines: ByLine<Text>, counts: Counts) -> List<Span> {
  var guesser = Guesser.new(lines, Set.of(functions.map(function => function.first_line)))
  var spans = List<Span>()
  for at, function in reverse functions {
    first = function.first_line
    last = function.last_line else guesser.guess(first, line => counts.lines.has(line))
    spans.push(Span { part: outside_part + 1 + at, first, last })
  }

  spans.reversed()
}

// Returns, for each line, the part of the last span to start of those around it. The spans are in
// order, and no two start together.
fn innermost(spans: [Span], length: Size) -> ByLine<Size> {
  var owners = List<Size>(), open = List<Span>(), next = 0
  for line in 1..=length {
    if spans.get(next) is some(span) and span.first == line {
      open.push(span)
      next += 1
    }

    while open.last() is some(inner) and inner.last < line { _ = open.pop() }
    owners.push(open.last()?.part else outside_part)
  }

  ByLine.of(owners)
}

// Each suite lists the same functions, and a generic one is listed for each of its instances. Of
// those that start on one line, this keeps the one that's known to be longest.
fn one_for_each_start(functions: [Function]) -> List<Function> {
  var sorted = functions.sorted_by(function => (function.first_line, -(function.last_line else 0)))
  sorted.dedup_by(function => function.first_line)
  sorted
}

// A function with no name of its own, such as the body of an `async fn`, most likely belongs to the
// nearest one above that has. The functions are in order.
fn names_of(functions: [Function], lines: ByLine<Text>) -> List<Text> {
  var names = List<Text>(), above = ""
  for function in functions {
    name = readable_name(function.name, lines.at(function.first_line))
    if says_nothing(name) {
      names.push("{above}(line {function.first_line})")
    } else {
      above = "{name} "
      names.push(name)
    }
  }

  names
}

fn says_nothing(name: Str) -> Bool {
  shown = unicode.trim(name)
  shown.is_empty() or shown.starts_with(")")
}

// C++ and Rust reports have mangled names, which say less than the function's own first line does.
fn readable_name(name: Str, first_line: Str) -> Text {
  symbol = name.cut_last(':').1 else name
  if not ["_Z", "__Z", "_RN", "_RI"].any(prefix => symbol.starts_with(prefix)) { return name }
  first_line.trim().trim_suffix("\{").trim()
}
