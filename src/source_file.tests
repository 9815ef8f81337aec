import ./fixtures { location_of }
import ./measurement { Branch }

fn ran(lines: [(LineNumber, u64)]) -> Measurement { Measurement { lines: Map.of_pairs(lines) } }

fn three_lines(reports: [Measurement]) -> SourceFile {
  merge(location_of("a.c"), "a\nb\nc\n", reports)
}

test "a line that several suites list is kept once, with each suite's count" {
  file = three_lines([ran([(1, 2), (2, 0)]), Measurement {}, ran([(1, 5), (3, 1)])])
  expect file.counts.lines == Map.of_pairs([(1, [2, 0, 5]), (2, [0, 0, 0]), (3, [0, 0, 1])])
  expect file.stale.is_empty()
}

test "a stale report adds nothing, even for the lines that the file still has" {
  old_report = Measurement {
    lines: Map.of_pairs([(1, 9), (2, 9), (4, 9)]),
    branches: Map.of_pairs([(Branch { line: 1, numbers: "0,0" }, 9)]),
    functions: [Function { name: "gone", first_line: 1 }],
  }

  file = three_lines([old_report, ran([(1, 0)])])
  expect file.counts == Counts { lines: Map.of_pairs([(1, [0, 0])]) } and file.functions.is_empty()
  expect file.stale == Map.of_pairs([(0, :past_end(4))])
}

test "a branch or a function past the end makes a report stale too" {
  report = each(
    Measurement { branches: Map.of_pairs([(Branch { line: 4, numbers: "0,0" }, 0)]) },
    Measurement { functions: [Function { name: "f", first_line: 4 }] },
    Measurement { functions: [Function { name: "f", first_line: 1, last_line: 4 }] },
  )
  expect three_lines([report]).stale.get(0) == :past_end(4)
}

test "a stated length has to match, whether the file has grown or shrunk" {
  length = each(2, 4)
  expect three_lines([Measurement { stated_lengths: [3, length] }]).stale.get(0)
    == :stated_length(length)
  expect three_lines([Measurement { stated_lengths: [3] }]).stale.is_empty()
}

test "a last line counts with or without its line break" {
  text = each("a\nb", "a\nb\n", "a\r\nb\r\n", "a\n\n")
  expect merge(location_of("a.c"), text, [ran([(2, 1)]), ran([(3, 1)])]).stale.keys() == [1]
}

test "with no report, each line that holds more than spaces and tabs is one that no suite ran" {
  file = unreported(location_of("a.c"), "\u{feff}\n// comment\r\n \t\r\n\n\x0c\n\tlast", 2)
  expect file.counts == Counts { lines: Map.of_pairs([(2, [0, 0]), (5, [0, 0]), (6, [0, 0])]) }
  expect file.length == 6 and file.is_unreported and file.functions.is_empty()
}
