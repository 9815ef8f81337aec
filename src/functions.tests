import ./measurement { Measurement }
import ./source_file

// Returns the outline of a file in which every line is executable.
fn outline_of(lines: [Text], functions: [Function]) -> Outline {
  report = Measurement {
    lines: Map.of_pairs(List.filled_by(lines.size, at => (at + 1, u64(1)))),
    functions,
  }

  outline(source_file.merge(["a"], lines.map(line => line + "\n").join(""), [report]), lines)
}

fn starting_at(first_lines: [Int]) -> List<Function> {
  first_lines.map(line => Function { name: "f", first_line: line })
}

test "a line belongs to the innermost function, and a repeated function is listed once" {
  found = outline_of(List.filled(7, "x"), [
    Function { name: "inner", first_line: 3, last_line: 4 },
    Function { name: "outer", first_line: 2 },
    Function { name: "outer", first_line: 2, last_line: 6 },
  ])
  expect found.owners == [0, 1, 2, 2, 1, 1, 0]
  expect found.parts.map(part => (part.name, part.counts.lines.keys()))
    == [("(outside any function)", [1, 7]), ("outer", [2, 5, 6]), ("inner", [3, 4])]
}

test "a function with no stated end is followed by its indentation" {
  javascript: List<Text> = [
    `function f({`,
    "  a,",
    `}) {`,
    `  a.map(x => {`,
    "    g();",
    "  });",
    "  a.map(x => x);",
    "  h();",
    "}",
    "run();",
  ]
  expect outline_of(javascript, starting_at([1, 4, 7])).owners == [1, 1, 1, 2, 2, 2, 3, 1, 1, 0]
  c: List<Text> = [
    "int f(void)",
    `{`,
    "  goto out;",
    "out:",
    "  return 0;",
    "}",
    `int g() { return 1; }`,
    "int x = 1;",
  ]
  expect outline_of(c, starting_at([1, 7])).owners == [1, 1, 1, 1, 1, 1, 2, 0]
  python: List<Text> = ["def f(", "  a,", "):", "  pass", "", "  pass", "try:", "  f()"]
  expect outline_of(python, starting_at([1])).owners == [1, 1, 1, 1, 1, 1, 0, 0]
}

test "the parts add up to the file, however the functions overlap" (spans: List<(u8, u8?)>) {
  functions = spans.map(((first, last)) => Function {
    name: "f",
    first_line: first % 9 + 1,
    last_line: last.map(line => line % 9 + 1),
  })

  found = outline_of(List.filled(9, "x"), functions)
  expect found.parts.flat_map(part => part.counts.lines.keys()).sorted()
    == [1, 2, 3, 4, 5, 6, 7, 8, 9]
}

expect readable_name("_ZN4cart5totalEv", `int Cart::total() {`) == "int Cart::total()"
expect readable_name("cart.c:helper", "static int helper()") == "cart.c:helper"
