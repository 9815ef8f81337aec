import ./fixtures { location_of }
import ./measurement { Measurement }
import ./source_file

// Returns the outline of a file in which every line is executable.
fn outline_of(lines: [Text], functions: [Function]) -> Outline {
  report = Measurement {
    lines: Map.of_pairs(List.filled_by(lines.size, at => (at + 1, u64(1)))),
    functions,
  }

  outline(
    source_file.merge(location_of("a"), lines.map(line => line + "\n").join(""), [report]),
    ByLine.of(copy lines),
  )
}

fn starting_at(first_lines: [Int]) -> List<Function> {
  first_lines.map(line => Function { name: "f", first_line: line })
}

test "a line belongs to the innermost function, and a repeated function is listed once" {
  found = outline_of(List.filled(7, "x"), [
    Function { name: "inner", first_line: 3, last_line: 4 },
    Function { name: "outer", first_line: 2 },
    Function { name: "outer", first_line: 2, last_line: 6 },
  ])
  expect found.owners.in_order == [0, 1, 2, 2, 1, 1, 0]
  expect found.parts.map(part => (part.name, part.counts.lines.keys()))
    == [("(outside any function)", [1, 7]), ("outer", [2, 5, 6]), ("inner", [3, 4])]
}

test "a function with no stated end is followed by its indentation" {
  javascript: List<Text> = [
    `function f({`,
    "  a,",
    `}) {`,
    `  a.map(x => {`,
    "    g();",
    "  });",
    "  a.map(x => x);",
    "  h();",
    "}",
    "run();",
  ]
  expect outline_of(javascript, starting_at([1, 4, 7])).owners.in_order
    == [1, 1, 1, 2, 2, 2, 3, 1, 1, 0]
  c: List<Text> = [
    "int f(void)",
    `{`,
    "  goto out;",
    "out:",
    "  return 0;",
    "}",
    `int g() { return 1; }`,
    "int x = 1;",
  ]
  expect outline_of(c, starting_at([1, 7])).owners.in_order == [1, 1, 1, 1, 1, 1, 2, 0]
  python: List<Text> = ["def f(", "  a,", "):", "  pass", "", "  pass", "try:", "  f()"]
  expect outline_of(python, starting_at([1])).owners.in_order == [1, 1, 1, 1, 1, 1, 0, 0]
}

// Returns the owners in a file whose one function starts on its first line, and has no stated end.
fn guessed_owners(lines: [Text], counted: [Int]) -> List<Size> {
  report = Measurement {
    lines: Map.of(counted, line => (line, u64(1))),
    functions: starting_at([1]),
  }

  outline(
    source_file.merge(location_of("a"), "x\n".repeat(lines.size), [report]),
    ByLine.of(copy lines),
  ).owners.in_order
}

test "a guessed end doesn't depend on the lines around it being executable" {
  c: List<Text> = [`void f() {`, "  g();", "}", "// A table.", "int x[] = \{", "  h(),", "};"]
  python: List<Text> = ["def f():", "  g()", "# A comment.", "  g()", "h(", "  1)", ""]
  expect guessed_owners(c, counted: [2, 6]) == [1, 1, 1, 0, 0, 0, 0]
  expect guessed_owners(python, counted: [2, 4, 5]) == [1, 1, 1, 1, 0, 0, 0]
}

test "indentation decides where there are no braces, or they don't pair up" {
  ruby: List<Text> = ["def f", "  g", "end", "h"]
  python: List<Text> = ["def f(", "  a", ") -> int:", "  g()", "", "if a:", "  h()"]
  c: List<Text> = [
    "void f(void)",
    "#if A",
    `{`,
    "#else",
    `{`,
    "#endif",
    "out:",
    "  g();",
    "}",
    "int x = 1;",
  ]
  javascript: List<Text> = [`function f({`, `}) {`, "  s = `", `{`, "`;", "}"]
  expect guessed_owners(ruby, counted: [2]) == [1, 1, 1, 0]
  expect guessed_owners(python, counted: [3, 4, 6, 7]) == [1, 1, 1, 1, 0, 0, 0]
  expect guessed_owners(c, counted: [3, 7, 8, 10]) == [1, 1, 1, 1, 1, 1, 1, 1, 1, 0]
  expect guessed_owners(javascript, counted: [2]) == [1, 1, 1, 1, 1, 1]
}

type Line = Int where 1 <= it <= 9

test "a line's function is the last to start of those around it" (ends: List<(Line, Line)>) {
  functions = ends.map(((a, b)) => Function {
    name: "from {min(a, b)}",
    first_line: min(a, b),
    last_line: max(a, b),
  })

  found = outline_of(List.filled(9, "x"), functions)
  for line in 1..=9 {
    starts = ends.filter(((a, b)) => min(a, b) <= line <= max(a, b)).map(((a, b)) => min(a, b))
    expect found.parts[found.owners.at(line)].name
      == if starts.max() is some(start) { "from {start}" } else { "(outside any function)" }
  }
}

test "the parts add up to the file, however the functions overlap" (spans: List<(u8, u8?)>) {
  functions = spans.map(((first, last)) => Function {
    name: "f",
    first_line: first % 9 + 1,
    last_line: last.map(line => line % 9 + 1),
  })

  found = outline_of(List.filled(9, "x"), functions)
  expect found.parts.flat_map(part => part.counts.lines.keys()).sorted()
    == [1, 2, 3, 4, 5, 6, 7, 8, 9]
}

expect readable_name("_ZN4cart5totalEv", `int Cart::total() {`) == "int Cart::total()"
expect readable_name("cart.c:helper", "static int helper()") == "cart.c:helper"

// How a line can start a function. `own` is its name, if it has one, with # for the line's number.
table Opening | reported: Str | source: Str      | own: Str? {
  plain       | "f#"          | `{`              | "f#"
  operator    | "operator()#" | `) {`            | "operator()#"
  signature   | "_RNv#"       | `  fn g#() {`    | "fn g#()"
  split       | "_ZN4cart"    | "void h#("       | "void h#("
  brace       | "_RNCNv#"     | "\t\{ "          | none
  blank_line  | "a.c:_Z1f"    | ""               | none
  parenthesis | "_RNCNv#"     | `  ) -> usize {` | none
  empty       | ""            | "fn g#()"        | none
  spaces      | " \u{a0}"     | "fn g#()"        | none
  cut_off     | " )#"         | "fn g#()"        | none
}

test "every function has its own name, or else the nearest one above and its line" (
  openings: List<Opening?>,
) {
  var lines = List<Text>(), functions = List<Function>(), own = List<Text?>()
  for at, opening in openings {
    number = "{at + 1}"
    lines.push((opening?.source else "g();").replace("#", number))
    own.push(opening?.own.map(name => name.replace("#", number)))
    if opening?.reported is some(name) {
      functions.push(Function { name: name.replace("#", number), first_line: at + 1 })
    }
  }

  // Reports list functions in any order.
  names = outline_of(lines, functions.reversed()).parts[1..].map(part => part.name)
  expect names.size == functions.size
  for at, function in functions {
    line = function.first_line
    above = own[..line - 1].filter_map(name => name).last() else ""
    guess = "{above} (line {line})"
    expect names[at] == (own[line - 1] else guess.trim())
  }
}

// Node's own reporter counts every line of a file such as this, and doesn't say where a function
// ends.
const cart_js: List<Text> = [
  `function total(items) {`,
  "  let sum = 0;",
  `  if (items.some(item => item.price < 0)) {`,
  "    throw new Error('negative');",
  "  }",
  `  for (const item of items.filter(i => i.price > 100)) {`,
  "    sum += item.price;",
  "  }",
  "  return sum;",
  "}",
  "",
  `function query(id) {`,
  "  const sql = `",
  "SELECT *",
  "`;",
  "// console.log(sql);",
  "  return sql;",
  "}",
  "",
  `module.exports = { total, query };`,
]

test "a callback in a condition doesn't take the block after it" {
  expect outline_of(cart_js, starting_at([1, 3, 6, 12])).owners.in_order[..11]
    == [1, 1, 2, 1, 1, 3, 1, 1, 1, 1, 0]
}

test "a callback doesn't go on past a line that's indented less" {
  lines: List<Text> = ["if (", "  xs.some(x => x)", `) {`, "  if (a &&", `    b) {`, "  }", "}"]
  expect outline_of(lines, starting_at([2])).owners.in_order == [0, 1, 0, 0, 0, 0, 0]
}

test "a string or a comment that isn't indented doesn't end a function" {
  expect outline_of(cart_js, starting_at([1, 3, 6, 12])).owners.in_order[10..]
    == [0, 4, 4, 4, 4, 4, 4, 4, 0, 0]
}

test "a body that's indented with tabs stays in a function that's indented with spaces" {
  cpp: List<Text> = ["    int total()", `    {`, "\treturn n;", "    }", "};"]
  expect outline_of(cpp, starting_at([1])).owners.in_order == [1, 1, 1, 1, 0]
}

// Source lines, in which ƒ marks where a function starts and ¶ where one ends. A line that begins
// with < is at the margin, however deep its block is.
table Piece          | head: Str                               | foot: Str? {
  statement          | "g();"                                  | none
  blank              | "<"                                     | none
  comment            | "<// if (old) \{"                       | none
  string             | "s = `\n<query \{\n<}\n<`;"             | none
  short_callback     | "xs.map(ƒx => x¶);"                     | none
  short_function     | "ƒfunction f() \{ g(); }¶"              | none
  block              | "if (a) \{"                             | "}"
  function           | "ƒfunction f() \{"                      | "}¶"
  brace_below        | "ƒfunction f()\n\{"                     | "}¶"
  long_signature     | "ƒfunction f(\{\n  a,\n}) \{"           | "}¶"
  callback           | "xs.each(ƒx => \{"                      | "}¶);"
  in_condition       | "if (xs.some(ƒx => x¶)) \{"             | "}"
  in_else            | "if (a) \{\n} else if (f(ƒx => x¶)) \{" | "}"
  in_loop            | "for x in xs.filter(ƒ|x| x¶) \{"        | "}"
  in_long_condition  | "if (\n  xs.some(ƒx => x¶)\n) \{"       | "}"
  long_in_condition  | "if (xs.some(ƒx => \{\n  if (x) \{\n  }\n}¶)) \{" | "}"
  in_split_condition | "if (xs.some(ƒx => x¶) &&\n  a) \{"     | "}"
  split_signature    | "ƒfunction f(\n  a\n) \{"               | "}¶"
  keyword_method     | "ƒfor(key) \{"                          | "}¶"
  keyword_variable   | "match = ƒfunction () \{"               | "}¶;"
}

// Writes the pieces out, each inside the last one that's open. A none closes that one.
fn program_of(steps: [Piece?]) -> List<Text> {
  var lines = List<Text>(), feet = List<Text>()
  for step in steps + List.filled(steps.size, none) {
    text: Text = if step is some(piece) { piece.head } else { feet.pop() else continue }
    for line in text.lines() {
      lines.push(line.strip_prefix("<") else ("  ".repeat(feet.size) + line))
    }

    if step?.foot is some(foot) { feet.push(foot) }
  }

  lines
}

test "a guessed end is the real one, however functions and blocks are nested" (
  steps: List<Piece?>,
) {
  marked = program_of(steps)
  var functions = List<Function>(), open = List<Int>()
  for at, line in marked {
    if line.contains("ƒ") { open.push(at + 1) }
    if line.contains("¶") and open.pop() is some(first_line) {
      functions.push(Function { name: "f", first_line, last_line: at + 1 })
    }
  }

  lines = marked.map(line => line.replace("ƒ", "").replace("¶", ""))
  guessed = functions.map(function => Function { ..function, last_line: none })
  expect outline_of(lines, guessed).owners.in_order == outline_of(lines, functions).owners.in_order
}

table Fragment | source: Str {
  empty        | ""
  call         | "g();"
  label        | "f:"
  comment      | "// \{"
  head         | "void f() \{"
  condition    | "if (f(x => \{"
  open         | "\{"
  pair         | "\{ f },"
  close        | "}"
  reopen       | "}) \{"
  parenthesis  | ")"
  end          | "end"
}

data DrawnLine { is_indented: Bool, fragment: Fragment, is_start: Bool, is_counted: Bool }

test "the answers that a guesser keeps never change a guess" (drawn: List<DrawnLine>) {
  lines = ByLine.of(drawn.map(line => " ".repeat(Int(line.is_indented)) + line.fragment.source))
  marked = ByLine.of(drawn)
  starts = marked.lines_where(line => line.is_start)
  var guesser = Guesser.new(lines, Set.of(starts))
  for start in reverse starts {
    var fresh = Guesser.new(lines, Set.of(starts))
    expect guesser.guess(start, line => marked.at(line).is_counted)
      == fresh.guess(start, line => marked.at(line).is_counted)
  }
}
