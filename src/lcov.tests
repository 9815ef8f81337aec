fn read(report: Str) -> Map<Text, Measurement> {
  parse(report, name => Text(name.trim_prefix("./")))
}

fn read_record(body: Str) -> Measurement {
  read("SF:a.c\n{body}\nend_of_record\n").get("a.c") else panic("a.c is missing")
}

test "lines and branches are read, and summaries are ignored" {
  measured = read_record("DA:1,5\nDA:3,0,c2VjcmV0\nBRDA:1,0,0,5\nBRDA:1,0,a, b,-\nLF:9\nLH:9")
  expect measured.lines == Map.of_pairs([(1, 5), (3, 0)])
  expect measured.branches == Map.of_pairs([
    (Branch { line: 1, numbers: "0,0" }, 5),
    (Branch { line: 1, numbers: "0,a, b" }, 0),
  ])
}

test "functions are read in each version's form" {
  expect read_record("FN:1,f\nFN:4,9,g\nFN:10,h(int, int)\nFN:20,3,macro").functions == [
    Function { name: "f", first_line: 1 },
    Function { name: "g", first_line: 4, last_line: 9 },
    Function { name: "h(int, int)", first_line: 10 },
    Function { name: "macro", first_line: 20 },
  ]
  expect read_record("FNL:0,2,6\nFNA:0,1,f\nFNA:0,0,alias\nFNL:1,8\nFNA:1,0,g").functions
    == [Function { name: "f", first_line: 2, last_line: 6 }, Function { name: "g", first_line: 8 }]
}

test "a report from Node 22 is read, and agrees with its own summaries" {
  report = """
    TN: SF:src/cart.js FN:1,total FN:3,anonymous_1 FN:7,anonymous_2 FN:19,query FNDA:1,total
    FNDA:1,anonymous_1 FNDA:1,anonymous_2 FNDA:0,query FNF:4 FNH:3 BRDA:1,0,0,1 BRDA:1,1,0,1
    BRDA:3,2,0,0 BRDA:7,3,0,0 BRDA:13,4,0,0 BRDA:3,5,0,1 BRDA:7,6,0,1 BRF:7 BRH:4 DA:1,1 DA:2,1
    DA:3,1 DA:4,0 DA:5,0 DA:6,0 DA:7,1 DA:8,0 DA:9,0 DA:10,0 DA:11,1 DA:12,1 DA:13,1 DA:14,0
    DA:15,0 DA:16,1 DA:17,1 DA:18,1 DA:19,0 DA:20,0 DA:21,0 DA:22,0 DA:23,0 DA:24,0 DA:25,0
    DA:26,0 DA:27,0 DA:28,0 DA:29,0 DA:30,1 DA:31,1 LH:12 LF:31 end_of_record
    """
  measured = read(report.replace(" ", "\n"))["src/cart.js"]
  expect measured.lines.size == 31 and measured.lines.count((_, runs) => runs > 0) == 12
  expect measured.branches.size == 7 and measured.branches.count((_, runs) => runs > 0) == 4
  expect measured.functions.map(function => function.first_line) == [1, 3, 7, 19]
}

test "a function can end on the line that it starts on" {
  expect read_record("FN:4,4,f").functions == [Function { name: "f", first_line: 4, last_line: 4 }]
}

test "records for one file are added together, however it's spelled" {
  files = read("TN:a\nSF:a.c\nDA:1,2\nend_of_record\nTN:b\nSF:./a.c\nDA:1,3\nDA:2,0\nend_of_record")
  expect files == Map.of_pairs([("a.c", Measurement { lines: Map.of_pairs([(1, 5), (2, 0)]) })])
}

test "a stated length is kept, and other comments are ignored" {
  expect read_record("# by hand\n#LINES:12") == Measurement { stated_lengths: [12] }
}

test "line 0 is skipped" {
  expect read_record("DA:0,1\nBRDA:0,0,0,1\nFN:0,f\nFNL:0,0\nFNA:0,1,g") == Measurement {}
}

test "a report from Windows is read" {
  expect read("\u{feff}SF:a.c\r\nDA:1,1\r\nend_of_record\r\n")
    == read("SF:a.c\nDA:1,1\nend_of_record")
}

test "a file's name keeps its bytes, even if they aren't UTF-8" {
  names: List<List<u8>> = [[0xe8, '.', 'c'], [0xe9, '.', 'c']]
  report = names.flat_map(name => concat(["SF:", name, "\nDA:1,0\nend_of_record\n"]))
  expect parse(report, name => Text(name)).keys().filter_map(name => system.encode_file_name(name))
    == names
}

test "a damaged report is refused, with the line at fault" {
  expect read("") fails Invalid { problem: :empty, .. }
  expect read("mode: set\n") fails Invalid { line_number: 1, problem: :not_lcov }
  expect read("<?xml?>") fails Invalid { line_number: 1, problem: :not_lcov }
  expect read("TN:\nDA:1,1") fails Invalid { line_number: 2, problem: :outside_record }
  expect read("end_of_record") fails Invalid { line_number: 1, problem: :outside_record }
  expect read("SF:") fails Invalid { line_number: 1, problem: :bad_field }
  expect read("SF:a.c\nDA:1,1\n") fails Invalid { line_number: 2, problem: :unfinished }
  expect read("SF:a.c\nSF:b.c\n") fails Invalid { line_number: 2, problem: :unfinished }
  expect read_record(
    each("DA:1", "DA:x,1", "DA:1,-1", "BRDA:1,1", "FN:f", "#LINES:many")
  ) fails Invalid { line_number: 2, problem: :bad_field }
  expect read_record("DA:1,18446744073709551615\nDA:1,1") fails Invalid {
    line_number: 3,
    problem: :too_many_runs,
  }
}

test "a record that lacks its end is refused, even if the next one is whole" {
  expect read("SF:a.c\nDA:1,0\nSF:b.c\nDA:1,1\nend_of_record") fails Invalid {
    line_number: 3,
    problem: :unfinished,
  }
}

test "a report that's cut anywhere inside a record is refused" {
  record = "SF:b.c\n#LINES:20\nFN:1,12,f\nDA:12,10\nBRDA:12,0,0,10\nLF:1\nend_of_record"
  kept = record[..each(1..record.size)]
  expect read("SF:a.c\nDA:1,1\nend_of_record\n{kept}") fails Invalid { .. }
}

test "any fields are read or refused, with no panic" (fields: List<u8>) {
  tag = each("SF", "DA", "BRDA", "FN", "FNL", "FNA", "#LINES")
  _ = parse(concat(["SF:a\n{tag}:1,", fields, "\nend_of_record"]), name => Text(name)) catch _ {
    return
  }
}

test "the names of the sources are those that parsing finds" {
  report = "\u{feff}SF:a.c\r\nend_of_record\r\n#SF:b.c\n  SF:c d.c \nFN:1,SF:e\nend_of_record"
  expect source_names(report).keys() == ["a.c", "c d.c"] and read(report).keys() == ["a.c", "c d.c"]
}
