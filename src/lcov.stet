// Reads a coverage report in LCOV's tracefile format.
import system
import ./measurement { Branch, Function, LineNumber, Measurement }

pub table Problem | message: LogLine {
  not_lcov        | "this isn't a line of an LCOV report"
  outside_record  | "expected SF: and a source file's name first"
  unfinished      | "end_of_record is missing, so the report may have been cut short"
  bad_field       | "a field is missing, or isn't a whole number from 0 up"
  too_many_runs   | "the run counts add up to more than 64 bits hold"
  empty           | "the report names no source file"
}

pub data Invalid { line_number: Int, problem: Problem }

const tag_characters = ascii_set_where(c => c is 'A'..='Z' | '0'..='9' | '_')

type Reader<K: Key> { files: Map<K, Measurement> = Map(), record: Record<K>? = none }

// The lines from an SF: to its end_of_record.
type Record<K> {
  file: K,
  measured: Measurement,
  // Since LCOV 2.2, FNL: gives a function's lines under an index, and FNA: then names it.
  unnamed: Map<Text, Function> = Map(),
}

// Returns each source file's measurement. `locate` turns a name as the report spells it into the
// key to file it under, and records that have the same key are added together.
pub fn parse<K: Key + Copy + Owned, E>(
  report: [u8],
  locate: fn(Str) -> K fails E,
) -> Map<K, Measurement> {
  var reader = Reader<K> {}, line_number = 0
  for line in contents(report).split('\n') {
    line_number += 1
    reader.read_line(line.trim(), locate) catch Problem(problem) {
      fail Invalid { line_number, problem }
    }
  }

  if reader.record is not none { fail Invalid { line_number, problem: :unfinished } }
  if reader.files.is_empty() { fail Invalid { line_number: 1, problem: :empty } }
  reader.files
}

// Returns the names that `parse` would pass to `locate`. It leaves any damage for `parse` to find.
pub fn source_names(report: [u8]) -> Set<Text> {
  var names = Set<Text>()
  for line in contents(report).split('\n') {
    if line.trim().strip_prefix("SF:") is some(name) { names.add(system.decode_file_name(name)) }
  }

  names
}

fn contents(report: [u8]) -> [u8] { (report.strip_prefix("\u{feff}") else report).trim_end() }

fn Reader.read_line<K: Key + Copy + Owned, E>(edit self, line: [u8], locate: fn(Str) -> K fails E) {
  if line.is_empty() or (line.starts_with("#") and not line.starts_with("#LINES:")) { return }
  if line == "end_of_record".bytes {
    finished = @record.take() else fail Problem.outside_record
    @files[finished.file] = finished.measured
    return
  }

  (tag, some(fields)) = line.cut(':') else fail Problem.not_lcov
  if tag is "SF" {
    if @record is not none { fail Problem.unfinished }
    if fields.is_empty() { fail Problem.bad_field }
    file = locate(system.decode_file_name(fields))
    measured = @files.swap_remove(file) else Measurement {}
    @record = Record { file, measured }
  } else if tag is "DA" | "BRDA" | "FN" | "FNL" | "FNA" | "#LINES" {
    edit record = @record else fail Problem.outside_record
    record.read_fields(tag, fields)
  } else if tag.is_empty() or tag.skip(0, tag_characters) < tag.size {
    // Other tags are test names, or summaries that are worked out afresh after merging.
    fail Problem.not_lcov
  }
}

fn Record.read_fields(edit self, tag: [u8], fields: [u8]) {
  if tag is "#LINES" { return @measured.stated_lengths.push_unique(number(fields)) }

  (first, some(rest)) = fields.cut(',') else fail Problem.bad_field
  match tag {
    "DA" => @read_line_runs(number(first), rest)
    "BRDA" => @read_branch(number(first), rest)
    "FN" => @read_function(number(first), rest)
    "FNL" => @read_function_lines(first, rest)
    else => @read_function_name(first, rest)
  }
}

// DA:line,runs[,checksum]
//
// Here and below, line 0 is skipped. Tools use it for generated code that's on no line of the file.
fn Record.read_line_runs(edit self, line: Int, rest: [u8]) {
  runs = run_count(rest.cut(',').0)
  if line >= 1 { add_runs(edit @measured.lines.get_or_insert(line, 0), runs) }
}

// BRDA:line,block,branch,runs, where `branch` may hold commas, and - means that the line never ran.
fn Record.read_branch(edit self, line: Int, rest: [u8]) {
  (numbers, some(taken)) = rest.cut_last(',') else fail Problem.bad_field
  runs = if taken is "-" { 0 } else { run_count(taken) }
  if line >= 1 {
    branch = Branch { line, numbers: numbers.utf8_lossy() }
    add_runs(edit @measured.branches.get_or_insert(branch, 0), runs)
  }
}

// FN:first[,last],name, where `name` may hold commas.
fn Record.read_function(edit self, first_line: Int, rest: [u8]) {
  (second, after) = rest.cut(',')
  function = if after is some(name) and second.parse_digits(10) is some(last_line) {
    function_at(name, first_line, last_line)
  } else {
    function_at(rest, first_line, none)
  }

  if function is some(found) { @measured.functions.push(found) }
}

// FNL:index,first[,last]
fn Record.read_function_lines(edit self, index: [u8], rest: [u8]) {
  (first, last) = rest.cut(',')
  last_line: Int? = if last is some(digits) { number(digits) } else { none }
  if function_at("", number(first), last_line) is some(function) {
    @unnamed[index.utf8_lossy()] = function
  }
}

// FNA:index,runs,name. Any later name for the same index is an alias.
fn Record.read_function_name(edit self, index: [u8], rest: [u8]) {
  (_, some(name)) = rest.cut(',') else fail Problem.bad_field
  if @unnamed.swap_remove(index.utf8_lossy()) is some(function) {
    @measured.functions.push(Function { ..function, name: name.utf8_lossy() })
  }
}

// An end that's before the start, as macros can cause, says nothing about where the function ends.
fn function_at(name: [u8], first: Int, last: Int?) -> Function? {
  first_line = try LineNumber.of(first)
  last_line: LineNumber? = if last is some(line) and line >= first_line { line } else { none }
  Function { name: name.utf8_lossy(), first_line, last_line }
}

fn number(digits: [u8]) -> Int { digits.parse_digits(10) else fail Problem.bad_field }

fn run_count(digits: [u8]) -> u64 { digits.to_u64() else fail Problem.bad_field }

fn add_runs(edit total: u64, runs: u64) {
  total = total.checked_add(runs) else fail Problem.too_many_runs
}
