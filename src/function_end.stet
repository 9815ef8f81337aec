// Guesses where a function ends, for a report that says only where it starts. It goes by layout, so
// that it needn't know the language.
import ./by_line { ByLine }
import ./measurement { LineNumber }

// Each of the three searches keeps its answers, by the line that it began at. One that comes to
// such a line, in the state that the search from there began in, would go the same way, so it takes
// that answer. Guess a file's last function first, and a run of them isn't read again for each.
pub type Guesser {
  lines: read ByLine<Text>,
  starts: Set<LineNumber>,  // Each function's first line.
  callback_ends: Map<LineNumber, LineNumber> = Map(),
  brace_ends: Map<LineNumber, LineNumber?> = Map(),
  indented_ends: Map<LineNumber, LineNumber> = Map(),
}

pub fn Guesser.new(lines: ByLine<Text>, take starts: Set<LineNumber>) -> Guesser {
  Guesser { lines, starts }
}

// Returns the function's last line.
pub fn Guesser.guess(
  edit self,
  start: LineNumber,
  is_counted: fn(LineNumber) -> Bool,
) -> LineNumber {
  if is_condition_with_call(@lines.at(start).trim()) {
    // This is a callback, and the block after the condition isn't part of it.
    if not opens_callback_block(@lines.at(start)) { return start }
    @callback_ends[start] = @end_of_callback_block(start)
    return @callback_ends[start]
  }

  @brace_ends[start] = @closing_brace(start)
  if @brace_ends[start] is some(end) { return end }

  @indented_ends[start] = @last_indented_line(start, is_counted)
  @indented_ends[start]
}

fn opens_callback_block(text: Str) -> Bool {
  braces_opened(text) > 0 and text.count("(") > text.count(")")
}

fn Guesser.end_of_callback_block(self, start: LineNumber) -> LineNumber {
  depth = indentation(@lines.at(start))
  for line in start + 1..=@lines.length() {
    if indentation(@lines.at(line)) <= depth and @lines.at(line).trim().starts_with("}") {
      return line
    }

    if indentation(@lines.at(line)) == depth and @callback_ends.get(line) is some(end) {
      return end
    }
  }

  @lines.length()
}

// Whether a line is like `} else if (f(`. A method such as `for(key) {` has no call in it.
fn is_condition_with_call(text: Str) -> Bool {
  statement = text.trim_prefix("}").trim().trim_prefix("else ")
  ["if ", "if(", "for ", "for(", "while ", "while(", "switch ", "switch(", "match "].any(
    keyword => {
      statement.strip_prefix(keyword) is some(rest)
        and not rest.starts_with("=")
        and rest.trim_prefix("(").has('(')
    }
  )
}

// Returns the line of the } that closes the function, if there's one lined up with its start.
// Only the braces on lines that aren't indented are counted, since others may be in a literal.
fn Guesser.closing_brace(self, start: LineNumber) -> LineNumber? {
  depth = indentation(@lines.at(start))
  var open = braces_opened(@lines.at(start))
  for line in start + 1..=@lines.length() {
    text = @lines.at(line).trim()
    if indentation(@lines.at(line)) > depth { continue }
    is_level = indentation(@lines.at(line)) == depth
    if not text.is_empty() and not text.starts_with("//") {
      if open <= 0 and not (is_level and is_in_signature(text)) { return none }
      if @starts.has(line) and braces_opened(text) > 0 { return none }

      open += braces_opened(text)
      if open <= 0 and text.starts_with("}") {
        return if is_level { line } else { none }
      }
    }

    if is_level and open == braces_opened(text) and @brace_ends.get(line) is some(end) {
      return end
    }
  }

  none
}

// Returns the last line that's indented below the function's start, up to the next code.
fn Guesser.last_indented_line(
  self,
  start: LineNumber,
  is_counted: fn(LineNumber) -> Bool,
) -> LineNumber {
  depth = indentation(@lines.at(start))
  var end = start
  for line in start + 1..=@lines.length() {
    text = @lines.at(line).trim()
    is_level = indentation(@lines.at(line)) == depth
    if text.is_empty() {
      // A blank line is only part of the function if more follows.
    } else if indentation(@lines.at(line)) > depth
        or is_label(text)
        or (is_level and is_in_signature(text)) {
      end = line
    } else if text.starts_with("}") or text == "end" {
      return if is_level { line } else { end }
    } else if @starts.has(line) or is_counted(line) {
      break
    }

    if is_level and @indented_ends.get(line) is some(later) {
      return if later > line { later } else { end }
    }
  }

  end
}

fn indentation(line: Str) -> Int { line.size - line.trim_start().size }

fn braces_opened(text: Str) -> Int { text.count("\{") - text.count("}") }

// A line such as `}: Options) {` is still part of the signature.
fn is_in_signature(text: Str) -> Bool {
  text.starts_with("\{")
    or text.starts_with(")")
    or (text.starts_with("}") and text.ends_with("\{"))
}

// A label in C isn't indented.
fn is_label(text: Str) -> Bool {
  text.ends_with(":")
    and not text.has(' ')
    and text is not "try:" | "else:" | "except:" | "finally:"
}
