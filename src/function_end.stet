// Guesses where a function ends, for a report that says only where it starts. It goes by layout, so
// that it needn't know the language. Lines here count from 0.

// Each of the three searches keeps its answers, by the line that it began at. One that comes to
// such a line, in the state that the search from there began in, would go the same way, so it takes
// that answer. Guess a file's last function first, and a run of them isn't read again for each.
pub type Guesser {
  lines: [Text],
  starts: Set<Int>,  // Each function's first line.
  callback_ends: Map<Int, Size> = Map(),
  brace_ends: Map<Int, Size?> = Map(),
  indented_ends: Map<Int, Size> = Map(),
}

pub fn Guesser.new(lines: [Text], take starts: Set<Int>) -> Guesser { Guesser { lines, starts } }

// Returns the line after the function's last.
pub fn Guesser.guess(edit self, start: Size, is_counted: fn(Size) -> Bool) -> Size {
  if is_condition_with_call(@lines[start].trim()) {
    // This is a callback, and the block after the condition isn't part of it.
    if not opens_callback_block(@lines[start]) { return start + 1 }
    @callback_ends[start] = @after_callback_block(start)
    return @callback_ends[start]
  }

  @brace_ends[start] = @after_closing_brace(start)
  if @brace_ends[start] is some(end) { return end }

  @indented_ends[start] = @after_indented_lines(start, is_counted)
  @indented_ends[start]
}

fn opens_callback_block(text: Str) -> Bool {
  braces_opened(text) > 0 and text.count("(") > text.count(")")
}

fn Guesser.after_callback_block(self, start: Size) -> Size {
  depth = indentation(@lines[start])
  for at in start + 1..@lines.size {
    if indentation(@lines[at]) <= depth and @lines[at].trim().starts_with("}") { return at + 1 }
    if indentation(@lines[at]) == depth and @callback_ends.get(at) is some(end) { return end }
  }

  @lines.size
}

// Whether a line is like `} else if (f(`. A method such as `for(key) {` has no call in it.
fn is_condition_with_call(text: Str) -> Bool {
  statement = text.trim_prefix("}").trim().trim_prefix("else ")
  ["if ", "if(", "for ", "for(", "while ", "while(", "switch ", "switch(", "match "].any(
    keyword => {
      statement.strip_prefix(keyword) is some(rest)
        and not rest.starts_with("=")
        and rest.trim_prefix("(").has('(')
    }
  )
}

// Returns the line after the } that closes the function, if there's one lined up with its start.
// Only the braces on lines that aren't indented are counted, since others may be in a literal.
fn Guesser.after_closing_brace(self, start: Size) -> Size? {
  depth = indentation(@lines[start])
  var open = braces_opened(@lines[start])
  for at in start + 1..@lines.size {
    text = @lines[at].trim()
    if indentation(@lines[at]) > depth { continue }
    is_level = indentation(@lines[at]) == depth
    if not text.is_empty() and not text.starts_with("//") {
      if open <= 0 and not (is_level and is_in_signature(text)) { return none }
      if @starts.has(at) and braces_opened(text) > 0 { return none }

      open += braces_opened(text)
      if open <= 0 and text.starts_with("}") {
        return if is_level { at + 1 } else { none }
      }
    }

    if is_level and open == braces_opened(text) and @brace_ends.get(at) is some(end) { return end }
  }

  none
}

// Returns the line after the last that's indented below the function's start, up to the next code.
fn Guesser.after_indented_lines(self, start: Size, is_counted: fn(Size) -> Bool) -> Size {
  depth = indentation(@lines[start])
  var end = start + 1
  for at in start + 1..@lines.size {
    text = @lines[at].trim()
    is_level = indentation(@lines[at]) == depth
    if text.is_empty() {
      // A blank line is only part of the function if more follows.
    } else if indentation(@lines[at]) > depth
        or is_label(text)
        or (is_level and is_in_signature(text)) {
      end = at + 1
    } else if text.starts_with("}") or text == "end" {
      return if is_level { at + 1 } else { end }
    } else if @starts.has(at) or is_counted(at) {
      break
    }

    if is_level and @indented_ends.get(at) is some(later) {
      return if later > at + 1 { later } else { end }
    }
  }

  end
}

fn indentation(line: Str) -> Int { line.size - line.trim_start().size }

fn braces_opened(text: Str) -> Int { text.count("\{") - text.count("}") }

// A line such as `}: Options) {` is still part of the signature.
fn is_in_signature(text: Str) -> Bool {
  text.starts_with("\{")
    or text.starts_with(")")
    or (text.starts_with("}") and text.ends_with("\{"))
}

// A label in C isn't indented.
fn is_label(text: Str) -> Bool {
  text.ends_with(":")
    and not text.has(' ')
    and text is not "try:" | "else:" | "except:" | "finally:"
}
