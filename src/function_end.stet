// Guesses where a function ends, for a report that says only where it starts. It goes by layout, so
// that it needn't know the language. Lines here count from 0.

// Returns the line after the function's last. `starts` has each function's first line.
pub fn guess(lines: [Text], start: Size, starts: Set<Int>, is_counted: fn(Size) -> Bool) -> Size {
  head = lines[start].trim()
  if not is_condition_with_call(head) {
    return after_closing_brace(lines, start, starts)
      else after_indented_lines(lines, start, at => starts.has(at) or is_counted(at))
  }

  // This is a callback, and the block after the condition isn't part of it.
  has_own_block = braces_opened(head) > 0 and head.count("(") > head.count(")")
  if not has_own_block { return start + 1 }
  depth = indentation(lines[start])
  for at in start + 1..lines.size {
    if indentation(lines[at]) <= depth and lines[at].trim().starts_with("}") { return at + 1 }
  }

  lines.size
}

// Whether a line is like `} else if (f(`. A method such as `for(key) {` has no call in it.
fn is_condition_with_call(text: Str) -> Bool {
  statement = text.trim_prefix("}").trim().trim_prefix("else ")
  ["if ", "if(", "for ", "for(", "while ", "while(", "switch ", "switch(", "match "].any(
    keyword => {
      statement.strip_prefix(keyword) is some(rest)
        and not rest.starts_with("=")
        and rest.trim_prefix("(").has('(')
    }
  )
}

// Returns the line after the } that closes the function, if there's one lined up with its start.
// Only the braces on lines that aren't indented are counted, since others may be in a literal.
fn after_closing_brace(lines: [Text], start: Size, starts: Set<Int>) -> Size? {
  depth = indentation(lines[start])
  var open = braces_opened(lines[start])
  for at in start + 1..lines.size {
    text = lines[at].trim()
    if text.is_empty() or text.starts_with("//") or indentation(lines[at]) > depth { continue }
    is_level = indentation(lines[at]) == depth
    if open <= 0 and not (is_level and is_in_signature(text)) { return none }
    if starts.has(at) and braces_opened(text) > 0 { return none }

    open += braces_opened(text)
    if open <= 0 and text.starts_with("}") {
      return if is_level { at + 1 } else { none }
    }
  }

  none
}

// Returns the line after the last that's indented below the function's start, up to the next code.
fn after_indented_lines(lines: [Text], start: Size, is_code: fn(Size) -> Bool) -> Size {
  depth = indentation(lines[start])
  var end = start + 1
  for at in start + 1..lines.size {
    text = lines[at].trim()
    if text.is_empty() { continue }
    is_level = indentation(lines[at]) == depth
    if indentation(lines[at]) > depth or is_label(text) or (is_level and is_in_signature(text)) {
      end = at + 1
    } else if text.starts_with("}") or text == "end" {
      return if is_level { at + 1 } else { end }
    } else if is_code(at) {
      break
    }
  }

  end
}

fn indentation(line: Str) -> Int { line.size - line.trim_start().size }

fn braces_opened(text: Str) -> Int { text.count("\{") - text.count("}") }

// A line such as `}: Options) {` is still part of the signature.
fn is_in_signature(text: Str) -> Bool {
  text.starts_with("\{")
    or text.starts_with(")")
    or (text.starts_with("}") and text.ends_with("\{"))
}

// A label in C isn't indented.
fn is_label(text: Str) -> Bool {
  text.ends_with(":")
    and not text.has(' ')
    and text is not "try:" | "else:" | "except:" | "finally:"
}
