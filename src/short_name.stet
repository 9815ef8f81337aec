// Fits a suite's name into a few columns, so that it can still be told from the others.
import unicode
import extra/tui

const word_breaks = ascii_set("/-_. ")

// If the start of a name would look like another's, this shows just where it first differs from
// each of the other long names.
pub fn fit(name: Str, names: [Text], width: Size) -> Text {
  start = tui.truncate(name, width)
  rivals = names.filter(other => other != name and tui.display_width(other) > width)
  if not rivals.any(other => tui.truncate(other, width) == start) { return start }

  differences = differing_words(name, rivals, width) else differing_parts(name, rivals, width)
  if differences.is_empty() { start } else { differences }
}

// Returns none if a difference wouldn't show, because it's late in a word or between two.
fn differing_words(name: Str, rivals: [Text], width: Size) -> Text? {
  words = words_of(name)
  places = Set.of(rivals.filter_map(rival => first_difference(words, words_of(rival))))
  share = width / max(places.size, 1)
  for rival in rivals {
    others = words_of(rival)
    if others == words { return none }
    at = first_difference(words, others) else continue
    if others.get(at) is some(other) and cut_short(other, share) == cut_short(words[at], share) {
      return none
    }
  }

  places.keys().sorted().map(at => cut_short(words[at], share)).join("")
}

fn cut_short(word: Str, width: Size) -> Text { tui.truncate("{word}…", width) }

// Shows the parts of words that hold the differences, or as much around each as there's room for.
fn differing_parts(name: Str, rivals: [Text], width: Size) -> Text {
  letters = letters_of(name)
  places = rivals.filter_map(rival => first_difference(letters, letters_of(rival)))
  for reach in reverse 0..width {
    shown = excerpt(letters, Set.of(places.flat_map(at => part_around(letters, at, reach))))
    if tui.display_width(shown) <= width { return shown }
  }

  tui.truncate(excerpt(letters, Set.of(places)), width)
}

// Returns the positions that are in the same part as `at`, and no further from it than `reach`.
fn part_around(letters: [Str], at: Size, reach: Size) -> List<Size> {
  var start = at, end = at + 1
  while start > max(at - reach, 0) and not starts_part(letters[start]) { start -= 1 }
  while end < min(at + 1 + reach, letters.size) and not starts_part(letters[end]) { end += 1 }
  List.filled_by(end - start, i => Size(start + i))
}

fn starts_part(letter: Str) -> Bool {
  word_breaks.has(letter[0]) or letter.chars.any(c => unicode.is_upper(c))
}

// Joins the letters at these positions, with an ellipsis for each stretch that's left out.
fn excerpt(letters: [Str], kept: Set<Size>) -> Text {
  var text = "", next = 0
  for at in kept.keys().sorted() {
    if at > next { text.add("…") }
    text.add(letters[at])
    next = at + 1
  }

  if 0 < next < letters.size { text + "…" } else { text }
}

fn words_of(name: Str) -> List<Str> { name.split_in(word_breaks).list() }

fn letters_of(name: Str) -> List<Str> { unicode.graphemes(name).list() }

// Returns none if `others` begins with all of `pieces`.
fn first_difference(pieces: [Str], others: [Str]) -> Size? {
  for at, piece in pieces {
    if others.get(at) != piece { return at }
  }

  none
}
