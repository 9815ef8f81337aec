// The patterns of --include and --exclude. A path here is a SourceFile's, as the browser shows it,
// so an absolute one has its slash in its first name.
import glob

// `**` divides a pattern into pieces. `head` has to match at the start of a path, and each of the
// `later` pieces anywhere after the one before. Any names may follow, since they're below a match.
pub type Pattern { written: Text, start: Start, head: Piece, later: List<Piece> }

// How a pattern begins: with ./, with / or with a name.
type Start = root | slash | name

// A wildcard for each of some names in a row.
type Piece = List<Text>

pub Pattern is Shown {
  fn text(self) -> Text { @written }
}

pub Pattern is FromText {
  misfit = "must be a pattern that isn't empty and doesn't have .. as a name"

  fn read(written: Str) -> Pattern? {
    text = written.replace(`\`, "/")
    names = text.split('/').filter(name => not name.is_empty())
    if names.is_empty() or names.has("..") { return none }

    start: Start = if text.starts_with("/") {
      :slash
    } else if names[0] == "." {
      :root
    } else {
      :name
    }

    var pieces: List<Piece> = [[]]
    if start is :name and names.size == 1 { pieces.push([]) }  // It matches at any depth.
    for name in names {
      if name == "**" {
        pieces.push([])
      } else if name != "." {
        // To glob, a bare ? is any character.
        pieces[pieces.size - 1].push(name.replace("?", `\?`))
      }
    }

    Pattern { written, start, head: pieces[0], later: pieces[1..] }
  }
}

// Whether the pattern matches a path, or a folder above it.
pub fn Pattern.matches(self, path: [Text], is_outside_root: Bool) -> Bool {
  @can_start(path, is_outside_root)
    and fits_at(@head, path, 0)
    and fit_in_order(@later, path, @head.size)
}

// Whether the pattern could match a path inside the root, or anything below it.
pub fn Pattern.could_match_within(self, path: [Text]) -> Bool {
  @can_start(path, false) and fits_at(@head.first_items(path.size), path, 0)
}

// Matching a folder matches everything below it, and no folder above a match is ruled out.
pub proof fn agrees_with_folders(pattern: Pattern, folder: List<Text>, path: List<Text>) {
  require folder.is_prefix_of(path), every name in path { not name.starts_with("/") }
  claim if pattern.matches(folder, false) { pattern.matches(path, false) }
  claim if pattern.matches(path, false) { pattern.could_match_within(folder) }

  fit_below_too(pattern.later, folder, path, pattern.head.size)
}

fn Pattern.can_start(self, path: [Text], is_outside_root: Bool) -> Bool {
  has_slash = path.first() is some(name) and name.starts_with("/")
  match @start {
    :root => not is_outside_root
    :slash => has_slash
    :name => not has_slash or @head.is_empty()
  }
}

// Whether there's any way to place the pieces one after another, at `from` or later.
spec fn can_be_placed(pieces: [Piece], path: [Text], from: Int) -> Bool {
  pieces.size == 0 or any at in from..=path.size {
    is_at(pieces[0], path, at) and can_be_placed(pieces[1..], path, at + pieces[0].size)
  }
}

spec fn is_at(piece: [Text], path: [Text], at: Int) -> Bool {
  0 <= at <= path.size - piece.size
    and every i, wildcard in piece { matches_name(wildcard, path[at + i]) }
}

proof fn fit_below_too(pieces: [Piece], folder: [Text], path: [Text], from: Int) {
  require folder.is_prefix_of(path)
  claim if can_be_placed(pieces, folder, from) { can_be_placed(pieces, path, from) }

  if pieces.size > 0 {
    prove every at in from..=folder.size {
      if is_at(pieces[0], folder, at) and can_be_placed(pieces[1..], folder, at + pieces[0].size) {
        is_at(pieces[0], path, at) and can_be_placed(pieces[1..], path, at + pieces[0].size)
      }
    } by {
      fit_below_too(pieces[1..], folder, path, at + pieces[0].size)
    }
  }
}

// Each piece takes the first place that it fits, which leaves the most names for the others.
fn fit_in_order(pieces: [Piece], path: [Text], from: Size) -> Bool {
  claim result == can_be_placed(pieces, path, from)

  var at = from
  for placed, piece in pieces {
    invariant can_be_placed(pieces[placed..], path, at) == can_be_placed(pieces, path, from)

    while not fits_at(piece, path, at) {
      if at >= path.size { return false }
      at += 1
    }

    at += piece.size
  }

  true
}

fn fits_at(piece: [Text], path: [Text], at: Size) -> Bool {
  claim result == is_at(piece, path, at)

  if at + piece.size > path.size { return false }
  for i, wildcard in piece {
    if not matches_name(wildcard, path[at + i]) { return false }
  }

  true
}

fn matches_name(wildcard: Str, name: Str) -> Bool {
  glob.matches_wildcard(wildcard, name.trim_prefix("/"))
}
