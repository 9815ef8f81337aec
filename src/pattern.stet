// The patterns of --include and --exclude.
import glob
import ./location { Area, Location }

// `**` divides a pattern into pieces. `head` has to match at the start of a path, and each of the
// `later` pieces anywhere after the one before. Any names may follow, since they're below a match.
pub type Pattern { written: Text, start: Start, head: Piece, later: List<Piece> }

// How a pattern begins: with ./, with / or with a name.
type Start = root | slash | name

// What each of some names in a row has to be.
type Piece = List<Name>
type Name = exact(Text) | wildcard(Text)

pub Pattern is Shown {
  fn text(self) -> Text { @written }
}

pub Pattern is FromText {
  misfit = "must be a pattern that isn't empty and doesn't have .. as a name"

  fn read(written: Str) -> Pattern? {
    text = written.replace(`\`, "/")
    names = text.split('/').filter(name => not name.is_empty())
    if names.is_empty() or names.has("..") { return none }

    start: Start = if text.starts_with("/") {
      :slash
    } else if names[0] == "." {
      :root
    } else {
      :name
    }

    var pieces: List<Piece> = [[]]
    if start is :name and names.size == 1 { pieces.push([]) }  // `a` is short for `**/a`.
    for name in names {
      if name == "**" {
        pieces.push([])
      } else if name.has('*') {
        // To glob, a bare ? is any character.
        pieces[pieces.size - 1].push(:wildcard(name.replace("?", `\?`)))
      } else if name != "." {
        pieces[pieces.size - 1].push(:exact(name))
      }
    }

    Pattern { written, start, head: pieces[0], later: pieces[1..] }
  }
}

// Whether the pattern matches a file or a folder, or any folder above it.
pub fn Pattern.matches(self, location: Location) -> Bool {
  claim result == @matches_by_spec(location)

  @can_start(location.area)
    and fits_at(@head, location.names, 0)
    and fit_in_order(@later, location.names, @head.size)
}

// Whether the pattern could match a path inside the root, or anything below it.
pub fn Pattern.could_match_within(self, path: [Text]) -> Bool {
  claim result == @could_match_within_by_spec(path)

  @can_start(:inside) and fits_at(@head.first_items(path.size), path, 0)
}

// The specs of those two, which never run. A claim about a whole set uses them, since it's also
// about the patterns that were never tried.
pub spec fn Pattern.matches_by_spec(self, location: Location) -> Bool {
  @can_start(location.area)
    and is_at(@head, location.names, 0)
    and can_be_placed(@later, location.names, @head.size)
}

pub spec fn Pattern.could_match_within_by_spec(self, path: [Text]) -> Bool {
  @can_start(:inside) and is_at(@head.first_items(path.size), path, 0)
}

// Matching a folder matches everything below it, and no folder above a match is ruled out.
pub proof fn agrees_with_folders(pattern: Pattern, folder: List<Text>, path: List<Text>) {
  require folder.is_prefix_of(path)
  claim if pattern.matches_by_spec(Location.inside(folder)) {
    pattern.matches_by_spec(Location.inside(path))
  }

  claim if pattern.matches_by_spec(Location.inside(path)) {
    pattern.could_match_within_by_spec(folder)
  }

  fit_below_too(pattern.later, folder, path, pattern.head.size)
}

// Returns the names that the head spells out, up to its first *.
pub fn Pattern.anchor(self) -> List<Text> {
  claim result.size <= @head.size and every at, text in result { @head[at] == :exact(text) }

  var names = List<Text>()
  for name in @head {
    :exact(text) = name else break
    names.push(text)
  }

  names
}

// Returns the name after the first **, unless it has a *.
pub fn Pattern.keyword(self) -> Text? {
  :exact(text) = try (try @later.first()).first() else return none
  text
}

// A path that matches begins with the pattern's anchor, and has its keyword somewhere.
pub proof fn matches_have_anchor_and_keyword(pattern: Pattern, location: Location) {
  claim if pattern.matches_by_spec(location) {
    pattern.anchor().is_prefix_of(location.names)
      and (pattern.keyword() is not some(name) or location.names.has(name))
  }
}

// A folder in which a pattern could match begins with its anchor, or is on the way to it.
pub proof fn folders_lead_to_the_anchor(pattern: Pattern, folder: [Text]) {
  claim if pattern.could_match_within_by_spec(folder) {
    not pattern.is_absolute()
      and (pattern.anchor().is_prefix_of(folder) or folder.is_prefix_of(pattern.anchor()))
  }
}

pub fn Pattern.is_absolute(self) -> Bool { @start is :slash }

fn Pattern.can_start(self, area: Area) -> Bool {
  match @start {
    :root => not area.is_outside_root
    :slash => area is :outside
    :name => area is not :outside or @head.is_empty()
  }
}

// Whether there's any way to place the pieces one after another, at `from` or later.
spec fn can_be_placed(pieces: [Piece], path: [Text], from: Int) -> Bool {
  pieces.size == 0 or any at in from..=path.size {
    is_at(pieces[0], path, at) and can_be_placed(pieces[1..], path, at + pieces[0].size)
  }
}

spec fn is_at(piece: [Name], path: [Text], at: Int) -> Bool {
  0 <= at <= path.size - piece.size
    and every i, wanted in piece { matches_name(wanted, path[at + i]) }
}

proof fn fit_below_too(pieces: [Piece], folder: [Text], path: [Text], from: Int) {
  require folder.is_prefix_of(path)
  claim if can_be_placed(pieces, folder, from) { can_be_placed(pieces, path, from) }

  if pieces.size > 0 {
    prove every at in from..=folder.size {
      if is_at(pieces[0], folder, at) and can_be_placed(pieces[1..], folder, at + pieces[0].size) {
        is_at(pieces[0], path, at) and can_be_placed(pieces[1..], path, at + pieces[0].size)
      }
    } by {
      fit_below_too(pieces[1..], folder, path, at + pieces[0].size)
    }
  }
}

// Each piece takes the first place that it fits, which leaves the most names for the others.
fn fit_in_order(pieces: [Piece], path: [Text], from: Size) -> Bool {
  claim result == can_be_placed(pieces, path, from)

  var at = from
  for placed, piece in pieces {
    invariant can_be_placed(pieces[placed..], path, at) == can_be_placed(pieces, path, from)

    while not fits_at(piece, path, at) {
      if at >= path.size { return false }
      at += 1
    }

    at += piece.size
  }

  true
}

fn fits_at(piece: [Name], path: [Text], at: Size) -> Bool {
  claim result == is_at(piece, path, at)

  if at + piece.size > path.size { return false }
  for i, wanted in piece {
    if not matches_name(wanted, path[at + i]) { return false }
  }

  true
}

fn matches_name(wanted: Name, name: Str) -> Bool {
  match wanted {
    :exact(text) => text == name
    :wildcard(wildcard) => glob.matches_wildcard(wildcard, name)
  }
}
