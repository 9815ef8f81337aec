// Where a file is. It's worked out once, when the file's path is followed.

pub table Area   | is_outside_root: Bool {
  inside         | false
  outside        | true
  on_drive       | true
  past_dead_link | false  // It could be anywhere, and is shown among the root's files.
}

// Two locations are equal if they're the same file's.
pub data Location {
  area: Area,
  names: List<Text>,  // The folders, and then the file's own name. None holds a slash.
  // Whether the names start at the root, and not at the top of the disk. Two files that can't be
  // read may differ in nothing else.
  starts_at_root: Bool,
}

pub fn Location.inside(take names: List<Text>) -> Location {
  Location { area: :inside, names, starts_at_root: true }
}

// Returns the names as the browser shows them, where a slash tells /usr from the root's usr.
pub fn Location.shown(self) -> List<Text> {
  claim result.size == @names.size and @begins_with(result)

  List.filled_by(@names.size, depth => @shown_name(depth))
}

pub fn Location.shown_name(self, depth: Size) -> Text {
  claim @is_shown_as(depth, result)

  if depth == 0 and @area is :outside { "/{@names[0]}" } else { @names[depth] }
}

pub Location is Shown {
  fn text(self) -> Text { @shown().join("/") }
}

// Whether the browser shows it in this folder, at any depth.
pub fn Location.is_below(self, folder: [Text]) -> Bool {
  claim result == (@begins_with(folder) and folder.size < @names.size)

  if @names.size <= folder.size { return false }
  if @area is not :outside or folder.is_empty() { return @names[..folder.size] == folder }
  @shown_name(0) == folder[0] and @names[1..folder.size] == folder[1..]
}

// Whether these are the first names that the browser shows for it.
pub spec fn Location.begins_with(self, folder: [Text]) -> Bool {
  folder.size <= @names.size and every depth, name in folder { @is_shown_as(depth, name) }
}

pub spec fn Location.is_shown_as(self, depth: Int, name: Text) -> Bool {
  own = @names.get(depth) else return false
  if depth == 0 and @area is :outside { name.bytes == "/".bytes + own.bytes } else { name == own }
}
