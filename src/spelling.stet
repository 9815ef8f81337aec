// Takes paths apart by their spelling alone. Nothing here looks at the disk, so nothing here knows
// about links.

// A path as a report or --strip gives it. It may have been written on another machine.
pub data WrittenPath { origin: Origin, names: List<Text> }
pub type Origin = relative | slash | drive(Text)

pub fn WrittenPath.of(text: Str) -> WrittenPath {
  path = text.replace(`\`, "/")
  names = names_in(path).map(name => Text(name))
  if is_drive(path.cut('/').0) {
    return WrittenPath { origin: :drive(names[0]), names: names[1..] }
  }

  WrittenPath { origin: if path.starts_with("/") { :slash } else { :relative }, names }
}

// Returns the rest of the path, from where it goes into the first of these folders that it enters.
pub fn WrittenPath.stripped(self, prefixes: [WrittenPath]) -> Text? {
  try prefixes.filter_map(prefix => @without_prefix(prefix)).first()
}

fn WrittenPath.without_prefix(self, prefix: WrittenPath) -> Text? {
  if @origin != prefix.origin { return none }
  wanted = destination(prefix.names)
  var here = List<Text>()
  for at, name in @names {
    if here == wanted and name != ".." { return @names[at..].join("/") }
    step(edit here, name)
  }

  none
}

pub fn is_drive(name: Str) -> Bool { name.bytes is [letter, ':'] and letter.is_letter() }

pub fn names_in(path: Str) -> List<Str> { path.split('/').filter(name => name is not "" | ".") }

// Returns the rest of a path that begins with this folder.
pub fn below(folder: Str, path: Str) -> Str? {
  rest = try path.strip_prefix(folder.trim_suffix("/"))
  rest.strip_prefix("/")
}

// Returns where the names of an absolute path lead. A .. at the top goes nowhere.
pub fn without_dot_dots(names: [Text]) -> List<Text> {
  destination(names).filter(name => name != "..")
}

// Returns where the names lead. A .. stays only if it goes above where they start.
fn destination(names: [Text]) -> List<Text> {
  var folders = List<Text>()
  for name in names { step(edit folders, name) }
  folders
}

fn step(edit folders: List<Text>, name: Str) {
  if name == ".." and folders.last() is some(last) and last != ".." {
    _ = folders.pop()
  } else {
    folders.push(name)
  }
}
