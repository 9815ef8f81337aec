// Searches the root for the files that --include asks for, and that no report names.
import io
import ../location { Location }
import ../scope { Scope }
import ../source_file { SourceFile }
import ./root { Root }

// The search couldn't list this folder, or tell what this name is.
internal data Stopped { name: Text, error: io.Error }

// Returns the files that the patterns keep, apart from those that are already among the `reported`.
internal fn find_unreported(
  root: Root,
  scope: Scope,
  reported: [SourceFile],
  suite_count: Size,
) -> List<SourceFile> {
  if not scope.is_searched([]) { return [] }

  var named = Set<[Text]>()
  for file in reported {
    if file.location.area is :inside { named.add(file.location.names) }
  }

  var found = List<SourceFile>(), waiting: List<List<Text>> = [[]]
  while waiting.pop() is some(path) {
    if not scope.is_searched(path) { continue }
    match look_at(root, path) {
      :folder(names) => for name in names {
        if not name.starts_with(".") { waiting.push(path + [name]) }
      }
      :file(on_disk) => if not named.has(path) {
        location = Location.inside(path)
        if not scope.keeps(location) { continue }
        if read_unreported(location, on_disk, suite_count) is some(file) { found.push(file) }
      }
      :other => {}
    }
  }

  found
}

type DiskEntry = folder(names: List<Text>) | file(Path) | other

// This follows no link below the root. Unlike `io.list`, it doesn't look up the names in a folder,
// so one that's excluded can't make it fail.
fn look_at(root: Root, path: [Text]) -> DiskEntry {
  {
    if path.is_empty() { return :folder(io.list_names(root.path)) }
    inside = root.path_to(path)
    match io.stat_no_follow(inside)?.kind {
      some(:folder) => DiskEntry.folder(io.list_names(inside))
      some(:file) => :file(inside)
      else => :other
    }
  } catch e {
    name = if path.is_empty() { root.path.display() } else { path.join("/") }
    fail Stopped { name, error: e }
  }
}

// Returns none if the file has a zero byte, or no line to count.
fn read_unreported(take location: Location, on_disk: Path, suite_count: Size) -> SourceFile? {
  text = read_unless_binary(on_disk) catch e {
    return SourceFile { location, source: :unreadable("{e.reason}") }
  }

  file = source_file.unreported(location, try text, suite_count)
  if file.counts.lines.is_empty() { none } else { file }
}

// This stops at a zero byte, since a video or a disk image may be too large to hold.
fn read_unless_binary(file: Path) -> Text? {
  var reader = io.reader(file), bytes = List<u8>()
  while reader.next() is some(chunk) {
    if chunk.has(0) { return none }
    bytes.extend(chunk)
  }

  bytes.utf8_lossy()
}
