// Chooses the folder at which all of a report's relative paths start, since LCOV doesn't say.
import io
import ../lcov
import ../spelling { WrittenPath }
import ./root { Root, is_about_the_path }

// Returns the real path of the nearest folder from which they lead to the most files, or the root's
// if they lead to none.
internal fn choose(root: Root, report: Path, bytes: [u8]) -> Text {
  folders = folders_above(root, report)
  if folders.size <= 1 { return root.real_path }

  paths = lcov.source_names(bytes).map(name => WrittenPath.of(name))
  relative = paths.filter(path => path.origin is :relative and path.stripped(root.prefixes) is none)
  var best = copy root.real_path, most = 0
  for folder in folders {
    if folder == root.real_path and most == 0 { break }  // It's the root, whatever is found there.
    found =
      Set.of(relative.filter_map(path => root.find_file("{folder}/{path.names.join("/")}"))).size
    if found > most { (best, most) = (folder, found) }
  }

  best
}

// Returns the real path of the folder that holds a report, and of each above it, up to the root.
// There are none for a report that's outside the root, or for a pipe that has no name.
fn folders_above(root: Root, report: Path) -> List<Text> {
  var path = io.real_path(report) catch e {
    if is_about_the_path(e) { return [] }
    fail e
  }

  var folders = List<Text>()
  while spelling.below(root.real_path, path) is not none {
    path = Text(path.cut_last('/').0)
    folders.push(path)
  }

  folders
}
