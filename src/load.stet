// Reads the reports and the source files that they name, and searches for those that they don't.
// This is the only module that uses files.
import io
import system
import ./coverage { Coverage }
import ./lcov
import ./measurement { Measurement }
import ./scope { Scope }
import ./source_file { SourceFile }
import ./spelling { WrittenPath }
import ./suite_names

pub data Failure { message: Text }

// Where the sources are.
type Root {
  path: Path,
  real_path: Text,
  named_path: Text,             // It's absolute too, but goes through any link that --root names.
  prefixes: List<WrittenPath>,  // Folders to take off the front of the reports' paths.
}

pub fn read(reports: [Path], folder: Path, prefixes: [Text], scope: Scope = Scope {}) -> Coverage {
  root = Root {
    path: folder,
    real_path: io.real_path(folder),
    named_path: named_path_of(folder),
    prefixes: prefixes.map(prefix => WrittenPath.of(prefix)),
  }

  var by_path = Map<Text, List<Measurement>>()
  for suite, report in reports {
    // A suite that was loaded twice would always cover for itself when it was switched off.
    if reports[..suite].any(earlier => io.is_same_file(earlier, report)) {
      fail Failure { message: "{report.display()} is given twice" }
    }

    measurements = root.read_report(report)
    for path, measured in take measurements {
      by_path.get_or_insert_by(path, () => List.filled(reports.size, Measurement {}))[suite] =
        measured
    }
  }

  named = Set.of(by_path.keys())
  var files = List<SourceFile>()
  for path, by_suite in take by_path { files.push(root.read_source(path, by_suite)) }
  if files.all(file => file.source is :unreadable(_)) and files[0].source is :unreadable(reason) {
    fail Failure {
      message: "none of the reports' source files can be read, such as {files[0].path.join("/")} ({reason}). Try --root or --strip",
    }
  }

  // The patterns come last, so they can't change how a report is read or whether it's refused.
  left_out = scope.leave_out(edit files)
  files.append(root.find_unreported(scope, named, reports.size))
  check_patterns(scope, files)
  Coverage.new(suite_names.of_reports(reports.map(report => report.display())), files, left_out)
}

// Returns a folder's absolute path, with its links left in.
fn named_path_of(folder: Path) -> Text {
  written = folder.display()
  absolute = if written.starts_with("/") { written } else { "{io.real_path(".")}/{written}" }
  named = spelling.absolute_path(spelling.names_in(absolute).map(name => Text(name)))
  if not spelling.names_in(written).has("..") { return named }

  // After a link, .. doesn't go where it's spelled, so `named` could be some other folder. That
  // path is only compared, and never opened.
  is_same = io.is_same_file(folder, system.any_path("{named}/")) catch e {
    if not is_about_the_path(e) { fail e }
    false
  }

  if is_same { named } else { io.real_path(folder) }
}

fn check_patterns(scope: Scope, shown: [SourceFile]) {
  unmatched = scope.includes.unmatched(shown).map(pattern => "--include {pattern}")
  if not unmatched.is_empty() {
    fail Failure { message: "no file that would be shown matches {unmatched.join(" or ")}" }
  }

  if shown.all(file => file.source is :unreadable(_)) {
    fail Failure { message: "the patterns leave no readable file" }
  }
}

fn Root.read_report(self, report: Path) -> Map<Text, Measurement> {
  bytes = io.reader(report).read_all()
  start = @starting_folder(report, bytes)
  lcov.parse(bytes, name => @locate(WrittenPath.of(name), start)) catch lcov.Invalid(e) {
    fail Failure { message: "{report.display()}:{e.line_number}: {e.problem.message}" }
  }
}

// Returns the folder at which all of a report's relative paths start. LCOV doesn't say, so it's the
// nearest of those from which they lead to the most files, or the root if they lead to none.
fn Root.starting_folder(self, report: Path, bytes: [u8]) -> Text {
  folders = @folders_above(report)
  if folders.size <= 1 { return @real_path }

  paths = lcov.source_names(bytes).map(name => WrittenPath.of(name))
  relative = paths.filter(path => path.origin is :relative and path.stripped(@prefixes) is none)
  var best = copy @real_path, most = 0
  for folder in folders {
    if folder == @real_path and most == 0 { break }  // It's the root, whatever is found there.
    found = Set.of(relative.filter_map(path => @file_at("{folder}/{path.names.join("/")}"))).size
    if found > most { (best, most) = (folder, found) }
  }

  best
}

// Returns the real path of the folder that holds a report, and of each above it, up to the root.
// There are none for a report that's outside the root, or for a pipe that has no name.
fn Root.folders_above(self, report: Path) -> List<Text> {
  var path = io.real_path(report) catch e {
    if is_about_the_path(e) { return [] }
    fail e
  }

  var folders = List<Text>()
  while spelling.below(@real_path, path) is not none {
    path = Text(path.cut_last('/').0)
    folders.push(path)
  }

  folders
}

// Returns the file inside the root that an absolute path leads to, if there is one.
fn Root.file_at(self, path: Str) -> Text? {
  // Most paths that are tried are missing, and those are slow to locate, so look first.
  absolute = @normalized(path)
  is_there = @has_file(spelling.below(@real_path, absolute) else @locate_on_disk(absolute))
  if is_there { @locate_on_disk(absolute) } else { none }
}

fn Root.has_file(self, path: Str) -> Bool {
  inside = @path.inside(path) else return false
  found = io.stat(inside) catch e {
    if is_about_the_path(e) { return false }
    fail e
  }

  found?.kind == :file
}

// Any other error is the disk's, and to guess past it could credit a report to the wrong files.
fn is_about_the_path(error: io.Error) -> Bool {
  error.reason is :missing | :denied | :not_folder | :invalid
}

// Returns one spelling for a file that a report names, so that its lines are never counted under
// two names. That's its path below the root, or one that begins with / if it's somewhere else.
// `start` is the report's starting folder.
fn Root.locate(self, path: WrittenPath, start: Str) -> Text {
  if path.stripped(@prefixes) is some(rest) { return @locate_on_disk("{@real_path}/{rest}") }
  match path.origin {
    :relative => @locate_on_disk("{start}/{path.names.join("/")}")
    :slash => @locate_on_disk("/{path.names.join("/")}")
    :drive(drive) => "/{drive}" + spelling.absolute_path(path.names)
  }
}

fn Root.locate_on_disk(self, path: Str) -> Text {
  absolute = @normalized(path)

  // If a link can't be followed, reading the file will fail too, and that's where it's reported.
  real = @follow_links(absolute) else absolute
  spelling.below(@real_path, real) else real
}

// Returns where an absolute path really leads, or none if it has a link that can't be followed.
// What's missing holds no link, and what's outside the root can't be looked at, so both are taken
// as they're spelled. It fails if the disk does, since a guess could count a file under two names.
fn Root.follow_links(self, absolute: Str) -> Text? {
  relative = @path.relative_path_of(@past_named_link(absolute)) catch e {
    return match e {
      :absolute_outside | :invalid => absolute
      :has_dot_dot => none
      :unknown(reason) => fail io.error(@path, reason)
    }
  }

  if relative.is_empty() { return @real_path }
  inside = @path.inside(relative) else return none
  io.real_path(inside) catch e {
    if not is_about_the_path(e) { fail e }
    if e.reason is not :missing { return none }
    if io.stat_no_follow(inside) is not none { return none }  // It's a link to nothing.
    (folder, some(name)) = absolute.cut_last('/') else panic("the path is absolute")
    return "{try @follow_links(folder)}/{name}"
  }
}

// Respells a path that goes into the root by the way that --root names.
fn Root.past_named_link(self, absolute: Str) -> Text {
  if absolute == @named_path { return @real_path }
  rest = spelling.below(@named_path, absolute) else return absolute
  "{@real_path.trim_suffix("/")}/{rest}"
}

// Takes each ., .. and repeated slash out of an absolute path. A .. stays if there's no telling
// where it leads.
fn Root.normalized(self, absolute: Str) -> Text {
  var path = ""
  for name in spelling.names_in(absolute) {
    // After a link, .. is the folder above the link's target, and not the one that it's in.
    if name == ".." and @follow_links(path) is some(real) {
      path = real.cut_last('/').0
    } else {
      path.add("/{name}")
    }
  }

  if path.is_empty() { "/" } else { path }
}

fn Root.read_source(self, located: Str, reports: [Measurement]) -> SourceFile {
  var path = located.trim_prefix("/").split('/').map(name => Text(name))
  inside = @path.inside(located) else {
    if path.has("..") {
      return SourceFile { path, source: :unreadable("its path has a link that can't be followed") }
    }

    if not spelling.is_drive(path[0]) { path[0].insert(0, "/") }
    return SourceFile { path, source: :unreadable("it's outside the root"), is_outside_root: true }
  }

  bytes = io.read(inside) catch e {
    return SourceFile { path, source: :unreadable("{e.reason}") }
  }

  source_file.merge(path, bytes.utf8_lossy(), reports)
}

// Returns the files that the patterns keep, and whose paths aren't among those that reports name.
fn Root.find_unreported(
  self,
  scope: Scope,
  named: Set<Text>,
  suite_count: Size,
) -> List<SourceFile> {
  var found = List<SourceFile>(), waiting: List<List<Text>> = [[]]
  while waiting.pop() is some(path) {
    if not scope.is_searched(path) { continue }
    match @look_at(path) {
      :folder(names) => for name in names {
        if not name.starts_with(".") { waiting.push(path + [name]) }
      }
      :file(on_disk) => if scope.keeps(path, false) and not named.has(path.join("/")) {
        if read_unreported(path, on_disk, suite_count) is some(file) { found.push(file) }
      }
      :other => {}
    }
  }

  found
}

type DiskEntry = folder(names: List<Text>) | file(Path) | other

// This follows no link below the root. Unlike `io.list`, it doesn't look up the names in a folder,
// so one that's excluded can't make it fail.
fn Root.look_at(self, path: [Text]) -> DiskEntry {
  {
    if path.is_empty() { return :folder(io.list_names(@path)) }
    inside = @path.inside(path.join("/")) else panic("each name is from a listing")
    match io.stat_no_follow(inside)?.kind {
      some(:folder) => DiskEntry.folder(io.list_names(inside))
      some(:file) => :file(inside)
      else => :other
    }
  } catch e {
    name = if path.is_empty() { @path.display() } else { path.join("/") }
    fail Failure { message: "can't search {name}: {e.reason}" }
  }
}

// Returns none if the file has a zero byte, or no line to count.
fn read_unreported(path: [Text], on_disk: Path, suite_count: Size) -> SourceFile? {
  text = read_unless_binary(on_disk) catch e {
    return SourceFile { path, source: :unreadable("{e.reason}") }
  }

  file = source_file.unreported(path, try text, suite_count)
  if file.counts.lines.is_empty() { none } else { file }
}

// This stops at a zero byte, since a video or a disk image may be too large to hold.
fn read_unless_binary(file: Path) -> Text? {
  var reader = io.reader(file), bytes = List<u8>()
  while reader.next() is some(chunk) {
    if chunk.has(0) { return none }
    bytes.extend(chunk)
  }

  bytes.utf8_lossy()
}
