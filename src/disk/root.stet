// The folder that holds the sources, and where paths lead on the disk. Call `Root.locate` for a
// path that a report names. What can be told without the disk is in the module spelling.
import io
import system
import ../spelling { WrittenPath }

internal type Root {
  internal readonly path: Path,
  internal readonly real_path: Text,
  named_path: Text,  // It's absolute too, but goes through any link that --root names.
  // Folders to take off the front of the reports' paths.
  internal readonly prefixes: List<WrittenPath>,
}

internal fn Root.new(folder: Path, prefixes: [Text]) -> Root {
  Root {
    path: folder,
    real_path: io.real_path(folder),
    named_path: named_path_of(folder),
    prefixes: prefixes.map(prefix => WrittenPath.of(prefix)),
  }
}

// Returns a folder's absolute path, with its links left in.
fn named_path_of(folder: Path) -> Text {
  written = folder.display()
  absolute = if written.starts_with("/") { written } else { "{io.real_path(".")}/{written}" }
  named = spelling.absolute_path(spelling.names_in(absolute).map(name => Text(name)))
  if not spelling.names_in(written).has("..") { return named }

  // After a link, .. doesn't go where it's spelled, so `named` could be some other folder. That
  // path is only compared, and never opened.
  is_same = io.is_same_file(folder, system.any_path("{named}/")) catch e {
    if not is_about_the_path(e) { fail e }
    false
  }

  if is_same { named } else { io.real_path(folder) }
}

// Returns one spelling for a file that a report names, so that its lines are never counted under
// two names. That's its path below the root, or one that begins with / if it's somewhere else.
// `start` is the report's starting folder.
internal fn Root.locate(self, path: WrittenPath, start: Str) -> Text {
  if path.stripped(@prefixes) is some(rest) { return @locate_absolute("{@real_path}/{rest}") }
  match path.origin {
    :relative => @locate_absolute("{start}/{path.names.join("/")}")
    :slash => @locate_absolute("/{path.names.join("/")}")
    :drive(drive) => "/{drive}" + spelling.absolute_path(path.names)
  }
}

// The same for an absolute path, but only if it leads to a file that's there, inside the root.
internal fn Root.locate_existing_file(self, path: Str) -> Text? {
  // Most paths that are tried are missing, and those are slow to locate, so look first.
  absolute = @resolve_dot_dots(path)
  is_there = @has_file(spelling.below(@real_path, absolute) else @locate_absolute(absolute))
  if is_there { @locate_absolute(absolute) } else { none }
}

fn Root.locate_absolute(self, path: Str) -> Text {
  absolute = @resolve_dot_dots(path)

  // If a link can't be followed, reading the file will fail too, and that's where it's reported.
  real = @resolve_links(absolute) else absolute
  spelling.below(@real_path, real) else real
}

fn Root.has_file(self, path: Str) -> Bool {
  inside = @path.inside(path) else return false
  found = io.stat(inside) catch e {
    if is_about_the_path(e) { return false }
    fail e
  }

  found?.kind == :file
}

// Returns where an absolute path really leads, or none if it has a link that can't be followed.
// What's missing holds no link, and what's outside the root can't be looked at, so both are taken
// as they're spelled. It fails if the disk does, since a guess could count a file under two names.
fn Root.resolve_links(self, absolute: Str) -> Text? {
  relative = @path.relative_path_of(@respell_named_link(absolute)) catch e {
    return match e {
      :absolute_outside | :invalid => absolute
      :has_dot_dot => none
      :unknown(reason) => fail io.error(@path, reason)
    }
  }

  if relative.is_empty() { return @real_path }
  inside = @path.inside(relative) else return none
  io.real_path(inside) catch e {
    if not is_about_the_path(e) { fail e }
    if e.reason is not :missing { return none }
    if io.stat_no_follow(inside) is not none { return none }  // It's a link to nothing.
    (folder, some(name)) = absolute.cut_last('/') else panic("the path is absolute")
    return "{try @resolve_links(folder)}/{name}"
  }
}

// Respells a path that goes into the root by the way that --root names.
fn Root.respell_named_link(self, absolute: Str) -> Text {
  if absolute == @named_path { return @real_path }
  rest = spelling.below(@named_path, absolute) else return absolute
  "{@real_path.trim_suffix("/")}/{rest}"
}

// Takes each ., .. and repeated slash out of an absolute path. A .. stays if there's no telling
// where it leads.
fn Root.resolve_dot_dots(self, absolute: Str) -> Text {
  var path = ""
  for name in spelling.names_in(absolute) {
    // After a link, .. is the folder above the link's target, and not the one that it's in.
    if name == ".." and @resolve_links(path) is some(real) {
      path = real.cut_last('/').0
    } else {
      path.add("/{name}")
    }
  }

  if path.is_empty() { "/" } else { path }
}

// Any other error is the disk's, and to guess past it could credit a report to the wrong files.
internal fn is_about_the_path(error: io.Error) -> Bool {
  error.reason is :missing | :denied | :not_folder | :invalid
}
