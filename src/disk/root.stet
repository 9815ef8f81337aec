// The folder that holds the sources, and where paths lead on the disk. Call `Root.locate` for a
// path that a report names. What can be told without the disk is in the module spelling.
import io
import system
import ../location { Area, Location }
import ../spelling { WrittenPath }

internal type Root {
  internal readonly path: Path,
  internal readonly real_path: Text,
  named_path: Text,  // It's absolute too, but goes through any link that --root names.
  // Folders to take off the front of the reports' paths.
  internal readonly prefixes: List<WrittenPath>,
}

internal fn Root.new(folder: Path, prefixes: [Text]) -> Root {
  Root {
    path: folder,
    real_path: io.real_path(folder),
    named_path: named_path_of(folder),
    prefixes: prefixes.map(prefix => WrittenPath.of(prefix)),
  }
}

// Returns a folder's absolute path, with its links left in.
fn named_path_of(folder: Path) -> Text {
  written = folder.display()
  absolute = if written.starts_with("/") { written } else { "{io.real_path(".")}/{written}" }
  names = spelling.without_dot_dots(spelling.names_in(absolute).map(name => Text(name)))
  named = names.map(name => "/{name}").join("")
  if not spelling.names_in(written).has("..") { return named }

  // After a link, .. doesn't go where it's spelled, so `named` could be some other folder. That
  // path is only compared, and never opened.
  is_same = io.is_same_file(folder, system.any_path("{named}/")) catch e {
    if not is_about_the_path(e) { fail e }
    false
  }

  if is_same { named } else { io.real_path(folder) }
}

// Returns the same location for a file however a report spells it, so that its lines are never
// counted under two names. `start` is the report's starting folder.
internal fn Root.locate(self, path: WrittenPath, start: Str) -> Location {
  if path.stripped(@prefixes) is some(rest) { return @locate_absolute("{@real_path}/{rest}") }
  match path.origin {
    :relative => @locate_absolute("{start}/{path.names.join("/")}")
    :slash => @locate_absolute("/{path.names.join("/")}")
    :drive(drive) => Location {
      area: :on_drive,
      names: [drive] + spelling.without_dot_dots(path.names),
      starts_at_root: false,
    }
  }
}

fn Root.locate_absolute(self, path: Str) -> Location {
  real = @resolve(path)
  shortened = spelling.below(@real_path, real) else real
  names = shortened.trim_prefix("/").split('/').map(name => Text(name))
  area: Area = if @path.inside(shortened) is not none {
    :inside
  } else if names.has("..") {
    :past_dead_link
  } else if spelling.is_drive(names[0]) {
    :on_drive
  } else {
    :outside
  }

  Location { area, names, starts_at_root: not shortened.starts_with("/") }
}

// Returns the path to open, for the names of a location that's inside the root.
internal fn Root.path_to(self, names: [Text]) -> Path {
  @path.inside(names.join("/")) else panic("each name was located or listed inside the root")
}

// Returns the real path of the file inside the root that an absolute path leads to, if there is
// one.
internal fn Root.find_file(self, path: Str) -> Text? {
  // Most paths that are tried are missing, and those are slow to resolve, so look first.
  absolute = @resolve_dot_dots(path)
  rest =
    spelling.below(@real_path, absolute) else try spelling.below(@real_path, @resolve(absolute))
  if @has_file(rest) { @resolve(absolute) } else { none }
}

fn Root.has_file(self, path: Str) -> Bool {
  inside = @path.inside(path) else return false
  found = io.stat(inside) catch e {
    if is_about_the_path(e) { return false }
    fail e
  }

  found?.kind == :file
}

// Returns where an absolute path really leads, as far as that can be told.
fn Root.resolve(self, path: Str) -> Text {
  absolute = @resolve_dot_dots(path)

  // If a link can't be followed, reading the file will fail too, and that's where it's reported.
  @resolve_links(absolute) else absolute
}

// Returns where an absolute path really leads, or none if it has a link that can't be followed.
// What's missing holds no link, and what's outside the root can't be looked at, so both are taken
// as they're spelled. It fails if the disk does, since a guess could count a file under two names.
fn Root.resolve_links(self, absolute: Str) -> Text? {
  relative = @path.relative_path_of(@respell_named_link(absolute)) catch e {
    return match e {
      :absolute_outside | :invalid => absolute
      :has_dot_dot => none
      :unknown(reason) => fail io.error(@path, reason)
    }
  }

  if relative.is_empty() { return @real_path }
  inside = @path.inside(relative) else return none
  io.real_path(inside) catch e {
    if not is_about_the_path(e) { fail e }
    if e.reason is not :missing { return none }
    if io.stat_no_follow(inside) is not none { return none }  // It's a link to nothing.
    (folder, some(name)) = absolute.cut_last('/') else panic("the path is absolute")
    return "{try @resolve_links(folder)}/{name}"
  }
}

// Respells a path that goes into the root by the way that --root names.
fn Root.respell_named_link(self, absolute: Str) -> Text {
  if absolute == @named_path { return @real_path }
  rest = spelling.below(@named_path, absolute) else return absolute
  "{@real_path.trim_suffix("/")}/{rest}"
}

// Takes each ., .. and repeated slash out of an absolute path. A .. stays if there's no telling
// where it leads.
fn Root.resolve_dot_dots(self, absolute: Str) -> Text {
  var path = ""
  for name in spelling.names_in(absolute) {
    // After a link, .. is the folder above the link's target, and not the one that it's in.
    if name == ".." and @resolve_links(path) is some(real) {
      path = real.cut_last('/').0
    } else {
      path.push('/')
      path.add(name)
    }
  }

  if path.is_empty() { "/" } else { path }
}

// Any other error is the disk's, and to guess past it could credit a report to the wrong files.
internal fn is_about_the_path(error: io.Error) -> Bool {
  error.reason is :missing | :denied | :not_folder | :invalid
}
