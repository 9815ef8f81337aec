// Makes the files, reports, patterns and lists of names that the other tests give the program.
import io
import ./location { Location }
import ./pattern { Pattern }

// Makes the file's folders too.
pub fn write_file(path: Str, text: Str) {
  here: Path = "."
  if path.cut_last('/') is (folder, some(_)) { io.make_folders(here.resolve_inside(folder)) }
  io.save(here.resolve_inside(path), text)
}

// Each source has four lines.
pub fn write_sources(paths: [Text]) {
  for path in paths { write_file(path, "one\ntwo\nthree\nfour\n") }
}

// Returns a report's record for one file, with how often each of its first lines ran.
pub fn record(name: Str, runs: [Int] = [1, 0]) -> Text {
  lines = List.filled_by(runs.size, at => "DA:{at + 1},{runs[at]}\n")
  "SF:{name}\n{lines.join("")}end_of_record\n"
}

// Writes sources, each given as its name, the lines that ran and all its lines, and unit.info.
pub fn write_partly_run(files: [(Text, Size, Size)]) {
  var report = ""
  for (name, ran, length) in files {
    write_file(name, "x\n".repeat(length))
    report.add(record(name, List.filled_by(length, at => Int(at < ran))))
  }

  write_file("unit.info", report)
}

// Takes a path as the browser shows it, such as src/a.c, /usr/x.h or C:/ci/a.c.
pub fn location_of(shown: Str) -> Location {
  names = shown.trim_prefix("/").split('/').map(name => Text(name))
  if shown.starts_with("/") {
    return Location { area: :outside, names, starts_at_root: false }
  }

  if shown.starts_with("C:") {
    return Location { area: :on_drive, names, starts_at_root: false }
  }

  Location.inside(names)
}

pub fn pattern_of(written: Str) -> Pattern {
  Pattern.read(written) else panic("{written} is refused")
}

// Returns every list of one to `most` of these names.
pub fn lists_of(names: [Text], most: Size) -> List<List<Text>> {
  var all = List<List<Text>>(), longest: List<List<Text>> = [[]]
  for _ in 0..most {
    longest = longest.flat_map(list => names.map(name => list + [name]))
    all.extend(longest)
  }

  all
}
