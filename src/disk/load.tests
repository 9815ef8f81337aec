import file_details
import system { FakeDisk }
import ../fixtures { lists_of, pattern_of, record, write_file }
import ../pattern_set { PatternSet }
import ../source_file { Source }

with Fs, Disk, FileInfo, FileControl = FakeDisk.new()

fn write_project() { write_file("project/src/a.c", "one\ntwo\n") }

fn paths(loaded: Coverage) -> List<Text> { loaded.files.map(file => file.location.text()) }

test "a file is counted once, however the reports spell it" {
  write_project()
  file_details.make_symlink("src", "project/link")
  spelling =
    each("./src//a.c", "src/../src/a.c", "../project/src/a.c", "link/a.c", "/ci/work/src/a.c")
  io.save("unit.info", record("{io.real_path("project")}/src/a.c"))
  io.save("browser.info", record(spelling))
  loaded = read(["unit.info", "browser.info"], "project", ["/ci/wo", "/ci/work/"])
  expect loaded.suites == ["unit", "browser"] and paths(loaded) == ["src/a.c"]
  expect loaded.files[0].counts.lines == Map.of_pairs([(1, [1, 1]), (2, [0, 0])])
}

test "the .. after a link leads out of the link's target, as it did for the compiler" {
  write_project()
  io.save("project/a.c", "another\nfile\n")
  io.make_folders("project/src/deep")
  file_details.make_symlink("src/deep", "project/build")
  spelling = each("build/../a.c", "{io.real_path("project")}/build/./../a.c", "build/../../src/a.c")
  io.save("unit.info", record(spelling))
  expect paths(read(["unit.info"], "project", [])) == ["src/a.c"]
}

test "the .. after a link that can't be followed doesn't lead back to the link's own folder" {
  write_project()
  io.make_folders("elsewhere/build")
  file_details.make_symlink(each("../../elsewhere/build", "../out/gone"), "project/src/build")
  io.save("unit.info", record("src/a.c"))
  io.save("browser.info", record("src/build/../a.c"))
  loaded = read(["unit.info", "browser.info"], "project", [])
  expect loaded.files[0].counts.lines == Map.of_pairs([(1, [1, 0]), (2, [0, 0])])
  expect paths(loaded) == ["src/a.c", "src/build/../a.c"]
  expect loaded.files[1].source == :unreadable("its path has a link that can't be followed")
}

test "two paths that can't be read are two files, even if they're shown alike" {
  write_project()
  write_file("project/here", "")
  file_details.make_symlink("project", "link")
  file_details.make_symlink("gone", "project/dead")
  path = each("here/link/dead/../a.c", "a\x00.c")
  io.save("unit.info", record("src/a.c") + record(path) + record("/{path}"))
  shown = paths(read(["unit.info"], "link", []))
  expect shown.size == 3 and shown[1] == shown[2]
}

test "a path on a drive is one file with or without a slash in front, whatever the root" {
  write_project()
  names: List<Text> = ["/here/project/src/a.c", `C:\x.c`, "/C:/x.c"]
  io.save("unit.info", names.map(name => record(name)).join(""))
  roots: List<Path> = ["project", "/"]
  expect paths(read(["unit.info"], each(roots), []))[1..] == ["C:/x.c"]
}

test "the .. after a folder that's gone, such as a build folder, leads to the one above" {
  write_project()
  io.save(
    "unit.info",
    record(each("out/obj/../../src/a.c", "/../..{io.real_path("project")}/src/a.c")),
  )
  expect paths(read(["unit.info"], "project", [])) == ["src/a.c"]
}

test "a report that's stale for one file still counts for another" {
  write_project()
  io.save("project/short.c", "one\n")
  io.save("unit.info", record("short.c") + record("src/a.c"))
  loaded = read(["unit.info"], "project", [])
  expect loaded.files.map(file => (file.stale.size, file.counts.lines.size)) == [(1, 0), (0, 2)]
}

test "a file that's missing or outside the root is listed, but isn't read or counted" {
  write_project()
  io.save("secret", "one\ntwo\n")
  io.save(
    "unit.info",
    ["src/a.c", "gone.c", "/usr/b.h", "../secret"].map(name => record(name)).join(""),
  )
  loaded = read(["unit.info"], "project", [])
  expect paths(loaded)[..3] == ["src/a.c", "gone.c", "/usr/b.h"]
  expect loaded.files[1].source == :unreadable("no such file or folder")
  expect loaded.files[3].source == :unreadable("it's outside the root")
  expect loaded.summaries.map(summary => summary.tally.lines) == [2, 0, 0, 0]
}

test "one readable file is enough, even if it isn't the first" {
  write_project()
  io.save("unit.info", record("gone.c") + record("src/a.c"))
  expect read(["unit.info"], "project", []).summaries.map(summary => summary.tally.lines) == [0, 2]
}

test "the first prefix that fits is the one that's stripped" {
  write_project()
  io.save("unit.info", record("/ci/src/a.c"))
  expect paths(read(["unit.info"], "project", ["/other", "/ci", "/ci/src"])) == ["src/a.c"]
}

test "a prefix is stripped however it and the path are spelled" {
  write_project()
  (prefix, spelling) = each(
    ("/ci/work", "/ci/work//src/a.c"),
    ("/ci/work", "/ci/./work/src/a.c"),
    ("/ci//work/.", "/ci/work/src/a.c"),
    ("/ci/work", "/ci/build/../work/src/a.c"),
    ("/ci/work", "/ci/work/../work/src/a.c"),
    ("./work", "work/src/a.c"),
    ("../..", "../../src/a.c"),
    ("/", "/src/a.c"),
    ("C:", `C:\src\a.c`),
    (`\\server\share`, `\\server\share\src\a.c`),
  )
  io.save("unit.info", record("src/a.c"))
  io.save("browser.info", record(spelling))
  expect paths(read(["unit.info", "browser.info"], "project", [prefix])) == ["src/a.c"]
}

test "a report can't read a file outside the root through a link" {
  write_project()
  io.save("secret", "one\ntwo\n")
  file_details.make_symlink("../secret", "project/link.c")
  io.save("unit.info", record("src/a.c") + record("link.c") + record("."))
  loaded = read(["unit.info"], "project", [])
  expect loaded.files.map(file => file.source is :text(_)) == [true, false, false]
}

test "a source file needn't be UTF-8" {
  io.save("a.c", [0xe9, '\n', 0xff])
  io.save("unit.info", record("a.c"))
  expect read(["unit.info"], ".", []).summaries[0].tally.lines == 2
}

test "the wrong root, a damaged report and a repeated one are refused" {
  write_project()
  io.save("unit.info", record("src/a.c"))
  io.save("cut.info", "SF:src/a.c\nDA:1,1\n")
  expect read(["unit.info"], ".", []) fails Failure {
    message: "none of the reports' source files can be read, such as src/a.c (no such file or folder). Try --root or --strip",
  }

  expect read(["unit.info", "cut.info"], "project", []) fails Failure {
    message: "cut.info:2: end_of_record is missing, so the report may have been cut short",
  }

  expect read(["unit.info", "./unit.info"], "project", []) fails Failure {
    message: "./unit.info is given twice",
  }
}

const links: List<(Text, Text)> = [
  ("project/in", "project/src/deep"),
  ("project/out", "elsewhere/build"),
  ("project/broken", "project/src/gone"),
]

const sources: List<Text> = ["project/a.c", "project/src/a.c", "project/src/deep/a.c"]

// Every source is called a.c, and its text is its own path. The last two links can't be followed.
fn write_maze() {
  io.make_folders("project/src/deep")
  io.make_folders("elsewhere/build")
  for path in sources { Fs.files[path] = copy "{path}\n\n".bytes }
  io.save("elsewhere/a.c", "elsewhere\n\n")
  file_details.make_symlink("src/deep", "project/in")
  file_details.make_symlink("../elsewhere/build", "project/out")
  file_details.make_symlink("src/gone", "project/broken")
}

// Walks from the root as the system would, and returns the source that it finds, if it may be read.
fn source_reached_by(folders: [Text]) -> Source? {
  var here: List<Text> = ["project"]
  for name in folders {
    if name == ".." and not here.is_empty() and here.last() != ".." {
      _ = here.pop()
    } else if name is not "" | "." {
      here.push(name)
    }

    if links.first_where(((link, _)) => link == here.join("/")) is some((_, target)) {
      if name != "in" { return none }
      here = target.split('/').map(part => Text(part))
    }
  }

  path = (here + ["a.c"]).join("/")
  if sources.has(path) { :text("{path}\n\n") } else { none }
}

// Returns the source that a report's lines are counted for, if there is one.
fn source_counted_for(spelling: Str) -> Source? {
  Fs.files["unit.info"] = (record(spelling) + "SF:a.c\nend_of_record\n").into_bytes()
  loaded = read(["unit.info"], "project", ["/ci/project", `C:\ci/project\`])
  loaded.files.first_where(file => file.counts.lines.size > 0)?.source
}

test "every path is counted for the file that it really leads to, or for none" {
  set_time_limit(120s)
  run_as_written()
  write_maze()
  (root, separator) = each(
    (".", "/"),
    (io.real_path("project"), "/"),
    ("/ci/project", "/"),
    ("/ci//build/.././project", "/"),
    (".", `\`),
    (`C:/ci\build\..\project`, `\`),
  )
  steps: List<Text> = ["..", ".", "", "src", "gone", "in", "out", "broken", "project"]
  var wrong = List<Text>()
  for walk in lists_of(steps, 4) + [[]] {
    spelling = root + separator + (walk + ["a.c"]).join(separator)
    if source_counted_for(spelling) != source_reached_by(walk) { wrong.push(spelling) }
  }

  expect wrong == []
}

test "a disk error while a link is followed doesn't count its file twice" {
  write_maze()
  io.save("unit.info", record("src/deep/a.c") + record("in/a.c"))
  simulate(replay: "error(Disk.real_path, 6, failed(other))", () => {
    expect read(["unit.info"], "project", []) fails io.Error { reason: :other, .. }
  })
}

test "whatever the disk does, loading fails or lists the same files" {
  write_maze()
  spellings: List<Text> = ["src/deep/a.c", "in/a.c", "in/../a.c", "gone/../a.c", "broken/../a.c"]
  io.save("unit.info", spellings.map(spelling => record(spelling)).join(""))
  simulate(() => {
    loaded = read(["unit.info"], "project", []) catch _ { return }
    expect paths(loaded) == ["src/deep/a.c", "src/a.c", "a.c", "broken/../a.c"]

    // A file whose own read failed is marked, and the others have all of their runs.
    for at, file in loaded.files.value {
      expect file.source is :unreadable(_) or file.counts.lines[1][0] == if at == 0 { 2 } else { 1 }
    }
  })
}

// The folders of a project with packages. The last is outside the root, though its name starts
// alike.
table Place | path: Str     | upwards: List<Text> {
  top       | "project"     | ["project"]
  package   | "project/a"   | ["project/a", "project"]
  inner     | "project/a/a" | ["project/a/a", "project/a", "project"]
  outside   | "project2"    | []
}

table Way | path: Str {
  x       | "x.c"
  y       | "y.c"
  down    | "a/x.c"
  up      | "../x.c"
  across  | "../project2/x.c"
}

table Spelling | is_relative: Bool {
  plain        | true
  dotted       | true
  absolute     | false
  stripped     | false
  backslashed  | true
  on_drive     | false
}

fn Spelling.of(self, way: Way) -> Text {
  match self {
    :plain => way.path
    :dotted => "./gone/..//{way.path}"
    :absolute => "{io.real_path("project")}/{way.path}"
    :stripped => "/ci/{way.path}"
    :backslashed => "./{way.path}".replace("/", `\`)
    :on_drive => "C:/ci/{way.path}".replace("/", `\`)
  }
}

data DrawnReport { place: Place, names: List<(Way, Spelling)> }

// Returns the source inside the root that a way leads to, if there is one.
fn Way.source_from(self, folder: Str, present: [Text]) -> Text? {
  path = if @path.strip_prefix("../") is some(rest) {
    (above, some(_)) = folder.cut_last('/') else return none
    "{above}/{rest}"
  } else {
    "{folder}/{@path}"
  }

  if present.has(path) { path } else { none }
}

// Returns the source for each record that has one, by README.md's rule.
fn DrawnReport.sources(self, present: [Text]) -> List<Text> {
  ways = Way.all.filter(way => @names.any(name => name.0 == way and name.1.is_relative))
  var start = "project", most = 0
  for folder in @place.upwards {
    found = ways.count(way => way.source_from(folder, present) is not none)
    if found > most { (start, most) = (folder, found) }
  }

  @names.filter_map(
    ((way, spelling)) => way.source_from(
      if spelling.is_relative { start } else { "project" },
      present,
    )
  )
}

test "each report is credited to the files that the rule gives for it alone" (
  has_source: [(Bool, Bool); 4],
  reports: [DrawnReport; 3],
) {
  run_as_written()
  var present: List<Text> = ["project/main.c"]
  for at, place in Place.all {
    io.make_folders(system.any_path(place.path))
    if has_source[at].0 { present.push("{place.path}/x.c") }
    if has_source[at].1 { present.push("{place.path}/y.c") }
  }

  for path in present { Fs.files[path] = copy "one\ntwo\n".bytes }
  var files = List<Path>()
  for suite, report in reports {
    files.push(system.any_path("{report.place.path}/{suite}.info"))
    records = report.names.map(((way, spelling)) => record(spelling.of(way)))
    io.save(files[suite], records.join("") + "SF:/ci/main.c\nend_of_record\n")
  }

  loaded = read(files, "project", ["/ci", `C:\ci`])
  expect Set.of(paths(loaded)).size == loaded.files.size
  for suite, report in reports {
    // Each record runs line 1 once.
    credited = loaded.files.flat_map(file => {
      runs = file.counts.lines.get(1).map(by_suite => Int(by_suite[suite])) else 0
      List.filled(runs, "project/{file.location}")
    })

    expect credited.sorted() == report.sources(present).sorted()
  }
}

// The package has a src/a.c, as the root does.
fn write_package() {
  write_project()
  io.make_folders("project/lib/src")
  io.save("project/lib/src/a.c", "one\ntwo\n")
}

test "a report's folder is where it really is, however the command line names it" {
  write_package()
  io.save("project/lib/unit.info", record("src/a.c"))
  file_details.make_symlink("lib/unit.info", "project/link.info")
  file_details.make_symlink("project", "work")
  reports: List<Path> = ["project/src/../lib/unit.info", "project/link.info", "work/lib/unit.info"]
  roots: List<Path> = ["project", "work"]
  expect paths(read([each(reports)], each(roots), [])) == ["lib/src/a.c"]
}

test "a folder, or a link that leaves the root, isn't a file that a path leads to" {
  write_package()
  io.save("secret", "one\ntwo\n")
  io.save("project/b.c", "one\ntwo\n")
  if each(true, false) {
    io.make_folders("project/lib/b.c")
  } else {
    file_details.make_symlink("../../secret", "project/lib/b.c")
  }

  io.save("project/lib/unit.info", record("b.c"))
  expect paths(read(["project/lib/unit.info"], "project", [])) == ["b.c"]
}

test "a relative path that's stripped starts at the root, wherever its report is" {
  write_package()
  (prefix, spelling) = each(("work", "work/src/a.c"), (".", "src/a.c"))
  io.save("project/lib/unit.info", record(spelling))
  expect paths(read(["project/lib/unit.info"], "project", [prefix])) == ["src/a.c"]
}

test "whatever the disk does, loading fails or a report starts at the same folder" {
  write_package()
  io.save("project/lib/unit.info", record("src/a.c"))
  simulate(() => {
    loaded = read(["project/lib/unit.info"], "project", []) catch _ { return }
    expect paths(loaded) == ["lib/src/a.c"]
  })
}

test "a path on a drive is absolute, and only its own drive's prefix is stripped from it" {
  write_project()
  io.make_folders("project/C:/src")
  io.save("project/C:/src/a.c", "one\ntwo\n")
  spellings: List<Text> = ["src/a.c", `C:\src\a.c`, "C:/src/a.c", `C:\..\src\.\x\..\a.c`]
  io.save("unit.info", spellings.map(spelling => record(spelling)).join(""))
  loaded = read(["unit.info"], "project", [each(".", "/", "/C:", "./C:", `D:\`, `c:\`, `C:\SRC`)])
  expect paths(loaded) == ["src/a.c", "C:/src/a.c"]
  expect loaded.files[0].counts.lines[1] == [1]
  expect loaded.files[1].source == :unreadable("it's outside the root")
}

fn everything() -> Scope { Scope { includes: PatternSet([pattern_of("*")]) } }

test "the search starts at the root however that's named, takes any name, and skips a pipe" {
  write_project()
  io.save("unit.info", record("src/a.c"))
  file_details.make_symlink("project", ".work")
  file_details.make_pipe("project/src/pipe.c", 0x1a4)
  name = each(Text(`back\slash.c`), "C:", system.decode_file_name([0xff, '.', 'c']))
  io.save("project/{name}", [0xe9, '\n'])
  roots: List<Path> = ["project", "project/", ".work"]
  loaded = read(["unit.info"], each(roots), [], everything())
  expect paths(loaded) == ["src/a.c", name] and loaded.summaries[1].tally.lines == 1
}

test "the search says where it was stopped" {
  write_project()
  io.save("unit.info", record("src/a.c"))
  io.make_folders("project/src/deep")
  io.save("project/src/deep/b.c", "one\n")
  (folder, mode, named): (Path, Int, Text) = each(
    ("project", 0x40, "project"),
    ("project/src/deep", 0x40, "src/deep"),
    ("project/src/deep", 0x100, "src/deep/b.c"),  // It can be listed, but not entered.
  )
  file_details.chmod(folder, mode)
  expect read(["unit.info"], "project", [], everything()) fails Failure {
    message: "can't search {named}: access is denied",
  }
}

// The link proj leads to real. far/proj is another project, which jump/.. is beside.
fn write_linked_projects() {
  for folder in ["real", "far/proj"] { Fs.files["{folder}/src/a.c"] = copy "one\ntwo\n".bytes }
  io.make_folders("far/deep")
  file_details.make_symlink("real", "proj")
  file_details.make_symlink("far/deep", "jump")
}

// Returns where a root's spelling alone would lead, from the current folder.
fn place_spelled_by(names: [Text]) -> List<Text> {
  var place: List<Text> = ["here"]
  for name in names {
    if name == ".." { _ = place.pop() } else if name != "." { place.push(name) }
  }

  place
}

test "however the root is written, a path counts if it goes by the root's own name or its real one" {
  set_time_limit(120s)
  run_as_written()
  write_linked_projects()
  way_in = each("/here/proj", "/here/real", "/here/far/proj")
  io.save("unit.info", "SF:src/a.c\nend_of_record\n" + record("{way_in}/src/a.c"))
  (start, end) = each(("", ""), ("", "/"), ("/here/", ""), ("/here//", "/."))
  var wrong = List<Text>()
  for names in lists_of([".", "..", "here", "proj", "real", "src", "far", "jump"], 4) {
    root = system.any_path(start + names.join("/") + end)
    real = io.real_path(root) catch io.Error { reason: :missing, .. } { continue }
    if real is not "/here/real" | "/here/far/proj" { continue }

    // The link leads only to real, whatever another root's spelling may look like.
    is_named = real == "/here/real" and place_spelled_by(names) == ["here", "proj"]
    is_expected = if way_in == "/here/proj" { is_named } else { way_in == real }
    loaded = read(["unit.info"], root, [])
    if loaded.summaries[0].tally.lines != 2 * Int(is_expected) { wrong.push(root.display()) }
  }

  expect wrong == []
}
