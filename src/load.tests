import file_details
import system { FakeDisk }

with Fs, Disk, FileInfo, FileControl = FakeDisk.new()

fn write_sources() {
  io.make_folders("project/src")
  io.save("project/src/a.c", "one\ntwo\n")
}

fn record(name: Str) -> Text { "SF:{name}\nDA:1,1\nDA:2,0\nend_of_record\n" }

fn paths(loaded: Coverage) -> List<Text> { loaded.files.map(file => file.path.join("/")) }

test "a file is counted once, however the reports spell it" {
  write_sources()
  file_details.make_symlink("src", "project/link")
  spelling =
    each("./src//a.c", "src/../src/a.c", "../project/src/a.c", "link/a.c", "/ci/work/src/a.c")
  io.save("unit.info", record("{io.real_path("project")}/src/a.c"))
  io.save("browser.info", record(spelling))
  loaded = read(["unit.info", "browser.info"], "project", ["/ci/wo", "/ci/work/"])
  expect loaded.suites == ["unit", "browser"] and paths(loaded) == ["src/a.c"]
  expect loaded.files[0].counts.lines == Map.of_pairs([(1, [1, 1]), (2, [0, 0])])
}

test "the .. after a link leads out of the link's target, as it did for the compiler" {
  write_sources()
  io.save("project/a.c", "another\nfile\n")
  io.make_folders("project/src/deep")
  file_details.make_symlink("src/deep", "project/build")
  spelling = each("build/../a.c", "{io.real_path("project")}/build/./../a.c", "build/../../src/a.c")
  io.save("unit.info", record(spelling))
  expect paths(read(["unit.info"], "project", [])) == ["src/a.c"]
}

test "the .. after a link that can't be followed doesn't lead back to the link's own folder" {
  write_sources()
  io.make_folders("elsewhere/build")
  file_details.make_symlink(each("../../elsewhere/build", "../out/gone"), "project/src/build")
  io.save("unit.info", record("src/a.c"))
  io.save("browser.info", record("src/build/../a.c"))
  loaded = read(["unit.info", "browser.info"], "project", [])
  expect loaded.files[0].counts.lines == Map.of_pairs([(1, [1, 0]), (2, [0, 0])])
  expect paths(loaded) == ["src/a.c", "src/build/../a.c"]
  expect loaded.files[1].source == :unreadable("its path has a link that can't be followed")
}

test "the .. after a folder that's gone, such as a build folder, leads to the one above" {
  write_sources()
  io.save(
    "unit.info",
    record(each("out/obj/../../src/a.c", "/../..{io.real_path("project")}/src/a.c")),
  )
  expect paths(read(["unit.info"], "project", [])) == ["src/a.c"]
}

test "a report that's stale for one file still counts for another" {
  write_sources()
  io.save("project/short.c", "one\n")
  io.save("unit.info", record("short.c") + record("src/a.c"))
  loaded = read(["unit.info"], "project", [])
  expect loaded.files.map(file => (file.stale.size, file.counts.lines.size)) == [(1, 0), (0, 2)]
}

test "a file that's missing or outside the root is listed, but isn't read or counted" {
  write_sources()
  io.save("secret", "one\ntwo\n")
  io.save(
    "unit.info",
    ["src/a.c", "gone.c", "/usr/b.h", "../secret"].map(name => record(name)).join(""),
  )
  loaded = read(["unit.info"], "project", [])
  expect paths(loaded)[..3] == ["src/a.c", "gone.c", "/usr/b.h"]
  expect loaded.files[1].source == :unreadable("no such file or folder")
  expect loaded.files[3].source == :unreadable("it's outside the root")
  expect loaded.summaries.map(summary => summary.tally.lines) == [2, 0, 0, 0]
}

test "one readable file is enough, even if it isn't the first" {
  write_sources()
  io.save("unit.info", record("gone.c") + record("src/a.c"))
  expect read(["unit.info"], "project", []).summaries.map(summary => summary.tally.lines) == [0, 2]
}

test "the first prefix that fits is the one that's stripped" {
  write_sources()
  io.save("unit.info", record("/ci/src/a.c"))
  expect paths(read(["unit.info"], "project", ["/other", "/ci", "/ci/src"])) == ["src/a.c"]
}

test "a report can't read a file outside the root through a link" {
  write_sources()
  io.save("secret", "one\ntwo\n")
  file_details.make_symlink("../secret", "project/link.c")
  io.save("unit.info", record("src/a.c") + record("link.c") + record("."))
  loaded = read(["unit.info"], "project", [])
  expect loaded.files.map(file => file.source is :text(_)) == [true, false, false]
}

test "a source file needn't be UTF-8" {
  io.save("a.c", [0xe9, '\n', 0xff])
  io.save("unit.info", record("a.c"))
  expect read(["unit.info"], ".", []).summaries[0].tally.lines == 2
}

test "the wrong root, a damaged report and a repeated one are refused" {
  write_sources()
  io.save("unit.info", record("src/a.c"))
  io.save("cut.info", "SF:src/a.c\nDA:1,1\n")
  expect read(["unit.info"], ".", []) fails Failure {
    message: "none of the reports' source files can be read, such as src/a.c (no such file or folder). Try --root or --strip",
  }

  expect read(["unit.info", "cut.info"], "project", []) fails Failure {
    message: "cut.info:2: end_of_record is missing, so the report may have been cut short",
  }

  expect read(["unit.info", "./unit.info"], "project", []) fails Failure {
    message: "./unit.info is given twice",
  }
}

expect suite_names(["a/lcov.info", "b/lcov.info", "c/api.v2.info", ".lcov", "plain"])
  == ["a/lcov.info", "b/lcov.info", "api.v2", ".lcov", "plain"]
