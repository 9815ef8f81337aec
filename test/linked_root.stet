// Names a linked root from a folder beside the link. Unlike a fake disk, the built program is held
// to the limits in package.stet, which judge links too.
import file_details
import io
import ./driver

fn main() {
  io.make_folders("real/src")
  io.make_folders("beside/deep")
  file_details.make_symlink("real", "proj")
  io.save("real/src/a.c", "one\ntwo\n")
  here = io.real_path(".")
  io.save("beside/unit.info", "SF:src/a.c\nDA:1,1\nDA:2,0\nend_of_record\n")
  io.save("beside/browser.info", "SF:{here}/proj/src/a.c\nDA:1,0\nDA:2,1\nend_of_record\n")

  followed = "100.0% of 2 lines covered, 0 untested"
  for root in ["../proj", "deep/../../proj", "{here}/proj", "{here}/beside/../proj"] {
    check_heading(root, followed)
  }

  check_heading("../real", "50.0% of 2 lines covered, 1 untested [1 no source]")
}

fn check_heading(root: Str, expected: Str) {
  var program = driver.start(root: root, folder: "beside")
  program.press("", "q quit")
  heading = program.rows()[1]
  program.quit()
  if heading != expected { panic("with --root {root}, the heading is {heading}") }
}
