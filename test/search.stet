// Has the built program find 3,000 files that no report names, which it has five seconds to do.
// Root can list any folder, so main.tests has the cases in which node_modules can't be listed.
import io
import ./driver

fn main() {
  for folder in ["src", "test", "vendor", "gen", "node_modules"] { io.make_folders("./{folder}") }
  var report = ""
  for (folder, name, reached) in [
    ("src", "a.js", 3),
    ("test", "a.test.js", 4),
    ("vendor", "v.js", 1),
  ] {
    io.save("./{folder}/{name}", "step()\n".repeat(4))
    lines = List.filled_by(4, at => "DA:{at + 1},{Int(at < reached)}\n")
    report.add("SF:{folder}/{name}\n{lines.join("")}end_of_record\n")
  }

  io.save("unit.info", report)
  io.save("browser.info", "SF:src/a.js\nend_of_record\n")
  io.save("src/new.js", "one\ntwo\n   \nfour\nfive\n")
  io.save("node_modules/m.js", "step()\n")
  for number in 0..3000 {
    io.save("gen/{number}.js", "step()\n".repeat(300), durable: false)
  }

  // This is all zeros, and takes no room on the disk. It mustn't be read to its end.
  io.open_to_write("gen/image.js").resize(1 << 36)

  started = Clock.monotonic()
  var program = driver.start(includes: ["*.js"], excludes: ["node_modules"])
  program.press("", "0.0% of 900,016 lines covered, 900,008 untested [3,001 no report]")
  took = Clock.monotonic() - started
  program.press("1", "900,016 untested (8 revealed)")
  program.press("\rG\r", "Source · line 1 of 300")
  program.quit()
  io.remove("gen/image.js")

  if took > 5s { panic("it took {took} to open the screen") }
}
