// Descends from a folder to a line in the built program, and switches a suite off.
import io
import ./driver

fn main() {
  io.make_folders("src")
  io.save("src/cart.py", "def pay():\n  by_browser()\n  by_nobody()\n")
  io.save("src/grown.py", "one\ntwo\n")
  io.save(
    "unit.info",
    "SF:src/cart.py\nFN:1,pay\nDA:1,1\nDA:2,0\nDA:3,0\nend_of_record\n"
      + "SF:src/grown.py\n#LINES:1\nDA:1,1\nend_of_record\n",
  )
  io.save("browser.info", "SF:{io.real_path(".")}/src/cart.py\nDA:1,4\nDA:2,4\nend_of_record\n")

  var program = driver.start()
  program.press("", "66.7% of 3 lines covered, 1 untested [1 stale]")
  program.press("\rj", "stale: it's for 1 line, but the file has 2")
  program.press("k\r\r", "1      5 [12] │ def pay():")
  program.press("2", "2    ✗ 0 [·2] │   by_browser()")
  program.quit()
}
