// Browses a project of a million lines in the built program. A fifth of them are in one file.
import io
import ./driver

// The unit suite runs the first 12 lines of each 20, and the browser suite the first 15.
fn record(path: Str, length: Int, reached: Int) -> Text {
  var text = "SF:{path}\n"
  for start in 1..=length by 20 { text.add("FN:{start},f{start}\nBRDA:{start},0,0,1\n") }
  for line in 1..=length { text.add("DA:{line},{Int((line - 1) % 20 < reached)}\n") }
  text + "end_of_record\n"
}

fn main() {
  function = "def f():\n" + "  step()\n".repeat(19)
  var unit = record("huge.py", 200_000, 12), browser = record("huge.py", 200_000, 15)
  io.make_folders("src")
  io.save("huge.py", function.repeat(10_000))
  for number in 0..4000 {
    io.save("src/{number}.py", function.repeat(10), durable: false)
    unit.add(record("src/{number}.py", 200, 12))
    browser.add(record("src/{number}.py", 200, 15))
  }

  io.save("unit.info", unit)
  io.save("browser.info", browser)

  var program = driver.start()
  program.press("", "75.0% of 1,000,000 lines covered, 250,000 untested")
  program.press("2", "60.0% of 1,000,000 lines covered, 400,000 untested (150,000 revealed)")
  program.press("\rG", "Name (4000 of 4000)")
  program.press("hj\r", "Name (1 of 10000)")
  program.press("\rp", "line 199993 of 200000")
  program.press("2", "75.0% of 200,000 lines covered")
  program.quit()
}
