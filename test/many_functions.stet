// Opens a file of 50,000 functions in the built program, which has two seconds to show it.
import io
import ./driver

fn main() {
  var source = "", report = "SF:a.s\n"
  for n in 1..=50_000 {
    source.add("f{n}:\n")
    report.add("FN:{n},f{n}\nDA:{n},0\n")
  }

  io.save("a.s", source)
  io.save("unit.info", report + "end_of_record\n")
  io.save("browser.info", "SF:a.s\nend_of_record\n")

  var program = driver.start()
  program.press("", "0.0% of 50,000 lines covered")
  pressed = Clock.monotonic()
  program.press("\r", "Source · line 1 of")
  took = Clock.monotonic() - pressed
  rows = program.rows()
  program.quit()

  if took > 2s { panic("it took {took} to open") }
  for at, expected in ["Name (1 of 50000) ", "f1 1 1 ", "f10 1 1 ", "f100 1 1 "] {
    if not rows[2 + at].starts_with(expected) { panic("{rows[2 + at]} isn't {expected}") }
  }
}
