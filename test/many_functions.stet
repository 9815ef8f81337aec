// Opens files of 50,000 functions in the built program, which has two seconds to show each.
import io
import ./driver

// Each function's source, with N for its number. Together they reach every way of seeking an end.
const layouts: List<Text> = [
  "  \{ run: () => N },\n",
  "fN:\n",
  "fN:\n  ret\n",
  "fN:\n.loop:\n# A comment.\n\n",
  "if (fN(x => \{\n",
  "void fN() \{\n",
  "def fN():\n  pass\n",
  "// N\n",
  "\n",
]

fn main() {
  for layout in layouts { check_opening(layout, stated_end: "") }
  check_opening("fN:\n", stated_end: "50000,")
}

fn check_opening(layout: Str, stated_end: Str) {
  var source = "", report = "SF:a.s\n"
  for n in 1..=50_000 {
    line = (n - 1) * layout.count("\n") + 1
    source.add(layout.replace("N", "{n}"))
    report.add("FN:{line},{stated_end}f{n}\nDA:{line},0\n")
  }

  io.save("a.s", source)
  io.save("unit.info", report + "end_of_record\n")
  io.save("browser.info", "SF:a.s\nend_of_record\n")

  var program = driver.start()
  program.press("", "0.0% of 50,000 lines covered")
  pressed = Clock.monotonic()
  program.press("\r", "Source · line 1 of")
  took = Clock.monotonic() - pressed
  rows = program.rows()
  program.quit()

  if took > 2s { panic("it took {took} to open a file of {layout}") }
  for at, expected in ["Name (1 of 50000) ", "f1 1 1 ", "f10 1 1 ", "f100 1 1 "] {
    if not rows[2 + at].starts_with(expected) { panic("{rows[2 + at]} isn't {expected}") }
  }
}
