expect compact(99_999) == "99999" and compact(1_234_567) == "1234k" and compact(10_000_000) == "10M"

test "the suites that have no number share a mark, which shows if any of them is on" {
  reached = List.filled_by(11, suite => Int(suite == 1 or suite >= 9))
  off = each(9, 10)
  marks = suite_marks(reached, List.filled_by(11, suite => suite != off))
  expect marks.map(mark => mark.text).join("") == "·2·······+" and marks[9].style == look.suite_on
}
