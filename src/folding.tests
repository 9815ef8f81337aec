// Takes a ! for each gap, and returns the rows with each fold as its length in brackets.
fn folded(picture: Str, opened: [Row] = []) -> Text {
  rows = fold(ByLine.of(picture.bytes.map(mark => mark == '!')), opened)
  rows
    .map(row => if row.is_fold() {
      "[{row.line_count()}]"
    } else {
      picture[row.first - 1..row.last]
    })
    .join("")
}

test "long stretches fold, and two lines stay on each side of a gap" {
  expect folded("........!.........!!.......") == "[6]..!..[5]..!!..[5]"
  expect folded("..........") == "[10]"
}

test "short stretches don't fold" {
  picture = each("", "....", "......!........!......")
  expect folded(picture) == picture
}

test "a fold that was opened stays open" {
  expect folded("........!.......", [Row { first: 1, last: 6 }]) == "........!..[5]"
}

test "an untaken branch is a gap, even on a line that ran or isn't listed" {
  counts = Counts {
    lines: Map.of_pairs([(1, [1, 0]), (2, [0, 1]), (3, [1, 1])]),
    branches: Map.of_pairs([(3, [[0, 1]]), (4, [[0, 0]])]),
  }

  expect find_gaps(counts, [true, true], 5).in_order == [false, false, false, true, false]
  expect find_gaps(counts, [true, false], 5).in_order == [false, true, true, true, false]
}
