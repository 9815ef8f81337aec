import ./fixtures { location_of }
import ./measurement { Measurement }
import ./source_file

// Takes a character for each line: 1 or 2 for the suite that ran it, ! for neither, or a space if
// it isn't executable.
fn file_like(picture: Str) -> SourceFile {
  reports = "12".bytes.map(suite => {
    var report = Measurement {}
    for at, mark in picture.bytes {
      if mark != ' ' { report.lines[at + 1] = u64(Int(mark == suite)) }
    }

    report
  })

  source_file.merge(location_of("a.c"), "x\n".repeat(picture.size), reports)
}

test "jumps go to the start of each run of gaps, and around the ends" {
  file = file_like("1! !1!!1")
  var listing = Listing.new(file, [true, true]), visited = List<LineNumber>()
  for direction in [Direction.forward, :forward, :forward, :backward, :backward] {
    listing.jump(file, direction)
    visited.push(listing.cursor)
  }

  expect visited == [2, 6, 2, 6, 2]
}

test "a jump finds a gap on the first line" {
  file = file_like("!11")
  var listing = Listing.new(file, [true, true])
  listing.move(:last)
  listing.jump(file, each(Direction.all))
  expect listing.cursor == 1
}

test "switching a suite off unfolds its lines, and the cursor stays on its line" {
  file = file_like("11111111211111111!")
  var listing = Listing.new(file, [true, true])
  listing.move(:last)
  expect listing.rows.size == 4
  listing.recount(file, [true, false])
  expect listing.rows.has(Row { first: 9, last: 9 })
    and listing.current() == Row { first: 18, last: 18 }
}

test "one fold opens, or all of them, and then they close again" {
  file = file_like("11111111!11111111")
  var listing = Listing.new(file, [true, true])
  listing.open_fold()
  expect listing.rows.size == 12
  listing.toggle_folds(file)
  expect listing.rows.size == 17
  listing.toggle_folds(file)
  expect listing.rows.size == 7
}

test "a file with no counts is never folded, and an empty one has no rows" {
  length = each(0, 20)
  file = file_like(" ".repeat(length))
  var listing = Listing.new(file, [true, true])
  listing.toggle_folds(file)
  listing.move(:last)
  listing.jump(file, :forward)
  expect listing.rows.size == length
  listing.open_fold()
  expect listing.rows.size == length
}
