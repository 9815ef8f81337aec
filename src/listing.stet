// An open file's source, with its folds and its cursor.
import ./by_line { ByLine }
import ./folding { Row }
import ./measurement { LineNumber }
import ./ranking { Motion }
import ./source_file { SourceFile }

const columns_per_scroll = 16

// To open this is to open every fold.
const whole_file = Row { first: 1, last: Int.max_value() }

pub type Listing {
  pub readonly lines: Frozen<ByLine<Text>>,
  pub readonly gaps: Frozen<ByLine<Bool>>,
  pub readonly rows: Frozen<List<Row>>,
  // This is a line and not a row, so that it stays put when the folds change.
  pub readonly cursor: LineNumber = 1,
  pub readonly first_column: Size = 0,
  opened: List<Row>,
}
  // Whatever the user has done, every line is in one row and no gap is in a fold.
  claim @gaps.length() == @lines.length() and folding.shows_every_gap(@rows.value, @gaps.value)
  claim @rows.value == folding.fold(@gaps.value, @opened)

// Whether the lines are all of the file's own.
pub spec fn Listing.belongs_to(self, file: SourceFile) -> Bool {
  lines = @lines.in_order
  :text(text) = file.source else return lines.size == 0
  lines.size == text.lines().size and every at, line in lines { line == text.lines()[at] }
}

// Whether the gaps are those that the file has while these suites are on.
pub spec fn Listing.is_current(self, file: SourceFile, is_on: [Bool]) -> Bool {
  folding.are_the_gaps(@gaps.value, file.counts, is_on)
}

pub fn Listing.new(file: SourceFile, is_on: [Bool]) -> Listing {
  claim result.belongs_to(file) and result.is_current(file, is_on)

  lines: List<Text> = if file.source is :text(text) {
    text.lines().map(line => Text(line))
  } else {
    []
  }

  // A fold would suggest that a file is covered, when it has only stale reports.
  opened: List<Row> = if file.counts.lines.is_empty() { [whole_file] } else { [] }
  gaps = folding.find_gaps(file.counts, is_on, lines.size)
  rows = folding.fold(gaps, opened)
  Listing {
    lines: Frozen.of(ByLine.of(lines)),
    gaps: Frozen.of(gaps),
    rows: Frozen.of(rows),
    opened,
  }
}

// Call this when a suite has been switched.
pub fn Listing.recount(edit self, file: SourceFile, is_on: [Bool]) {
  claim @is_current(file, is_on)

  @gaps = Frozen.of(folding.find_gaps(file.counts, is_on, @lines.length()))
  @rows = Frozen.of(folding.fold(@gaps.value, @opened))
}

fn Listing.refold(edit self, take opened: List<Row>) {
  @rows = Frozen.of(folding.fold(@gaps.value, opened))
  @opened = opened
}

// Returns the position in `rows` of the cursor's row, or 0 if there are no rows.
pub fn Listing.selected(self) -> Size { @rows.partition_point(row => row.last < @cursor) }

pub fn Listing.current(self) -> Row? { try @rows.get(@selected()) }

pub fn Listing.move(edit self, motion: Motion) {
  if not @rows.is_empty() { @cursor = @rows[motion.apply(@selected(), @rows.size)].first }
}

pub fn Listing.scroll(edit self, direction: Direction) {
  @first_column = match direction {
    :forward => @first_column + columns_per_scroll
    :backward => max(@first_column - columns_per_scroll, 0)
  }
}

pub fn Listing.open_fold(edit self) {
  if @current() is some(row) and row.is_fold() { @refold(@opened + [row]) }
}

// Opens every fold, or if none is left, closes them all again.
pub fn Listing.toggle_folds(edit self, file: SourceFile) {
  if file.counts.lines.is_empty() { return }
  @refold(if @rows.any(row => row.is_fold()) { [whole_file] } else { [] })
}

pub type Direction = forward | backward

// Moves to the start of the next or the previous run of gaps, and goes around at either end.
pub fn Listing.jump(edit self, file: SourceFile, direction: Direction) {
  starts = @gap_starts(file)
  found = match direction {
    :forward => starts.first_where(line => line > @cursor) else starts.first()
    :backward => starts.last_where(line => line < @cursor) else starts.last()
  }

  if found is some(line) { @cursor = line }
}

// Only a covered line ends a run of gaps, so blank lines and comments don't split one.
fn Listing.gap_starts(self, file: SourceFile) -> List<LineNumber> {
  var starts = List<LineNumber>(), is_in_run = false
  for line in 1..=@gaps.length() {
    is_gap = @gaps.at(line)
    if is_gap and not is_in_run { starts.push(line) }
    if is_gap or file.counts.lines.has(line) { is_in_run = is_gap }
  }

  starts
}

// Moves to the first gap among these lines, or else to the first of them.
pub fn Listing.show(edit self, lines: [LineNumber]) {
  @cursor = lines.first_where(line => @gaps.at(line)) else lines.first() else 1
}
