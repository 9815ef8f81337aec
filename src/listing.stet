// An open file's source, with its folds and its cursor. Lines here count from 0.
import ./folding { Row }
import ./ranking { Motion }
import ./source_file { SourceFile }

const columns_per_scroll = 16

pub type Listing {
  pub readonly lines: Frozen<List<Text>>,
  pub readonly gaps: Frozen<List<Bool>>,
  pub readonly rows: Frozen<List<Row>>,
  // This is a line and not a row, so that it stays put when the folds change.
  pub readonly cursor: Size = 0,
  pub readonly first_column: Size = 0,
  opened: List<Row>,
}
  // Whatever the user has done, every line is in one row and no gap is in a fold.
  claim @gaps.size == @lines.size and folding.shows_every_gap(@rows.value, @gaps.value)
  claim @rows.value == folding.fold(@gaps.value, @opened)

// Whether the lines are all of the file's own.
pub spec fn Listing.belongs_to(self, file: SourceFile) -> Bool {
  :text(text) = file.source else return @lines.size == 0
  @lines.size == text.lines().size and every at, line in @lines.value { line == text.lines()[at] }
}

// Whether the gaps are those that the file has while these suites are on.
pub spec fn Listing.is_current(self, file: SourceFile, is_on: [Bool]) -> Bool {
  every at, is_marked in @gaps.value { is_marked == folding.is_gap(file.counts, is_on, at) }
}

pub fn Listing.new(file: SourceFile, is_on: [Bool]) -> Listing {
  claim result.belongs_to(file) and result.is_current(file, is_on)

  lines: List<Text> = if file.source is :text(text) {
    text.lines().map(line => Text(line))
  } else {
    []
  }

  // A fold would suggest that a file is covered, when it has only stale reports.
  opened: List<Row> = if file.counts.lines.is_empty() {
    [Row { start: 0, end: lines.size }]
  } else {
    []
  }

  gaps = folding.find_gaps(file.counts, is_on, lines.size)
  rows = folding.fold(gaps, opened)
  Listing { lines: Frozen.of(lines), gaps: Frozen.of(gaps), rows: Frozen.of(rows), opened }
}

// Call this when a suite has been switched.
pub fn Listing.recount(edit self, file: SourceFile, is_on: [Bool]) {
  claim @is_current(file, is_on)

  @gaps = Frozen.of(folding.find_gaps(file.counts, is_on, @lines.size))
  @rows = Frozen.of(folding.fold(@gaps.value, @opened))
}

fn Listing.refold(edit self, take opened: List<Row>) {
  @rows = Frozen.of(folding.fold(@gaps.value, opened))
  @opened = opened
}

// Returns the position in `rows` of the cursor's row, or 0 if there are no rows.
pub fn Listing.selected(self) -> Size { @rows.partition_point(row => row.end <= @cursor) }

pub fn Listing.current(self) -> Row? { try @rows.get(@selected()) }

pub fn Listing.move(edit self, motion: Motion) {
  if not @rows.is_empty() { @cursor = @rows[motion.apply(@selected(), @rows.size)].start }
}

pub fn Listing.scroll(edit self, direction: Direction) {
  @first_column = match direction {
    :forward => @first_column + columns_per_scroll
    :backward => max(@first_column - columns_per_scroll, 0)
  }
}

pub fn Listing.open_fold(edit self) {
  if @current() is some(row) and row.is_fold() { @refold(@opened + [row]) }
}

// Opens every fold, or if none is left, closes them all again.
pub fn Listing.toggle_folds(edit self, file: SourceFile) {
  if file.counts.lines.is_empty() { return }
  @refold(if @rows.any(row => row.is_fold()) { [Row { start: 0, end: @lines.size }] } else { [] })
}

pub type Direction = forward | backward

// Moves to the start of the next or the previous run of gaps, and goes around at either end.
pub fn Listing.jump(edit self, file: SourceFile, direction: Direction) {
  starts = @gap_starts(file)
  found = match direction {
    :forward => starts.first_where(at => at > @cursor) else starts.first()
    :backward => starts.last_where(at => at < @cursor) else starts.last()
  }

  if found is some(at) { @cursor = at }
}

// Only a covered line ends a run of gaps, so blank lines and comments don't split one.
fn Listing.gap_starts(self, file: SourceFile) -> List<Size> {
  var starts = List<Size>(), is_in_run = false
  for at, is_gap in @gaps.value {
    if is_gap and not is_in_run { starts.push(at) }
    if is_gap or file.counts.lines.has(at + 1) { is_in_run = is_gap }
  }

  starts
}

// Moves to the first gap among these lines, or else to the first of them.
pub fn Listing.show(edit self, lines: [Size]) {
  @cursor = lines.first_where(at => @gaps[at]) else lines.first() else 0
}
