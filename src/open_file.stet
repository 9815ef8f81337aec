// A file that the user has opened: its ranked functions, and its source.
import ./coverage { Coverage }
import ./entries { Entry }
import ./functions { Outline }
import ./listing { Direction, Listing }
import ./ranking { Motion, Ranking }
import ./tally

pub type FileAction =
  | jump(Direction)    // To a gap in the source.
  | scroll(Direction)  // Sideways.
  | toggle_folds

pub type OpenFile {
  pub readonly at: Size,  // The file's position in the Coverage.
  pub readonly listing: Listing,
  // The functions, while the user is choosing one. The source then follows the selection.
  pub readonly choices: Ranking? = none,
  outline: Frozen<Outline>,
}

// Whether the gaps and the functions' numbers are those for the suites that are on now.
pub spec fn OpenFile.is_current(self, coverage: Coverage) -> Bool {
  @belongs_to(coverage)
    and @listing.is_current(coverage.files[@at], coverage.is_on)
    and (@choices is not some(choices)
      or lists_parts(choices.rows.value, @outline.value, coverage.is_on))
}

pub spec fn OpenFile.belongs_to(self, coverage: Coverage) -> Bool {
  @at < coverage.files.size
    and @listing.belongs_to(coverage.files[@at])
    and @outline.divides(coverage.files[@at].counts)
}

// Whether each part that has anything to count has one row, with its own name and numbers.
spec fn lists_parts(rows: [Entry], outline: Outline, is_on: [Bool]) -> Bool {
  rows.all_distinct(row => row.target)
    and (every row in rows { is_row_for_its_part(row, outline, is_on) })
    and every at, part in outline.parts {
      part.counts.lines.size + part.counts.branches.size == 0
        or any row in rows { row.target == :function(at) }
    }
}

// Without this lemma, the proof for a ranked table takes a long search.
proof fn order_is_ignored(rows: [Entry], listed: [Entry], outline: Outline, is_on: [Bool]) {
  require is_permutation(rows, listed), lists_parts(listed, outline, is_on)
  claim lists_parts(rows, outline, is_on)
}

spec fn is_row_for_its_part(row: Entry, outline: Outline, is_on: [Bool]) -> Bool {
  row.target is :function(at)
    and outline.parts.get(at) is some(part)
    and row.name == part.name
    and row.summary == tally.summarize(part.counts, is_on)
}

// Starts at the function with the most untested lines, or if there are none, in the source.
pub fn OpenFile.new(coverage: Coverage, at: Size) -> OpenFile {
  claim result.at == at and result.is_current(coverage)

  listing = Listing.new(coverage.files[at], coverage.is_on)
  outline = Frozen.of(functions.outline(coverage.files[at], listing.lines.value))
  var file = OpenFile { at, listing, outline }
  if file.outline.has_functions() {
    file.list_functions(coverage, selecting: none)
  } else {
    file.show_part(functions.outside_part)
  }

  file
}

// Returns the name of the function that the cursor is in, unless it's on a fold.
pub fn OpenFile.current_function(self) -> Text? {
  row = try @listing.current()
  if row.is_fold() { none } else { @outline.function_name_at(row.first) }
}

pub fn OpenFile.move(edit self, motion: Motion) {
  edit choices = @choices else return @listing.move(motion)
  choices.move(motion)
  @show_choice()
}

pub fn OpenFile.open(edit self) {
  if @choices.take() is none { @listing.open_fold() }
}

// Goes from the source back to the function that the cursor is in. Returns false if there's nothing
// to go back to in this file.
pub fn OpenFile.back(edit self, coverage: Coverage) -> Bool {
  if @choices is not none or not @outline.has_functions() { return false }
  @list_functions(coverage, selecting: @entry_for(coverage, @outline.owners.at(@listing.cursor)))
  true
}

pub fn OpenFile.act(edit self, coverage: Coverage, action: FileAction) {
  match action {
    :jump(direction) => {
      @choices = none
      @listing.jump(coverage.files[@at], direction)
    }
    :scroll(direction) => @listing.scroll(direction)
    :toggle_folds => @listing.toggle_folds(coverage.files[@at])
  }
}

// Call this when a suite has been switched.
pub fn OpenFile.recount(edit self, coverage: Coverage) {
  claim if (old self).belongs_to(coverage) { @is_current(coverage) }

  @listing.recount(coverage.files[@at], coverage.is_on)
  if @choices is some(choices) { @list_functions(coverage, selecting: choices.current()) }
}

fn OpenFile.list_functions(edit self, coverage: Coverage, selecting: Entry?) {
  claim @choices is some(choices)
    and lists_parts(choices.rows.value, @outline.value, coverage.is_on)

  rows = entries.ranked(@function_rows(coverage))

  proof order_is_ignored(rows, @function_rows(coverage), @outline.value, coverage.is_on)
  @choices = Ranking.new(rows, selecting)
  @show_choice()
}

fn OpenFile.function_rows(self, coverage: Coverage) -> List<Entry> {
  claim lists_parts(result, @outline.value, coverage.is_on)

  @outline.listed_parts().map(part => @entry_for(coverage, part))
}

fn OpenFile.entry_for(self, coverage: Coverage, part: Size) -> Entry {
  summary = tally.summarize(@outline.parts[part].counts, coverage.is_on)
  Entry { name: @outline.parts[part].name, target: :function(part), summary }
}

fn OpenFile.show_choice(edit self) {
  if @choices is some(choices) and choices.current().target is :function(part) { @show_part(part) }
}

fn OpenFile.show_part(edit self, part: Size) { @listing.show(@outline.lines_of(part)) }
