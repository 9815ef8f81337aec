// Where the user is, and what they can do there. This module knows nothing about keys or cells.
import ./coverage { Coverage }
import ./entries { Entry }
import ./listing { Direction, Listing }
import ./ranking { Motion, Ranking }

pub type Action =
  | move(Motion)
  | open
  | back
  | jump(Direction)    // To a gap in the source.
  | scroll(Direction)  // Sideways.
  | toggle_folds
  | toggle(suite: Size)
  | switch_focus  // Between the code and the list of suites.

// `at` is the file's position in the Coverage.
pub data OpenFile { at: Size, listing: Listing }

pub type App {
  pub readonly coverage: Coverage,
  pub readonly folder: List<Text>,
  pub readonly folder_total: Entry,
  pub readonly contents: Ranking,
  pub readonly file: OpenFile? = none,      // While it's open, it's the selected row of `contents`.
  pub readonly suite_cursor: Size? = none,  // None unless the list of suites has the focus.
}

pub fn App.new(take coverage: Coverage) -> App {
  folder_total = entries.folder_total(coverage, [])
  contents = Ranking.new(entries.in_folder(coverage, []))
  App { coverage, folder: [], folder_total, contents }
}

pub fn App.act(edit self, action: Action) {
  match action {
    :move(motion) => @move(motion)
    :open => @open()
    :back => @back()
    :jump(direction) => if edit @file is some(file) {
      file.listing.jump(@coverage.files[file.at], direction)
    }
    :scroll(direction) => if edit @file is some(file) { file.listing.scroll(direction) }
    :toggle_folds => if edit @file is some(file) {
      file.listing.toggle_folds(@coverage.files[file.at])
    }
    :toggle(suite) => if suite < @coverage.suites.size { @toggle(suite) }
    :switch_focus => @suite_cursor = if @suite_cursor is none { 0 } else { none }
  }
}

fn App.move(edit self, motion: Motion) {
  if @suite_cursor is some(suite) {
    @suite_cursor = motion.apply(suite, @coverage.suites.size)
  } else if edit @file is some(file) {
    file.listing.move(motion)
  } else {
    @contents.move(motion)
  }
}

fn App.open(edit self) {
  if @suite_cursor is some(suite) { return @toggle(suite) }
  if edit @file is some(file) { return file.listing.open_fold() }
  if @contents.current().target is :file(at) {
    var listing = Listing.new(@coverage.files[at], @coverage.is_on)
    listing.show(List.filled_by(listing.lines.size, line => line))
    @file = OpenFile { at, listing }
  } else {
    @folder.push(@contents.current().name)
    @list_folder(selecting: none)
  }
}

fn App.back(edit self) {
  if @suite_cursor.take() is not none or @file.take() is not none { return }
  if @folder.pop() is not none { @list_folder(selecting: @folder_total) }
}

// The selection stays on what it was on, wherever that now ranks.
fn App.toggle(edit self, suite: Size) {
  @coverage.toggle(suite)
  @list_folder(selecting: @contents.current())
  if edit @file is some(file) {
    file.listing.recount(@coverage.files[file.at], @coverage.is_on)
  }
}

fn App.list_folder(edit self, selecting: Entry?) {
  @contents = Ranking.new(entries.in_folder(@coverage, @folder), selecting)
  @folder_total = entries.folder_total(@coverage, @folder)
}
