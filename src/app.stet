// Where the user is, and what they can do there. This module knows nothing about keys or cells.
import ./coverage { Coverage }
import ./entries { Entry }
import ./ranking { Motion, Ranking }

pub type Action =
  | move(Motion)
  | open
  | back
  | toggle(suite: Size)
  | switch_focus  // Between the code and the list of suites.

pub type App {
  pub readonly coverage: Coverage,
  pub readonly folder: List<Text>,
  pub readonly folder_total: Entry,
  pub readonly contents: Ranking,
  pub readonly suite_cursor: Size? = none,  // None unless the list of suites has the focus.
}

pub fn App.new(take coverage: Coverage) -> App {
  folder_total = entries.folder_total(coverage, [])
  contents = Ranking.new(entries.in_folder(coverage, []))
  App { coverage, folder: [], folder_total, contents }
}

pub fn App.act(edit self, action: Action) {
  match action {
    :move(motion) => @move(motion)
    :open => @open()
    :back => @back()
    :toggle(suite) => if suite < @coverage.suites.size { @toggle(suite) }
    :switch_focus => @suite_cursor = if @suite_cursor is none { 0 } else { none }
  }
}

fn App.move(edit self, motion: Motion) {
  if @suite_cursor is some(suite) {
    @suite_cursor = motion.apply(suite, @coverage.suites.size)
  } else {
    @contents.move(motion)
  }
}

fn App.open(edit self) {
  if @suite_cursor is some(suite) { return @toggle(suite) }
  if @contents.current().target is :folder {
    @folder.push(@contents.current().name)
    @list_folder(selecting: none)
  }
}

fn App.back(edit self) {
  if @suite_cursor.take() is not none { return }
  if @folder.pop() is not none { @list_folder(selecting: @folder_total) }
}

// The selection stays on what it was on, wherever that now ranks.
fn App.toggle(edit self, suite: Size) {
  @coverage.toggle(suite)
  @list_folder(selecting: @contents.current())
}

fn App.list_folder(edit self, selecting: Entry?) {
  @contents = Ranking.new(entries.in_folder(@coverage, @folder), selecting)
  @folder_total = entries.folder_total(@coverage, @folder)
}
