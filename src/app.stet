// Where the user is, and what they can do there. This module knows nothing about keys or cells.
import ./coverage { Coverage }
import ./entries { Entry }
import ./open_file { FileAction, OpenFile }
import ./ranking { Motion, Ranking }

pub type Action =
  | move(Motion)
  | open
  | back
  | in_file(FileAction)
  | toggle(suite: Size)
  | toggle_help
  | switch_focus  // Between the code and the list of suites.

pub type App {
  pub readonly coverage: Coverage,
  pub readonly folder: List<Text>,
  pub readonly folder_total: Entry,
  pub readonly contents: Ranking,
  pub readonly file: OpenFile? = none,  // While it's open, it's the selected row of `contents`.
  pub readonly is_help_open: Bool = false,
  pub readonly suite_cursor: Size? = none,  // None unless the list of suites has the focus.
}
  // After any action, what's shown is for this folder and for the suites that are on now.
  claim @contents.rows.value == entries.in_folder(@coverage, @folder)
  claim @folder_total == entries.folder_total(@coverage, @folder)
  claim if @file is some(file) { file.is_current(@coverage) }
  // An open file's heading comes from the selected row.
  claim if @file is some(file) { @contents.rows[@contents.selected].target == :file(file.at) }

pub fn App.new(take coverage: Coverage) -> App {
  claim identical(result.coverage, old coverage)

  (contents, folder_total) = list_folder(coverage, [], selecting: none)
  App { coverage, folder: [], folder_total, contents }
}

pub fn App.act(edit self, action: Action) {
  claim identical(@coverage.files, old @coverage.files)

  // The suite that was asked for is switched, and no other.
  claim @coverage.is_on
    == if (old self).suite_switched_by(action) is some(suite) {
      (old @coverage.is_on).with_item_at(suite, not (old @coverage.is_on)[suite])
    } else {
      old @coverage.is_on
    }

  match action {
    :move(motion) => @move(motion)
    :open => @open()
    :back => @back()
    :in_file(file_action) => if edit @file is some(file) { file.act(@coverage, file_action) }
    :toggle(suite) => if suite < @coverage.suites.size { @toggle(suite) }
    :toggle_help => @is_help_open = not @is_help_open
    :switch_focus => @suite_cursor = if @suite_cursor is none { 0 } else { none }
  }
}

spec fn App.suite_switched_by(self, action: Action) -> Size? {
  match action {
    :toggle(suite) if suite < @coverage.suites.size => suite
    :open => @suite_cursor
    else => none
  }
}

fn App.move(edit self, motion: Motion) {
  if @suite_cursor is some(suite) {
    @suite_cursor = motion.apply(suite, @coverage.suites.size)
  } else if edit @file is some(file) {
    file.move(motion)
  } else {
    @contents.move(motion)
  }
}

fn App.open(edit self) {
  if @suite_cursor is some(suite) { return @toggle(suite) }
  if edit @file is some(file) { return file.open() }
  if @contents.current().target is :file(at) {
    @file = OpenFile.new(@coverage, at)
  } else {
    @folder.push(@contents.current().name)
    (@contents, @folder_total) = list_folder(@coverage, @folder, selecting: none)
  }
}

fn App.back(edit self) {
  if @suite_cursor is not none {
    @suite_cursor = none
  } else if edit @file is some(file) {
    if not file.back(@coverage) { @file = none }
  } else if @folder.pop() is not none {
    (@contents, @folder_total) = list_folder(@coverage, @folder, selecting: @folder_total)
  }
}

// The selection stays on what it was on, wherever that now ranks.
fn App.toggle(edit self, suite: Size) {
  @coverage.toggle(suite)
  proof entries.file_keeps_its_row(
    @contents.current(),
    entries.in_folder(@coverage, @folder),
    @coverage.files.value,
    @folder,
  )
  (@contents, @folder_total) = list_folder(@coverage, @folder, selecting: @contents.current())
  if edit @file is some(file) { file.recount(@coverage) }
}

// Returns a folder's table and its total.
fn list_folder(coverage: Coverage, folder: [Text], selecting: Entry?) -> (Ranking, Entry) {
  contents = Ranking.new(entries.in_folder(coverage, folder), selecting)
  (contents, entries.folder_total(coverage, folder))
}
