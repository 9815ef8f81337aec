// Where the user is, and what they can do there. This module knows nothing about keys or cells.
import ./coverage { Coverage }
import ./entries { Entry }
import ./ranking { Motion, Ranking }

pub type Action = move(Motion) | open | back

pub type App {
  pub readonly coverage: Coverage,
  pub readonly folder: List<Text>,
  pub readonly folder_total: Entry,
  pub readonly contents: Ranking,
}

pub fn App.new(take coverage: Coverage) -> App {
  folder_total = entries.folder_total(coverage, [])
  contents = Ranking.new(entries.in_folder(coverage, []))
  App { coverage, folder: [], folder_total, contents }
}

pub fn App.act(edit self, action: Action) {
  match action {
    :move(motion) => @contents.move(motion)
    :open => if @contents.current().target is :folder {
      @folder.push(@contents.current().name)
      @list_folder(selecting: none)
    }
    :back => if @folder.pop() is not none { @list_folder(selecting: @folder_total) }
  }
}

fn App.list_folder(edit self, selecting: Entry?) {
  @contents = Ranking.new(entries.in_folder(@coverage, @folder), selecting)
  @folder_total = entries.folder_total(@coverage, @folder)
}
