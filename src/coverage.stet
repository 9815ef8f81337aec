// The whole project: its files, which suites are on, and what that covers.
import ./source_file { SourceFile }
import ./tally { Summary }

// The large parts are Frozen, because the screen's library copies the state for every key.
pub type Coverage {
  pub readonly suites: List<Text>,
  pub readonly is_on: List<Bool>,
  pub readonly files: Frozen<List<SourceFile>>,
  pub readonly summaries: Frozen<List<Summary>>,
  pub readonly left_out: Size,  // How many of the reports' files the patterns left out.
}
  claim @is_on.size == @suites.size and @summaries.size == @files.size
  // Each file's numbers are always those for the suites that are on now.
  claim every i, file in @files.value { @summaries[i] == tally.summarize(file.counts, @is_on) }

// Every suite starts switched on.
pub fn Coverage.new(
  take suites: List<Text>,
  take files: List<SourceFile>,
  left_out: Size = 0,
) -> Coverage {
  claim identical(result.files.value, old files) and result.suites == old suites
  claim not result.is_on.has(false) and result.left_out == left_out

  is_on = List.filled(suites.size, true)
  summaries = summarize_each(files, is_on)
  Coverage { suites, is_on, files: Frozen.of(files), summaries, left_out }
}

pub fn Coverage.toggle(edit self, suite: Size) {
  require suite < @suites.size
  claim @is_on == (old @is_on).with_item_at(suite, not (old @is_on)[suite])
  claim identical(@files, old @files)

  @is_on[suite] = not @is_on[suite]
  @summaries = summarize_each(@files.value, @is_on)
}

fn summarize_each(files: [SourceFile], is_on: [Bool]) -> Frozen<List<Summary>> {
  Frozen.of(files.map(file => tally.summarize(file.counts, is_on)))
}
