// Reads the reports and their source files, and makes a Coverage of them. Only this folder's
// modules use files, and `read` is the only way into them.
import io
import ../coverage { Coverage }
import ../lcov
import ../location { Location }
import ../measurement { Measurement }
import ../scope { Scope }
import ../source_file { SourceFile }
import ../spelling { WrittenPath }
import ../suite_names
import ./root { Root }
import ./search
import ./starting_folder

pub data Failure { message: Text }

pub fn read(reports: [Path], folder: Path, prefixes: [Text], scope: Scope = Scope {}) -> Coverage {
  root = Root(folder, prefixes)
  var by_location = Map<Location, List<Measurement>>()
  for suite, report in reports {
    // A suite that was loaded twice would always cover for itself when it was switched off.
    if reports[..suite].any(earlier => io.is_same_file(earlier, report)) {
      fail Failure { message: "{report.display()} is given twice" }
    }

    measurements = read_report(root, report)
    for location, measured in take measurements {
      by_location.get_or_insert_by(
        location,
        () => List.filled(reports.size, Measurement {}),
      )[suite] = measured
    }
  }

  var files = List<SourceFile>()
  for location, by_suite in take by_location { files.push(read_source(root, location, by_suite)) }
  if files.all(file => file.source is :unreadable(_)) and files[0].source is :unreadable(reason) {
    fail Failure {
      message: "none of the reports' source files can be read, such as {files[0].location} ({reason}). Try --root or --strip",
    }
  }

  // The patterns come last, so they can't change how a report is read or whether it's refused.
  left_out = scope.remove_left_out(edit files)
  unreported = search.find_unreported(root, scope, files, reports.size) catch search.Stopped(e) {
    fail Failure { message: "can't search {e.name}: {e.error.reason}" }
  }

  files.append(unreported)
  check_patterns(scope, files)
  Coverage.new(suite_names.of_reports(reports.map(report => report.display())), files, left_out)
}

fn read_report(root: Root, report: Path) -> Map<Location, Measurement> {
  bytes = io.reader(report).read_all()
  start = starting_folder.choose(root, report, bytes)
  lcov.parse(bytes, name => root.locate(WrittenPath.of(name), start)) catch lcov.Invalid(e) {
    fail Failure { message: "{report.display()}:{e.line_number}: {e.problem.message}" }
  }
}

fn read_source(root: Root, take location: Location, reports: [Measurement]) -> SourceFile {
  reason: Text = match location.area {
    :inside => {
      bytes = io.read(root.path_to(location.names)) catch e {
        return SourceFile { location, source: :unreadable("{e.reason}") }
      }

      return source_file.merge(location, bytes.utf8_lossy(), reports)
    }
    :outside | :on_drive => "it's outside the root"
    :past_dead_link => "its path has a link that can't be followed"
  }

  SourceFile { location, source: :unreadable(reason) }
}

fn check_patterns(scope: Scope, shown: [SourceFile]) {
  unmatched = scope.includes.unmatched(shown).map(pattern => "--include {pattern}")
  if not unmatched.is_empty() {
    fail Failure { message: "no file that would be shown matches {unmatched.join(" or ")}" }
  }

  if shown.all(file => file.source is :unreadable(_)) {
    fail Failure { message: "the patterns leave no readable file" }
  }
}
