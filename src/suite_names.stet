// What the suites are called. short_name fits these names onto the screen.

// Names each suite after its report's file, or after the whole path if that would be ambiguous.
pub fn of_reports(paths: [Text]) -> List<Text> {
  stems = paths.map(path => stem(path))
  List.filled_by(paths.size, i => if stems.count(other => other == stems[i]) > 1 {
    paths[i]
  } else {
    stems[i]
  })
}

fn stem(path: Str) -> Text {
  name = path.cut_last('/').1 else path
  before_dot = name.cut_last('.').0
  if before_dot.is_empty() { name } else { before_dot }
}
