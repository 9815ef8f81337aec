// A small project for the tests of the screen.
import ./coverage { Coverage }
import ./fixtures { location_of }
import ./lcov
import ./measurement { Measurement }
import ./source_file { SourceFile }

const cart = """
  int total(int n) \{
    if (n > 9)
      return bulk(n);
    return n;
  }

  int bulk(int n) \{
    return n - 1;
  }

  void refund(void) \{
    log();
    pay();
  }
  """

const unit = """
  SF:src/cart.c
  FN:1,total
  FN:7,bulk
  FN:11,refund
  DA:1,1200
  DA:2,1200
  DA:3,0
  DA:4,1200
  DA:7,0
  DA:8,0
  DA:11,0
  DA:12,0
  DA:13,0
  BRDA:2,0,0,0
  BRDA:2,0,1,1200
  end_of_record
  SF:src/old.c
  DA:1,1
  DA:9,1
  end_of_record
  """

const browser = """
  SF:src/cart.c
  DA:1,3
  DA:2,3
  DA:3,3
  DA:7,3
  DA:8,3
  BRDA:2,0,0,3
  BRDA:2,0,1,0
  end_of_record
  """

// Only the browser suite loads main.c. It runs all 40 lines but line 20.
fn main_record() -> Text {
  lines = List.filled_by(40, i => "DA:{i + 1},{Int(i != 19)}\n")
  "\nSF:main.c\n{lines.join("")}end_of_record"
}

pub fn project() -> Coverage {
  reports =
    [unit + "", browser + main_record()].map(report => lcov.parse(report, name => Text(name)))
  main_source = List.filled_by(40, i => "step{i + 1}();\n").join("")
  sources: List<(Text, Text)> = [
    ("src/cart.c", cart),
    ("src/old.c", "one\ntwo\n"),
    ("main.c", main_source),
  ]
  var files = sources.map(
    ((path, text)) => source_file.merge(
      location_of(path),
      text,
      reports.map(report => report.get(path) else Measurement {}),
    )
  )
  files.push(SourceFile {
    location: location_of("src/gone.c"),
    source: :unreadable("no such file or folder"),
  })

  Coverage.new(["unit", "browser"], files)
}
