// A ranked table and its selected row.
import ./entries { Entry }

pub type Ranking { pub readonly rows: Frozen<List<Entry>>, pub readonly selected: Size }
  claim @selected < @rows.size
  claim entries.is_ranked(@rows.value)

// Selects the row for `wanted` if there is one, and otherwise the first.
pub fn Ranking.new(take rows: List<Entry>, wanted: Entry? = none) -> Ranking {
  require not rows.is_empty()
  proved require entries.is_ranked(rows)
  claim identical(result.rows.value, old rows)
  claim if (old rows).any(row => row.name == wanted?.name and row.target == wanted?.target) {
    row = result.rows[result.selected]
    row.name == wanted?.name and row.target == wanted?.target
  } else {
    result.selected == 0
  }

  selected =
    rows.find_where(row => row.name == wanted?.name and row.target == wanted?.target) else 0
  Ranking { rows: Frozen.of(rows), selected }
}

pub fn Ranking.current(self) -> read Entry { @rows[@selected] }

pub fn Ranking.move(edit self, motion: Motion) { @selected = motion.apply(@selected, @rows.size) }

pub type Motion = down(Size) | up(Size) | first | last

// Returns where a cursor ends up among `count` rows. It stops at either end.
pub fn Motion.apply(self, from: Size, count: Size) -> Size {
  require from < count
  claim result < count

  // It goes the whole distance, or if fewer rows than that are left, to the end.
  claim match self {
    :down(rows) => if from + rows < count { result - from == rows } else { result == count - 1 }
    :up(rows) => if rows <= from { from - result == rows } else { result == 0 }
    :first => result == 0
    :last => result == count - 1
  }

  match self {
    :down(rows) => min(from + rows, count - 1)
    :up(rows) => max(from - rows, 0)
    :first => 0
    :last => count - 1
  }
}
