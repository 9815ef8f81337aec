const sample = Counts {
  lines: Map.of_pairs([(1, [3, 4]), (2, [3, 0]), (3, [0, 4]), (4, [0, 4]), (5, [0, 0])]),
  branches: Map.of_pairs([(1, [[3, 0], [0, 4]])]),
}

test "a line that both suites reach is covered once" {
  expect summarize(sample, [true, true]) == Summary {
    tally: Tally { lines: 5, covered: 4, branches: 2, taken: 2 },
    shares: [Share { reached: 2, alone: 1 }, Share { reached: 3, alone: 2 }],
  }
}

test "switching a suite off reveals what only it ran" {
  expect summarize(sample, [true, false]) == Summary {
    tally: Tally { lines: 5, covered: 2, revealed: 2, branches: 2, taken: 1 },
    shares: [Share { reached: 2, alone: 2 }, Share { reached: 3, alone: 2 }],
  }
}

test "with every suite off, every line is still counted" {
  expect count(sample, [false, false]) == Tally { lines: 5, revealed: 4, branches: 2 }
}

test "a percentage of covered lines is never rounded up to 100" {
  expect covered_permille(99_999, 100_000) == 999
  expect covered_permille(3, 3) == 1000
  expect covered_permille(0, 0) is none
}

test "run counts add up over the suites that are on, however large they are" {
  expect total_runs([3, 4, 5], [true, false, true]) == 8
  expect total_runs([u64.max_value(), 1], [true, true]) == i128(1) << 64
}
