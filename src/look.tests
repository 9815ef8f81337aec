test percent {
  0, 0            => "–"
  0, 7            => "0.0%"
  2, 3            => "66.6%"
  999, 1000       => "99.9%"
  99_999, 100_000 => "99.9%"
  3, 3            => "100.0%"
}
