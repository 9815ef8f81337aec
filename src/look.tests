test percent {
  0, 0            => "–"
  0, 7            => "0.0%"
  1, 3            => "33.3%"
  1, 2            => "50.0%"
  2, 3            => "66.7%"
  1, 16           => "6.3%"
  999, 1000       => "99.9%"
  1998, 1999      => "99.9%"
  1999, 2000      => "100.0%"
  99_999, 100_000 => "100.0%"
  3, 3            => "100.0%"
}

test covered_percent {
  0, 0            => "–"
  0, 7            => "0.0%"
  2, 3            => "66.7%"
  1997, 2000      => "99.9%"
  999, 1000       => "99.9%"
  1999, 2000      => "99.9%"
  99_999, 100_000 => "99.9%"
  3, 3            => "100.0%"
}
