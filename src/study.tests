// The figures are 1 to `size`, so each is its own place.
fn places(size: Int) -> (Text, Text, Text) {
  found = spread(List.filled_by(size, at => Figure.count(size - at)))
  (found.median.describe(), found.p95.describe(), found.max.describe())
}

test places {
  1      => ("1", "1", "1")
  2      => ("1", "2", "2")
  3      => ("2", "3", "3")
  19     => ("10", "19", "19")
  20     => ("10", "19", "20")
  21     => ("11", "20", "21")
  10_000 => ("5000", "9500", "10000")
}

test "never ranks above any time, and a tie for the most goes to the first run" {
  longest = Figure.time(Duration.from_ms(Int.max_value()))
  expect spread([longest, :never_ended, :time(0s), :never_ended])
    == Spread { median: longest, p95: :never_ended, max: :never_ended, max_run: 1 }
}
