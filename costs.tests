// How long it takes to build a layout. limit.tests has how much memory that takes.
import sim
import tasks
import ./layout { Layout }

// Fails with a `tasks.StopReport` if the tables take long to build.
fn size_in_little_time<rank>(lines: [Str; rank], max_table_entries: Size) -> Int {
  require rank >= 1

  limits = tasks.Limits { cpu: :total(1s) }
  tasks.isolated(limits: limits, () => Layout.parse(lines, max_table_entries).size)
}

test "a range with thousands of bounds is quick to lay out" {
  line = "max({"0, ".repeat(2000)}0) <= a <= min({"1, ".repeat(2000)}1)"
  expect size_in_little_time([line], 1) == 2
}

test "a trillion skipped values take no time" {
  lines: [Str; 2] = ["0 <= l <= 1000000000000, l = 0 mod 1000000000", "0 <= m <= l"]
  expect size_in_little_time(lines, 1002) == 500_500_000_001_001
}

// The constant and the slope of each bound on one side.
fn random_side(least_constant: Int, steepest: Int) -> List<(Int, Int)> {
  List.filled_by(
    sim.one_of([1, 30, 5000]),
    _ => (least_constant + Sim.below(100), Sim.below(2 * steepest + 1) - steepest),
  )
}

fn written(side: [(Int, Int)]) -> Text {
  side.map(((constant, slope)) => "{constant} + {slope}*i").join(", ")
}

test "a few entries are quick to lay out, however many bounds they have" (_run: u64) {
  (rows, steepest) = (1 + Sim.below(10), sim.one_of([0, 1, 5]))
  (lows, highs) = (random_side(-150, steepest), random_side(50, steepest))

  var size = 0
  for i in 0..rows {
    low = try lows.map(((constant, slope)) => constant + slope * i).max()
    high = try highs.map(((constant, slope)) => constant + slope * i).min()
    size += max(high - low + 1, 0)
  }

  line = "max({written(lows)}) <= j <= min({written(highs)})"
  expect size_in_little_time(["0 <= i < {rows}", line], rows + 1) == size
}
