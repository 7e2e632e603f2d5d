// What it costs to build a layout. No proof covers that: the claims would all hold of a builder
// that never found a band.
import sim
import tasks
import ./helpers { in_little_memory }
import ./layout { Layout }

fn size_in_little_memory<rank>(lines: [Str; rank]) -> Int {
  require rank >= 1

  in_little_memory(() => Layout.parse(lines).size)
}

test "a band's length doesn't make room for an unused index to be listed" {
  // Where a is 0 there's a long band, and where it's 1 there are many values of n.
  many = 100_000_000
  expect size_in_little_memory([
    "0 <= a <= 1",
    "0 <= n <= {many}*a",
    "0 <= i <= {many} - {many}*a",
    "i <= j <= i",
  ]) == 2 * many + 2
}

// Two lengths, for where a is 0 and where it's 1.
fn random_lengths() -> [Int; 2] {
  lengths = [1, 1, 7, 1000, 1_000_000, 100_000_000]
  [sim.one_of(lengths), sim.one_of(lengths)]
}

fn counting_up_to(name: Str, lengths: [Int; 2]) -> Text {
  "0 <= {name} < {lengths[0]} + {lengths[1] - lengths[0]}*a"
}

test "bands and unused indexes take little memory, whatever their lengths" (_run: u64) {
  for _ in 0..10 {
    (copies, values, rows) = (sim.one_of([1, 1, 2, 50]), random_lengths(), random_lengths())
    (slope, width) = (Sim.below(5) - 2, 1 + Sim.below(3))
    expect size_in_little_memory([
      "0 <= copy < {copies}",
      "0 <= a <= 1",
      counting_up_to("n", values),
      counting_up_to("i", rows),
      "{slope}*i <= j < {slope}*i + {width}",
    ]) == copies * (values[0] * rows[0] + values[1] * rows[1]) * width
  }
}

test "a band that's cut into blocks is still one band" {
  expect size_in_little_memory([
    "0 <= block < 100",
    "1000000*block <= i < 1000000*block + 1000000",
    "i - 2 <= j <= i + 2",
  ]) == 500_000_000
}

test "a band takes little memory, however the outer indexes divide it up" (_run: u64) {
  // Blocks are cut into pieces. Each kind may run backward, and a piece may overlap the next.
  (blocks, pieces, length) = (1 + Sim.below(5), 1 + Sim.below(5), 1_000_000 + Sim.below(1000))
  block_step = sim.one_of([1, -1]) * pieces * length
  piece_step = sim.one_of([1, -1]) * length
  start = "{block_step}*block + {piece_step}*piece + {Sim.below(2001) - 1000}"
  rows = length + sim.one_of([0, 0, 1, 500])
  (slope, width) = (Sim.below(5) - 2, 1 + Sim.below(3))
  expect size_in_little_memory([
    "0 <= block < {blocks}",
    "0 <= piece < {pieces}",
    "{start} <= i < {start} + {rows}",
    "{slope}*i <= j < {slope}*i + {width}",
  ]) == blocks * pieces * rows * width
}

// Fails with a `tasks.StopReport` if the tables take long to build.
fn size_in_little_time<rank>(lines: [Str; rank], max_table_entries: Size) -> Int {
  require rank >= 1

  limits = tasks.Limits { cpu: :total(1s) }
  tasks.isolated(limits: limits, () => Layout.parse(lines, max_table_entries).size)
}

test "a range with thousands of bounds is quick to lay out" {
  line = "max({"0, ".repeat(2000)}0) <= a <= min({"1, ".repeat(2000)}1)"
  expect size_in_little_time([line], 1) == 2
}

// The constant and the slope of each bound on one side.
fn random_side(least_constant: Int, steepest: Int) -> List<(Int, Int)> {
  List.filled_by(
    sim.one_of([1, 30, 5000]),
    _ => (least_constant + Sim.below(100), Sim.below(2 * steepest + 1) - steepest),
  )
}

fn written(side: [(Int, Int)]) -> Text {
  side.map(((constant, slope)) => "{constant} + {slope}*i").join(", ")
}

test "a few entries are quick to lay out, however many bounds they have" (_run: u64) {
  (rows, steepest) = (1 + Sim.below(10), sim.one_of([0, 1, 5]))
  (lows, highs) = (random_side(-150, steepest), random_side(50, steepest))

  var size = 0
  for i in 0..rows {
    low = try lows.map(((constant, slope)) => constant + slope * i).max()
    high = try highs.map(((constant, slope)) => constant + slope * i).min()
    size += max(high - low + 1, 0)
  }

  line = "max({written(lows)}) <= j <= min({written(highs)})"
  expect size_in_little_time(["0 <= i < {rows}", line], rows + 1) == size
}
