// Times the package on ten million modes, beside a formula that's written by hand for those bounds,
// and on a layout with five indexes.
import ragged { Array, Layout }
import random
import extra/timing

const lookups = 1_000_000

// Prints the median time that `work` takes for each of `count` items.
fn time<I: Copy>(name: Str, count: Int, input: I, work: fn(I) -> Int) {
  inputs = timing.inputs([input])
  report = timing.run(timing.Options { rounds: 7 }, (edit bench) => bench.time(name, inputs, work))
  nanoseconds = report.cases[0].median() / F64(count)
  Console.print("  {name.pad_end(28)}{nanoseconds.to_fixed(2).pad_start(12)} ns")
}

fn random_offsets(size: Int) -> List<Int> {
  var rng = random.new(1)
  List.filled_by(lookups, _ => rng.below(size))
}

fn tuple_at<rank>(layout: Layout<rank>, offset: Int) -> [Int; rank] {
  layout.tuple(offset) else panic("the offset is in range")
}

fn time_layout<rank>(lines: [Str; rank], other_lines: [Str; rank]) {
  layout = Layout.parse(lines)
  other = Layout.parse(other_lines)
  Console.print("{lines.join(", ")}")
  Console.print(
    "  {layout.size} tuples, {layout.runs().count()} runs, {layout.table_entries()} entries"
  )

  offsets = random_offsets(layout.size)
  tuples = offsets.map(offset => tuple_at(layout, offset))
  array = Array.filled_by(layout, tuple => tuple[0])

  time(
    "build the tables",
    1,
    lines,
    input => (Layout.parse(input) catch _ { panic("it parsed before") }).size,
  )
  time("offset, at random", lookups, tuples, input => {
    input.sum(tuple => layout.offset(tuple) else panic("the tuple is allowed"))
  })

  time("tuple, at random", lookups, offsets, input => {
    input.sum(offset => tuple_at(layout, offset).sum())
  })

  time("runs, for each run", layout.runs().count(), layout, input => {
    var total = 0
    for run in input.runs() { total += run.first.sum() + run.size }
    total
  })

  time("sum by runs, for each value", layout.size, array, input => {
    var total = 0
    input.each_run((_, values) => { total += values.sum() })
    total
  })

  time("sum of one flat slice", layout.size, array, input => input.values().sum())
  time("with_layout, for each value", other.size, other, input => {
    array.with_layout(input, 0).values()[input.size / 2]
  })
}

fn time_formula() {
  layout = Layout.parse(["0 <= n < 40", "0 <= l < 500", "-l <= m <= l"])
  tuples = random_offsets(layout.size).map(offset => tuple_at(layout, offset))
  time("offset, by hand", lookups, tuples, input => {
    input.sum(([n, l, m]) => {
      if not (0 <= n < 40 and 0 <= l < 500 and -l <= m <= l) { panic("the tuple is allowed") }
      n * 250_000 + l * l + l + m
    })
  })
}

fn main() {
  time_layout(
    ["0 <= n < 40", "0 <= l < 500", "-l <= m <= l"],
    ["0 <= n < 40", "0 <= l < 600", "max(-l, -300) <= m <= min(l, 300)"],
  )

  time_formula()
  time_layout(
    [
      "0 <= a <= 60",
      "0 <= b <= 60",
      "max(a - b, b - a) <= s <= a + b",
      "-s <= t <= s",
      "0 <= k <= 1",
    ],
    ["0 <= a <= 60", "0 <= b <= a", "a - b <= s <= a + b", "-s <= t <= s", "0 <= k <= 2"],
  )
}
