// Times layouts that have steps, each beside one of about the same size and shape that has none.
// The times are in nanoseconds, for each value or each call.
import ragged { Array, Layout }
import random
import ../measuring { Part, Times, table_row, tuple_at }

const rounds = 5
const batch_size = 10_000
const batches = 200

const parts: List<Part> = [:fill, :random, :in_order, :offset, :tuple, :sweep, :runs, :carry]

fn sum_values<rank>(array: Array<F64, rank>, tuples: [[Int; rank]]) -> F64 {
  tuples.sum(tuple => array.get(tuple) else panic("the tuple is allowed"))
}

fn sum_offsets<rank>(layout: Layout<rank>, tuples: [[Int; rank]]) -> F64 {
  F64(tuples.sum(tuple => layout.offset(tuple) else panic("the tuple is allowed")))
}

fn sum_tuples<rank>(layout: Layout<rank>, offsets: [Int]) -> F64 {
  F64(offsets.sum(offset => tuple_at(layout, offset).sum()))
}

fn sum_runs<rank>(layout: Layout<rank>) -> F64 {
  var total = 0
  for run in layout.runs() { total += run.first.sum() + run.size }
  F64(total)
}

fn scale<rank>(edit array: Array<F64, rank>) -> F64 {
  array.edit_runs((first, edit values) => {
    factor = 1.0 + 1e-9 * F64(first.sum())
    for edit value in values { value *= factor }
  })

  array.values()[0]
}

// Does each part once. The answers are added up, so that the work can't be dropped.
fn time_round<rank>(layout: Layout<rank>, other: Layout<rank>) -> Times {
  var times = Times {}, rng = random.new(1), answers = 0.0
  var array = times.time(:fill, () => Array.filled_by(layout, tuple => F64(tuple.sum())))

  for batch in 0..batches {
    offsets = List.filled_by(batch_size, _ => rng.below(layout.size))
    tuples = offsets.map(offset => tuple_at(layout, offset))
    in_order = List.filled_by(batch_size, at => tuple_at(layout, batch * batch_size + at))
    answers += times.time(:random, () => sum_values(array, tuples))
    answers += times.time(:in_order, () => sum_values(array, in_order))
    answers += times.time(:offset, () => sum_offsets(layout, tuples))
    answers += times.time(:tuple, () => sum_tuples(layout, offsets))
  }

  answers += times.time(:sweep, () => scale(edit array))
  answers += times.time(:runs, () => sum_runs(layout))
  answers += times.time(:carry, () => array.with_layout(other, 0.0).values()[0])
  if answers.is_nan() { panic("the answers are numbers") }
  times
}

// Values are carried from `layout` to `other`.
fn print_times<rank>(name: Str, layout: Layout<rank>, other: Layout<rank>) {
  var best = Times {}
  for _ in 0..rounds { best.keep_best(time_round(layout, other)) }

  cells = parts.map(part => {
    count = match part {
      :fill | :sweep | :runs => layout.size
      :carry => other.size
      else => batches * batch_size
    }

    spent = best.spent.get(part) else panic("each part is timed")
    (spent.float_seconds() * 1e9 / F64(count)).to_fixed(2)
  })

  Console.print(table_row(name, [layout.size.with_commas()] + cells))
}

// The plain layout is carried to itself, and the one with steps to itself and then to the plain
// one.
fn compare<rank>(name: Str, plain_lines: [Str; rank], stepped_lines: [Str; rank]) {
  (plain, stepped) = (Layout.parse(plain_lines), Layout.parse(stepped_lines))
  print_times(name, plain, plain)
  print_times("  with steps", stepped, stepped)
  print_times("  carried to no steps", stepped, plain)
}

fn main() {
  Console.print(table_row("", ["tuples"] + parts.map(part => copy part.title)))
  compare(
    "splitting",
    ["0 <= l < 240", "0 <= s <= l", "-2*s <= t <= 2*s"],
    ["0 <= l < 240", "0 <= s <= 2*l, s = 0 mod 2", "-s <= t <= s"],
  )

  compare(
    "couplings",
    [
      "0 <= a < 30",
      "0 <= b < 30",
      "max(a - b, b - a) <= s <= a + b",
      "-a <= p <= a",
      "-b <= q <= b",
    ],
    [
      "0 <= a < 35",
      "0 <= b < 35",
      "max(a - b, b - a) <= s <= a + b, s = a + b mod 2",
      "-a <= p <= a",
      "-b <= q <= b",
    ],
  )

  compare(
    "band",
    ["0 <= i < 2000000", "i - 2 <= j <= i + 2"],
    ["0 <= i < 2000000", "i - 4 <= j <= i + 4, j = i mod 2"],
  )

  compare("one index", ["0 <= i < 10000000"], ["0 <= i < 30000000, i = 1 mod 3"])
  compare(
    "every index, in short runs",
    ["0 <= a < 30", "0 <= b < 30", "0 <= c <= a + b", "-a <= d <= a", "d <= e <= d + 2"],
    [
      "0 <= a < 90, a = 0 mod 3",
      "0 <= b < 90, b = a mod 3",
      "0 <= c <= a + b, c = a + b mod 3",
      "-a <= d <= a, d = c mod 3",
      "d <= e <= d + 10, e = d mod 5",
    ],
  )
}
