// Times layouts that have steps, each beside one of about the same size and shape that has none.
// The times are in nanoseconds, for each value or each call.
import ragged { Array, Layout }
import random

const rounds = 5
const batch_size = 10_000
const batches = 200

table Part | title: Str {
  fill     | "fill"
  random   | "random"
  in_order | "in order"
  offset   | "offset"
  tuple    | "tuple"
  sweep    | "sweep"
  runs     | "runs"
  carry    | "carry"
}

// The answers are added up, so that the work can't be dropped.
type Times { spent: [Duration; 8] = [0s; 8], answers: F64 = 0.0 }

fn Times.time(edit self, part: Part, work: fn() -> F64) {
  start = Clock.monotonic()
  @answers += work()
  @spent[Int(part)] += Clock.monotonic() - start
}

fn tuple_at<rank>(layout: Layout<rank>, offset: Int) -> [Int; rank] {
  layout.tuple(offset) else panic("the offset is in range")
}

fn sum_values<rank>(array: Array<F64, rank>, tuples: [[Int; rank]]) -> F64 {
  tuples.sum(tuple => array.get(tuple) else panic("the tuple is allowed"))
}

fn sum_offsets<rank>(layout: Layout<rank>, tuples: [[Int; rank]]) -> F64 {
  F64(tuples.sum(tuple => layout.offset(tuple) else panic("the tuple is allowed")))
}

fn sum_tuples<rank>(layout: Layout<rank>, offsets: [Int]) -> F64 {
  F64(offsets.sum(offset => tuple_at(layout, offset).sum()))
}

fn sum_runs<rank>(layout: Layout<rank>) -> F64 {
  var total = 0
  for run in layout.runs() { total += run.first.sum() + run.size }
  F64(total)
}

fn scale<rank>(edit array: Array<F64, rank>) -> F64 {
  array.edit_runs((first, edit values) => {
    factor = 1.0 + 1e-9 * F64(first.sum())
    for edit value in values { value *= factor }
  })

  array.values()[0]
}

// Does each part once, and returns its time for each item.
fn time_round<rank>(layout: Layout<rank>, other: Layout<rank>) -> [F64; 8] {
  var times = Times {}, rng = random.new(1)
  start = Clock.monotonic()
  var array = Array.filled_by(layout, tuple => F64(tuple.sum()))
  times.spent[Int(Part.fill)] = Clock.monotonic() - start

  for batch in 0..batches {
    offsets = List.filled_by(batch_size, _ => rng.below(layout.size))
    tuples = offsets.map(offset => tuple_at(layout, offset))
    in_order = List.filled_by(batch_size, at => tuple_at(layout, batch * batch_size + at))
    times.time(:random, () => sum_values(array, tuples))
    times.time(:in_order, () => sum_values(array, in_order))
    times.time(:offset, () => sum_offsets(layout, tuples))
    times.time(:tuple, () => sum_tuples(layout, offsets))
  }

  times.time(:sweep, () => scale(edit array))
  times.time(:runs, () => sum_runs(layout))
  times.time(:carry, () => array.with_layout(other, 0.0).values()[0])
  if times.answers.is_nan() { panic("the answers are numbers") }

  var nanoseconds = [0.0; 8]
  for part in Part.all {
    count = match part {
      :fill | :sweep | :runs => layout.size
      :carry => other.size
      :random | :in_order | :offset | :tuple => batches * batch_size
    }

    nanoseconds[Int(part)] = times.spent[Int(part)].float_seconds() * 1e9 / F64(count)
  }

  nanoseconds
}

fn print_row(name: Str, cells: [Text]) {
  Console.print(name.pad_end(28) + cells.map(cell => cell.pad_start(10)).join(""))
}

// Values are carried from `layout` to `other`.
fn print_times<rank>(name: Str, layout: Layout<rank>, other: Layout<rank>) {
  var best = [F64.infinity(); 8]
  for _ in 0..rounds {
    for at, time in time_round(layout, other) { best[at] = min(best[at], time) }
  }

  print_row(name, [layout.size.with_commas()] + best.map(time => time.to_fixed(2)))
}

// The plain layout is carried to itself, and the one with steps to itself and then to the plain
// one.
fn compare<rank>(name: Str, plain_lines: [Str; rank], stepped_lines: [Str; rank]) {
  (plain, stepped) = (Layout.parse(plain_lines), Layout.parse(stepped_lines))
  print_times(name, plain, plain)
  print_times("  with steps", stepped, stepped)
  print_times("  carried to no steps", stepped, plain)
}

fn main() {
  print_row("", ["tuples"] + Part.all.map(part => copy part.title))
  compare(
    "splitting",
    ["0 <= l < 240", "0 <= s <= l", "-2*s <= t <= 2*s"],
    ["0 <= l < 240", "0 <= s <= 2*l, s = 0 mod 2", "-s <= t <= s"],
  )

  compare(
    "couplings",
    [
      "0 <= a < 30",
      "0 <= b < 30",
      "max(a - b, b - a) <= s <= a + b",
      "-a <= p <= a",
      "-b <= q <= b",
    ],
    [
      "0 <= a < 35",
      "0 <= b < 35",
      "max(a - b, b - a) <= s <= a + b, s = a + b mod 2",
      "-a <= p <= a",
      "-b <= q <= b",
    ],
  )

  compare(
    "band",
    ["0 <= i < 2000000", "i - 2 <= j <= i + 2"],
    ["0 <= i < 2000000", "i - 4 <= j <= i + 4, j = i mod 2"],
  )

  compare("one index", ["0 <= i < 10000000"], ["0 <= i < 30000000, i = 1 mod 3"])
  compare(
    "every index, in short runs",
    ["0 <= a < 30", "0 <= b < 30", "0 <= c <= a + b", "-a <= d <= a", "d <= e <= d + 2"],
    [
      "0 <= a < 90, a = 0 mod 3",
      "0 <= b < 90, b = a mod 3",
      "0 <= c <= a + b, c = a + b mod 3",
      "-a <= d <= a, d = c mod 3",
      "d <= e <= d + 10, e = d mod 5",
    ],
  )
}
