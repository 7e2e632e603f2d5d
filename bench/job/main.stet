// Times a researcher's job on three arrays of floats: the Earth's modes, couplings with five
// indexes, and a narrow band. It prints checksums, and logs the best time for each part.
import io
import ragged { Array, Layout }
import random
import ../measuring { Part, Times, table_row, tuple_at }

const accesses = 10_000_000
const reverse_lookups = 10_000_000
const sweeps = 10

// Random input is drawn in batches, outside the times.
const batch_size = 10_000

const band_rows = 2_000_000

fn modes(degrees: Int) -> Layout<3> {
  Layout.parse(["0 <= n < 40", "0 <= l < {degrees}", "-l <= m <= l"])
}

fn couplings(top: Int) -> Layout<5> {
  Layout.parse([
    "0 <= a <= {top}",
    "0 <= b <= {top}",
    "max(a - b, b - a) <= s <= a + b",
    "-a <= p <= a",
    "max(-b, -s - p) <= q <= min(b, s - p)",
  ])
}

fn band(above: Int) -> Layout<2> {
  Layout.parse(["0 <= i < {band_rows}", "max(0, i - 2) <= j <= min({band_rows - 1}, i + {above})"])
}

// Adds up what was read, and counts the refusals.
type Tally { done: Int = 0, sum: F64 = 0.0, refused: Int = 0 }

// Reads and writes take turns.
inline fn Tally.access<rank>(edit self, edit array: Array<F64, rank>, tuple: [Int; rank]) {
  require rank >= 1

  if @done & 1 == 0 {
    if array.get(tuple) is some(value) { @sum += value } else { @refused += 1 }
  } else {
    array.set(tuple, 0.5) catch _ { @refused += 1 }
  }

  @done += 1
}

// Every twentieth access in the nested loops is just past the end of its run.
inline fn Tally.last_index(self, index: Int, high: Int) -> Int {
  if @done % 40 is 0 | 21 { high + 1 } else { index }
}

fn loop_over_modes(edit array: Array<F64, 3>) -> Tally {
  var tally = Tally {}
  for n in 0..40 {
    for l in 0..500 {
      for m in -l..=l { tally.access(edit array, [n, l, tally.last_index(m, l)]) }
      if tally.done >= accesses / 2 { return tally }
    }
  }

  tally
}

fn loop_over_couplings(edit array: Array<F64, 5>) -> Tally {
  var tally = Tally {}
  for a in 0..=27 {
    for b in 0..=27 {
      for s in (a - b).abs()..=a + b {
        for p in -a..=a {
          high = min(b, s - p)
          for q in max(-b, -s - p)..=high {
            tally.access(edit array, [a, b, s, p, tally.last_index(q, high)])
          }
        }

        if tally.done >= accesses / 2 { return tally }
      }
    }
  }

  tally
}

fn loop_over_band(edit array: Array<F64, 2>) -> Tally {
  var tally = Tally {}
  for i in 0..band_rows {
    high = min(band_rows - 1, i + 2)
    for j in max(0, i - 2)..=high { tally.access(edit array, [i, tally.last_index(j, high)]) }
    if tally.done >= accesses / 2 { return tally }
  }

  tally
}

// Every allowed tuple is as likely. One in twenty then has an index moved until it's outside.
fn random_tuple<rank>(layout: Layout<rank>, edit rng: random.Rng) -> [Int; rank] {
  var tuple = tuple_at(layout, rng.below(layout.size))
  if rng.below(20) == 0 {
    axis = rng.below(rank)
    direction = 2 * rng.below(2) - 1
    while layout.offset(tuple) is not none { tuple[axis] += direction }
  }

  tuple
}

fn access_all<rank>(edit array: Array<F64, rank>, tuples: [[Int; rank]]) -> F64 {
  var tally = Tally {}
  for tuple in tuples { tally.access(edit array, tuple) }
  tally.sum + F64(tally.refused)
}

fn sum_tuples<rank>(layout: Layout<rank>, offsets: [Int]) -> Int {
  var sum = 0
  for offset in offsets { sum += tuple_at(layout, offset).sum() }
  sum
}

fn scale_and_sum<rank>(edit array: Array<F64, rank>) -> F64 {
  var total = 0.0
  array.edit_runs((first, edit values) => {
    scale = 1.0 + 1e-9 * F64(first[0])
    var sum = 0.0
    for edit value in values {
      value *= scale
      sum += value
    }

    total += sum
  })

  total
}

// Runs the job on one array. `layout_of` is given 0, then 1 for bounds with about a fifth more
// tuples, and then -1 for about a fifth fewer.
fn run_job<rank, E>(
  layout_of: fn(Int) -> Layout<rank> fails E,
  nested_loops: fn(edit Array<F64, rank>) -> Tally,
) -> (Text, Times) fails E {
  var times = Times {}, rng = random.new(1)
  layout = times.time(:build, () => layout_of(0))
  var array = times.time(:fill, () => Array.filled_by(layout, tuple => 0.25 * F64(tuple.sum())))

  var read = 0.0
  for _ in 0..accesses / 2 / batch_size {
    tuples = List.filled_by(batch_size, _ => random_tuple(array.layout, edit rng))
    read += times.time(:random, () => access_all(edit array, tuples))
  }

  tally = times.time(:nested, () => nested_loops(edit array))

  var indexes = 0
  for _ in 0..reverse_lookups / batch_size {
    offsets = List.filled_by(batch_size, _ => rng.below(array.layout.size))
    indexes += times.time(:tuple, () => sum_tuples(array.layout, offsets))
  }

  var swept = 0.0
  for _ in 0..sweeps { swept += times.time(:sweep, () => scale_and_sum(edit array)) }

  var answers = "{array.layout.size} {read} {tally.sum} {tally.refused} {indexes} {swept}"
  for (part, change) in [(Part.widen, 1), (Part.tighten, -1)] {
    other = times.time(:build, () => layout_of(change))
    times.time(part, () => { array = array.with_layout(other, 0.0) })
    answers.add(" {array.layout.size} {checksum(array.values())}")
  }

  (answers, times)
}

// This depends on where each value is.
fn checksum(values: [F64]) -> F64 {
  var sum = 0.0
  for at, value in values { sum += value * F64(at & 255) }
  sum
}

fn in_ms(duration: Duration) -> Text { (duration.float_seconds() * 1000.0).to_fixed(1) }

// The argument is the number of rounds.
fn main() {
  rounds = if Env.args() is [arg] { arg.to_int() else panic("give a number") } else { 5 }
  names = ["modes", "couplings", "band"]
  var best = [Times {}; 3]
  for round in 0..rounds {
    results = [
      run_job(change => modes(500 + 50 * change), loop_over_modes),
      run_job(change => couplings(27 + change), loop_over_couplings),
      run_job(change => band(2 + change), loop_over_band),
    ]

    for at, (answers, times) in results {
      if round == 0 { Console.print("{names[at]} {answers}") }
      best[at].keep_best(times)
    }
  }

  io.print_error(table_row("ms", best[0].spent.keys().map(part => copy part.title) + ["all"]))
  for at, times in best {
    spent = times.spent.values()
    io.print_error(table_row(names[at], (spent + [spent.sum()]).map(in_ms)))
  }

  io.print_error("A round takes {in_ms(best.sum(times => times.spent.values().sum()))} ms")
}
