// A slow and obvious version of the spec. generators.tests has the bounds to try it on.
import ./bounds { Axis, Bound, Condition }

pub fn value_of(bound: Bound, earlier: [Int]) -> Int {
  checked_value_of(bound, earlier) else panic("the bound's sums fit")
}

// Returns none if the bound passes the ends of Int as its terms are added.
fn checked_value_of(bound: Bound, earlier: [Int]) -> Int? {
  var value = bound.constant
  for at, multiple in bound.multiples { value = try Int.of(i128(multiple) * earlier[at] + value) }
  value
}

// An axis's bounds, and then any condition's sum.
fn sums_of(axis: Axis) -> List<Bound> {
  var sums = axis.lows + axis.highs
  if axis.condition is some(condition) { sums.push(condition.sum) }
  sums
}

pub fn step_of(axis: Axis) -> Int { axis.condition?.step else 1 }

// Whether that happens to some bound or condition, with the terms of some allowed prefix.
pub fn has_overflow(axes: [Axis]) -> Bool {
  var prefixes: List<List<Int>> = [[]]
  zeros = List.filled(axes.size, 0)
  for at in 0..axes.size {
    for bound in axes[at..].flat_map(sums_of) {
      if prefixes.any(prefix => checked_value_of(bound, prefix + zeros) is none) { return true }
    }

    prefixes = extended(prefixes, axes, at)
  }

  false
}

pub fn is_allowed(axes: [Axis], tuple: [Int]) -> Bool {
  tuple.size.all_below(at => {
    axes[at].lows.all(low => value_of(low, tuple) <= tuple[at])
      and axes[at].highs.all(high => tuple[at] <= value_of(high, tuple))
      and meets_condition(axes[at], tuple, tuple[at])
  })
}

fn meets_condition(axis: Axis, earlier: [Int], index: Int) -> Bool {
  Condition { sum, step } = axis.condition else return true
  (i128(index) - value_of(sum, earlier)) % step == 0
}

// Every allowed tuple, in order.
pub fn allowed_tuples<rank>(axes: [Axis; rank]) -> List<[Int; rank]> {
  var prefixes: List<List<Int>> = [[]]
  for at in 0..rank { prefixes = extended(prefixes, axes, at) }

  prefixes.map(indexes => {
    var tuple = [0; rank]
    tuple.copy_from(indexes)
    tuple
  })
}

// The last index's range after one prefix. It's never empty.
pub data Range<rank> { first: [Int; rank], high: Int }

// Every allowed tuple, in order, for bounds whose last index has too many values to list.
pub fn allowed_ranges<rank>(axes: [Axis; rank]) -> List<Range<rank>> {
  require rank >= 1

  var prefixes: List<List<Int>> = [[]]
  for at in 0..rank - 1 { prefixes = extended(prefixes, axes, at) }

  prefixes.filter_map(prefix => {
    low = try axes[rank - 1].lows.map(bound => value_of(bound, prefix)).max()
    high = try axes[rank - 1].highs.map(bound => value_of(bound, prefix)).min()
    if low > high { return none }

    var first = [0; rank]
    first.copy_from(prefix + [low])
    Range { first, high }
  })
}

// Adds each allowed index of axis `at` to each prefix.
fn extended(prefixes: [List<Int>], axes: [Axis], at: Size) -> List<List<Int>> {
  prefixes.flat_map(prefix => {
    var longer = List<List<Int>>()
    (low, high) = (value_of(axes[at].lows[0], prefix), value_of(axes[at].highs[0], prefix))
    sum = value_of(axes[at].condition?.sum else Bound {}, prefix)
    for index in candidates(low, high, sum, step_of(axes[at])) {
      candidate = prefix + [Int(index)]
      if is_allowed(axes, candidate) { longer.push(candidate) }
    }

    longer
  })
}

// Every number in a range, or if the step is too long for that, those whole steps from `sum`.
fn candidates(low: i128, high: i128, sum: i128, step: Int) -> List<i128> {
  spacing = if step > 1000 { step } else { 1 }
  var found = List<i128>(), value = low + (sum - low).floor_mod(spacing)
  while value <= high {
    found.push(value)
    value += spacing
  }

  found
}

// The tables have an entry for each different way that an allowed prefix sets the later bounds,
// apart from the rows of a band.
pub fn entry_count(axes: [Axis]) -> Int {
  var prefixes: List<List<Int>> = [[]], count = 0
  for at in 0..axes.size {
    later = axes[at..].flat_map(sums_of)
    zeros = List.filled(axes.size, 0)
    states =
      Set.of(prefixes.map(prefix => later.map(bound => i128(value_of(bound, prefix + zeros)))))

    count += states.size
    if 0 < at == axes.size - 1 {
      count -= band_rows(axes[at], at - 1, step_of(axes[at - 1]), states)
    }

    prefixes = extended(prefixes, axes, at)
  }

  count
}

// A row is the values of the last axis's sums. A band is the longest steady series of rows, each a
// step of index `before` from the last.
fn band_rows(axis: Axis, before: Size, step: Int, rows: Set<List<i128>>) -> Int {
  slopes = sums_of(axis).map(bound => i128(bound.multiple_of(before)) * step)
  if slopes.all(slope => slope == 0) { return 0 }

  longest = if step_of(axis) == 1 {
    longest_parallel(axis, slopes, rows)
  } else {
    longest_in_line(axis, slopes, rows)
  }

  is_long = longest >= 65_536 or 8 * longest >= 7 * rows.size
  if longest > 1 and is_long { longest } else { 0 }
}

// With a step, rows are steady if their allowed values have one count, and move by one distance.
fn longest_in_line(axis: Axis, slopes: [i128], rows: Set<List<i128>>) -> Int {
  var allowed = Map<List<i128>, List<i128>>()
  (lows_end, highs_end) = (axis.lows.size, axis.lows.size + axis.highs.size)
  for row in rows {
    low = row[..lows_end].max() else panic("there's a lower bound")
    high = row[lows_end..highs_end].min() else panic("there's an upper bound")
    values = candidates(low, high, row[highs_end], step_of(axis))
    allowed[row] = values.filter(value => (value - row[highs_end]) % step_of(axis) == 0)
  }

  var longest = 0
  for row, values in allowed {
    first = values.first() else continue
    next = allowed.get(row_along(row, slopes, 1))?.first() else continue
    var count = 1
    while allowed.get(row_along(row, slopes, count))
        == values.map(value => value + count * (next - first)) {
      count += 1
    }

    // As any band, it can only move so far. That's counted in steps from the condition's sum.
    rise = (count - 1) * (next - first - slopes[highs_end]) / step_of(axis)
    if Int.of(rise) is not none { longest = max(longest, count) }
  }

  longest
}

// With none, they're steady if their ranges are set by the same two parallel bounds.
fn longest_parallel(axis: Axis, slopes: [i128], rows: Set<List<i128>>) -> Int {
  var longest = 0
  (lows_end, highs_end) = (axis.lows.size, axis.lows.size + axis.highs.size)
  for low in 0..lows_end {
    for high in lows_end..highs_end {
      if slopes[low] != slopes[high] { continue }

      steady = rows.filter(row => {
        row[..lows_end].max() == row[low]
          and row[lows_end..highs_end].min() == row[high]
          and row[low] <= row[high]
      })

      for first in steady {
        if steady.has(row_along(first, slopes, -1)) { continue }

        var count = 1
        while steady.has(row_along(first, slopes, count)) { count += 1 }
        if Int.of(slopes[low] * (count - 1)) is not none { longest = max(longest, count) }
      }
    }
  }

  longest
}

fn row_along(row: [i128], slopes: [i128], count: Int) -> List<i128> {
  List.filled_by(row.size, at => row[at] + i128(count) * slopes[at])
}
