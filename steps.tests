// Indexes that go in steps. layout.tests and array.tests also try them against the model.
import sim
import tasks
import ./array { Array, OutOfBounds }
import ./building { LayoutError }
import ./layout { Block, Layout, Run }

const most = Int.max_value()
const least = Int.min_value()

test "a run has no offset for a skipped index, as for one beyond its ends" {
  run = try Layout.parse(["0 <= l <= 3", "0 <= m <= l, m = l mod 2"]).run([3])
  expect run.low() == 1 and run.high() == 3 and run.offset_of(3) == run.offset + 1

  sim.allow_panics(1)
  index = each(-1, 0, 2, 4, 5)
  expect tasks.isolated(() => run.offset_of(index)) fails tasks.StopReport { .. }
}

test "a mode's splitting coefficients have only even degrees" {
  layout = Layout.parse(["0 <= l <= 3", "0 <= s <= 2*l, s = 0 mod 2", "-s <= t <= s"])
  expect layout.size == 50 and layout.steps() == [1, 2, 1]
  expect layout.offset([2, 4, -4]) == 13
  expect layout.tuple(10) == [2, 2, 0] and layout.tuple(49) == [3, 6, 6]
  expect layout.block([3, 2]) == Block { offset: 23, size: 5 }
  expect layout.block([3, 1]) is none and layout.run([3, 1]) is none

  var array = Array.filled(layout, 0)
  expect array.set([3, 1, 0], 1) fails OutOfBounds { tuple: [3, 1, 0] }
  expect array.get([3, 1, 0]) is none and array.values() == List.filled(50, 0)
}

fn couplings(ending: Str) -> Layout<4> {
  Layout.parse([
    "0 <= a <= 60",
    "0 <= b <= 60",
    "max(a - b, b - a) <= s <= min(a + b, 20){ending}",
    "-s <= t <= s",
  ])
}

test "two modes only couple where a + b + s is even" {
  layout = couplings(", s = a + b mod 2")
  expect layout.size == 315_546 and couplings("").size == 607_271
  expect layout.offset([3, 2, 3, -3]) == 2664 and layout.offset([60, 59, 19, 19]) == 315_314
  expect layout.offset([3, 2, 2, 0]) is none and layout.tuple(100_000) == [23, 15, 16, 9]
}

test "a run goes from its least allowed index to its greatest" {
  layout = Layout.parse(["-3 <= l <= 2", "-7 <= m <= 7, m = l + 1 mod 3"])
  runs = layout.runs().list()
  expect layout.size == 30 and runs.size == 6 and runs.all(run => run.size == 5 and run.step == 3)
  expect runs[..3].map(run => (run.first[0], run.offset, run.low(), run.high()))
    == [(-3, 0, -5, 7), (-2, 5, -7, 5), (-1, 10, -6, 6)]
  expect runs[1].offset_of(-1) == 7

  var expected = List<[Int; 2]>(), asked = List<[Int; 2]>()
  for l in -3..=2 {
    for m in -7..=7 {
      if (m - l - 1) % 3 == 0 { expected.push([l, m]) }
    }
  }

  _ = Array.filled_by(layout, tuple => {
    asked.push(tuple)
    0
  })

  expect asked == expected
}

test "a range in which no value fits is empty" {
  layout = Layout.parse(["0 <= l <= 4", "l <= m <= l, m = 1 mod 2"])
  expect layout.size == 2
    and layout.runs().list() == [
      Run { first: [1, 1], offset: 0, size: 1, step: 2 },
      Run { first: [3, 3], offset: 1, size: 1, step: 2 },
    ]

  expect Layout.parse(["{most} <= i <= {most}, i = {least} mod 2"]).size == 0
}

test "values are carried to other steps, and to none" {
  source = Layout.parse(["0 <= l <= 3", "-l <= m <= l, m = l mod 2"])
  array = Array.from_values(source, List.filled_by(10, offset => offset))
  expect array.with_layout(Layout.parse(["0 <= l <= 4", "-l <= m <= l, m = 0 mod 3"]), -1).values()
    == [0, -1, 4, 6, -1, 9, -1, -1, -1]
  expect array.with_layout(Layout.parse(["0 <= l <= 2", "-l <= m <= l"]), -1).values()
    == [0, 1, -1, 2, 3, -1, 4, -1, 5]
}

fn all_of_int(step: Int) -> Layout<1> { Layout.parse(["{least} <= i <= {most}, i = 0 mod {step}"]) }

test "values are filled and carried in runs that cross all of Int" {
  quarter = 1 << 62
  array = Array.filled_by(all_of_int(quarter), ([i]) => i)
  expect array.values() == [least, -quarter, 0, quarter]
  expect array.with_layout(all_of_int(quarter / 2), 1).values()
    == [least, 1, -quarter, 1, 0, 1, quarter, 1]
  expect array.with_layout(all_of_int(most), 1).values() == [1, 0, 1]
}

test "a sum can't overflow at a skipped value" {
  expect Layout.parse(["0 <= l <= 2, l = 1 mod 2", "0 <= m <= 3, m = {most}*l mod 2"]).size == 2
}

test "a range with a step may reach both ends of Int" {
  layout = Layout.parse(["{least} <= i <= {most}, i = 0 mod 4"])
  expect layout.size == 4_611_686_018_427_387_904
  expect layout.offset([0]) == 2_305_843_009_213_693_952 and layout.offset([most]) is none
  expect layout.tuple(layout.size - 1) == [9_223_372_036_854_775_804]

  run = try layout.run([])
  expect layout.runs().list() == [run]
  expect run.low() == least and run.high() == 9_223_372_036_854_775_804
  expect run.offset_of(run.high()) == layout.size - 1

  expect Layout.parse(["{least} <= i <= {most}, i = 0 mod 2"]) fails LayoutError.too_many_tuples
}
