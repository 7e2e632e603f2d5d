// Shapes that researchers use, each with its known size and some known offsets.
import ./array { Array, OutOfBounds }
import ./layout { Block, Layout, Run }

test "spherical harmonics are at l*l + l + m" {
  layout = Layout.parse(["0 <= l <= 40", "-l <= m <= l"])
  for l in 0..=40 {
    for m in -l..=l { expect layout.offset([l, m]) == l * l + l + m }
  }
}

test "a mode's splitting coefficients have only even degrees" {
  layout = Layout.parse(["0 <= l <= 3", "0 <= s <= 2*l, s = 0 mod 2", "-s <= t <= s"])
  expect layout.size == 50 and layout.steps() == [1, 2, 1]
  expect layout.offset([2, 4, -4]) == 13
  expect layout.tuple(10) == [2, 2, 0] and layout.tuple(49) == [3, 6, 6]
  expect layout.block([3, 2]) == Block { offset: 23, size: 5 }
  expect layout.block([3, 1]) is none and layout.run([3, 1]) is none

  var array = Array.filled(layout, 0)
  expect array.set([3, 1, 0], 1) fails OutOfBounds { tuple: [3, 1, 0] }
  expect array.get([3, 1, 0]) is none and array.values() == List.filled(50, 0)
}

fn couplings(ending: Str) -> Layout<4> {
  Layout.parse([
    "0 <= a <= 60",
    "0 <= b <= 60",
    "max(a - b, b - a) <= s <= min(a + b, 20){ending}",
    "-s <= t <= s",
  ])
}

test "two modes only couple where a + b + s is even" {
  layout = couplings(", s = a + b mod 2")
  expect layout.size == 315_546 and couplings("").size == 607_271
  expect layout.offset([3, 2, 3, -3]) == 2664 and layout.offset([60, 59, 19, 19]) == 315_314
  expect layout.offset([3, 2, 2, 0]) is none and layout.tuple(100_000) == [23, 15, 16, 9]
}

test "the triangle rule is written with abs" {
  layout = Layout.parse(["0 <= a <= 3", "0 <= b <= 3", "abs(a - b) <= s <= a + b"])
  expect layout.size == 44 and layout.table_entries() == 21
  expect layout.run([1, 3]) == Run { first: [1, 3, 2], offset: 11, size: 3, step: 1 }
  expect layout.tuple(30) == [3, 1, 3] and layout.offset([1, 3, 1]) is none
}

test "a line with an abs may end with a condition" {
  layout = Layout.parse([
    "0 <= a <= 60",
    "0 <= b <= 60",
    "abs(a - b) <= s <= min(a + b, 20), s = a + b mod 2",
    "-s <= t <= s",
  ])

  expect layout.size == 315_546 and layout.table_entries() == 3804
  expect layout.offset([3, 2, 3, -3]) == 2664
}

test "each bound in a max may have an abs" {
  layout = Layout.parse([
    "0 <= a <= 60",
    "-a <= p <= a",
    "0 <= b <= 60",
    "-b <= q <= b",
    "max(abs(a - b), abs(p + q)) <= s <= a + b",
  ])

  expect layout.size == 675_677_053
}

test "an abs may be subtracted from an upper bound" {
  layout = Layout.parse(["0 <= l <= 3", "-l <= m <= l", "0 <= k <= l - abs(m)"])
  expect layout.size == 30
  expect layout.run([3, -1]) == Run { first: [3, -1, 0], offset: 17, size: 3, step: 1 }

  line = "0 <= k <= min(l - abs(m), 2), k = 0 mod 2"
  expect Layout.parse(["0 <= l <= 3", "-l <= m <= l", line]).size == 20
}

test "an abs may have a multiple, among other terms" {
  layout = Layout.parse(["-2 <= m <= 4", "2*abs(m - 1) - 1 <= n <= 4"])
  expect layout.size == 18 and layout.offset([1, -1]) == 6
  expect layout.tuple(0) == [-1, 3] and layout.tuple(17) == [3, 4]
}

test "an index may be called abs" {
  layout = Layout.parse(["0 <= abs <= 3", "abs(abs - 2) <= m <= abs"])
  expect layout.size == 7 and layout.tuple(0) == [1, 1]
}
