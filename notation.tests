// Reads a line that comes after the indexes a and b.
fn third(line: Str) -> Axis { parse_axes(["0 <= a <= 1", "0 <= b <= 1", line])[2] }

fn bound(constant: Int, a: Int, b: Int) -> Bound { Bound { constant, multiples: [a, b] } }

test "a bound is a sum of multiples" {
  expect third("-b <= c <= 2*a + b*3 - 1 + a")
    == Axis { lows: [bound(0, 0, -1)], highs: [bound(-1, 3, 3)] }
}

test "a strict bound moves in by one" {
  expect third("a<c<10") == Axis { lows: [bound(1, 1, 0)], highs: [bound(9, 0, 0)] }
}

test "a side may have several bounds" {
  expect third("max(a - b, b - a) <= c < min (a + b, 7)")
    == Axis { lows: [bound(0, 1, -1), bound(0, -1, 1)], highs: [bound(-1, 1, 1), bound(6, 0, 0)] }
}

test "a name may have a prime, or begin like a function" {
  axes = parse_axes(["0 <= l' <= 1", "0 <= max_l <= 1", "max_l <= m <= l'"])
  expect axes[2] == Axis { lows: [bound(0, 0, 1)], highs: [bound(0, 1, 0)] }
}

test "any Int can be interpolated" (constant: Int, a: Int, b: i32) {
  sum = "{a}*a - b * {b} + {constant}"
  expected = bound(constant, a, -Int(b))
  expect third("{sum} <= c <= {sum}") == Axis { lows: [expected], highs: [expected] }
}

fn mistake_in(line: Str) -> Mistake? {
  _ = third(line) catch e { return e.mistake }
  none
}

test "a line has two comparisons around a new name" {
  expect mistake_in(each("", "c <= 3", "3 >= c >= 0", "0 <= a <= c <= 3")) == :not_a_range
  expect mistake_in("0 <= 2c <= 3") == :bad_name("2c")
  expect mistake_in("0 <= b <= 3") == :repeated_name("b")
}

test "a bound can't use its own index or a later one" {
  expect mistake_in("0 <= c <= c") == :unknown_name("c")
  expect parse_axes(["0 <= a <= b", "0 <= b <= 1"]) fails NotationError {
    line: "0 <= a <= b",
    mistake: :unknown_name("b"),
  }
}

test "what isn't a sum of multiples is refused" {
  sum = each("", "a*b", "a/2", "1.5", "2a", "1 2", "a +", "a *", "(a)", "1, 2", "é", "aé")
  expect mistake_in("0 <= c <= {sum}") == :not_a_sum(sum)
}

test "max is only for lower bounds, and min for upper ones" {
  expect mistake_in("0 <= c <= max(a, b)") == :unknown_name("max")
  expect mistake_in("min(a, b) <= c <= 9") == :unknown_name("min")
}

test "a number that doesn't fit is refused" {
  most = Int.max_value()
  sum = each("99999999999999999999999", "{most} + 1", "{most}*2*a", "{most}*a + a")
  expect mistake_in("0 <= c <= {sum}") == :number_too_large
  expect mistake_in("{most} < c <= 0") == :number_too_large
}

test "an error quotes its line" {
  error = NotationError { line: "0 <= m <= l", mistake: :unknown_name("l") }
  expect "{error}" == "in `0 <= m <= l`: `l` isn't an earlier index"
}
