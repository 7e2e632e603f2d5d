// Why bounds are refused, and in what words. limit.tests has what the limit on the tables refuses.
import ./bounds { Axis, Bound, Condition }
import ./building { LayoutError }
import ./helpers { mistake_in, outcome_after_l, outcome_of, outcome_of_lines, third }
import ./layout { Layout }
import ./notation { Mistake, NotationError, parse_axes }

const most = Int.max_value()
const least = Int.min_value()

// The form of a line, and its sums.

test "a line has two comparisons around a new name" {
  expect mistake_in(each("", "c <= 3", "3 >= c >= 0", "0 <= a <= c <= 3")) == :not_a_range
  expect mistake_in("0 <= 2c <= 3") == :bad_name("2c")
  expect mistake_in("0 <= b <= 3") == :repeated_name("b")
}

test "a bound can't use its own index or a later one" {
  expect mistake_in("0 <= c <= c") == :unknown_name("c")
  expect parse_axes(["0 <= a <= b", "0 <= b <= 1"]) fails NotationError {
    line: "0 <= a <= b",
    mistake: :unknown_name("b"),
  }
}

test "what isn't a sum of multiples is refused" {
  sum = each("", "a*b", "a/2", "1.5", "2a", "1 2", "a +", "a *", "(a)", "1, 2", "é", "aé")
  expect mistake_in("0 <= c <= {sum}") == :not_a_sum(sum)
}

test "a number that doesn't fit is refused" {
  sum = each("99999999999999999999999", "{most} + 1", "{most}*2*a", "{most}*a + a")
  expect mistake_in("0 <= c <= {sum}") == :number_too_large
  expect mistake_in("{most} < c <= 0") == :number_too_large
}

test "it's once a strict bound is moved in that its constant has to fit" {
  expect Layout.parse(["{most} - 5 <= i < {most} + 1"]).size == 6
  expect outcome_of_lines([each("{most} < i <= {most}", "0 <= i < {least}")])
    == "a number doesn't fit in an Int"
}

test "an error quotes its line" {
  error = NotationError { line: "0 <= m <= l", mistake: :unknown_name("l") }
  expect "{error}" == "in `0 <= m <= l`: `l` isn't an earlier index"
}

test "a sign that only looks like <= is refused" {
  expect outcome_of(() => Layout.parse(["0 ≤ l ≤ 3"]))
    == "in `0 ≤ l ≤ 3`: a range is written as `low <= name <= high`"
}

test "a refusal quotes the line, and the sum or the name that's wrong" {
  for (line, reason) in [
    ("0 <= m <= l/2", "`l/2` isn't a sum of whole numbers and multiples of indexes"),
    ("0 <= 2*m <= l", "`2*m` isn't a name"),
    ("0 <= l <= 2", "there's already an index called `l`"),
  ] {
    expect outcome_of(() => Layout.parse(["0 <= l <= 3", line])) == "in `{line}`: {reason}"
  }
}

// A misplaced `max` or `min`.

const misplaced_reason = "`max` has to be the whole left side, and `min` the whole right side, "
  + "as in `max(-l, -1) <= m <= min(l, 1)`"

test "max is only for lower bounds, and min for upper ones" {
  expect mistake_in("0 <= c <= max(a, b)") == :misplaced_max_or_min
  expect mistake_in("min(a, b) <= c <= 9") == :misplaced_max_or_min
}

test "a misplaced max or min is refused with a message that says where it goes" {
  line = each(
    "0 <= m <= max(l, 2)",
    "min(l, 2) <= m <= 4",
    "0 <= m <= min(l, 2) + 1",
    "0 <= m <= 2*min(l, 2)",
    "0 <= m <= min(l, 2) - abs(l - 1)",
    "0 <= m <= min(l, 2) + min(l, 1)",
    "0 <= m <= min(l, min(2, 3))",
    "0 <= m <= min(l, 2",
    "abs(max(l, 1)) <= m <= 4",
    "0 <= m <= 9, m = min(l, 2) mod 2",
  )

  expect outcome_after_l(line) == misplaced_reason
}

test "max and min are indexes wherever no parenthesis follows them" {
  expect Layout.parse(["0 <= max <= 3", "0 <= min <= max", "max(min, 1) <= k <= min(max, 2)"]).size
    == 12
  expect outcome_after_l("0 <= m <= max") == "`max` isn't an earlier index"
  expect outcome_after_l("0 <= m <= min(l, x)") == "`x` isn't an earlier index"
  expect outcome_of_lines(["0 <= max <= 3", "0 <= k <= max(max, 2)"]) == misplaced_reason
}

// Whether the words are `opening`, and then all that comes before the `)` that closes it.
fn is_one_call(words: [Str], opening: Str) -> Bool {
  depths = List.filled_by(words.size, at => {
    words[..=at].count(word => word.ends_with("(")) - words[..=at].count(word => word == ")")
  })

  words[0] == opening and depths.find(0) == words.size - 1
}

test "any five words or fewer are refused for a misplaced max or min just if they have one" {
  // The words go at the `_`, where just one call may enclose them all.
  (form, proper) = each(
    ("_ <= c <= 9", "max("),
    ("0 <= c < _", "min ("),
    ("0 <= _ <= 9", ""),
    ("0 <= c <= min(a, b), _ = 0 mod 2", ""),
    ("0 <= c <= 9, c = _ mod 2", ""),
    ("0 <= c <= 9, c = 0 mod _", ""),
  )

  choices: [Str; 7] = ["max(", "min (", "abs(", ")", ",", "*", "max"]
  for size in 1..=5 {
    for number in 0..choices.size.pow(size) {
      words = List.filled_by(size, at => choices[number / choices.size.pow(at) % choices.size])
      calls = words.count(word => word is "max(" | "min (")
      line = form.replace("_", words.join(" "))
      reason = outcome_of_lines(["0 <= a <= 1", "0 <= b <= 1", "0 <= max <= 1", line])
      expect (line, reason == misplaced_reason) == (line, calls > Int(is_one_call(words, proper)))
    }
  }
}

// A condition.

fn mistake_after_range(condition: Str) -> Mistake? {
  mistake_in("0 <= c <= {each("b", "min(a, b)")}, {condition}")
}

test "a step has to be a whole number of at least 1" {
  step = each("0", "-2", "a", "mod", "1.5", "2*3", "2 mod 3", "2, 3", "9223372036854775808", "é")
  expect mistake_after_range("c = 0 mod {step}") == :bad_step(step)
}

test "a condition needs its name, its = and its mod" {
  condition =
    each("c = 0", "c = 0 mod", "c = mod 2", "c = 0 mod2", "c mod 2", "= 0 mod 2", "c == 0 mod 2")
  expect mistake_after_range(condition) == :not_a_condition
}

test "a line has one condition, which is on its own index and uses earlier ones" {
  expect mistake_after_range("c = 0 mod 2, c = 0 mod 3") == :second_condition
  expect mistake_after_range("a = 0 mod 2") == :other_index("a")
  expect mistake_after_range("c = c mod 2") == :unknown_name("c")
  expect mistake_after_range("c = a*b mod 2") == :not_a_sum("a*b")
  expect mistake_after_range("c = {Int.max_value()} + 1 mod 2") == :number_too_large
}

test "a refusal says what's wrong with the condition" {
  for step in ["0", "-2", "l"] {
    expect outcome_after_l("0 <= m <= l, m = 0 mod {step}")
      == "a condition's step has to be an Int of at least 1, and not `{step}`"
  }

  expect outcome_after_l("0 <= m <= l, l = 0 mod 2")
    == "a condition has to be on the line's own index, and not on `l`"
  expect outcome_after_l("0 <= m <= l, m = m mod 2") == "`m` isn't an earlier index"
  expect outcome_after_l("0 <= m <= l, m = q mod 2") == "`q` isn't an earlier index"
  expect outcome_after_l("0 <= m <= l, m = 0") == "a condition is written as `name = sum mod step`"
  expect outcome_after_l("0 <= m <= l, m = 0 mod 2, m = 0 mod 3")
    == "a line can only have one condition"
  expect outcome_after_l("0 <= m <= l, m = 9223372036854775807*l mod 2")
    == "a bound's sum doesn't fit in an Int"
  expect outcome_after_l("0 <= m <= l, m = 7 mod 1") == "10 tuples"
  expect Layout.parse(["0 <= mod <= 3", "0 <= m <= 5, m = mod mod 2"]).size == 12
}

// An `abs`.

test "an abs that widens the range is refused" {
  high = each("abs(a)", "a + 2*abs(a - b)", "9 - -abs(b - 1)")
  expect mistake_in("0 <= c <= {high}") == :abs_widens(high)
  expect mistake_in("3 - abs(a) < c <= 9") == :abs_widens("3 - abs(a)")
  expect mistake_in("max(abs(a), -abs(b)) <= c <= 9") == :abs_widens("-abs(b)")
  expect mistake_in("0 <= c <= min(abs(a), 9), c = 0 mod 2") == :abs_widens("abs(a)")
}

test "an abs takes one sum, in parentheses" {
  low = each("abs", "abs a", "abs -a", "abs[a]", "abs a)", "abs( )", "abs(a,)", "abs((a)", "2*abs(")
  expect mistake_in("{low} <= c <= 9") == :bad_abs
}

test "a comma in an abs ends neither the bound nor the range" {
  high = each("-abs(a, 2)", "min(-abs(a, 2), 1)", "min(1, -abs(a, 2))", "-abs(a")
  expect mistake_in("0 <= c <= {high}{each("", ", c = 0 mod 2")}") == :bad_abs

  // Here it's the `min` that isn't closed, so the mistake is the one that it is with no `abs`.
  unclosed = "min(1, {each("-abs(a)", "a")}{each("", ", c = 0 mod 2")}"
  expect mistake_in("0 <= c <= {unclosed}") == :misplaced_max_or_min
}

test "what's in an abs and around it has to be a sum" {
  for sum in ["a*b", "(a)", "a -", "é"] {
    expect mistake_in("abs({sum}) <= c <= 9") == :not_a_sum(sum)
  }

  for low in ["2abs(a)", "2 abs(a)", "abs(a)2", "abs(a))", "abs(a)/2", "(abs(a))"] {
    expect mistake_in("{low} <= c <= 9") == :not_a_sum(low)
  }
}

test "a bound has one abs, which no index multiplies" {
  expect mistake_in("{each("abs(a)*abs(b)", "0*abs(a) + abs(1)")} <= c <= 9") == :second_abs
  expect mistake_in("{each("abs(a)*b", "a*2*abs(3)")} <= c <= 9") == :abs_times_index
  expect mistake_in("abs(1 - 2*abs(3)) <= c <= 9") == :nested_abs
  expect mistake_after_range("c = 1 + {each("abs(a)", "0*abs(3)")} mod 2") == :abs_in_condition
}

test "an abs is refused if its spelled-out numbers don't fit, and not if only a product doesn't" {
  for low in ["abs({least})", "abs({least}*a)", "2*abs(a + {most})", "abs({most}*a) + a"] {
    expect mistake_in("{low} <= c <= 0") == :number_too_large
  }

  expect mistake_in("abs(a + {most}) < c <= 0") == :number_too_large
  expect mistake_in("0 <= c <= {least}*abs({least}*a)") == :number_too_large
  expect third("-abs({least}) <= c <= abs({least}) - 1") == third("{least} <= c <= {most}")
}

test "a refusal says what's wrong with the abs" {
  for line in ["abs() <= m <= l", "abs(l, 2) <= m <= l", "abs(l - 1 <= m <= l"] {
    expect outcome_after_l(line) == "`abs` takes one sum in parentheses, as in `abs(a - b)`"
  }

  expect outcome_after_l("abs(m) <= m <= l") == "`m` isn't an earlier index"
  expect outcome_after_l("l*abs(l) <= m <= 9") == "`abs` can only be multiplied by a whole number"
  expect outcome_after_l("abs(abs(l) - 1) <= m <= l") == "an `abs` can't have another inside it"
  expect outcome_after_l("abs(l) + abs(l - 1) <= m <= 9") == "a bound can only have one `abs`"
  expect outcome_after_l("0 <= m <= l, m = abs(l) mod 2") == "a condition's sum can't have an `abs`"
  expect outcome_after_l("0 <= m <= abs(l - 1)")
    == "`abs` can only be added to a lower bound or subtracted from an upper one, and "
      + "`abs(l - 1)` widens the range instead"
}

test "a spelled-out bound whose sum overflows is refused" {
  expect outcome_after_l("{Int.max_value()}*abs(l) <= m <= 0")
    == "a bound's sum doesn't fit in an Int"
}

// Bounds as records, and numbers that are too large to lay out.

test "an axis needs both bounds, in terms of earlier indexes" {
  fixed = Axis { lows: [Bound {}], highs: [Bound { constant: 3, multiples: [0, 0, 0] }] }
  expect Layout.new([fixed, fixed]).size == 16
  expect Layout.new([fixed, Axis { ..fixed, lows: [] }]) fails :unbounded(1)
  expect Layout.new([Axis { ..fixed, highs: [] }, fixed]) fails :unbounded(0)
  expect Layout.new([
    fixed,
    Axis { ..fixed, lows: [Bound { multiples: [0, 1] }] },
  ]) fails :not_earlier(1)
}

test "a bound that overflows is refused" {
  expect Layout.parse([
    "0 <= a <= 2",
    "{most}*a <= b <= {most}*a",
  ]) fails LayoutError.bound_overflows
}

// The records for `0 <= l <= 3`, and for `0 <= m <= l` with a condition.
fn triangle(condition: Condition) -> Layout<2> {
  Layout.new([
    Axis { lows: [Bound {}], highs: [Bound { constant: 3 }] },
    Axis { lows: [Bound {}], highs: [Bound { multiples: [1] }], condition },
  ])
}

test "a record's step has to be at least 1" {
  expect triangle(Condition { step: each(0, -2, least) }) fails LayoutError.bad_step(1)
  expect "{LayoutError.bad_step(1)}" == "the condition of axis 1 has a step below 1"
  expect triangle(Condition { step: 1 }).size == 10 and triangle(Condition { step: 2 }).size == 6
}

test "a record's sum can only use earlier indexes" {
  sum = Bound { multiples: each([0, 1, 0], [0, 0, -1]) }
  expect triangle(Condition { sum, step: each(1, 2) }) fails LayoutError.condition_not_earlier(1)
  expect "{LayoutError.condition_not_earlier(1)}"
    == "the condition of axis 1 uses an index that doesn't come before it"
}

test "a condition's sum that overflows is refused, even with a step of 1" {
  sum = Bound { multiples: [most] }
  expect triangle(Condition { sum, step: each(1, 2) }) fails LayoutError.bound_overflows
}

test "a refusal says that there are too many tuples" {
  expect outcome_of(() => Layout.parse(["0 <= a <= 9223372036854775807"]))
    == "the number of tuples doesn't fit in an Int"
}

test "a refusal names the axis whose record is wrong" {
  fixed = Axis { lows: [Bound {}], highs: [Bound { constant: 3 }] }
  expect outcome_of(() => Layout.new([fixed, Axis { ..fixed, lows: [] }]))
    == "axis 1 needs both a lower and an upper bound"

  own_index = Bound { multiples: [0, 1] }
  expect outcome_of(() => Layout.new([fixed, Axis { ..fixed, lows: [own_index] }]))
    == "a bound of axis 1 uses an index that doesn't come before it"
}
