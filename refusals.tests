// Why bounds are refused, and in what words. limit.tests has what the limit on the tables refuses.
import ./bounds { Axis, Bound }
import ./helpers { outcome_of }
import ./layout { Layout }

test "a sign that only looks like <= is refused" {
  expect outcome_of(() => Layout.parse(["0 ≤ l ≤ 3"]))
    == "in `0 ≤ l ≤ 3`: a range is written as `low <= name <= high`"
}

test "a refusal quotes the line, and the sum or the name that's wrong" {
  for (line, reason) in [
    ("0 <= m <= l/2", "`l/2` isn't a sum of whole numbers and multiples of indexes"),
    ("0 <= 2*m <= l", "`2*m` isn't a name"),
    ("0 <= l <= 2", "there's already an index called `l`"),
  ] {
    expect outcome_of(() => Layout.parse(["0 <= l <= 3", line])) == "in `{line}`: {reason}"
  }
}

test "a refusal says that there are too many tuples" {
  expect outcome_of(() => Layout.parse(["0 <= a <= 9223372036854775807"]))
    == "the number of tuples doesn't fit in an Int"
}

test "a refusal names the axis whose record is wrong" {
  fixed = Axis { lows: [Bound {}], highs: [Bound { constant: 3 }] }
  expect outcome_of(() => Layout.new([fixed, Axis { ..fixed, lows: [] }]))
    == "axis 1 needs both a lower and an upper bound"

  own_index = Bound { multiples: [0, 1] }
  expect outcome_of(() => Layout.new([fixed, Axis { ..fixed, lows: [own_index] }]))
    == "a bound of axis 1 uses an index that doesn't come before it"
}
