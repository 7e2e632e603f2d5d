// Indexes that go in steps. layout.tests and array.tests also try them against the model.
import sim
import tasks
import ./bounds { Axis, Bound, Condition }
import ./building { LayoutError }
import ./layout { Layout }
import ./model { allowed_tuples, entry_count, random_axes, random_band, with_random_steps }

fn expect_counted<rank>(axes: [Axis; rank]) {
  layout = Layout.new(axes)
  expect layout.size == allowed_tuples(axes).size and layout.table_entries() == entry_count(axes)
}

test "skipped values take no slots and no entries" (_run: u64) {
  expect_counted(with_random_steps(random_axes<1>()))
  expect_counted(with_random_steps(random_axes<3>()))
  expect_counted(with_random_steps(random_axes<5>()))
  expect_counted(with_random_steps(random_band<3>()))
}

// The records for `0 <= l <= 3`, and for `0 <= m <= l` with a condition.
fn triangle(condition: Condition) -> Layout<2> {
  Layout.new([
    Axis { lows: [Bound {}], highs: [Bound { constant: 3 }] },
    Axis { lows: [Bound {}], highs: [Bound { multiples: [1] }], condition },
  ])
}

test "a record's step has to be at least 1" {
  expect triangle(Condition { step: each(0, -2, Int.min_value()) }) fails LayoutError.bad_step(1)
  expect "{LayoutError.bad_step(1)}" == "the condition of axis 1 has a step below 1"
  expect triangle(Condition { step: 1 }).size == 10 and triangle(Condition { step: 2 }).size == 6
}

test "a record's sum can only use earlier indexes" {
  sum = Bound { multiples: each([0, 1, 0], [0, 0, -1]) }
  expect triangle(Condition { sum, step: each(1, 2) }) fails LayoutError.condition_not_earlier(1)
  expect "{LayoutError.condition_not_earlier(1)}"
    == "the condition of axis 1 uses an index that doesn't come before it"
}

test "a condition's sum that overflows is refused, even with a step of 1" {
  sum = Bound { multiples: [Int.max_value()] }
  expect triangle(Condition { sum, step: each(1, 2) }) fails LayoutError.bound_overflows
}

test "a run has no offset for a skipped index, as for one beyond its ends" {
  run = try triangle(Condition { sum: Bound { multiples: [1] }, step: 2 }).run([3])
  expect run.low() == 1 and run.high() == 3 and run.offset_of(3) == run.offset + 1

  sim.allow_panics(1)
  index = each(-1, 0, 2, 4, 5)
  expect tasks.isolated(() => run.offset_of(index)) fails tasks.StopReport { .. }
}
