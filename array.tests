import sim
import ./bounds { Axis, Condition }
import ./generators {
  moved_by, neighbors, random_axes, random_band, random_distances, random_extreme_steps,
  with_random_steps,
}
import ./helpers { both_forms, outcome_of }
import ./model { allowed_tuples, is_allowed, step_of }
import ./notation { parse_axes }

const most = Int.max_value()
const least = Int.min_value()

fn harmonics(max_l: Int) -> Layout<2> { Layout.parse(["0 <= l <= {max_l}", "-l <= m <= l"]) }

test "an array behaves like a Map whose keys are the allowed tuples" (_run: u64) {
  axes = each(random_axes<3>(), with_random_steps(random_axes<3>()))
  tuples = allowed_tuples(axes)
  var array = Array.filled_by(Layout.new(axes), tuple => "{tuple}")
  var expected = Map.of(tuples, tuple => (tuple, "{tuple}"))
  expect array.values() == expected.values()

  for write in 0..20 {
    near = neighbors(tuples.get(Sim.below(tuples.size)) else [0; 3])
    tuple = near[Sim.below(near.size)]
    if expected.has(tuple) {
      array.set(tuple, "write {write}")
      expected[tuple] = "write {write}"
    } else {
      expect array.set(tuple, "refused") fails OutOfBounds { .. }
    }

    expect array.get(tuple) == expected.get(tuple)
    expect array.values() == expected.values()
  }
}

test "values can be edited in place" {
  var array = Array.filled(harmonics(2), 0)
  if edit array.get([1, -1]) is some(value) { value += 7 }
  if edit array.block([2]) is some(values) { values.fill(2) }
  array.values()[0] = 1
  expect array.values() == [1, 7, 0, 0, 2, 2, 2, 2, 2]
  expect array.block([3]) is none
}

test "each run comes with its first tuple" {
  var array = Array.filled(harmonics(2), 0), seen = List<Text>()
  array.edit_runs(([l, first_m], edit values) => {
    for at in 0..values.size { values[at] = 10 * l + first_m + at }
  })

  array.each_run((first, values) => seen.push("{first} {values}"))
  expect seen == ["[0, 0] [0]", "[1, -1] [9, 10, 11]", "[2, -2] [18, 19, 20, 21, 22]"]
}

fn expect_visits<rank>(axes: [Axis; rank]) {
  tuples = allowed_tuples(axes)
  for layout in both_forms(axes) {
    var array = Array.filled(layout, [0; rank]), seen = List<[Int; rank]>(), count = 0
    array.edit_runs((first, edit values) => {
      for at, edit value in values {
        value = first
        value[rank - 1] += at * layout.steps()[rank - 1]
      }
    })

    array.each_run((first, values) => {
      expect values[0] == first and array.block(first[..rank - 1]) == values
      seen.extend(values)
      count += 1
    })

    expect array.values() == tuples and seen == tuples and count == layout.runs().count()
  }
}

test "the visits give each slot once, with its own tuple" (_run: u64) {
  expect_visits(random_axes<1>())
  expect_visits(random_axes<3>())
  expect_visits(random_axes<5>())
  expect_visits(random_band<2>())
  expect_visits(random_band<3>())
}

test "the visits give each slot once, with its own tuple, in bounds with steps" (_run: u64) {
  expect_visits(with_random_steps(random_axes<1>()))
  expect_visits(with_random_steps(random_axes<3>()))
  expect_visits(with_random_steps(random_axes<5>()))
  expect_visits(with_random_steps(random_band<2>()))
  expect_visits(with_random_steps(random_band<3>()))
}

test "filled_by asks for each tuple's value once, in order" (_run: u64) {
  axes = each(random_axes<3>(), with_random_steps(random_axes<3>()))
  for layout in both_forms(axes) {
    var asked = List<[Int; 3]>()
    array = Array.filled_by(layout, tuple => {
      asked.push(tuple)
      asked.size - 1
    })

    expect asked == allowed_tuples(axes) and array.values() == List.filled_by(asked.size, at => at)
  }
}

data Stop { l: Int }

test "filled_by stops at its function's first failure" {
  var asked = List<[Int; 2]>()
  expect Array.filled_by(harmonics(2), ([l, m]) => {
    asked.push([l, m])
    if m == 1 { fail Stop { l } }
    0
  }) fails Stop { l: 1 }

  expect asked == [[0, 0], [1, -1], [1, 0], [1, 1]]
}

test "a visit stops at its first failure" {
  array = Array.filled(harmonics(3), 0)
  expect array.each_run(([l, _], _) => if l > 0 { fail Stop { l } }) fails Stop { l: 1 }
}

test "an edit that fails keeps the changes so far" {
  var array = Array.filled(harmonics(2), 0)
  expect array.edit_runs(([l, _], edit values) => {
    values[0] = 1
    if l > 0 { fail Stop { l } }
  }) fails Stop { l: 1 }

  expect array.values() == [1, 1, 0, 0, 0, 0, 0, 0, 0]
}

test "a list of values has to fit the layout exactly" {
  expect Array.from_values(harmonics(1), [5, 6, 7, 8]).get([1, 0]) == 7
  expect Array.from_values(harmonics(1), [5, 6, 7]) fails WrongSize { expected: 4, given: 3 }
}

test "a list of the wrong size is refused with both sizes" {
  expect outcome_of(() => Array.from_values(harmonics(2), [5, 6, 7]).layout)
    == "the layout has 9 slots, but there are 3 values"
}

test "a refusal names the tuple" {
  var array = Array.filled(harmonics(1), 0.0), message = ""
  array.set([1, 2], 1.0) catch e { message = "{e}" }
  expect message == "the tuple [1, 2] is outside the array's bounds"
}

// Carries an array from each form of table to each.
fn expect_carried<rank>(before: [Axis; rank], after: [Axis; rank]) {
  expected =
    allowed_tuples(after).map(tuple => if is_allowed(before, tuple) { "{tuple}" } else { "new" })
  targets = both_forms(after)
  for source in both_forms(before) {
    array = Array.filled_by(source, tuple => "{tuple}")
    for target in targets {
      expect array.with_layout(target, "new").values() == expected

      // A large array is carried in parts.
      expect array.carried(target, "new", 1 + Sim.below(20)).values() == expected
    }
  }
}

// Unrelated bounds share few tuples, so this also tries some that only moved a little.
fn expect_carried_at_random<rank>(axes: [Axis; rank], unrelated: [Axis; rank]) {
  var moved = copy axes
  for edit axis in moved {
    axis.lows[0].constant += Sim.below(3) - 1
    axis.highs[0].constant += Sim.below(3) - 1
  }

  expect_carried(axes, moved)
  expect_carried(moved, axes)
  expect_carried(axes, unrelated)
}

test "changing the bounds keeps each value that both allow" (_run: u64) {
  expect_carried_at_random(random_axes<1>(), random_axes<1>())
  expect_carried_at_random(random_axes<2>(), random_axes<2>())
  expect_carried_at_random(random_axes<3>(), random_axes<3>())
  expect_carried_at_random(random_axes<4>(), random_axes<4>())
  expect_carried_at_random(random_axes<5>(), random_axes<5>())
}

test "changing a band's bounds keeps each value that both allow" (_run: u64) {
  expect_carried_at_random(random_band<2>(), random_band<2>())
  expect_carried_at_random(random_band<3>(), random_band<3>())
}

fn expect_carried_with_steps<rank>(axes: [Axis; rank]) {
  (stepped, other) = (with_random_steps(axes), with_random_steps(axes))
  expect_carried_at_random(stepped, other)
  expect_carried(axes, stepped)
  expect_carried(stepped, axes)
}

test "a carry to the same steps or to others keeps each value that both allow" (_run: u64) {
  match Sim.below(7) {
    0 => expect_carried_with_steps(random_axes<1>())
    1 => expect_carried_with_steps(random_axes<2>())
    2 => expect_carried_with_steps(random_axes<3>())
    3 => expect_carried_with_steps(random_axes<5>())
    4 => expect_carried_with_steps(random_band<2>())
    5 => expect_carried_with_steps(random_band<3>())
    else => expect_carried_with_steps(moved_by(random_axes<3>(), random_distances<3>()))
  }
}

// Rows that start at each remainder in turn.
fn long_rows(step: Int) -> [Axis; 2] {
  (low, high) = (-Sim.below(40), Sim.below(40))
  parse_axes([
    "0 <= i < 7",
    "{low} <= j <= {high}, j = {Sim.below(3)}*i + {Sim.below(9)} mod {step}",
  ])
}

test "long runs with different steps keep just the values that they have in common" (_run: u64) {
  expect_carried(long_rows(1 + Sim.below(9)), long_rows(1 + Sim.below(9)))
}

test "runs with huge steps, or far from their sums, keep just their common values" (_run: u64) {
  for _ in 0..10 {
    (before, after) = (random_extreme_steps<1>(), random_extreme_steps<1>())
    expect_carried(before, after)
    expect_carried(before, [
      Axis {
        ..before[0],
        condition: Condition { sum: (try after[0].condition).sum, step: step_of(before[0]) },
      },
    ])
  }
}

fn expect_carried_far_away<rank>(axes: [Axis; rank], unrelated: [Axis; rank]) {
  distances = random_distances<rank>()
  expect_carried_at_random(moved_by(axes, distances), moved_by(unrelated, distances))
}

test "a carry near the ends of a 32-bit cell keeps each value that both allow" (_run: u64) {
  expect_carried_far_away(random_axes<1>(), random_axes<1>())
  expect_carried_far_away(random_axes<2>(), random_axes<2>())
  expect_carried_far_away(random_axes<3>(), random_axes<3>())
  expect_carried_far_away(random_axes<4>(), random_axes<4>())
  expect_carried_far_away(random_band<2>(), random_band<2>())
  expect_carried_far_away(random_band<3>(), random_band<3>())
}

// Rows of one size, each of which starts `slope` after the one before.
fn sloping(slope: Int, width: Int) -> [Axis; 2] {
  parse_axes(["-6 <= i <= 6", "{slope}*i <= j < {slope}*i + {width}"])
}

test "bands that cross keep just the values where they meet" (_run: u64) {
  expect_carried(
    sloping(Sim.below(5) - 2, 1 + Sim.below(9)),
    sloping(Sim.below(5) - 2, 1 + Sim.below(9)),
  )
}

test "wider bounds lose nothing, and tighter ones forget what they drop" {
  array = Array.from_values(harmonics(1), [1, 2, 3, 4])
  square = array.with_layout(Layout.parse(["0 <= l <= 2", "-1 <= m <= 1"]), 0)
  expect square.values() == [0, 1, 0, 2, 3, 4, 0, 0, 0]
  expect square.with_layout(harmonics(1), 9).values() == [1, 2, 3, 4]

  half = array.with_layout(Layout.parse(["0 <= l <= 1", "0 <= m <= l"]), 0)
  expect half.with_layout(harmonics(1), 9).values() == [1, 9, 3, 4]
}

test "values are carried to other steps, and to none" {
  source = Layout.parse(["0 <= l <= 3", "-l <= m <= l, m = l mod 2"])
  array = Array.from_values(source, List.filled_by(10, offset => offset))
  expect array.with_layout(Layout.parse(["0 <= l <= 4", "-l <= m <= l, m = 0 mod 3"]), -1).values()
    == [0, -1, 4, 6, -1, 9, -1, -1, -1]
  expect array.with_layout(Layout.parse(["0 <= l <= 2", "-l <= m <= l"]), -1).values()
    == [0, 1, -1, 2, 3, -1, 4, -1, 5]
}

test "a carry matches indexes by position, and not by name" {
  array = Array.from_values(Layout.parse(["0 <= n <= 1", "0 <= l <= 2"]), [1, 2, 3, 4, 5, 6])
  swapped = array.with_layout(Layout.parse(["0 <= l <= 2", "0 <= n <= 1"]), 0)
  expect swapped.values() == [1, 2, 4, 5, 0, 0]
}

test "a carried array shares nothing with the old one" {
  var before = Array.filled(harmonics(1), List<Int>())
  if edit before.get([1, 0]) is some(list) { list.push(7) }

  var after = before.with_layout(harmonics(2), [])
  if edit after.get([1, 0]) is some(list) { list.push(8) }

  expect before.values() == [[], [], [7], []]
  expect after.values() == [[], [], [7, 8], [], [], [], [], [], []]
}

test "data can be carried between the ends of Int, and through empty bounds" {
  top = Array.from_values(Layout.parse(["{most - 1} <= a <= {most}"]), [1, 2])
  expect top.with_layout(Layout.parse(["{most - 2} <= a <= {most}"]), 0).values() == [0, 1, 2]
  expect top.with_layout(Layout.parse(["{least} <= a <= {least}"]), 0).values() == [0]

  empty = top.with_layout(Layout.parse(["1 <= a <= 0"]), 0)
  expect empty.values().is_empty() and empty.with_layout(top.layout, 7).values() == [7, 7]
}

fn all_of_int(step: Int) -> Layout<1> { Layout.parse(["{least} <= i <= {most}, i = 0 mod {step}"]) }

test "values are filled and carried in runs that cross all of Int" {
  quarter = 1 << 62
  array = Array.filled_by(all_of_int(quarter), ([i]) => i)
  expect array.values() == [least, -quarter, 0, quarter]
  expect array.with_layout(all_of_int(quarter / 2), 1).values()
    == [least, 1, -quarter, 1, 0, 1, quarter, 1]
  expect array.with_layout(all_of_int(most), 1).values() == [1, 0, 1]
}
