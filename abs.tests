// Layouts whose bounds have an `abs`. notation.tests tries how the text is read.
import sim
import ./layout { Layout, Run }
import ./notation { NotationError }

test "the triangle rule is written with abs" {
  layout = Layout.parse(["0 <= a <= 3", "0 <= b <= 3", "abs(a - b) <= s <= a + b"])
  expect layout.size == 44 and layout.table_entries() == 21
  expect layout.run([1, 3]) == Run { first: [1, 3, 2], offset: 11, size: 3, step: 1 }
  expect layout.tuple(30) == [3, 1, 3] and layout.offset([1, 3, 1]) is none
}

test "a line with an abs may end with a condition" {
  layout = Layout.parse([
    "0 <= a <= 60",
    "0 <= b <= 60",
    "abs(a - b) <= s <= min(a + b, 20), s = a + b mod 2",
    "-s <= t <= s",
  ])

  expect layout.size == 315_546 and layout.table_entries() == 3804
  expect layout.offset([3, 2, 3, -3]) == 2664
}

test "each bound in a max may have an abs" {
  layout = Layout.parse([
    "0 <= a <= 60",
    "-a <= p <= a",
    "0 <= b <= 60",
    "-b <= q <= b",
    "max(abs(a - b), abs(p + q)) <= s <= a + b",
  ])

  expect layout.size == 675_677_053
}

test "an abs may be subtracted from an upper bound" {
  layout = Layout.parse(["0 <= l <= 3", "-l <= m <= l", "0 <= k <= l - abs(m)"])
  expect layout.size == 30
  expect layout.run([3, -1]) == Run { first: [3, -1, 0], offset: 17, size: 3, step: 1 }

  line = "0 <= k <= min(l - abs(m), 2), k = 0 mod 2"
  expect Layout.parse(["0 <= l <= 3", "-l <= m <= l", line]).size == 20
}

test "an abs may have a multiple, among other terms" {
  layout = Layout.parse(["-2 <= m <= 4", "2*abs(m - 1) - 1 <= n <= 4"])
  expect layout.size == 18 and layout.offset([1, -1]) == 6
  expect layout.tuple(0) == [-1, 3] and layout.tuple(17) == [3, 4]
}

test "an index may be called abs" {
  layout = Layout.parse(["0 <= abs <= 3", "abs(abs - 2) <= m <= abs"])
  expect layout.size == 7 and layout.tuple(0) == [1, 1]
}

// A constant, and the multiples of a and b.
type Sum { constant: Int, a: Int, b: Int }

fn Sum.random() -> Sum {
  Sum { constant: Sim.below(9) - 4, a: Sim.below(5) - 2, b: Sim.below(5) - 2 }
}

fn Sum.at(self, a: Int, b: Int) -> Int { @constant + @a * a + @b * b }

fn Sum.written(self, times: Int = 1) -> Text {
  "{times}*{@constant} + {times}*{@a}*a + {times}*{@b}*b"
}

// The bound `outside + multiple * abs(inside)`.
type AbsBound { outside: Sum, multiple: Int, inside: Sum }

// Bounds whose constants are some way apart leave most ranges with something in them.
fn AbsBound.random(multiple: Int, constant: Int) -> AbsBound {
  AbsBound { outside: Sum { ..Sum.random(), constant }, multiple, inside: Sum.random() }
}

fn AbsBound.at(self, a: Int, b: Int) -> Int {
  @outside.at(a, b) + @multiple * @inside.at(a, b).abs()
}

fn AbsBound.written(self) -> Text {
  "{@outside.written()} + {@multiple}*abs({@inside.written()})"
}

fn AbsBound.by_hand(self) -> Text {
  [-@multiple, @multiple].map(times => "{@outside.written()} + {@inside.written(times)}").join(", ")
}

fn with_third(line: Str) -> Layout<4> {
  Layout.parse(["-3 <= a <= 3", "-2 <= b <= a + 2", line, "0 <= d <= 1"])
}

fn tuples_of<rank>(layout: Layout<rank>) -> List<[Int; rank]?> {
  List.filled_by(layout.size, offset => layout.tuple(offset))
}

test "a line with abs has the layout that's spelled out by hand, in no more entries" (_run: u64) {
  (low, high) = (AbsBound.random(Sim.below(3), -5), AbsBound.random(-Sim.below(3), 6))
  ending = sim.one_of(["", ", c = {Sum.random().written()} mod {1 + Sim.below(3)}"])
  short = with_third("{low.written()} <= c < {high.written()}{ending}")
  long = with_third("max({low.by_hand()}) <= c < min({high.by_hand()}){ending}")
  expect tuples_of(short) == tuples_of(long) and short.table_entries() <= long.table_entries()
}

test "whatever its sign, an abs is read as arithmetic has it, or refused" (_run: u64) {
  (low, high) = (AbsBound.random(Sim.below(4) - 1, -5), AbsBound.random(1 - Sim.below(4), 6))
  line = "{low.written()} <= c <= {high.written()}"
  if (low.multiple < 0 and (low.inside.a, low.inside.b) != (0, 0))
      or (high.multiple > 0 and (high.inside.a, high.inside.b) != (0, 0)) {
    expect with_third(line) fails NotationError { mistake: :abs_widens(_), .. }
    return
  }

  var expected = List<[Int; 4]?>()
  for a in -3..=3 {
    for b in -2..=a + 2 {
      for c in low.at(a, b)..=high.at(a, b) { expected.extend([[a, b, c, 0], [a, b, c, 1]]) }
    }
  }

  expect tuples_of(with_third(line)) == expected
}
