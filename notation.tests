// What a line means. refusals.tests has the reasons that a line is refused for.
import sim
import ./helpers { mistake_in, third }
import ./layout { Layout }
import ./model { value_of }

fn bound(constant: Int, a: Int, b: Int) -> Bound { Bound { constant, multiples: [a, b] } }

test "a bound is a sum of multiples" {
  expect third("-b <= c <= 2*a + b*3 - 1 + a")
    == Axis { lows: [bound(0, 0, -1)], highs: [bound(-1, 3, 3)] }
}

test "a strict bound moves in by one" {
  expect third("a<c<10") == Axis { lows: [bound(1, 1, 0)], highs: [bound(9, 0, 0)] }
}

test "a side may have several bounds" {
  expect third("max(a - b, b - a) <= c < min (a + b, 7)")
    == Axis { lows: [bound(0, 1, -1), bound(0, -1, 1)], highs: [bound(-1, 1, 1), bound(6, 0, 0)] }
}

test "a name may have a prime, or begin like a function" {
  axes = parse_axes(["0 <= l' <= 1", "0 <= max_l <= 1", "max_l <= m <= l'"])
  expect axes[2] == Axis { lows: [bound(0, 0, 1)], highs: [bound(0, 1, 0)] }
}

test "any Int can be interpolated" (constant: Int, a: Int, b: i32) {
  sum = "{a}*a - b * {b} + {constant}"
  expected = bound(constant, a, -Int(b))
  expect third("{sum} <= c <= {sum}") == Axis { lows: [expected], highs: [expected] }
}

test "lines may have the tabs and line endings of a file" {
  expect Layout.parse(["0 <= l <= 3\r\n", "\t-l <= m <= l\r"]).size == 16
}

test "a strict bound may start from an end of Int" {
  (least, most) = (Int.min_value(), Int.max_value())
  low = each("{most} - 5", "{most} - abs(5)", "max({most} - 5, 0)")
  top = Layout.parse(["{low} < i <= {most}"])
  expect top.size == 5 and top.tuple(0) == [9_223_372_036_854_775_803]

  bottom = Layout.parse(["{least} <= i < {least} + 5"])
  expect bottom.size == 5 and bottom.tuple(4) == [-9_223_372_036_854_775_804]
}

test "a line may end with a condition" {
  condition = Condition { sum: bound(1, 1, -2), step: 3 }
  for range in ["0 <= c <= b", "max(a, 0) < c < min(a, b)", "0 <= c <= min (a)"] {
    expect third("{range}, c = a - 2*b + 1 mod 3") == Axis { ..third(range), condition }
    expect third("{range},c=a-2*b+1\tmod  03 ") == Axis { ..third(range), condition }
  }
}

test "an index may be called mod" {
  for (ending, multiple) in [("mod mod 2", 1), ("- mod mod 2", -1), ("2 * mod + mod mod 2", 3)] {
    [first, second] = parse_axes(["0 <= mod <= 3, mod = 0 mod 3", "0 <= m <= mod, m = {ending}"])
    expect first.condition == Condition { step: 3 }
    expect second.condition == Condition { sum: Bound { multiples: [multiple] }, step: 2 }
  }
}

test "an abs is read as the bounds that spell it out" {
  for (short, long) in [
    ("abs(a - b) <= c <= 9", "max(a - b, b - a) <= c <= 9"),
    ("b + 2 * abs ( a - 1 )*3 < c <= 9", "max(b + 6*a - 6, b - 6*a + 6) < c <= 9"),
    ("0 <= c < a - abs(b) + 1", "0 <= c < min(a - b + 1, a + b + 1)"),
    ("1 - -abs(-a) <= c <= abs(b)*-2", "max(1 - a, 1 + a) <= c <= min(-2*b, 2*b)"),
    ("max(abs(a), 1, abs(b)) < c <= 9", "max(a, -a, 1, b, -b) < c <= 9"),
    ("0 <= c < 3 - abs(a), c = b mod 2", "0 <= c < min(3 - a, 3 + a), c = b mod 2"),
    ("0 <= c <= min(-abs(a), -abs(b)), c = b mod 2", "0 <= c <= min(-a, a, -b, b), c = b mod 2"),
  ] {
    expect third(short) == third(long)
  }
}

test "an abs that's a constant may have either sign" (number: i32) {
  size = Int(number).abs()
  expect third("-abs({number}) <= c <= a + 2*abs({number} + b - b)")
    == third("-{size} <= c <= a + 2*{size}")
  expect third("0*abs(a) <= c <= b + 0*abs(a)") == third("0 <= c <= b")
}

test "abs is an index wherever no parenthesis follows it" {
  with_name = parse_axes(["0 <= abs <= 3", "-abs <= m <= 2*abs + abs*3, m = abs mod 2"])
  expect with_name == parse_axes(["0 <= l <= 3", "-l <= m <= 2*l + l*3, m = l mod 2"])
  expect parse_axes(["0 <= abs_l <= 3", "abs_l <= m <= 3"])[1].lows == [Bound { multiples: [1] }]
}

// The rest of this file checks that a line means what's written, without reading its text back.

const earlier_names = ["l", "l'", "max", "min_2", "abs"]

fn after_earlier_names(line: Str) -> Axis {
  parse_axes(["0<=l<=0", "0<=l'<=0", "0<=max<=0", "0<=min_2<=0", "0<=abs<=0", line])[5]
}

// A piece of a line, and the number that it stands for.
type Written { text: Text, value: Int }

fn spaces() -> Str { sim.one_of(["", "", " ", " ", "  ", "\t"]) }

// `earlier` has the values of the earlier indexes.
fn random_factor(earlier: [Int], is_name: Bool) -> Written {
  at = Sim.below(earlier.size)
  number = sim.one_of([0, 1, 2, 3, 10, 107])
  var factor = if is_name {
    Written { text: earlier_names[at], value: earlier[at] }
  } else {
    Written { text: number.zero_pad(1 + Sim.below(2)), value: number }
  }

  for _ in 0..sim.one_of([0, 0, 0, 1, 1, 2, 3]) {
    (sign, multiple) = sim.one_of([("+", 1), ("-", -1)])
    factor = Written { text: "{sign}{spaces()}{factor.text}", value: multiple * factor.value }
  }

  factor
}

fn random_term(earlier: [Int]) -> Written {
  count = 1 + Sim.below(3)
  name_at = Sim.below(count + 1)
  var term = random_factor(earlier, name_at == 0)
  for at in 1..count {
    factor = random_factor(earlier, name_at == at)
    term.text.add("{spaces()}*{spaces()}{factor.text}")
    term.value *= factor.value
  }

  term
}

fn random_sum(earlier: [Int]) -> Written {
  var sum = random_term(earlier)
  for _ in 0..Sim.below(4) {
    term = random_term(earlier)
    (sign, multiple) = sim.one_of([("+", 1), ("-", -1)])
    sum.text.add("{spaces()}{sign}{spaces()}{term.text}")
    sum.value += multiple * term.value
  }

  Written { ..sum, text: "{spaces()}{sum.text}{spaces()}" }
}

// Half of these have an `abs`, which is added for a `max` and subtracted for a `min`.
fn random_bound(earlier: [Int], function: Str) -> Written {
  if Sim.below(2) == 0 { return random_sum(earlier) }

  inside = random_sum(earlier)
  call = "abs{spaces()}({inside.text}){spaces()}"
  (term, multiple) = sim.one_of([
    (call, 1),
    ("2*{call}", 2),
    ("{call}*3", 3),
    ("-2 * {call}* -5", 10),
    ("0*{call}", 0),
  ])
  (sign, direction) = if function == "max" { ("+", 1) } else { ("-", -1) }
  var bound = Written {
    text: "{sign}{spaces()}{term}",
    value: direction * multiple * inside.value.abs(),
  }

  if Sim.below(2) == 0 {
    before = random_sum(earlier)
    bound = Written { text: before.text + bound.text, value: before.value + bound.value }
  }

  if Sim.below(2) == 0 {
    after = random_sum(earlier)
    bound = Written { text: "{bound.text}+{after.text}", value: bound.value + after.value }
  }

  bound
}

fn random_side(earlier: [Int], function: Str) -> Written {
  if Sim.below(2) == 0 { return random_bound(earlier, function) }

  sums = List.filled_by(1 + Sim.below(3), _ => random_bound(earlier, function))
  arguments = sums.map(sum => copy sum.text).join(",")
  values = sums.map(sum => sum.value).sorted()
  Written {
    text: "{spaces()}{function}{spaces()}({arguments}){spaces()}",
    value: if function == "max" { values[values.size - 1] } else { values[0] },
  }
}

test "a line allows just the indexes that make it true" (_run: u64) {
  for _ in 0..10 {
    earlier = List.filled_by(earlier_names.size, _ => Sim.below(2001) - 1000)
    (low, high) = (random_side(earlier, "max"), random_side(earlier, "min"))
    (left, right) = (sim.one_of(["<", "<="]), sim.one_of(["<", "<="]))
    line = "{low.text}{left}{spaces()}x{spaces()}{right}{high.text}"
    axis = after_earlier_names(line)

    for x in [low.value - 1, low.value, low.value + 1, high.value - 1, high.value, high.value + 1] {
      expect axis.lows.all(bound => value_of(bound, earlier) <= x)
        == if left == "<" { low.value < x } else { low.value <= x }
      expect axis.highs.all(bound => x <= value_of(bound, earlier))
        == if right == "<" { x < high.value } else { x <= high.value }
    }
  }
}

test "a condition has the sum and the step that are written" (_run: u64) {
  for _ in 0..10 {
    earlier = List.filled_by(earlier_names.size, _ => Sim.below(2001) - 1000)
    (high, sum, step) = (random_side(earlier, "min"), random_sum(earlier), 1 + Sim.below(20))
    line = "0 <= x <={high.text},{spaces()}x{spaces()}={sum.text} mod {spaces()}{step}{spaces()}"
    axis = after_earlier_names(line)

    expect axis.highs.map(bound => value_of(bound, earlier)).min() == high.value
    condition = try axis.condition
    expect value_of(condition.sum, earlier) == sum.value and condition.step == step
  }
}

// Follows the grammar from the top down, by splitting at the last operator of the loosest kind. It
// returns the words' value at this a and b, and how many names a term has at most.
fn evaluate(words: [Str], a: Int, b: Int) -> (Int, Int)? {
  for operators in [["+", "-"], ["*", "*"]] {
    for at in reverse 1..words.size {
      if not operators.has(words[at]) or words[at - 1] is "+" | "-" | "*" { continue }
      (left, left_names) = try evaluate(words[..at], a, b)
      (right, right_names) = try evaluate(words[at + 1..], a, b)
      return match words[at] {
        "+" => (left + right, max(left_names, right_names))
        "-" => (left - right, max(left_names, right_names))
        else => (left * right, left_names + right_names)
      }
    }
  }

  match words {
    ["a"] => (a, 1)
    ["b"] => (b, 1)
    ["3"] => (3, 0)
    ["+", ..] => evaluate(words[1..], a, b)
    ["-", ..] => evaluate(words[1..], a, b).map(((value, names)) => (-value, names))
    else => none
  }
}

test "any five words or fewer are read as arithmetic has them, or refused" {
  choices: [Str; 6] = ["a", "b", "3", "+", "-", "*"]
  for size in 0..=5 {
    for number in 0..choices.size.pow(size) {
      words = List.filled_by(size, at => choices[number / choices.size.pow(at) % choices.size])
      sum = words.join(" ")
      if evaluate(words, 101, 10_007) is some((value, names)) and names <= 1 {
        expect third("0 <= c <= {sum}").highs.map(high => value_of(high, [101, 10_007])) == [value]
      } else {
        expect mistake_in("0 <= c <= {sum}") == :not_a_sum(sum)
      }
    }
  }
}

// The value of words that have one `abs`, which is worked out first and then stands in as b.
fn evaluate_with_abs(words: [Str], a: Int) -> Int? {
  (open, close) = (try words.find("abs("), try words.find(")"))
  if close < open { return none }

  (inside, inner_names) = try evaluate(words[open + 1..close], a, 0)
  (value, names) = try evaluate(words[..open] + ["b"] + words[close + 1..], a, inside.abs())
  if max(names, inner_names) <= 1 { value } else { none }
}

test "any six words or fewer that have an abs are read as arithmetic has them, or refused" {
  choices: [Str; 6] = ["a", "3", "-", "*", "abs(", ")"]
  places = [-101, 0, 101]
  for size in 1..=6 {
    for number in 0..choices.size.pow(size) {
      words = List.filled_by(size, at => choices[number / choices.size.pow(at) % choices.size])
      if not words.has("abs(") { continue }

      low = words.join(" ")
      line = "{low} <= c <= 0"
      values = places.filter_map(a => evaluate_with_abs(words, a))
      if values.is_empty() {
        expect (try mistake_in(line)) is not :unknown_name(_)
      } else if values[0] + values[2] < 2 * values[1] {
        // The greatest of several sums never bulges upward.
        expect mistake_in(line) == :abs_widens(low)
      } else {
        lows = third(line).lows
        expect places.filter_map(a => lows.map(bound => value_of(bound, [a, 0])).max()) == values
      }
    }
  }
}

// A term, as the constant and the multiple of a that it adds where a is positive.
type EdgeTerm { text: Text, constant: i128 = 0, slope: Int = 0 }

// Numbers at the ends of Int, small ones, and each kind of `abs` that this side may have.
fn edge_terms(side: Side) -> List<EdgeTerm> {
  (least, most, inward) = (Int.min_value(), Int.max_value(), side.inward)
  [least, most, -1, 1, -5, 5].map(constant => EdgeTerm { text: "{constant}", constant }) + [
    EdgeTerm { text: "a", slope: 1 },
    EdgeTerm { text: "abs(5)", constant: 5 },
    EdgeTerm { text: "-abs({least})", constant: least },
    EdgeTerm { text: "{inward}*abs(a + 1)", constant: inward, slope: inward },
  ]
}

// The bounds on one side of a line, or none if a number doesn't fit.
fn read_side(text: Str, side: Side, comparison: Str) -> List<Bound>? {
  line = if side is :lower { "{text} {comparison} c <= 0" } else { "0 <= c {comparison} {text}" }
  axis = third(line) catch error {
    expect error.mistake == :number_too_large
    return none
  }

  if side is :lower { axis.lows } else { axis.highs }
}

test "at the ends of Int, < is read wherever <= is, if the constant can be moved in" {
  side = each(Side.all)
  terms = edge_terms(side)
  for size in 1..=4 {
    for number in 0..terms.size.pow(size) {
      chosen = List.filled_by(size, at => terms[number / terms.size.pow(at) % terms.size])
      sum = chosen.map(term => copy term.text).join(" + ")
      if sum.count("abs") > 1 { continue }

      text = if number % 7 == 0 { "{side.function}({sum})" } else { sum }
      strict = read_side(text, side, "<")
      if read_side(text, side, "<=") is some(bounds) {
        moved = bounds.filter_map(bound => {
          Bound { ..bound, constant: try bound.constant.checked_add(side.inward) }
        })

        expect (text, strict) == (text, if moved.size == bounds.size { some(moved) } else { none })
      }

      // Whether or not `<=` is read, the tightest bound is one inside what arithmetic gives.
      if strict is some(bounds) {
        inward = i128(side.inward)
        tightest = bounds.map(bound => (i128(bound.constant) + bound.multiple_of(0)) * inward).max()
        expect tightest == chosen.sum(term => term.constant + term.slope) * inward + 1
      }
    }
  }
}

// A constant, and the multiples of a and b.
type Linear { constant: Int, a: Int, b: Int }

fn Linear.random() -> Linear {
  Linear { constant: Sim.below(9) - 4, a: Sim.below(5) - 2, b: Sim.below(5) - 2 }
}

fn Linear.at(self, a: Int, b: Int) -> Int { @constant + @a * a + @b * b }

fn Linear.written(self, times: Int = 1) -> Text {
  "{times}*{@constant} + {times}*{@a}*a + {times}*{@b}*b"
}

// The bound `outside + multiple * abs(inside)`.
type AbsBound { outside: Linear, multiple: Int, inside: Linear }

// Bounds whose constants are some way apart leave most ranges with something in them.
fn AbsBound.random(multiple: Int, constant: Int) -> AbsBound {
  AbsBound { outside: Linear { ..Linear.random(), constant }, multiple, inside: Linear.random() }
}

fn AbsBound.at(self, a: Int, b: Int) -> Int {
  @outside.at(a, b) + @multiple * @inside.at(a, b).abs()
}

fn AbsBound.written(self) -> Text {
  "{@outside.written()} + {@multiple}*abs({@inside.written()})"
}

fn AbsBound.by_hand(self) -> Text {
  [-@multiple, @multiple].map(times => "{@outside.written()} + {@inside.written(times)}").join(", ")
}

fn layout_with(line: Str) -> Layout<4> {
  Layout.parse(["-3 <= a <= 3", "-2 <= b <= a + 2", line, "0 <= d <= 1"])
}

fn tuples_of<rank>(layout: Layout<rank>) -> List<[Int; rank]?> {
  List.filled_by(layout.size, offset => layout.tuple(offset))
}

test "a line with abs has the layout that's spelled out by hand, in no more entries" (_run: u64) {
  (low, high) = (AbsBound.random(Sim.below(3), -5), AbsBound.random(-Sim.below(3), 6))
  ending = sim.one_of(["", ", c = {Linear.random().written()} mod {1 + Sim.below(3)}"])
  short = layout_with("{low.written()} <= c < {high.written()}{ending}")
  long = layout_with("max({low.by_hand()}) <= c < min({high.by_hand()}){ending}")
  expect tuples_of(short) == tuples_of(long) and short.table_entries() <= long.table_entries()
}

test "whatever its sign, an abs is read as arithmetic has it, or refused" (_run: u64) {
  (low, high) = (AbsBound.random(Sim.below(4) - 1, -5), AbsBound.random(1 - Sim.below(4), 6))
  line = "{low.written()} <= c <= {high.written()}"
  if (low.multiple < 0 and (low.inside.a, low.inside.b) != (0, 0))
      or (high.multiple > 0 and (high.inside.a, high.inside.b) != (0, 0)) {
    expect layout_with(line) fails NotationError { mistake: :abs_widens(_), .. }
    return
  }

  var expected = List<[Int; 4]?>()
  for a in -3..=3 {
    for b in -2..=a + 2 {
      for c in low.at(a, b)..=high.at(a, b) { expected.extend([[a, b, c, 0], [a, b, c, 1]]) }
    }
  }

  expect tuples_of(layout_with(line)) == expected
}
