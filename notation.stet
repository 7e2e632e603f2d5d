// Reads bounds that are written as on paper, such as "-l <= m <= l".
//
//     line      = lows ("<=" | "<") name ("<=" | "<") highs ["," condition]
//     lows      = bound | "max(" bound {"," bound} ")"
//     highs     = bound | "min(" bound {"," bound} ")"
//     condition = name "=" sum " mod " digits
//     bound     = term {("+" | "-") term}, with at most one abs
//     sum       = a bound with no abs
//     term      = factor {"*" factor}, with at most one name or abs
//     factor    = {"+" | "-"} (digits | name | "abs(" sum ")")
part proofs/notation

import ./bounds { Axis, Bound, Condition }

must not panic

pub type Mistake =
  | not_a_range
  | not_a_sum(Text)
  | bad_name(Text)
  | repeated_name(Text)
  | unknown_name(Text)
  | number_too_large
  | not_a_condition
  | other_index(Text)
  | bad_step(Text)
  | second_condition
  | bad_abs
  | abs_times_index
  | second_abs
  | nested_abs
  | abs_in_condition
  | abs_widens(Text)
  | misplaced_max_or_min

pub data NotationError { line: Text, mistake: Mistake }

NotationError is Shown {
  fn text(self) -> Text {
    reason = match @mistake {
      :not_a_range => "a range is written as `low <= name <= high`"
      :not_a_sum(sum) => "`{sum}` isn't a sum of whole numbers and multiples of indexes"
      :bad_name(name) => "`{name}` isn't a name"
      :repeated_name(name) => "there's already an index called `{name}`"
      :unknown_name(name) => "`{name}` isn't an earlier index"
      :number_too_large => "a number doesn't fit in an Int"
      :not_a_condition => "a condition is written as `name = sum mod step`"
      :other_index(name) => "a condition has to be on the line's own index, and not on `{name}`"
      :bad_step(step) => "a condition's step has to be an Int of at least 1, and not `{step}`"
      :second_condition => "a line can only have one condition"
      :bad_abs => "`abs` takes one sum in parentheses, as in `abs(a - b)`"
      :abs_times_index => "`abs` can only be multiplied by a whole number"
      :second_abs => "a bound can only have one `abs`"
      :nested_abs => "an `abs` can't have another inside it"
      :abs_in_condition => "a condition's sum can't have an `abs`"
      :abs_widens(bound) =>
        "`abs` can only be added to a lower bound or subtracted from an upper one, and `{bound}` "
          + "widens the range instead"
      :misplaced_max_or_min =>
        "`max` has to be the whole left side, and `min` the whole right side, "
          + "as in `max(-l, -1) <= m <= min(l, 1)`"
    }

    "in `{@line}`: {reason}"
  }
}

const name_bytes = ascii_set_where(c => c is 'a'..='z' | 'A'..='Z' | '0'..='9' | '_' | '\'')

// `inward` is the direction in which a bound on that side narrows the range.
table Side | function: Str | inward: Int {
  lower    | "max"         | 1
  upper    | "min"         | -1
}

spec fn Side.admits(self, limit: Int, index: Int) -> Bool {
  if self is :lower { limit <= index } else { index <= limit }
}

// Reads one line for each index, outermost first.
pub fn parse_axes<rank>(lines: [Str; rank]) -> [Axis; rank] fails NotationError {
  var names = List<Str>(), axes = [Axis { lows: [], highs: [] }; rank]
  for at, line in lines {
    parts = cut_line(line) else fail NotationError { line, mistake: :not_a_range }
    axes[at] = parse_parts(parts, names) catch mistake {
      // A misplaced call trips the reading up in many ways, most of which would mislead.
      if parts.have_misplaced_call() { fail NotationError { line, mistake: :misplaced_max_or_min } }
      fail NotationError { line, mistake }
    }

    names.push(parts.name)
  }

  axes
}

// A line that's been cut up, but not yet read.
type Parts { lows: WrittenSide, name: Str, highs: WrittenSide, condition: Str? }

// If the whole side is a call of its own function, `bounds` is the list between the parentheses.
type WrittenSide { side: Side, bounds: Str, is_list: Bool, is_strict: Bool }

fn cut_line(line: Str) -> Parts? {
  from line

  (left, after_left) = line.cut('<')
  (middle, after_middle) = (try after_left).cut('<')
  right = try after_middle
  if right.has('<') { return none }

  (high_side, condition) = cut_condition(right.trim_prefix("="))
  Parts {
    lows: WrittenSide.of(left, :lower, is_strict: not middle.starts_with("=")),
    name: middle.trim_prefix("=").trim(),
    highs: WrittenSide.of(high_side, :upper, is_strict: not right.starts_with("=")),
    condition,
  }
}

fn WrittenSide.of(text: Str, side: Side, is_strict: Bool) -> WrittenSide {
  from text

  arguments = arguments_of(text, side.function)
  WrittenSide { side, bounds: arguments else text, is_list: arguments is not none, is_strict }
}

// Returns what's between the parentheses, if the whole text is one call of that function.
fn arguments_of(text: Str, function: Str) -> Str? {
  from text

  (arguments, after) = try cut_parentheses((try text.trim().strip_prefix(function)).trim_start())
  if after.is_empty() { arguments } else { none }
}

// Cuts the end of a line at the comma that follows its upper bounds, if what comes next is meant as
// a condition. Anything else is left to be refused as a sum.
fn cut_condition(text: Str) -> (Str, Str?) {
  from text

  if cut_outside(text, ',') is some((highs, ending))
      and (ending.has('=') or ending.words().has("mod")) {
    return (highs, ending)
  }

  (text, none)
}

// Whether the line calls `max` or `min` anywhere but as the whole of its proper side.
fn Parts.have_misplaced_call(self) -> Bool {
  [@lows.bounds, @name, @highs.bounds, @condition else ""].any(calls_max_or_min)
}

// An index may have either name, but no parenthesis follows an index.
fn calls_max_or_min(text: Str) -> Bool {
  for at, byte in text.bytes {
    if byte == '(' and last_word(text.bytes[..at]) is "max" | "min" { return true }
  }

  false
}

fn last_word(text: [u8]) -> [u8] {
  trimmed = text.trim_end()
  before = trimmed.find_last_where(c => not name_bytes.has(c)) else return trimmed
  trimmed[before + 1..]
}

fn parse_parts(parts: Parts, names: [Str]) -> Axis {
  name = parts.name
  if not is_name(name) { fail Mistake.bad_name(name) }
  if names.has(name) { fail Mistake.repeated_name(name) }

  (lows, highs) = (parse_side(parts.lows, names), parse_side(parts.highs, names))
  condition = parts.condition else return Axis { lows, highs }
  Axis { lows, highs, condition: parse_condition(condition, name, names) }
}

fn parse_condition(text: Str, name: Str, names: [Str]) -> Condition {
  if text.split(',').list().count(part => part.has('=')) > 1 { fail Mistake.second_condition }
  [left, right] = text.split('=').list() else fail Mistake.not_a_condition
  if not is_name(left.trim()) { fail Mistake.not_a_condition }
  if left.trim() != name { fail Mistake.other_index(left.trim()) }

  (terms, step) = cut_at_mod(right) else fail Mistake.not_a_condition
  (sum, abs) = parse_terms(terms, 0, names)
  if abs is not none { fail Mistake.abs_in_condition }
  Condition { sum: sum.to_bound(), step: parse_step(step.trim()) }
}

// An index may be called `mod` too, so this looks for the first one that comes after a whole term.
fn cut_at_mod(text: Str) -> (Str, Str)? {
  from text

  for at in 0..text.size {
    if text.slice(at, text.size)?.strip_prefix("mod") is some(after)
        and after.get(0) is some(next)
        and next.is_space()
        and text.slice(0, at) is some(before)
        and before.trim_end().size < at
        and before.trim_end().bytes.last() is some(last)
        and last is not '+' | '-' | '*' {
      return (before, after)
    }
  }

  none
}

fn parse_step(text: Str) -> Int {
  if text.to_int() is some(step) and step >= 1 { return step }
  fail Mistake.bad_step(text)
}

fn is_name(word: Str) -> Bool {
  word.get(0) is some(first) and first.is_letter() and word.bytes.all(c => name_bytes.has(c))
}

fn parse_side(written: WrittenSide, names: [Str]) -> List<Bound> {
  side = written.side
  inset = if written.is_strict { side.inward } else { 0 }
  var bounds = List<Bound>(), rest = written.bounds
  while written.is_list and cut_outside(rest, ',') is some((bound, after)) {
    parse_bound(bound, side, inset, names, edit bounds)
    rest = after
  }

  parse_bound(rest, side, inset, names, edit bounds)
  bounds
}

// Reads a bound, and adds it to `bounds`. One that has an `abs` may come out as two.
fn parse_bound(text: Str, side: Side, inset: Inset, names: [Str], edit bounds: List<Bound>) {
  (outside, abs) = parse_terms(text, inset, names)
  Abs { multiple, sum } = abs else return bounds.push(outside.to_bound())
  (inside, nested) = parse_terms(sum, 0, names)
  if nested is not none { fail Mistake.nested_abs }
  plain = spell_out(outside, multiple, inside.to_bound(), side)
  bounds.append(plain else fail Mistake.abs_widens(text.trim()))
}

// Returns plain bounds that together say what `outside + multiple * abs(inside)` does. That's none
// if the `abs` widens the range: `k <= abs(m)` asks k to meet either of two bounds, and not both.
fn spell_out(outside: Sum, multiple: Int, inside: Bound, side: Side) -> List<Bound>? {
  claim if succeeds and result is some(bounds) {
    every earlier: List<Int>, index: Int {
      limit = outside.value_after(earlier) + multiple * inside.value_after(earlier).abs()
      bounds.all(bound => side.admits(bound.value_after(earlier), index))
        == side.admits(limit, index)
    }
  }

  if multiple == 0 or inside.multiples.all(each => each == 0) {
    prove every earlier: List<Int> {
      multiple == 0 or inside.value_after(earlier) == inside.constant
    }

    return [plus_multiple(outside, i128(multiple) * inside.constant.sign(), inside)]
  }

  if multiple.sign() != side.inward { return none }
  [plus_multiple(outside, multiple, inside), plus_multiple(outside, -i128(multiple), inside)]
}

// Returns `bound + multiple * other`.
fn plus_multiple(bound: Sum, multiple: i128, other: Bound) -> Bound {
  require -(1 << 63) <= multiple <= 1 << 63
  claim if succeeds {
    every earlier: List<Int> {
      result.value_after(earlier)
        == bound.value_after(earlier) + multiple * other.value_after(earlier)
    }
  }

  sum = Bound {
    constant: bound.constant.finish(multiple * other.constant),
    multiples: List.filled_by(
      max(bound.multiples.size, other.multiples.size),
      at => to_number((bound.multiples.get(at) else 0) + multiple * other.multiple_of(at)),
    ),
  }

  prove every earlier: List<Int> {
    sum.value_after(earlier) == bound.value_after(earlier) + multiple * other.value_after(earlier)
  } by {
    values_add_up(sum, bound, multiple, other, earlier)
  }

  sum
}

fn to_number(exact: i128) -> Int { Int.of(exact) else fail Mistake.number_too_large }

// Indexes are whole numbers, so `<` is `<=` with the bound moved in by one. This is that move.
type Inset = Int where -1 <= it <= 1

// A bound's constant while its terms are added up. `written` leaves out the inset, and may be just
// past an end of Int, if the inset brings it back.
type Constant { inset: Inset, written: i128 = 0 } where -(1 << 63) - 1 <= written <= 1 << 63

// The total so far has to fit in an Int, either as it's written or moved in. So both `most - 5 < i`
// and `i < most + 1` are read, where `most` is the greatest Int.
fn Constant.add(edit self, term: Int) {
  total = @written + term
  (least, most) = (Int.min_value(), Int.max_value())
  if total < least and total + @inset < least { fail Mistake.number_too_large }
  if total > most and total + @inset > most { fail Mistake.number_too_large }
  @written = total
}

// A finished constant has to fit once it's moved in. `from_abs` is what the bound's `abs` adds to
// it, which may bring it back within Int.
fn Constant.finish(self, from_abs: i128 = 0) -> Int {
  require -(1 << 126) <= from_abs <= 1 << 126

  to_number(@written + @inset + from_abs)
}

// The terms of a bound, apart from any `abs`.
type Sum { constant: Constant, multiples: List<Int> }

spec fn Sum.value_after(self, earlier: [Int]) -> Int {
  @constant.written + @constant.inset + Bound { multiples: @multiples }.value_after(earlier)
}

fn Sum.to_bound(take self) -> Bound {
  Bound { constant: @constant.finish(), multiples: @multiples }
}

// The term `multiple * abs(sum)`, whose sum is still to be read.
type Abs { multiple: Int, sum: Str }

// Adds up the terms, apart from any `abs`, which it returns beside them.
fn parse_terms(text: Str, inset: Inset, names: [Str]) -> (Sum, Abs?) {
  from text

  var constant = Constant { inset }, multiples = List.filled(names.size, 0), rest = text.trim()
  var abs: Abs? = none
  loop {
    term = take_term(edit rest, names) else fail Mistake.not_a_sum(text.trim())
    match term.unit {
      :one => constant.add(term.multiple)
      :index(at) => multiples[at] = to_number(i128(multiples[at]) + term.multiple)
      :abs(_) if abs is not none => fail Mistake.second_abs
      :abs(sum) => abs = Abs { multiple: term.multiple, sum }
    }

    // A sign is left for the next term to read.
    if rest.is_empty() { return (Sum { constant, multiples }, abs) }
    if rest[0] is not '+' | '-' { fail Mistake.not_a_sum(text.trim()) }
  }
}

type Term { multiple: Int, unit: Unit }

// What a term is a multiple of.
type Unit = one | index(Size) | abs(Str)

// Takes a term off the front of `rest`.
fn take_term(edit rest: Str, names: [Str]) -> Term? {
  from rest
  claim if succeeds and result is some(term) and term.unit is :index(at) { at < names.size }

  var term = Term { multiple: 1, unit: :one }
  loop {
    is_negative = take_signs(edit rest)
    factor = try take_factor(edit rest, names)
    term.unit = try unit_of_product(term.unit, factor, names)
    product = i128(term.multiple) * if factor is :number(number) { number } else { 1 }
    term.multiple = to_number(if is_negative { -product } else { product })
    rest = (rest.strip_prefix("*") else return term).trim_start()
  }
}

// Judges a product, which may have one index or one `abs`. It's none for two indexes.
fn unit_of_product(unit: Unit, factor: Factor, names: [Str]) -> Unit? {
  from unit, factor
  claim if succeeds and result is some(product) and product is :index(at) {
    at < names.size or product == unit
  }

  match (unit, factor) {
    (_, :number(_)) => unit
    (:one, :name(name)) => :index(names.find(name) else fail Mistake.unknown_name(name))
    (:one, :abs(sum)) => :abs(sum)
    (:index(_), :name(_)) => none
    (:index(_), :abs(_)) | (:abs(_), :name(_)) => fail Mistake.abs_times_index
    (:abs(_), :abs(_)) => fail Mistake.second_abs
  }
}

// Returns whether the signs make a minus. They may repeat, so that a negative number can be
// interpolated anywhere, as in "l - {shift}".
fn take_signs(edit rest: Str) -> Bool {
  var is_negative = false
  while rest.get(0) is some(sign) and sign is '+' | '-' {
    if sign == '-' { is_negative = not is_negative }
    rest = rest[1..].trim_start()
  }

  is_negative
}

// A factor without its signs.
type Factor = number(u64) | name(Str) | abs(Str)

fn take_factor(edit rest: Str, names: [Str]) -> Factor? {
  from rest

  end = rest.skip(0, name_bytes)
  word = try rest.slice(0, end)
  rest = (try rest.slice(end, rest.size)).trim_start()

  // An index may be called `abs` too, but no parenthesis follows an index.
  if word == "abs" and (rest.starts_with("(") or not names.has(word)) {
    return :abs(take_argument(edit rest) else fail Mistake.bad_abs)
  }

  if (try word.get(0)).is_letter() { return :name(word) }
  if not word.bytes.all(c => c.is_digit()) { return none }
  :number(word.to_u64() else fail Mistake.number_too_large)
}

// Takes a pair of parentheses off the front of `rest`, if there's just one argument between them.
fn take_argument(edit rest: Str) -> Str? {
  from rest

  (argument, after) = try cut_parentheses(rest)
  if argument.is_blank() or cut_outside(argument, ',') is not none { return none }
  rest = after.trim_start()
  argument
}

// If the text begins with a pair of parentheses, returns what's between them and what follows.
fn cut_parentheses(text: Str) -> (Str, Str)? {
  from text

  cut_outside(try text.strip_prefix("("), ')')
}

// Cuts at the first `mark` that isn't between parentheses.
fn cut_outside(text: Str, mark: u8) -> (Str, Str)? {
  from text

  var depth = 0
  for at, byte in text.bytes {
    if byte == mark and depth <= 0 {
      return (try text.slice(0, at), try text.slice(at + 1, text.size))
    }

    if byte == '(' { depth += 1 } else if byte == ')' { depth -= 1 }
  }

  none
}
