// Reads bounds that are written as on paper, such as "-l <= m <= l".
//
//     line      = lows ("<=" | "<") name ("<=" | "<") highs ["," condition]
//     lows      = sum | "max(" sum {"," sum} ")"
//     highs     = sum | "min(" sum {"," sum} ")"
//     condition = name "=" sum " mod " digits
//     sum       = term {("+" | "-") term}
//     term      = factor {"*" factor}, with at most one name
//     factor    = {"+" | "-"} (digits | name)
import ./bounds { Axis, Bound, Condition }

must not panic

pub type Mistake =
  | not_a_range
  | not_a_sum(Text)
  | bad_name(Text)
  | repeated_name(Text)
  | unknown_name(Text)
  | number_too_large
  | not_a_condition
  | other_index(Text)
  | bad_step(Text)
  | second_condition

pub data NotationError { line: Text, mistake: Mistake }

NotationError is Shown {
  fn text(self) -> Text {
    reason = match @mistake {
      :not_a_range => "a range is written as `low <= name <= high`"
      :not_a_sum(sum) => "`{sum}` isn't a sum of whole numbers and multiples of indexes"
      :bad_name(name) => "`{name}` isn't a name"
      :repeated_name(name) => "there's already an index called `{name}`"
      :unknown_name(name) => "`{name}` isn't an earlier index"
      :number_too_large => "a number doesn't fit in an Int"
      :not_a_condition => "a condition is written as `name = sum mod step`"
      :other_index(name) => "a condition has to be on the line's own index, and not on `{name}`"
      :bad_step(step) => "a condition's step has to be an Int of at least 1, and not `{step}`"
      :second_condition => "a line can only have one condition"
    }

    "in `{@line}`: {reason}"
  }
}

const name_bytes = ascii_set_where(c => c is 'a'..='z' | 'A'..='Z' | '0'..='9' | '_' | '\'')

// Reads one line for each index, outermost first.
pub fn parse_axes<rank>(lines: [Str; rank]) -> [Axis; rank] fails NotationError {
  var names = List<Str>(), axes = [Axis { lows: [], highs: [] }; rank]
  for at, line in lines {
    (name, axis) = parse_line(line, names) catch mistake { fail NotationError { line, mistake } }
    names.push(name)
    axes[at] = axis
  }

  axes
}

fn parse_line(line: Str, names: [Str]) -> (Str, Axis) {
  from line

  [left, middle, right] = line.split('<').list() else fail Mistake.not_a_range
  name = middle.trim_prefix("=").trim()
  if not is_name(name) { fail Mistake.bad_name(name) }
  if names.has(name) { fail Mistake.repeated_name(name) }

  (high_side, ending) = cut_condition(right.trim_prefix("="))

  // Indexes are whole numbers, so `<` is `<=` with the bound moved in by one.
  lows = parse_side(left, "max", if middle.starts_with("=") { 0 } else { 1 }, names)
  highs = parse_side(high_side, "min", if right.starts_with("=") { 0 } else { -1 }, names)
  condition = ending else return (name, Axis { lows, highs })
  (name, Axis { lows, highs, condition: parse_condition(condition, name, names) })
}

// Cuts the end of a line at the comma that follows its upper bounds, if what comes next is meant as
// a condition. Anything else is left to be refused as a sum.
fn cut_condition(text: Str) -> (Str, Str?) {
  from text

  start = if text.cut(',').0.has('(') { text.find_or_end(')') } else { 0 }
  if text.slice(start, text.size)?.find(',') is some(comma)
      and text.slice(0, start + comma) is some(highs)
      and text.slice(start + comma + 1, text.size) is some(ending)
      and (ending.has('=') or ending.words().has("mod")) {
    return (highs, ending)
  }

  (text, none)
}

fn parse_condition(text: Str, name: Str, names: [Str]) -> Condition {
  if text.split(',').list().count(part => part.has('=')) > 1 { fail Mistake.second_condition }
  [left, right] = text.split('=').list() else fail Mistake.not_a_condition
  if not is_name(left.trim()) { fail Mistake.not_a_condition }
  if left.trim() != name { fail Mistake.other_index(left.trim()) }

  (sum, step) = cut_at_mod(right) else fail Mistake.not_a_condition
  Condition { sum: parse_sum(sum, 0, names), step: parse_step(step.trim()) }
}

// An index may be called `mod` too, so this looks for the first one that comes after a whole term.
fn cut_at_mod(text: Str) -> (Str, Str)? {
  from text

  for at in 0..text.size {
    if text.slice(at, text.size)?.strip_prefix("mod") is some(after)
        and after.get(0) is some(next)
        and next.is_space()
        and text.slice(0, at) is some(before)
        and before.trim_end().size < at
        and before.trim_end().bytes.last() is some(last)
        and last is not '+' | '-' | '*' {
      return (before, after)
    }
  }

  none
}

fn parse_step(text: Str) -> Int {
  if text.to_int() is some(step) and step >= 1 { return step }
  fail Mistake.bad_step(text)
}

fn is_name(word: Str) -> Bool {
  word.get(0) is some(first) and first.is_letter() and word.bytes.all(c => name_bytes.has(c))
}

fn parse_side(side: Str, function: Str, margin: Int, names: [Str]) -> List<Bound> {
  sums = arguments_of(side, function) else return [parse_sum(side, margin, names)]
  sums.split(',').map(sum => parse_sum(sum, margin, names))
}

// Returns what's between the parentheses, if the text is a call of that function.
fn arguments_of(text: Str, function: Str) -> Str? {
  from text

  rest = try text.trim().strip_prefix(function)
  (try rest.trim().strip_prefix("(")).strip_suffix(")")
}

// Reads a sum, and adds `margin` to it.
fn parse_sum(sum: Str, margin: Int, names: [Str]) -> Bound {
  var constant = margin, multiples = List.filled(names.size, 0), rest = sum.trim()
  loop {
    term = take_term(edit rest, names) else fail Mistake.not_a_sum(sum.trim())
    edit total = if term.index is some(index) { multiples[index] } else { constant }
    total = total.checked_add(term.multiple) else fail Mistake.number_too_large

    // A sign is left for the next term to read.
    if rest.is_empty() { return Bound { constant, multiples } }
    if rest[0] is not '+' | '-' { fail Mistake.not_a_sum(sum.trim()) }
  }
}

// A multiple of an index, or with no index, a constant.
type Term { multiple: Int, index: Size? }

// Takes a term off the front of `rest`. Signs may repeat, so that a negative number can be
// interpolated anywhere, as in "l - {shift}".
fn take_term(edit rest: Str, names: [Str]) -> Term? {
  claim if succeeds and result is some(term) and term.index is some(index) { index < names.size }

  var term = Term { multiple: 1, index: none }
  loop {
    var is_negative = false
    while rest.get(0) is some(sign) and sign is '+' | '-' {
      if sign == '-' { is_negative = not is_negative }
      rest = rest[1..].trim_start()
    }

    end = rest.skip(0, name_bytes)
    word = try rest.slice(0, end)
    rest = (try rest.slice(end, rest.size)).trim_start()

    var number: u64 = 1
    if is_name(word) and term.index is none {
      term.index = names.find(word) else fail Mistake.unknown_name(word)
    } else if not word.is_empty() and word.bytes.all(c => c.is_digit()) {
      number = word.to_u64() else fail Mistake.number_too_large
    } else {
      return none
    }

    product = i128(term.multiple) * number
    term.multiple =
      Int.of(if is_negative { -product } else { product }) else fail Mistake.number_too_large

    rest = (rest.strip_prefix("*") else return term).trim_start()
  }
}
