// The spec's rules, as laws about the package's own calls. Each is proved to return true, for any
// arguments. `allows` is in bounds.stet, where it's worked out from the bounds alone. The claims on
// `Array.filled`, `Array.filled_by`, `Array.from_values`, `Array.set`, `Array.with_layout` and
// `Runs.next` have the rest.
import ./array { Array }
import ./bounds { Axis, allows }
import ./building { LayoutError, comes_before }
import ./ladders { index_on_rung, rungs_of, whole_steps }
import ./layout {
  Layout, Run, slot_in_run, slot_is_inside, span_is_inside, tuple_is_under, tuples_differ,
}

pub fn just_the_allowed_tuples_have_slots<rank>(
  axes: [Axis; rank],
  limit: Size,
  tuple: [Int; rank],
) -> ProofOnly<Bool> fails LayoutError {
  require rank >= 1
  claim if succeeds { result }

  offset = Layout.new(axes, limit).offset(tuple)
  proof_only((offset is not none) == allows(axes, tuple))
}

pub fn just_the_allowed_tuples_have_values<rank>(
  array: Array<Int, rank>,
  tuple: [Int; rank],
) -> ProofOnly<Bool> {
  require rank >= 1
  claim result

  value = array.get(tuple)
  proof_only((value is not none) == array.layout.allows(tuple))
}

pub fn the_values_are_by_offset<rank>(array: Array<Int, rank>, tuple: [Int; rank]) -> Bool {
  require rank >= 1
  claim result

  values = array.values()
  if values.size != array.layout.size { return false }
  offset = array.layout.offset(tuple) else return true
  array.get(tuple) == values.get(offset)
}

// The claim on `filled_by` is only proved for the functions that it's passed, so this passes any.
pub fn each_tuple_gets_its_own_value<rank>(
  layout: Layout<rank>,
  value_at: pure fn([Int; rank]) -> Int,
  tuple: [Int; rank],
) -> Bool {
  require rank >= 1
  claim result

  array = Array.filled_by(layout, value_at)
  layout.offset(tuple) is none or array.get(tuple) == value_at(tuple)
}

pub fn a_slot_names_its_tuple<rank>(layout: Layout<rank>, tuple: [Int; rank]) -> Bool {
  require rank >= 1
  claim result

  offset = layout.offset(tuple) else return true
  found = layout.tuple(offset) else return false
  proof tuples_differ(layout, tuple, found)
  found == tuple
}

pub fn there_are_no_holes<rank>(layout: Layout<rank>, offset: Int) -> Bool {
  require rank >= 1, 0 <= offset < layout.size
  claim result

  layout.tuple(offset) is some(tuple) and layout.offset(tuple) == offset
}

pub fn tuples_are_in_order_and_never_share<rank>(
  layout: Layout<rank>,
  a: [Int; rank],
  b: [Int; rank],
) -> ProofOnly<Bool> {
  require rank >= 1
  claim result

  slot_a = layout.offset(a) else return proof_only(true)
  slot_b = layout.offset(b) else return proof_only(true)
  proof tuples_differ(layout, a, b)
  proof_only((slot_a == slot_b) == (a == b) and (slot_a < slot_b) == comes_before(a, b))
}

// So whatever the conditions mean, the values between an index's steps never have slots.
pub fn an_index_only_moves_in_its_steps<rank>(
  layout: Layout<rank>,
  a: [Int; rank],
  b: [Int; rank],
  at: Size,
) -> Bool {
  require at < rank, a[..at] == b[..at]
  claim result

  if layout.offset(a) is none or layout.offset(b) is none { return true }

  step = layout.steps()[at]
  proof {
    index_on_rung(layout.axes, rungs_of(layout.axes, a), at)
    index_on_rung(layout.axes, rungs_of(layout.axes, b), at)
    whole_steps(rungs_of(layout.axes, a)[at] - rungs_of(layout.axes, b)[at], step)
  }

  (i128(a[at]) - b[at]) % step == 0
}

pub fn a_block_has_just_its_tuples<rank>(
  layout: Layout<rank>,
  prefix: [Int],
  tuple: [Int; rank],
) -> Bool {
  require rank >= 1
  claim result

  offset = layout.offset(tuple) else return true
  proof tuple_is_under(layout, tuple, prefix)
  is_in_block =
    layout.block(prefix) is some(block) and block.offset <= offset < block.offset + block.size
  is_in_block == (prefix.size <= rank and tuple[..prefix.size] == prefix)
}

pub fn a_block_has_some_slots<rank>(layout: Layout<rank>, prefix: [Int]) -> Bool {
  claim result

  proof span_is_inside(layout, prefix)
  block = layout.block(prefix) else return true
  0 <= block.offset < block.offset + block.size <= layout.size
}

pub fn a_block_has_the_values_of_its_slots<rank>(array: Array<Int, rank>, prefix: [Int]) -> Bool {
  claim result

  block = array.layout.block(prefix) else return array.block(prefix) is none
  array.block(prefix) == array.values()[block.offset..block.offset + block.size]
}

// `has_run` is claimed of each run that `Layout.run` or `Runs.next` returns.
pub fn a_run_has_just_its_tuples<rank>(
  layout: Layout<rank>,
  run: Run<rank>,
  tuple: [Int; rank],
) -> Bool {
  require rank >= 1, tuple[..rank - 1] == run.first[..rank - 1]
  claim if layout.has_run(run) { result }

  proof if layout.has_run(run) { slot_in_run(layout, run, tuple) }
  if i128(run.high()) - run.low() != i128(run.size - 1) * run.step { return false }

  index = tuple[rank - 1]
  distance = i128(index) - run.low()
  if index < run.low() or index > run.high() or distance % run.step != 0 {
    return layout.offset(tuple) is none
  }

  run.step == layout.steps()[rank - 1]
    and layout.offset(tuple) == run.offset_of(index)
    and run.offset_of(index) == run.offset + distance / run.step
}

pub fn each_tuple_has_a_run<rank>(
  layout: Layout<rank>,
  prefix: [Int; rank - 1],
  tuple: [Int; rank],
) -> Bool {
  require rank >= 1, tuple[..rank - 1] == prefix[..]
  claim result

  layout.offset(tuple) is none or layout.run(prefix) is not none
}

pub fn the_runs_cover_every_slot_in_order<rank>(layout: Layout<rank>) -> Bool {
  require rank >= 1
  claim result

  var runs = layout.runs(), offset = 0
  while runs.next() is some(run) {
    invariant identical(runs.layout(), layout) and runs.offset() == offset

    if run.offset != offset or run.size <= 0 { return false }
    offset += run.size
  }

  offset == layout.size
}

pub fn the_visits_give_every_run_in_order<rank>(array: Array<Int, rank>) -> Bool {
  require rank >= 1
  claim result

  var offset = 0, is_right = true
  array.each_run((first, values) => {
    invariant is_right

    if array.layout.offset(first) != offset or array.block(first[..rank - 1]) != values {
      is_right = false
    }

    offset += values.size
  })

  is_right and offset == array.layout.size
}

pub fn the_edits_get_every_run_in_order<rank>(before: Array<Int, rank>) -> Bool {
  require rank >= 1
  claim result

  var array = copy before, offset = 0, is_right = true
  array.edit_runs((first, edit values) => {
    invariant is_right

    if before.layout.offset(first) != offset or before.block(first[..rank - 1]) != values {
      is_right = false
    }

    offset += values.size
  })

  is_right and offset == before.layout.size
}
