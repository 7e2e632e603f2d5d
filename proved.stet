// The spec's rules, as laws about the package's own calls. `allows` is in bounds.stet, where it's
// worked out from the bounds alone.
import ./array { Array }
import ./bounds { Axis, allows }
import ./building { branch_is_sound, comes_before, slot_in_row, slot_is_under, slots_differ }
import ./layout { Layout, Run }

pub proof fn just_the_allowed_tuples_have_slots<rank>(
  axes: [Axis; rank],
  limit: Size,
  tuple: [Int; rank],
) {
  require rank >= 1
  claim if Layout.new(axes, limit) returns layout and layout.offset(tuple) returns found {
    (found is not none) == allows(axes, tuple)
  }
}

pub proof fn a_slot_names_its_tuple<rank>(layout: Layout<rank>, tuple: [Int; rank]) {
  require rank >= 1
  claim if layout.offset(tuple) returns some(offset) and layout.tuple(offset) returns found {
    found == tuple
  }

  if layout.offset(tuple) returns some(offset) and layout.tuple(offset) returns some(found) {
    slots_differ(layout.draft(), tuple, found)
  }
}

pub proof fn there_are_no_holes<rank>(layout: Layout<rank>, offset: Int) {
  require rank >= 1, 0 <= offset < layout.size
  claim if layout.tuple(offset) returns found { found is some(tuple) and layout.allows(tuple) }
  claim if layout.tuple(offset) returns some(tuple) and layout.offset(tuple) returns found {
    found == offset
  }
}

pub proof fn tuples_are_in_order_and_never_share<rank>(
  layout: Layout<rank>,
  a: [Int; rank],
  b: [Int; rank],
) {
  require rank >= 1
  claim if layout.offset(a) returns some(offset_a) and layout.offset(b) returns some(offset_b) {
    (offset_a == offset_b) == (a == b) and (offset_a < offset_b) == comes_before(a, b)
  }

  slots_differ(layout.draft(), a, b)
}

// `get` lends a place, so it can't have a claim of its own.
pub fn just_the_allowed_tuples_have_values<rank>(
  array: Array<Int, rank>,
  tuple: [Int; rank],
) -> Bool {
  require rank >= 1
  claim result == array.layout.allows(tuple)

  array.get(tuple) is not none
}

pub proof fn a_block_has_just_its_tuples<rank>(
  layout: Layout<rank>,
  prefix: List<Int>,
  tuple: [Int; rank],
) {
  require rank >= 1
  claim if layout.block(prefix) returns some(block) {
    0 <= block.offset < block.offset + block.size <= layout.size
  }

  claim if layout.offset(tuple) returns some(offset) and layout.block(prefix) returns found {
    prefix.is_prefix_of(tuple)
      == (found is some(block) and block.offset <= offset < block.offset + block.size)
  }

  if layout.draft().leads(prefix) { branch_is_sound(layout.draft(), prefix) }
  if layout.draft().leads(tuple) { slot_is_under(layout.draft(), tuple, prefix) }
}

pub proof fn a_run_has_just_its_tuples<rank>(
  layout: Layout<rank>,
  run: Run<rank>,
  tuple: [Int; rank],
) {
  require rank >= 1, layout.has_run(run), tuple[..rank - 1] == run.first[..rank - 1]

  spec step = tuple[rank - 1] - run.first[rank - 1]
  claim if layout.offset(tuple) returns found {
    if 0 <= step < run.size { found == run.offset + step } else { found is none }
  }

  slot_in_row(layout.draft(), tuple)
}

pub proof fn each_tuple_has_a_run<rank>(
  layout: Layout<rank>,
  prefix: [Int; rank - 1],
  tuple: [Int; rank],
) {
  require rank >= 1, tuple[..rank - 1] == prefix[..]
  claim if layout.offset(tuple) returns some(_) and layout.run(prefix) returns found {
    found is not none
  }

  slot_in_row(layout.draft(), tuple)
}
