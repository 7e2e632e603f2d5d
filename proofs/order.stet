// A branch's children share out its offsets in order, so no two tuples have the same one.
// As in building/branches.stet, a tuple or a prefix is its rungs.
part of building

pub proof fn counts_rise(draft: Draft, level: Int, before: Int, after: Int) {
  require 0 <= level <= draft.levels.size, 0 <= before <= after <= draft.count(level)
  claim 0 <= draft.start(level, before) <= draft.start(level, after)
}

pub proof fn node_adds_up(draft: Draft, level: Int, at: Int) {
  require 0 <= level < draft.levels.size, 0 <= at < draft.count(level)
  claim draft.node(level, at).adds_up(
    draft.start(level, at),
    draft.start(level, at + 1),
    starts_in(draft.levels, draft.rows, level + 1),
  )
}

pub proof fn child_is_inside(draft: Draft, level: Int, parent: Branch, rung: Int) {
  spec child = draft.child(level, parent, rung)

  require draft.is_branch(level, parent), parent.low <= rung <= parent.high

  claim level == draft.levels.size or draft.is_branch(level + 1, child)
  claim parent.start <= child.start <= child.end <= parent.end
  claim rung > parent.low or child.start == parent.start
  claim child.end
    == if rung == parent.high { parent.end } else { draft.child(level, parent, rung + 1).start }

  if level < draft.levels.size {
    node_adds_up(draft, level, parent.at)
    node = draft.node(level, parent.at)
    if node.stride == 0 {
      counts_rise(draft, level + 1, node.first, child.at)
      counts_rise(draft, level + 1, child.at, child.at + 1)
      counts_rise(draft, level + 1, child.at + 1, node.first + node.high - node.low + 1)
    }
  }
}

pub proof fn children_are_in_order(
  draft: Draft,
  level: Int,
  parent: Branch,
  before: Int,
  after: Int,
) {
  require draft.is_branch(level, parent), parent.low <= before < after <= parent.high
  decreases after - before
  claim draft.child(level, parent, before).end <= draft.child(level, parent, after).start

  child_is_inside(draft, level, parent, before)
  child_is_inside(draft, level, parent, before + 1)
  if before + 1 < after {
    children_are_in_order(draft, level, parent, before + 1, after)
  }
}

pub proof fn branch_is_sound(draft: Draft, prefix: [Int]) {
  spec branch = draft.branch(prefix)

  require draft.leads(prefix)

  claim prefix.size > draft.levels.size or draft.is_branch(prefix.size, branch)
  claim 0 <= branch.start <= branch.end <= draft.size
  claim if prefix.size > draft.levels.size {
    branch.end == branch.start + 1
  } else {
    (branch.start == branch.end) == (branch.low > branch.high)
  }

  if prefix.last() is some(rung) {
    earlier = prefix[..prefix.size - 1]
    branch_is_sound(draft, earlier)
    child_is_inside(draft, earlier.size, draft.branch(earlier), rung)
  }
}

// What's under a prefix is under each shorter one too.
pub proof fn branch_is_inside(draft: Draft, prefix: [Int], size: Int) {
  require draft.leads(prefix), 0 <= size <= prefix.size
  claim draft.leads(prefix[..size])
  claim draft.branch(prefix[..size]).start <= draft.branch(prefix).start
  claim draft.branch(prefix).end <= draft.branch(prefix[..size]).end

  if size < prefix.size {
    earlier = prefix[..prefix.size - 1]
    branch_is_inside(draft, earlier, size)
    branch_is_sound(draft, earlier)
    child_is_inside(draft, earlier.size, draft.branch(earlier), prefix[earlier.size])
  }
}

// Whether `a` comes first in a dictionary's order, with the last index moving fastest.
pub spec fn comes_before(a: [Int], b: [Int]) -> Bool {
  if a.size == 0 or a.size != b.size { return false }
  last = a.size - 1
  comes_before(a[..last], b[..last]) or (a[..last] == b[..last] and a[last] < b[last])
}

pub proof fn branches_are_in_order(draft: Draft, a: [Int], b: [Int]) {
  require draft.leads(a), draft.leads(b), a.size == b.size
  claim a == b or comes_before(a, b) or comes_before(b, a)
  claim if comes_before(a, b) { draft.branch(a).end <= draft.branch(b).start }
  claim if comes_before(b, a) { draft.branch(b).end <= draft.branch(a).start }

  if a.size > 0 {
    last = a.size - 1
    branches_are_in_order(draft, a[..last], b[..last])
    branch_is_inside(draft, a, last)
    branch_is_inside(draft, b, last)
    branch_is_sound(draft, a[..last])
    if a[..last] == b[..last] and a[last] != b[last] {
      children_are_in_order(
        draft,
        last,
        draft.branch(a[..last]),
        min(a[last], b[last]),
        max(a[last], b[last]),
      )
    }
  }
}

// `Node.child` leads where a path does.
pub proof fn child_place(draft: Draft, prefix: [Int], place: Place, rung: Int) {
  spec node = draft.node(prefix.size, place.at)
  spec child = draft.branch(prefix + [rung])

  require prefix.size < draft.levels.size, draft.has_place(prefix, place)

  claim draft.leads(prefix + [rung]) == (node.low <= rung <= node.high)
  claim if node.low <= rung <= node.high {
    position = rung - node.low
    child.at == node.first + (if node.stride == 0 { position } else { 0 })
      and child.start - draft.start(prefix.size + 1, child.at)
        == place.shifts + node.shift + position * node.stride
  }

  branch_is_sound(draft, prefix)
}

// None of the numbers in `Node.child` overflows.
pub proof fn child_fits(draft: Draft, prefix: [Int], place: Place, rung: Int) {
  spec node = draft.node(prefix.size, place.at)
  spec position = rung - node.low

  require prefix.size < draft.levels.size, draft.has_place(prefix, place)

  claim 0 <= place.at < draft.count(prefix.size)
  claim if node.low <= rung <= node.high {
    fits(position)
      and fits(position * node.stride)
      and fits(node.shift + position * node.stride)
      and fits(place.shifts + node.shift + position * node.stride)
      and (node.stride > 0 or fits(node.first + position))
  }

  branch_is_sound(draft, prefix)
  if node.low <= rung <= node.high {
    level = prefix.size + 1
    counts_fit(draft, level, node.first)
  }
}

pub proof fn counts_fit(draft: Draft, level: Int, at: Int) {
  require 0 <= level <= draft.levels.size, 0 <= at <= draft.count(level)
  claim 0 <= draft.start(level, at) <= Int.max_value() and fits(draft.count(level))
}

// A prefix that has no path can't be extended to one that has.
pub proof fn dead_end(draft: Draft, prefix: [Int], size: Int) {
  require 0 <= size <= prefix.size
  claim draft.leads(prefix[..size]) or not draft.leads(prefix)
}

// A tuple's slot follows from its row.
pub proof fn slot_in_row(draft: Draft, tuple: [Int]) {
  require tuple.size == draft.levels.size + 1

  spec (prefix, rung) = (tuple[..tuple.size - 1], tuple[tuple.size - 1])
  spec row = draft.branch(prefix)
  claim if draft.leads(prefix) {
    draft.is_branch(prefix.size, row) and row.high - row.low + 1 == row.end - row.start
  }

  claim draft.leads(tuple) == (draft.leads(prefix) and row.low <= rung <= row.high)
  claim draft.branch(tuple).start == row.start + (rung - row.low)
  claim if draft.leads(tuple) { 0 <= draft.branch(tuple).start < draft.size }
  claim if draft.leads(prefix) {
    fits(row.low) and fits(row.high) and 0 <= row.start <= row.end <= draft.size
  }

  if draft.leads(prefix) {
    branch_is_sound(draft, prefix)
    row_fits(draft.rows, row.at)
  }
}

// Whether an offset is under a prefix, which leads to entry `at`, and is tuple number `count` of
// that level.
pub spec fn is_under(draft: Draft, prefix: [Int], offset: Int, at: Int, count: Int) -> Bool {
  branch = draft.branch(prefix)
  draft.leads(prefix)
    and at == branch.at
    and branch.start <= offset < branch.end
    and count - draft.start(prefix.size, at) == offset - branch.start
}

// One level of the search by offset, which takes `rung` to the entry `child`.
pub proof fn descends(
  draft: Draft,
  prefix: [Int],
  offset: Int,
  at: Int,
  count: Int,
  rung: Int,
  child: Int,
  child_count: Int,
) {
  spec level = prefix.size
  spec node = draft.node(level, at)
  spec position = rung - node.low

  require level < draft.levels.size, is_under(draft, prefix, offset, at, count)
  require if node.stride > 0 {
    position == (count - draft.start(level, at)) / node.stride
      and child == node.first
      and child_count == count - position * node.stride - node.shift
  } else {
    child == node.first + position
      and child_count == count - node.shift
      and if 0 <= child_count < draft.start(level + 1, draft.count(level + 1)) {
        0 <= child < draft.count(level + 1)
          and draft.start(level + 1, child) <= child_count < draft.start(level + 1, child + 1)
      }
  }

  claim is_under(draft, prefix + [rung], offset, child, child_count)

  branch_is_sound(draft, prefix)
  node_adds_up(draft, level, at)
  if node.stride == 0 {
    end = node.first + node.high - node.low + 1
    counts_rise(draft, level + 1, node.first, end)
    counts_rise(draft, level + 1, end, draft.count(level + 1))
    if child < node.first { counts_rise(draft, level + 1, child + 1, node.first) }
  }

  prove node.low <= rung <= node.high
}

pub proof fn slots_differ(draft: Draft, a: [Int], b: [Int]) {
  require a.size == b.size == draft.levels.size + 1
  claim if draft.slot(a) is some(slot_a) and draft.slot(b) is some(slot_b) {
    (slot_a == slot_b) == (a == b) and (slot_a < slot_b) == comes_before(a, b)
  }

  if draft.leads(a) and draft.leads(b) { branches_are_in_order(draft, a, b) }
}

// A tuple's slot is under a prefix just if the tuple begins with it.
pub proof fn slot_is_under(draft: Draft, tuple: [Int], prefix: [Int]) {
  require draft.leads(tuple), tuple.size == draft.levels.size + 1

  spec branch = draft.branch(prefix)
  claim prefix.is_prefix_of(tuple)
    == (draft.leads(prefix) and branch.start <= draft.branch(tuple).start < branch.end)

  if prefix.size <= tuple.size {
    branch_is_inside(draft, tuple, prefix.size)
    if draft.leads(prefix) { branches_are_in_order(draft, prefix, tuple[..prefix.size]) }
  }
}

// The first `size` rungs of the tuple at an offset, found by trying each rung in turn.
pub spec fn Draft.prefix_at(self, offset: Int, size: Int) -> [Int] {
  if size <= 0 { return [] }

  earlier = @prefix_at(offset, size - 1)
  earlier + [@rung_at(size - 1, @branch(earlier), offset, @branch(earlier).high)]
}

spec fn Draft.rung_at(self, level: Int, parent: Branch, offset: Int, most: Int) -> Int {
  decreases most - parent.low

  if most <= parent.low or @child(level, parent, most).start <= offset { return most }
  @rung_at(level, parent, offset, most - 1)
}

proof fn rung_is_found(
  draft: Draft,
  level: Int,
  parent: Branch,
  offset: Int,
  rung: Int,
  most: Int,
) {
  require draft.is_branch(level, parent), parent.low <= rung <= most <= parent.high
  require draft.child(level, parent, rung).start <= offset < draft.child(level, parent, rung).end
  decreases most - rung
  claim draft.rung_at(level, parent, offset, most) == rung

  if rung < most {
    children_are_in_order(draft, level, parent, rung, most)
    rung_is_found(draft, level, parent, offset, rung, most - 1)
  }
}

pub proof fn tuple_at_slot(draft: Draft, tuple: [Int], size: Int) {
  spec slot = draft.branch(tuple).start

  require draft.leads(tuple), tuple.size == draft.levels.size + 1, 0 <= size <= tuple.size

  claim draft.prefix_at(slot, size) == tuple[..size]

  if size > 0 {
    parent = draft.branch(tuple[..size - 1])
    tuple_at_slot(draft, tuple, size - 1)
    branch_is_inside(draft, tuple, size)
    branch_is_sound(draft, tuple[..size - 1])
    rung_is_found(draft, size - 1, parent, slot, tuple[size - 1], parent.high)
  }
}
