// What the draft's laws about rungs mean for a layout's true indexes.
part of layout

// The rungs of a path lead to indexes that fit, and that have those rungs.
internal proof fn path_has_indexes<rank>(layout: Layout<rank>, rungs: [Int]) {
  require layout.draft().leads(rungs)
  claim are_in_range(layout.axes, rungs)
  claim rungs_of(layout.axes, indexes_at(layout.axes, rungs)) == rungs

  rungs_fit(layout.draft(), rungs)
  rungs_come_back(layout.axes, rungs)
}

// Whether the tables can tell from these rungs all that they could from the prefix's exact ones.
spec fn Layout.stand_for(self, found: [Int], prefix: [Int]) -> Bool {
  @draft().leads(found) == @reaches(prefix)
    and (not @reaches(prefix) or found == rungs_of(@axes, prefix))
}

proof fn rungs_stand_for<rank>(layout: Layout<rank>, prefix: [Int], found: [Int; rank]?) {
  require prefix.size <= rank
  require if found is some(rungs) {
    has_rungs(layout.axes, prefix, rungs[..prefix.size])
  } else {
    not is_in_range(layout.axes, prefix)
  }

  claim if found is some(rungs) {
    layout.stand_for(rungs[..prefix.size], prefix)
  } else {
    not layout.reaches(prefix)
  }

  if layout.reaches(prefix) { path_has_indexes(layout, rungs_of(layout.axes, prefix)) }
}

// What it takes to turn a run of the tables into one of the layout's.
proof fn run_has_indexes<rank>(layout: Layout<rank>, run: Run<rank>) {
  require rank >= 1, layout.draft().has_run(run.first, run.offset, run.size)
  claim are_in_range(layout.axes, run.first)
  claim rungs_of(layout.axes, indexes_at(layout.axes, run.first)) == run.first[..]

  slot_in_row(layout.draft(), run.first)
  path_has_indexes(layout, run.first)
}

// A tuple that begins as a run does has a slot just if its last index is one of the run's.
internal proof fn slot_in_run<rank>(layout: Layout<rank>, run: Run<rank>, tuple: [Int]) {
  require rank >= 1, layout.has_run(run), tuple.size == rank
  require tuple[..rank - 1] == run.first[..rank - 1]

  spec distance = tuple[rank - 1] - run.first[rank - 1]
  claim if distance % run.step == 0 and 0 <= distance / run.step < run.size {
    layout.slot(tuple) == run.offset + distance / run.step
  } else {
    layout.slot(tuple) is none
  }

  (axes, prefix) = (layout.axes, tuple[..rank - 1])
  (rungs, first) = (rungs_of(axes, tuple), rungs_of(axes, run.first))
  last_rung(axes, tuple)
  last_rung(axes, run.first)
  steps_apart(tuple[rank - 1] - base_after(axes, prefix), first[rank - 1], run.step)
  slot_in_row(layout.draft(), rungs)
}

// The index at each of a run's positions fits in an Int, and has that position's slot.
internal proof fn position_in_run<rank>(layout: Layout<rank>, run: Run<rank>, position: Int) {
  require rank >= 1, layout.has_run(run), 0 <= position < run.size

  spec index = run.first[rank - 1] + position * run.step
  spec tuple = run.first[..rank - 1] + [index]
  claim fits(index) and layout.slot(tuple) == run.offset + position

  whole_steps(position, run.step)
  slot_in_run(layout, run, tuple)
  path_has_indexes(layout, rungs_of(layout.axes, tuple))
}

// A tuple's slot is in the layout, and under all but its last index.
internal proof fn slot_is_inside<rank>(layout: Layout<rank>, tuple: [Int]) {
  require rank >= 1, tuple.size == rank
  claim if layout.slot(tuple) is some(slot) {
    0 <= slot < layout.size and layout.span(tuple[..rank - 1]) is not none
  }

  slot_in_row(layout.draft(), rungs_of(layout.axes, tuple))
}

// A run's slots are those under its prefix.
internal proof fn run_is_span<rank>(layout: Layout<rank>, run: Run<rank>) {
  require rank >= 1, layout.has_run(run)
  claim layout.slot(run.first) == run.offset
  claim layout.span(run.first[..rank - 1]) is some((start, end))
    and start == run.offset
    and end == run.offset + run.size

  last_rung(layout.axes, run.first)
  slot_in_row(layout.draft(), rungs_of(layout.axes, run.first))
}

internal proof fn span_is_inside<rank>(layout: Layout<rank>, prefix: [Int]) {
  claim if layout.span(prefix) is some((start, end)) { 0 <= start < end <= layout.size }

  if layout.reaches(prefix) {
    branch_is_sound(layout.draft(), rungs_of(layout.axes, prefix))
  }
}

internal proof fn tuples_differ<rank>(layout: Layout<rank>, a: [Int], b: [Int]) {
  require a.size == b.size == rank
  claim if layout.slot(a) is some(slot_a) and layout.slot(b) is some(slot_b) {
    (slot_a == slot_b) == (a == b) and (slot_a < slot_b) == comes_before(a, b)
  }

  slots_differ(layout.draft(), rungs_of(layout.axes, a), rungs_of(layout.axes, b))
  rungs_keep_order(layout.axes, rungs_of(layout.axes, a), rungs_of(layout.axes, b))
}

proof fn rungs_keep_order(axes: [Axis], a: [Int], b: [Int]) {
  require a.size == b.size
  claim comes_before(indexes_at(axes, a), indexes_at(axes, b)) == comes_before(a, b)

  if a.size > 0 {
    last = a.size - 1
    rungs_keep_order(axes, a[..last], b[..last])
    rungs_come_back(axes, a[..last])
  }
}

// A tuple's slot is under a prefix just if the tuple begins with it.
internal proof fn tuple_is_under<rank>(layout: Layout<rank>, tuple: [Int], prefix: [Int]) {
  require tuple.size == rank
  claim if layout.slot(tuple) is some(slot) {
    prefix.is_prefix_of(tuple)
      == (layout.span(prefix) is some((start, end)) and start <= slot < end)
  }

  if layout.reaches(tuple) {
    rungs = rungs_of(layout.axes, tuple)
    slot_is_under(layout.draft(), rungs, rungs_of(layout.axes, prefix))
    if prefix.size <= rank {
      first_rungs(layout.axes, tuple, prefix.size)
      first_indexes(layout.axes, rungs, prefix.size)
    }
  }
}
