// How rows follow one another, for the proofs of the walk over the runs. As in
// building/branches.stet, a tuple or a prefix is its rungs.
part of building

// The prefix whose last rung is `position` more.
pub spec fn sibling(prefix: [Int], position: Int) -> [Int] {
  opaque

  claim result.size == prefix.size and (position != 0 or result == prefix)
  claim if prefix.last() is some(rung) {
    result[..prefix.size - 1] == prefix[..prefix.size - 1]
      and result[prefix.size - 1] == rung + position
  }

  rung = prefix.last() else return prefix
  prefix[..prefix.size - 1] + [rung + position]
}

// Whether the row after this prefix is number `position` of the strip.
pub spec fn Draft.is_in_strip(self, prefix: [Int], strip: Strip, position: Int) -> Bool {
  row = @branch(prefix)
  prefix.size == @levels.size
    and @leads(prefix)
    and row.start == strip.offset + position * strip.size
    and row.end == row.start + strip.size
    and row.low == strip.low + position * strip.slope
}

// Whether the strip's rows are those after this prefix and its next siblings.
pub spec fn Draft.has_strip(self, prefix: [Int], strip: Strip) -> Bool {
  strip.count >= 1 and @is_in_strip(prefix, strip, 0) and every position in 0..strip.count {
    @is_in_strip(sibling(prefix, position), strip, position)
  }
}

// Whether an offset is between runs, or at either end.
pub spec fn Draft.is_cut(self, offset: Int) -> Bool {
  opaque

  claim if result { 0 <= offset <= @size }

  0 <= offset <= @size and every prefix: List<Int> {
    if prefix.size == @levels.size and @leads(prefix) {
      not (@branch(prefix).start < offset < @branch(prefix).end)
    }
  }
}

pub proof fn ends_are_cuts(draft: Draft) {
  claim draft.is_cut(0) and draft.is_cut(draft.size)

  prove every prefix: List<Int> {
    if draft.leads(prefix) {
      0 <= draft.branch(prefix).start and draft.branch(prefix).end <= draft.size
    }
  } by {
    branch_is_sound(draft, prefix)
  }
}

proof fn prefix_fits(draft: Draft, prefix: [Int]) {
  require draft.leads(prefix), prefix.size <= draft.levels.size
  claim every rung in prefix { Int.min_value() <= rung <= Int.max_value() }

  if prefix.size > 0 { prefix_fits(draft, prefix[..prefix.size - 1]) }
}

// The same, for a whole tuple too.
pub proof fn rungs_fit(draft: Draft, rungs: [Int]) {
  require draft.leads(rungs)
  claim rungs.size <= draft.levels.size + 1 and every rung in rungs { fits(rung) }

  if rungs.size <= draft.levels.size {
    prefix_fits(draft, rungs)
  } else {
    prefix_fits(draft, rungs[..rungs.size - 1])
    slot_in_row(draft, rungs)
  }
}

// A row starts and ends at cuts, and has none inside.
pub proof fn row_is_between_cuts(draft: Draft, prefix: [Int], offset: Int) {
  spec row = draft.branch(prefix)

  require draft.leads(prefix), prefix.size == draft.levels.size

  claim draft.is_cut(row.start)
    and draft.is_cut(row.end)
    and 0 <= row.start <= row.end <= draft.size
  claim if draft.is_cut(offset) { offset <= row.start or row.end <= offset }

  prefix_fits(draft, prefix)
  branch_is_sound(draft, prefix)
  prove every other: List<Int> {
    if other.size == prefix.size and draft.leads(other) {
      other == prefix
        or draft.branch(other).end <= row.start
        or row.end <= draft.branch(other).start
    }
  } by {
    branches_are_in_order(draft, prefix, other)
  }
}

// Where a later sibling's row is. It starts where the one before it ends.
pub proof fn sibling_place(draft: Draft, prefix: [Int], place: RowPlace, position: Int) {
  spec row = draft.branch(sibling(prefix, position))

  require prefix.size == draft.levels.size,
    draft.has_row_place(prefix, place),
    0 <= position <= place.siblings

  claim draft.leads(sibling(prefix, position)) and draft.is_branch(prefix.size, row)
  claim row.at == place.at + position * place.rows_apart
  claim position == 0 or row.start == draft.branch(sibling(prefix, position - 1)).end
  claim if position == place.siblings {
    row.end == draft.branch(prefix[..max(prefix.size - 1, 0)]).end
  }

  branch_is_sound(draft, prefix)
  if prefix.last() is some(rung) {
    level = prefix.size - 1
    sheet = draft.branch(prefix[..level])
    branch_is_sound(draft, prefix[..level])
    node_adds_up(draft, level, sheet.at)
    child_is_inside(draft, level, sheet, rung + position)
    if position > 0 { child_is_inside(draft, level, sheet, rung + position - 1) }
  }
}

pub proof fn next_sibling(
  draft: Draft,
  prefix: [Int],
  place: RowPlace,
  position: Int,
  next: [Int],
  next_place: RowPlace,
) {
  require prefix.size == draft.levels.size,
    draft.has_row_place(prefix, place),
    0 < position <= place.siblings
  require next == sibling(prefix, position), next_place.at == place.at + position * place.rows_apart
  require next_place.rows_apart == place.rows_apart,
    next_place.siblings == place.siblings - position
  claim draft.has_row_place(next, next_place)
  claim draft.branch(next).start == draft.branch(sibling(prefix, position - 1)).end

  sibling_place(draft, prefix, place, position)
}

proof fn row_is_in_strip(
  draft: Draft,
  prefix: [Int],
  place: RowPlace,
  strip: Strip,
  position: Int,
) {
  require prefix.size == draft.levels.size, draft.has_row_place(prefix, place)
  require draft.rows.has_strip(place, strip), strip.offset == draft.branch(prefix).start
  require 0 <= position < strip.count
  claim draft.is_in_strip(sibling(prefix, position), strip, position)

  sibling_place(draft, prefix, place, position)
  prove draft.rows.is_in_strip(place.at + position * place.rows_apart, strip, position)
  if position > 0 { row_is_in_strip(draft, prefix, place, strip, position - 1) }
}

// What the rows say of a strip is true of the prefixes that lead to them.
pub proof fn strip_is_true(draft: Draft, prefix: [Int], place: RowPlace, strip: Strip) {
  require prefix.size == draft.levels.size, draft.has_row_place(prefix, place)
  require draft.rows.has_strip(place, strip), strip.offset == draft.branch(prefix).start
  claim draft.has_strip(prefix, strip)

  row_is_in_strip(draft, prefix, place, strip, 0)
}

// No cut is inside a strip's first run.
pub proof fn cut_in_strip(draft: Draft, prefix: [Int], strip: Strip, cut: Int) {
  require draft.has_strip(prefix, strip), strip.size > 0, draft.is_cut(cut), strip.offset < cut
  claim strip.offset + strip.size <= cut

  row_is_between_cuts(draft, prefix, cut)
}

pub proof fn strip_ends_at_cut(draft: Draft, prefix: [Int], strip: Strip) {
  spec end = strip.offset + strip.count * strip.size

  require draft.has_strip(prefix, strip)

  claim end == draft.branch(sibling(prefix, strip.count - 1)).end and draft.is_cut(end)

  row_is_between_cuts(draft, sibling(prefix, strip.count - 1), 0)
}

// A search finds the row that has an offset, and that row starts there if the offset is a cut.
pub proof fn strip_at_offset(draft: Draft, tuple: [Int], place: RowPlace, strip: Strip) {
  require tuple.size == draft.levels.size + 1, draft.slot(tuple) == strip.offset

  spec prefix = tuple[..tuple.size - 1]
  spec row = draft.branch(prefix)

  require draft.has_row_place(prefix, place), draft.rows.has_strip(place, strip)

  claim row.start == strip.offset - (tuple[prefix.size] - strip.low)
  claim row.start <= strip.offset < row.end == row.start + strip.size
  claim if draft.is_cut(strip.offset) { row.start == strip.offset }

  slot_in_row(draft, tuple)
  row_is_between_cuts(draft, prefix, strip.offset)
}

// Whether the strip starts with the run that has this offset.
pub spec fn Draft.has_strip_at(self, offset: Int, strip: Strip) -> Bool {
  @is_cut(strip.offset) and strip.offset <= offset and every prefix: List<Int> {
    if prefix.size == @levels.size
        and @leads(prefix)
        and @branch(prefix).start <= offset < @branch(prefix).end {
      @has_strip(prefix, strip)
    }
  }
}

pub proof fn strip_has_offset(draft: Draft, prefix: [Int], strip: Strip, offset: Int) {
  require draft.has_strip(prefix, strip), strip.offset <= offset < strip.offset + strip.size
  claim draft.has_strip_at(offset, strip)

  row_is_between_cuts(draft, prefix, offset)
  prove every other: List<Int> {
    if other.size == prefix.size and draft.leads(other) {
      other == prefix or not (draft.branch(other).start <= offset < draft.branch(other).end)
    }
  } by {
    branches_are_in_order(draft, prefix, other)
  }
}

// The first child starts where its parent does, and the last one ends where it does.
pub proof fn child_follows(draft: Draft, prefix: [Int], rung: Int) {
  spec (parent, child) = (draft.branch(prefix), draft.branch(prefix + [rung]))
  spec node = draft.node(prefix.size, parent.at)

  require draft.leads(prefix), prefix.size < draft.levels.size

  claim parent.low == node.low
    and parent.high == node.high
    and 0 <= parent.at < draft.count(prefix.size)
  claim if node.low <= rung <= node.high {
    draft.leads(prefix + [rung])
      and child.at == node.first + (if node.stride == 0 { rung - node.low } else { 0 })
      and child.start
        == (if rung == node.low { parent.start } else { draft.branch(prefix + [rung - 1]).end })
      and (rung < node.high or child.end == parent.end)
  }

  branch_is_sound(draft, prefix)
  if node.low <= rung <= node.high { child_is_inside(draft, prefix.size, parent, rung) }
  if node.low < rung <= node.high { child_is_inside(draft, prefix.size, parent, rung - 1) }
}
