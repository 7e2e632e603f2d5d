// Converts between tuples of indexes and offsets.
part strips, proofs/layout

import ./bounds { Axis, Step, allows, are_well_formed }
import ./notation { NotationError, parse_axes }
import ./building {
  Draft, LayoutError, comes_before, rungs_fit, slot_is_under, slots_differ, branch_is_sound, build,
  cut_in_strip, ends_are_cuts, next_sibling, sibling, sibling_place, slot_in_row, strip_at_offset,
  strip_ends_at_cut, strip_has_offset, strip_is_true,
}
import ./flat { Flat }
import ./ladders {
  Ladders, SheetSums, are_in_range, base_after, first_indexes, first_rungs, has_rungs,
  have_no_steps, index_on_rung, indexes_are_rungs, indexes_at, is_in_range, is_on_rungs,
  is_right_sheet, last_rung, rungs_come_back, rungs_of, share_rungs, step_at, steps_apart,
  whole_steps,
}
import ./rows { Row, RowPlace, Strip, fits }
import ./general { General, is_path }

// Building this many can take many gigabytes. README.md has the rule.
const default_max_entries = 25_000_000

// Numbers the allowed tuples of `rank` indexes from 0, in order, with the last index moving
// fastest. Only proofs keep `axes`, which are the bounds that it was made from.
pub type Layout<rank> {
  tables: AnyTables<rank>,
  // The tables hold rungs, and this converts them. It's none if each index is its own rung.
  ladders: Box<Ladders<rank>>?,
  entries: Int,
  pub readonly size: Int,
  pub readonly axes: ProofOnly<List<Axis>>,
}
  claim @axes.size == rank and @tables.draft().lays_out(@axes) and @size == @tables.draft().size
  claim if @ladders is some(ladders) {
    ladders.axes == @axes and @tables is not :flat(_)
  } else {
    have_no_steps(@axes) and @tables is not :flat_with_steps(_)
  }

// Flat tables have a second case for when there are ladders. Testing for those separately made
// some loops of lookups a quarter slower.
type AnyTables<rank> = flat(Flat<rank>) | flat_with_steps(Flat<rank>) | general(General<rank>)

spec fn AnyTables.draft(self) -> Draft {
  match self {
    :flat(flat) | :flat_with_steps(flat) => flat.draft
    :general(general) => general.draft
  }
}

// The tables as they were built. Whichever form they're kept in, lookups give this one's answers.
internal spec fn Layout.draft(self) -> Draft {
  claim result.levels.size == rank - 1 and result.size == @size

  @tables.draft()
}

// The offset of a tuple's slot, or none if it has none.
internal spec fn Layout.slot(self, tuple: [Int]) -> Int? { @draft().slot_of(@axes, tuple) }

spec fn Layout.reaches(self, prefix: [Int]) -> Bool { @draft().reaches(@axes, prefix) }

// The offsets at which a prefix's tuples start and end, or none if it has no tuples.
internal spec fn Layout.span(self, prefix: [Int]) -> (Int, Int)? {
  branch = @draft().branch(rungs_of(@axes, prefix))
  if @reaches(prefix) and branch.start < branch.end { (branch.start, branch.end) } else { none }
}

// Whether the bounds that the layout was made from allow this tuple.
pub spec fn Layout.allows(self, tuple: [Int; rank]) -> Bool { allows(@axes, tuple) }

// Lays out the tuples that these axes allow, outermost first. If the tables would need more than
// `max_table_entries`, it fails before it takes the memory for the extra ones.
pub fn Layout.new(axes: [Axis; rank], max_table_entries: Size = default_max_entries) -> Layout<rank>
    fails LayoutError {
  require rank >= 1
  claim if succeeds { result.axes == axes[..] and are_well_formed(axes) }
  claim if succeeds { result.table_entries() <= max_table_entries }

  Layout.built(axes, max_table_entries, may_be_flat: true)
}

// Tests turn `may_be_flat` off, to try the general tables on small bounds too.
internal fn Layout.built(axes: [Axis; rank], max_entries: Size, may_be_flat: Bool) -> Layout<rank>
    fails LayoutError {
  require rank >= 1
  claim if succeeds { result.axes == axes[..] and are_well_formed(axes) }
  claim if succeeds { result.table_entries() <= max_entries }

  draft = build(axes, max_entries)
  ladders = Ladders.of(axes)
  tables: AnyTables<rank> = if may_be_flat and Flat<rank>.of(draft) is some(flat) {
    if ladders is none { :flat(flat) } else { :flat_with_steps(flat) }
  } else {
    :general(General.new(draft))
  }

  Layout { tables, ladders, entries: draft.entries, size: draft.size, axes: proof_only(axes) }
}

// Like `new`, with each axis written as a line such as "-l <= m <= l".
pub fn Layout.parse(
  lines: [Str; rank],
  max_table_entries: Size = default_max_entries,
) -> Layout<rank> fails NotationError | LayoutError {
  require rank >= 1
  claim if succeeds { result.axes == parse_axes(lines)[..] }
  claim if succeeds { result.table_entries() <= max_table_entries }

  Layout.new(parse_axes(lines), max_table_entries)
}

// The size of the tables, which is the least `max_table_entries` that lets these bounds through.
// Once they're built, an entry takes up to about 64 bytes. A band's rows take none, and don't
// count.
pub fn Layout.table_entries(self) -> Int { @entries }

// How far apart each index's values are. That's 1 if it has no condition.
pub fn Layout.steps(self) -> [Int; rank] {
  claim every at, axis in @axes { result[at] == axis.step() }

  var steps = [1; rank]
  if @ladders is some(ladders) {
    for at in 0..rank { steps[at] = ladders.step(at) }
  }

  steps
}

// Whether each tuple has the same rungs in both layouts, since their conditions are the same.
internal fn Layout.shares_rungs_with(self, other: Layout<rank>) -> Bool {
  claim if result { share_rungs(@axes, other.axes) }

  ladders = @ladders else return other.ladders is none
  other.ladders is some(others) and ladders.are_like(others)
}

// Returns a prefix's rungs, followed by zeros. If it's none, no tuple begins with the prefix.
internal inline fn Layout.to_rungs(self, prefix: [Int]) -> [Int; rank]? {
  require prefix.size <= rank
  claim never panics
  claim if result is some(rungs) {
    @stand_for(rungs[..prefix.size], prefix)
  } else {
    not @reaches(prefix)
  }

  if @ladders is some(ladders) {
    found = ladders.to_rungs(prefix)
    proof rungs_stand_for(self, prefix, found)
    return found
  }

  var rungs = [0; rank]
  for at, index in prefix { rungs[at] = index }
  proof indexes_are_rungs(@axes, prefix)
  rungs
}

// Returns a tuple's offset, or none if it's outside the bounds.
pub inline fn Layout.offset(self, tuple: [Int; rank]) -> Int? {
  require rank >= 1
  claim never panics
  claim (result is not none) == @allows(tuple)
  claim if result is some(offset) { 0 <= offset < @size }
  claim result == @slot(tuple)

  proof {
    slot_is_inside(self, tuple)
    if @ladders is none { indexes_are_rungs(@axes, tuple) }
  }

  match @tables {
    :flat(flat) => flat_offset(flat, tuple)
    :flat_with_steps(flat) => @stepped_offset(flat, try @ladders, tuple)
    :general(general) => @general_offset(general, tuple)
  }
}

inline fn flat_offset<rank>(flat: Flat<rank>, rungs: [Int; rank]) -> Int? {
  require rank >= 1
  claim never panics
  claim result == flat.draft.slot(rungs)

  proof slot_in_row(flat.draft, rungs)
  flat.with_row_after(rungs[..rank - 1], row => row.count_at(rungs[rank - 1]))
}

// This, `general_offset` and `other_tuple` aren't `inline`, which keeps a caller's loops smaller.
fn Layout.stepped_offset(
  self,
  flat: Flat<rank>,
  ladders: Ladders<rank>,
  tuple: [Int; rank],
) -> Int? {
  require rank >= 1
  proved require identical(flat.draft, @draft()), ladders.axes == @axes
  claim never panics
  claim result == @slot(tuple)

  found = ladders.to_rungs(tuple)
  proof rungs_stand_for(self, tuple, found)
  flat_offset(flat, try found)
}

fn Layout.general_offset(self, general: General<rank>, tuple: [Int; rank]) -> Int? {
  require rank >= 1
  proved require identical(general.draft, @draft())
  claim never panics
  claim result == @slot(tuple)

  rungs = try @to_rungs(tuple)
  proof slot_in_row(general.draft, rungs)
  (try general.row_after(rungs[..rank - 1])).count_at(rungs[rank - 1])
}

// Returns the tuple at an offset, or none if the offset isn't in `0..size`.
pub inline fn Layout.tuple(self, offset: Int) -> [Int; rank]? {
  require rank >= 1
  claim (result is not none) == (0 <= offset < @size)
  claim if result is some(tuple) { @allows(tuple) and @slot(tuple) == offset }

  if offset < 0 or offset >= @size { return none }

  :flat(flat) = @tables else return @other_tuple(offset)
  var tuple = [0; rank], sheet = 0
  _ = flat.find(i32(offset), edit tuple, edit sheet)
  proof indexes_are_rungs(@axes, tuple)
  tuple
}

fn Layout.other_tuple(self, offset: Int) -> [Int; rank] {
  require rank >= 1
  claim if 0 <= offset < @size { @allows(result) and @slot(result) == offset }

  var rungs = [0; rank], path = [0; rank]
  _ = match @tables {
    :flat(flat) | :flat_with_steps(flat) => flat.find(i32(offset), edit rungs, edit path[0])
    :general(general) => general.find(offset, edit rungs, edit path)
  }

  proof {
    if 0 <= offset < @size { path_has_indexes(self, rungs) }
    if @ladders is none { indexes_are_rungs(@axes, rungs) }
  }

  if @ladders is some(ladders) { ladders.to_indexes(rungs) } else { rungs }
}

// Returns the row that follows all but the last rung, with its offset as its `start`.
internal inline fn Layout.row_after(self, prefix: [Int]) -> Row? {
  require prefix.size == max(rank - 1, 0)
  claim @draft().has_row(prefix, result)

  match @tables {
    :flat(flat) | :flat_with_steps(flat) => flat.with_row_after(prefix, row => some(row))
    :general(general) => general.row_after(prefix)
  }
}

// The offsets `offset..offset + size`, of which there's at least one.
pub data Block { offset: Int, size: Int }

// Returns the offsets of all the tuples that begin with these indexes, or none if no tuple does.
pub fn Layout.block(self, prefix: [Int]) -> Block? {
  claim (result is not none) == (@span(prefix) is not none)
  claim if result is some(block) {
    @span(prefix) is some((start, end))
      and block.offset == start
      and block.offset + block.size == end
  }

  if prefix.size > rank { return none }
  rungs = try @to_rungs(prefix)
  @block_of_rungs(rungs[..prefix.size])
}

fn Layout.block_of_rungs(self, prefix: [Int]) -> Block? {
  require prefix.size <= rank
  spec branch = @draft().branch(prefix)
  claim (result is not none) == (@draft().leads(prefix) and branch.start < branch.end)
  claim if result is some(block) {
    block.offset == branch.start and block.offset + block.size == branch.end
  }

  proof {
    if @draft().leads(prefix) { branch_is_sound(@draft(), prefix) }
    if prefix.size == rank { slot_in_row(@draft(), prefix) }
  }

  if rank >= 2 and prefix.size <= rank - 2 {
    (start, end) = try match @tables {
      :flat(flat) | :flat_with_steps(flat) => flat.under(prefix)
      :general(general) => general.under(prefix)
    }

    return if start == end { none } else { Block { offset: start, size: end - start } }
  }

  row = try @row_after(prefix[..max(rank - 1, 0)])
  if rank >= 1 and prefix.size == rank {
    return Block { offset: try row.count_at(prefix[rank - 1]), size: 1 }
  }

  if row.size == 0 { none } else { Block { offset: row.start, size: row.size } }
}

// All the tuples that differ from `first` in the last index alone. The one at `offset + k` has a
// last index that's k steps more than that of `first`. A run is never empty.
pub data Run<rank> { first: [Int; rank], offset: Int, size: Int, step: Step = 1 }

// The least and the greatest value of the last index.
pub fn Run.low(self) -> Int {
  require rank >= 1

  @first[rank - 1]
}

pub fn Run.high(self) -> Int {
  require rank >= 1

  if @step == 1 { @low() + (@size - 1) } else { Int(@low() + i128(@size - 1) * @step) }
}

// The offset of the tuple that has this last index, which has to be one of the run's.
pub fn Run.offset_of(self, index: Int) -> Int {
  require rank >= 1, @position_of(index) is not none

  @offset + (@position_of(index) else never)
}

// The last index at a position of one of a layout's runs. It fits, even if the product wraps.
internal inline fn Run.index_at(self, position: Int) -> Int {
  require rank >= 1
  spec exact = @first[rank - 1] + position * @step
  claim if fits(exact) { result == exact }

  @low() +% position *% @step
}

// Returns how many of the run's indexes come before this one, or none if it isn't among them.
internal inline fn Run.position_of(self, index: Int) -> Int? {
  require rank >= 1
  spec apart = index - @first[rank - 1]
  claim result
    == if apart % @step == 0 and 0 <= apart / @step < @size { some(apart / @step) } else { none }

  if index < @low() or index > @high() { return none }
  if @step == 1 { return index - @low() }

  (distance, step) = (u64(i128(index) - @low()), u64(@step))
  if distance % step == 0 { Int(distance / step) } else { none }
}

// Whether this is one of the layout's runs. proved.stet says what follows from that.
pub spec fn Layout.has_run(self, run: Run<rank>) -> Bool {
  require rank >= 1

  is_on_rungs(@axes, run.first)
    and run.step == step_at(@axes, rank - 1)
    and @draft().has_run(rungs_of(@axes, run.first), run.offset, run.size)
}

// Whether this is one of the tables' runs. With no ladders, that makes it one of the layout's.
internal spec fn Layout.has_run_of_rungs(self, run: Run<rank>) -> Bool {
  require rank >= 1

  run.step == 1
    and @draft().has_run(run.first, run.offset, run.size)
    and (@ladders is not none or @has_run(run))
}

// Turns a run of the tables, which is in rungs, into one that a caller can have.
internal inline fn Layout.to_indexes(self, run: Run<rank>) -> Run<rank> {
  require rank >= 1, run.step == 1
  claim result.offset == run.offset and result.size == run.size
  claim if @draft().has_run(run.first, run.offset, run.size) {
    @has_run(result) and result.first[..] == indexes_at(@axes, run.first)
  }

  proof {
    if @draft().has_run(run.first, run.offset, run.size) { run_has_indexes(self, run) }
    if @ladders is none { indexes_are_rungs(@axes, run.first) }
  }

  ladders = @ladders else return run
  var latest: SheetSums<rank>? = none
  run.in_indexes(ladders, edit latest)
}

inline fn Run.in_indexes(self, ladders: Ladders<rank>, edit latest: SheetSums<rank>?) -> Run<rank> {
  require rank >= 1

  Run { ..self, first: ladders.to_indexes_after(edit latest, @first), step: ladders.step(rank - 1) }
}

// Returns the run whose tuples begin with these indexes, or none if no tuple does.
pub fn Layout.run(self, prefix: [Int; rank - 1]) -> Run<rank>? {
  require rank >= 1
  claim (result is not none) == (@span(prefix) is not none)
  claim if result is some(run) { run.first[..rank - 1] == prefix[..] and @has_run(run) }

  @run_after(prefix)
}

internal inline fn Layout.run_after(self, prefix: [Int]) -> Run<rank>? {
  require rank >= 1, prefix.size == rank - 1
  claim (result is not none) == (@span(prefix) is not none)
  claim if result is some(run) { run.first[..rank - 1] == prefix and @has_run(run) }

  var rungs = try @to_rungs(prefix)
  row = try @row_after(rungs[..rank - 1])
  proof branch_is_sound(@draft(), rungs[..rank - 1])
  if row.size == 0 { return none }

  rungs[rank - 1] = row.low
  @to_indexes(Run { first: rungs, offset: row.start, size: row.size })
}
