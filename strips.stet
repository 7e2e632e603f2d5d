// Goes through a layout's runs, a strip at a time.
part of layout

// Goes through every run, in the order of their offsets.
pub fn Layout.runs(self) -> Runs<rank> {
  require rank >= 1
  claim result.offset() == 0 and identical(result.layout(), self)

  proof ends_are_cuts(@draft())
  Runs { strips: @strips(0, @size) }
}

// `strip` is the latest one that had several runs, and `runs_given` of them have been returned.
// `latest` is only used if the layout has ladders.
pub type Runs<rank> {
  strips: Strips<rank>,
  strip: Strip = Strip {},
  runs_given: Int = 0,
  latest: SheetSums<rank>? = none,
} where rank >= 1
  claim @strips.is_on_track() and @strips.end == @strips.layout.size
  claim @runs_given >= @strip.count or (@runs_given > 0 and @strips.has_latest(@strip))
  claim is_right_sheet(@strips.layout.axes, @latest)

pub spec fn Runs.layout(self) -> Layout<rank> { @strips.layout }

// Where the next run starts.
pub spec fn Runs.offset(self) -> Int {
  if @runs_given < @strip.count {
    @strip.offset + @runs_given * @strip.size
  } else {
    @strips.offset
  }
}

pub Runs<rank> is Iterator {
  inline fn next(edit self) -> Run<rank>? {
    claim identical(@layout(), (old self).layout())
    claim if result is some(run) {
      @layout().has_run(run)
        and run.offset == (old self).offset()
        and @offset() == run.offset + run.size
    } else {
      (old self).offset() == @offset() == @layout().size
    }

    ladders = @strips.layout.ladders else return @next_of_rungs()
    run = try @next_of_rungs()
    proof run_has_indexes(@layout(), run)
    run.in_indexes(ladders, edit @latest)
  }
}

inline fn Runs.next_of_rungs(edit self) -> Run<rank>? {
  claim identical(@layout(), (old self).layout())
  claim if result is some(run) {
    @layout().has_run_of_rungs(run)
      and run.offset == (old self).offset()
      and @offset() == run.offset + run.size
  } else {
    (old self).offset() == @offset() == @layout().size
  }

  if @runs_given < @strip.count {
    @runs_given += 1
    return @strips.run(@strip, @runs_given - 1)
  }

  strip = try @strips.next()
  if strip.count > 1 { (@strip, @runs_given) = (strip, 1) }
  @strips.run(strip, 0)
}

// Calls `visit` with each run, in order. It's quicker than a loop over `runs()`.
internal inline fn Layout.each_run<rank, E>(self, visit: fn(Run<rank>) fails E) fails E {
  require rank >= 1

  // A layout with no steps gets its own copy of the loop, in which the step is a constant.
  if @ladders is none { @visit_runs(false, visit) } else { @visit_runs(true, visit) }
}

inline fn Layout.visit_runs<rank, E>(self, has_steps: Bool, visit: fn(Run<rank>) fails E) fails E {
  require rank >= 1, has_steps == (@ladders is not none)

  proof ends_are_cuts(@draft())
  var strips = @strips(0, @size), latest: SheetSums<rank>? = none
  spec var done = 0
  while strips.next() is some(strip) {
    invariant strips.is_on_track() and identical(strips.layout, self) and strips.end == @size
    invariant strips.offset == done and is_right_sheet(@axes, latest)

    for position in 0..strip.count {
      invariant done == strip.offset + position * strip.size and is_right_sheet(@axes, latest)

      var run = strips.run(strip, position)
      if has_steps and @ladders is some(ladders) {
        proof run_has_indexes(self, run)
        run = run.in_indexes(ladders, edit latest)
      }

      prove @has_run(run) and run.offset == done
      visit(run)
      spec done += run.size
    }
  }

  prove done == @size
}

// Goes through the runs at `start..end`, which are offsets between runs.
internal inline fn Layout.strips(self, start: Int, end: Int) -> Strips<rank> {
  require rank >= 1
  claim identical(result.layout, self) and result.offset == start and result.end == end
  claim if @draft().is_cut(start) and @draft().is_cut(end) and start <= end { result.is_on_track() }

  Strips { layout: self, cursor: Cursor { tuple: [0; rank], path: [0; rank] }, offset: start, end }
}

// A tuple's rungs, and its node in each level. Flat tables only need its sheet, which is `path[0]`.
type Cursor<rank> { tuple: [Int; rank], path: [Int; rank] }

// The cursor is in the latest strip's sheet. That strip has `count` runs and ends at `offset`, and
// its first run has the row `place`, and `rung` as its last rung but one.
internal type Strips<rank> {
  pub readonly layout: read Layout<rank>,
  cursor: Cursor<rank>,
  place: RowPlace = RowPlace {},
  rung: Int = 0,
  count: Int = 0,
  pub readonly offset: Int,
  pub readonly end: Int,
} where rank >= 1

// All but the last rung of the latest strip's first run.
internal spec fn Strips.prefix(self) -> [Int] {
  if rank >= 2 { @cursor.tuple[..rank - 2] + [@rung] } else { [] }
}

// Whether the fields are as the type's comment says, and both offsets are between runs.
internal spec fn Strips.is_on_track(self) -> Bool {
  draft = @layout.draft()
  if not (draft.is_cut(@offset) and draft.is_cut(@end) and @offset <= @end) { return false }
  if @count == 0 { return @place.siblings == 0 }

  @layout.has_cursor(@cursor)
    and draft.has_row_place(@prefix(), @place)
    and draft.rows.may_have_strip(@place, @count)
    and @offset == draft.branch(sibling(@prefix(), @count - 1)).end
}

// Whether this strip is true of the layout, and is the one that `next` gave last.
internal spec fn Strips.has_latest(self, strip: Strip) -> Bool {
  @layout.draft().has_strip(@prefix(), strip)
    and strip.size > 0
    and @offset == strip.offset + strip.count * strip.size
}

spec fn Layout.has_cursor(self, cursor: Cursor<rank>) -> Bool {
  require rank >= 1

  match @tables {
    :flat(flat) | :flat_with_steps(flat) => flat.is_sheet_of(cursor.tuple, cursor.path[0])
    :general(general) => is_path(general.draft, cursor.tuple, cursor.path, rank - 1)
  }
}

internal inline fn Strips.next(edit self) -> Strip? {
  spec was_on_track = (old self).is_on_track()
  claim identical(@layout, old @layout) and @end == old @end
  claim if result is none { @offset == old @offset == @end }
  claim if was_on_track { @is_on_track() }
  claim if was_on_track and result is some(strip) {
    @has_latest(strip) and strip.offset == old @offset
  }

  if @offset == @end { return none }

  spec (draft, earlier, earlier_place) = (@layout.draft(), @prefix(), @place)

  // Most strips are one run, in the row after the last one's.
  if @layout.tables is :flat(flat) | :flat_with_steps(flat)
      and flat.rows.next_listed(@place) is some(row) {
    strip = Strip { low: row.low, offset: @offset, size: row.size, count: 1 }
    @rung += 1
    @place.at += 1
    @place.siblings -= 1
    @offset += row.size
    proof if was_on_track {
      next_sibling(draft, earlier, earlier_place, 1, @prefix(), @place)
      strip_is_true(draft, @prefix(), @place, strip)
      cut_in_strip(draft, @prefix(), strip, @end)
      strip_ends_at_cut(draft, @prefix(), strip)
    }

    return strip
  }

  // Otherwise the next run is nearly always some other sibling, or the first of the next sheet.
  var strip = Strip {}
  if 0 < @count <= @place.siblings {
    @rung += @count
    @place.at += @count * @place.rows_apart
    @place.siblings -= @count
    strip = @layout.strip(@place, @offset)
    proof if was_on_track {
      next_sibling(draft, earlier, earlier_place, @count, @prefix(), @place)
    }
  } else if rank >= 3 and @count > 0 and @layout.next_sheet(edit @cursor) is some(place) {
    proof if was_on_track { sibling_place(draft, earlier, earlier_place, @count - 1) }
    (@place, @rung) = (place, @cursor.tuple[rank - 2])
    prove @prefix() == @cursor.tuple[..rank - 1]
    strip = @layout.strip(@place, @offset)
  }

  prove if was_on_track and strip.size != 0 { @starts_next(strip) }

  // If that's empty, a search by offset skips all the empty ones.
  if strip.size == 0 {
    (@place, strip) = @layout.seek(@offset, edit @cursor)
    if rank >= 2 { @rung = @cursor.tuple[rank - 2] }
    prove @prefix() == @cursor.tuple[..rank - 1]
    proof if was_on_track { strip_at_offset(draft, @cursor.tuple, @place, strip) }
  }

  prove if was_on_track { @starts_next(strip) and strip.size != 0 }
  proof if was_on_track {
    strip_is_true(draft, @prefix(), @place, strip)
    branch_is_sound(draft, @prefix())
    cut_in_strip(draft, @prefix(), strip, @end)
  }

  if strip.count > 1 and strip.count * strip.size > @end - @offset {
    strip.count = (@end - @offset) / strip.size
  }

  prove if was_on_track {
    strip.count >= 1 and strip.count * strip.size <= @end - @offset
  }

  prove if was_on_track {
    draft.has_strip(@prefix(), strip) and draft.rows.may_have_strip(@place, strip.count)
  }

  proof if was_on_track { strip_ends_at_cut(draft, @prefix(), strip) }
  @count = strip.count
  @offset += strip.count * strip.size
  strip
}

// Whether the cursor and the place have moved on to this strip, which starts at `offset`.
spec fn Strips.starts_next(self, strip: Strip) -> Bool {
  draft = @layout.draft()
  @layout.has_cursor(@cursor)
    and draft.has_row_place(@prefix(), @place)
    and draft.rows.has_strip(@place, strip)
    and strip.offset == @offset == draft.branch(@prefix()).start
}

// Returns a run of the latest strip, in rungs.
internal inline fn Strips.run(self, strip: Strip, position: Int) -> Run<rank> {
  claim result.first[..rank - 1] == sibling(@prefix(), position)
  claim result.offset == strip.offset + position * strip.size and result.size == strip.size
  claim result.step == 1
  claim if @has_latest(strip) and 0 <= position < strip.count { @layout.has_run_of_rungs(result) }

  var first = [strip.low + position * strip.slope; rank]
  for axis in 0..rank - 2 { first[axis] = @cursor.tuple[axis] }
  if rank >= 2 { first[rank - 2] = @rung + position }
  run = Run { first, offset: strip.offset + position * strip.size, size: strip.size }
  proof if @has_latest(strip) and 0 <= position < strip.count and @layout.ladders is none {
    indexes_are_rungs(@layout.axes, first)
  }

  run
}

inline fn Layout.next_sheet(self, edit cursor: Cursor<rank>) -> RowPlace? {
  require rank >= 3
  claim if @has_cursor(old cursor)
      and @draft().leads((old cursor).tuple[..rank - 2])
      and result is some(place) {
    @has_cursor(cursor) and @draft().follows_sheet((old cursor).tuple, cursor.tuple, place)
  }

  match @tables {
    :flat(flat) | :flat_with_steps(flat) => flat.next_sheet(edit cursor.tuple, edit cursor.path[0])
    :general(general) => general.next_sheet(edit cursor.tuple, edit cursor.path)
  }
}

// Puts the cursor at an offset. Returns its row, and the strip that starts there if a run does.
fn Layout.seek(self, offset: Int, edit cursor: Cursor<rank>) -> (RowPlace, Strip) {
  require rank >= 1
  claim result.1.offset == offset
  claim if 0 <= offset < @size {
    (place, strip) = result
    @draft().slot(cursor.tuple) == offset
      and @has_cursor(cursor)
      and @draft().has_row_place(cursor.tuple[..rank - 1], place)
      and @draft().rows.has_strip(place, strip)
  }

  place = match @tables {
    :flat(flat) | :flat_with_steps(flat) =>
      flat.find(i32(offset), edit cursor.tuple, edit cursor.path[0])
    :general(general) => general.find(offset, edit cursor.tuple, edit cursor.path)
  }

  (place, @strip(place, offset))
}

// Returns the strip that starts at the run that has this offset.
internal fn Layout.strip_at(self, offset: Int) -> Strip {
  require rank >= 1
  claim if 0 <= offset < @size { @draft().has_strip_at(offset, result) }

  var cursor = Cursor { tuple: [0; rank], path: [0; rank] }
  (place, found) = @seek(offset, edit cursor)
  strip = Strip { ..found, offset: offset - (cursor.tuple[rank - 1] - found.low) }
  proof if 0 <= offset < @size {
    strip_at_offset(@draft(), cursor.tuple, place, found)
    strip_is_true(@draft(), cursor.tuple[..rank - 1], place, strip)
    strip_has_offset(@draft(), cursor.tuple[..rank - 1], strip, offset)
  }

  strip
}

inline fn Layout.strip(self, place: RowPlace, offset: Int) -> Strip {
  claim result.offset == offset
  claim if 0 <= place.rows_apart <= 1 and place.siblings >= 0 {
    @draft().rows.has_strip(place, result)
  }

  match @tables {
    :flat(flat) | :flat_with_steps(flat) => flat.rows.strip(place, offset)
    :general(general) => general.rows.strip(place, offset)
  }
}
