// Goes through a layout's runs, a strip at a time.
part of layout

// Goes through every run, in the order of their offsets.
pub fn Layout.runs(self) -> Runs<rank> {
  require rank >= 1

  Runs { strips: @strips(0, @size) }
}

// `strip` is the latest one that had several runs, and `step` of them have been returned.
pub type Runs<rank> { strips: Strips<rank>, strip: Strip = Strip {}, step: Int = 0 } where rank >= 1

pub Runs<rank> is Iterator {
  inline fn next(edit self) -> Run<rank>? {
    if @step < @strip.count {
      @step += 1
      return @strips.run(@strip, @step - 1)
    }

    strip = try @strips.next()
    if strip.count > 1 { (@strip, @step) = (strip, 1) }
    @strips.run(strip, 0)
  }
}

// Calls `visit` with each run, in order. It's quicker than a loop over `runs()`.
internal inline fn Layout.each_run<rank, E>(self, visit: fn(Run<rank>) fails E) fails E {
  require rank >= 1

  var strips = @strips(0, @size)
  while strips.next() is some(strip) {
    for step in 0..strip.count { visit(strips.run(strip, step)) }
  }
}

// Goes through the runs at `start..end`, which are offsets between runs.
internal inline fn Layout.strips(self, start: Int, end: Int) -> Strips<rank> {
  require rank >= 1

  Strips { layout: self, cursor: Cursor { tuple: [0; rank], path: [0; rank] }, offset: start, end }
}

// A tuple, and its node in each level. Flat tables only need its sheet, which is `path[0]`.
type Cursor<rank> { tuple: [Int; rank], path: [Int; rank] }

// The cursor is in the latest strip's sheet. That strip has `count` runs and ends at `offset`, and
// its first run has the row `place`, and `index` as its last index but one.
internal type Strips<rank> {
  layout: read Layout<rank>,
  cursor: Cursor<rank>,
  place: RowPlace = RowPlace {},
  index: Int = 0,
  count: Int = 0,
  offset: Int,
  end: Int,
} where rank >= 1

internal inline fn Strips.next(edit self) -> Strip? {
  if @offset == @end { return none }

  // Most strips are one run, in the row after the last one's.
  if @layout.tables is :flat(flat) and flat.rows.next_listed(@place) is some(row) {
    strip = Strip { low: row.low, offset: @offset, size: row.size, count: 1 }
    @index += 1
    @place.at += 1
    @place.siblings -= 1
    @offset += row.size
    return strip
  }

  // Otherwise the next run is nearly always some other sibling, or the first of the next sheet.
  var strip = Strip {}
  if 0 < @count <= @place.siblings {
    @index += @count
    @place.at += @count * @place.step
    @place.siblings -= @count
    strip = @layout.strip(@place, @offset)
  } else if rank >= 3 and @count > 0 and @layout.next_sheet(edit @cursor) is some(place) {
    (@place, @index) = (place, @cursor.tuple[rank - 2])
    strip = @layout.strip(@place, @offset)
  }

  // If that's empty, a search by offset skips all the empty ones.
  if strip.size == 0 {
    (@place, strip) = @layout.seek(@offset, edit @cursor)
    if rank >= 2 { @index = @cursor.tuple[rank - 2] }
  }

  if strip.count > 1 and strip.count * strip.size > @end - @offset {
    strip.count = (@end - @offset) / strip.size
  }

  @count = strip.count
  @offset += strip.count * strip.size
  strip
}

// Returns a run of the latest strip.
internal inline fn Strips.run(self, strip: Strip, step: Int) -> Run<rank> {
  var first = [strip.low + step * strip.slope; rank]
  for axis in 0..rank - 2 { first[axis] = @cursor.tuple[axis] }
  if rank >= 2 { first[rank - 2] = @index + step }
  Run { first, offset: strip.offset + step * strip.size, size: strip.size }
}

inline fn Layout.next_sheet(self, edit cursor: Cursor<rank>) -> RowPlace? {
  require rank >= 3

  match @tables {
    :flat(flat) => flat.next_sheet(edit cursor.tuple, edit cursor.path[0])
    :general(tables) => tables.next_sheet(edit cursor.tuple, edit cursor.path)
  }
}

// Puts the cursor at an offset. Returns its row, and the strip that starts there if a run does.
fn Layout.seek(self, offset: Int, edit cursor: Cursor<rank>) -> (RowPlace, Strip) {
  require rank >= 1

  place = match @tables {
    :flat(flat) => flat.find(i32(offset), edit cursor.tuple, edit cursor.path[0])
    :general(tables) => tables.find(offset, edit cursor.tuple, edit cursor.path)
  }

  (place, @strip(place, offset))
}

// Returns the strip that starts at the run that has this offset.
internal fn Layout.strip_at(self, offset: Int) -> Strip {
  require rank >= 1

  var cursor = Cursor { tuple: [0; rank], path: [0; rank] }
  (_, strip) = @seek(offset, edit cursor)
  Strip { ..strip, offset: offset - (cursor.tuple[rank - 1] - strip.low) }
}

inline fn Layout.strip(self, place: RowPlace, offset: Int) -> Strip {
  match @tables {
    :flat(flat) => flat.rows.strip(place, offset)
    :general(tables) => tables.rows.strip(place, offset)
  }
}
