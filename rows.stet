// The last level of the tables, which has the last axis's range after each kind of prefix.
import ./counted { Cell, Counted, Entry }

// The indexes `low..low + size`, and the running count at the first. An empty row's `low` is 0.
pub data Row { low: Int, start: Int, size: Int }

pub inline fn Row.shifted(self, shift: Int) -> Row { Row { ..self, start: @start + shift } }

// Returns the running count at one of the row's indexes, or none for any other index.
pub inline fn Row.count_at(self, index: Int) -> Int? {
  if index < @low or index > @low + (@size - 1) { return none }
  @start + (index - @low)
}

// A stretch of rows that need no entries, since they all have one size, and each starts `slope`
// indexes after the one before. They're the rows `from..to`, and the counts `start..end`.
pub data Band<N: Cell> { from: N, to: N, start: N, end: N, low: N, slope: N, size: N }

fn Band.stored<N: Cell>(band: Band<Int>) -> Band<N>? {
  Band {
    from: try N.holding(band.from),
    to: try N.holding(band.to),
    start: try N.holding(band.start),
    end: try N.holding(band.end),
    low: try N.holding(band.low),
    slope: try N.holding(band.slope),
    size: try N.holding(band.size),
  }
}

inline fn Band.row(self, step: Int) -> Row {
  Row {
    low: @low.int() + step * @slope.int(),
    start: @start.int() + step * @size.int(),
    size: @size.int(),
  }
}

// `listed` has the rows before and after the band, and its counts leave the band out. An entry only
// stores its row's `low`, since the counts give its size. If there's no band, an empty one comes
// after all the rows.
pub type Rows<N: Cell> { listed: Counted<N, N>, band: Band<N> }

pub data DraftRows { listed: List<Entry<Int, Int>>, band: Band<Int> }

// The running count at a row, or the total if `at` is the number of rows.
pub fn DraftRows.start(self, at: Int) -> Int {
  if at <= @band.from { return @listed[at].start }
  if at <= @band.to { return @band.start + (at - @band.from) * @band.size }
  @listed[at - (@band.to - @band.from)].start + (@band.end - @band.start)
}

// Returns none if some number doesn't fit in an N.
pub fn Rows.of(draft: DraftRows) -> Rows<N>? {
  band = try Band<N>.stored(draft.band)
  Rows { listed: try Counted<N, N>.of(draft.listed, low => N.holding(low)), band }
}

pub inline fn Rows.row(self, at: Int) -> Row { @with_row(at, row => row) }

// Calls `use` with a row. Each kind of row gets its own copy of that code, in which the compiler
// still knows how large the numbers can be.
pub inline fn Rows.with_row<N: Cell, R>(self, at: Int, use: fn(Row) -> R) -> R {
  if at < @band.from.int() { return use(@listed_row(at)) }
  if at < @band.to.int() { return use(@band.row(at - @band.from.int())) }

  row = @listed_row(at - (@band.to.int() - @band.from.int()))
  use(row.shifted(@band.end.int() - @band.start.int()))
}

inline fn Rows.listed_row(self, at: Int) -> Row {
  Entry { start, item: low } = @listed.entries[at]
  Row { low: low.int(), start: start.int(), size: @listed.start(at + 1) - start.int() }
}

// Returns the row that has tuple number `count`, and that tuple's last index.
pub inline fn Rows.find(self, count: Int) -> (Int, Int) {
  if count < @band.start.int() { return @find_listed(count) }
  if count >= @band.end.int() { return @find_after_band(count) }

  step = (count - @band.start.int()) / @band.size.int()
  row = @band.row(step)
  (@band.from.int() + step, row.low + (count - row.start))
}

inline fn Rows.find_listed(self, count: Int) -> (Int, Int) {
  at = @listed.find(count)
  Entry { start, item: low } = @listed.entries[at]
  (at, low.int() + (count - start.int()))
}

fn Rows.find_after_band(self, count: Int) -> (Int, Int) {
  (at, index) = @find_listed(count - (@band.end.int() - @band.start.int()))
  (at + (@band.to.int() - @band.from.int()), index)
}

// Where a tuple's row is. After it come `siblings` more that differ only in the last index but one,
// and they're `step` rows apart.
pub data RowPlace { at: Int = 0, step: Int = 0, siblings: Int = 0 }

// `count` runs of one size, side by side. Each one's last index but one is 1 more than that of the
// run before it, and its last index starts `slope` later.
pub data Strip { low: Int = 0, offset: Int = 0, size: Int = 0, count: Int = 0, slope: Int = 0 }

// The longest strip that's known to start at a row, which is at this offset.
pub inline fn Rows.strip(self, place: RowPlace, offset: Int) -> Strip {
  row = @row(place.at)
  strip = Strip { low: row.low, offset, size: row.size, count: 1 }
  if place.step == 0 { return Strip { ..strip, count: place.siblings + 1 } }
  if place.at < @band.from.int() or place.at >= @band.to.int() { return strip }
  count = min(place.siblings + 1, @band.to.int() - place.at)
  Strip { ..strip, count, slope: @band.slope.int() }
}

// Returns the row's next sibling, if that's the next listed row before the band, and isn't empty.
pub inline fn Rows.next_listed(self, place: RowPlace) -> Row? {
  if place.siblings == 0 or place.step == 0 or place.at >= @band.from.int() - 1 { return none }
  row = @listed_row(place.at + 1)
  if row.size > 0 { row } else { none }
}
