// The last level of the tables, which has the last axis's range after each kind of prefix.
//
// That range is a row. It's in rungs, and not in indexes, as ladders.stet explains.
import ./counted { Cell, Counted, Entry, is_rising }

// The rungs `low..low + size`, and the running count at the first. An empty row's `low` is 0.
pub data Row { low: Int, start: Int, size: Int }

pub inline fn Row.shifted(self, shift: Int) -> Row { Row { ..self, start: @start + shift } }

// Returns the running count at one of the row's rungs, or none for any other rung.
pub inline fn Row.count_at(self, rung: Int) -> Int? {
  if rung < @low or rung > @low + (@size - 1) { return none }
  @start + (rung - @low)
}

// A stretch of rows that need no entries, since they all have one size, and each starts `slope`
// rungs after the one before. They're the rows `from..to`, and the counts `start..end`.
pub data Band<N: Cell> { from: N, to: N, start: N, end: N, low: N, slope: N, size: N }

// How many of a band's rows don't count as entries. A level's only row may be kept as a band of
// one, but that saves nothing, so it counts like any other row.
pub fn free_rows(band_rows: i128) -> i128 {
  if band_rows > 1 { band_rows } else { 0 }
}

fn Band.stored<N: Cell>(band: Band<Int>) -> Band<N>? {
  Band {
    from: try N.holding(band.from),
    to: try N.holding(band.to),
    start: try N.holding(band.start),
    end: try N.holding(band.end),
    low: try N.holding(band.low),
    slope: try N.holding(band.slope),
    size: try N.holding(band.size),
  }
}

spec fn Band.holds(self, band: Band<Int>) -> Bool {
  @from.int() == band.from
    and @to.int() == band.to
    and @start.int() == band.start
    and @end.int() == band.end
    and @low.int() == band.low
    and @slope.int() == band.slope
    and @size.int() == band.size
}

inline fn Band.row(self, position: Int) -> Row {
  Row {
    low: @low.int() + position * @slope.int(),
    start: @start.int() + position * @size.int(),
    size: @size.int(),
  }
}

// `listed` has the rows before and after the band, and its counts leave the band out. An entry only
// stores its row's `low`, since the counts give its size. If there's no band, an empty one comes
// after all the rows.
pub data DraftRows { listed: List<Entry<Int, Int>>, band: Band<Int> }

pub spec fn DraftRows.is_sound(self) -> Bool {
  is_rising(@listed)
    and 0 <= @band.from <= @band.to
    and @band.from < @listed.size
    and @band.start == @listed[@band.from].start
    and @band.size > 0
    and @band.end == @band.start + (@band.to - @band.from) * @band.size
}

pub spec fn fits(number: Int) -> Bool { Int.min_value() <= number <= Int.max_value() }

// Whether each row's last rung fits in an Int, even if the row is empty.
pub spec fn ends_fit(listed: [Entry<Int, Int>]) -> Bool {
  every at in 0..listed.size - 1 {
    fits(listed[at].item + (listed[at + 1].start - listed[at].start) - 1)
  }
}

// Whether the numbers that a lookup works out fit in an Int.
pub spec fn DraftRows.is_in_range(self) -> Bool {
  rise = (@band.to - @band.from - 1) * @band.slope
  ends_fit(@listed)
    and fits(@count())
    and fits(@start_of(@count()))
    and fits(@band.low + @band.size - 1)
    and (@band.from == @band.to
      or (fits(rise) and fits(@band.low + rise) and fits(@band.low + rise + @band.size - 1)))
}

pub spec fn DraftRows.count(self) -> Int { @listed.size - 1 + (@band.to - @band.from) }

// The running count at a row, or the total if `at` is the number of rows.
pub spec fn DraftRows.start_of(self, at: Int) -> Int {
  if at <= @band.from { return @listed.get(at)?.start else 0 }
  if at <= @band.to { return @band.start + (at - @band.from) * @band.size }
  (@listed.get(at - (@band.to - @band.from))?.start else 0) + (@band.end - @band.start)
}

pub spec fn DraftRows.size_of(self, at: Int) -> Int { @start_of(at + 1) - @start_of(at) }

pub spec fn DraftRows.low_of(self, at: Int) -> Int {
  if at < @band.from { return @listed.get(at)?.item else 0 }
  if at < @band.to { return @band.low + (at - @band.from) * @band.slope }
  @listed.get(at - (@band.to - @band.from))?.item else 0
}

pub proof fn row_fits(rows: DraftRows, at: Int) {
  require rows.is_sound(), rows.is_in_range(), 0 <= at < rows.count()
  claim 0 <= rows.start_of(at) <= rows.start_of(at + 1) <= Int.max_value()
  claim fits(rows.low_of(at)) and fits(rows.low_of(at) + rows.size_of(at) - 1)
  claim if rows.band.from <= at < rows.band.to { fits((at - rows.band.from) * rows.band.slope) }
}

pub fn DraftRows.start(self, at: Int) -> Int {
  claim result == @start_of(at)
  claim if @is_sound() { 0 <= at <= @count() }

  if at <= @band.from { return @listed[at].start }
  if at <= @band.to { return @band.start + (at - @band.from) * @band.size }
  @listed[at - (@band.to - @band.from)].start + (@band.end - @band.start)
}

// A draft's rows, in cells of type N.
pub type Rows<N: Cell> {
  listed: Counted<N, N>,
  band: Band<N>,
  pub readonly draft: ProofOnly<DraftRows>,
}
  claim @band.holds(@draft.band)
  claim @listed.entries.size == @draft.listed.size and every at, entry in @draft.listed {
    @listed.entries[at].start.int() == entry.start and @listed.entries[at].item.int() == entry.item
  }

// Returns none if some number doesn't fit in an N.
pub fn Rows.of(draft: DraftRows) -> Rows<N>? {
  claim if result is some(rows) { identical(rows.draft, draft) }

  band = try Band<N>.stored(draft.band)
  listed = try Counted<N, N>.of(draft.listed, low => N.holding(low))
  Rows { listed, band, draft: proof_only(draft) }
}

// Whether this is row number `at`, with `shift` added to its running count.
pub spec fn DraftRows.has_row(self, at: Int, row: Row, shift: Int) -> Bool {
  row.low == @low_of(at) and row.start == @start_of(at) + shift and row.size == @size_of(at)
}

pub inline fn Rows.row(self, at: Int) -> Row {
  claim if @draft.is_sound() { @draft.has_row(at, result, 0) }

  @with_row(at, row => row)
}

// Calls `use` with a row. Each kind of row gets its own copy of that code, in which the compiler
// still knows how large the numbers can be.
pub inline fn Rows.with_row<N: Cell, R>(self, at: Int, use: fn(Row) -> R) -> R {
  proof if @draft.is_sound() and @draft.is_in_range() and 0 <= at < @draft.count() {
    row_fits(@draft, at)
  }

  if at < @band.from.int() { return use(@listed_row(at)) }
  if at < @band.to.int() { return use(@band.row(at - @band.from.int())) }

  row = @listed_row(at - (@band.to.int() - @band.from.int()))
  use(row.shifted(@band.end.int() - @band.start.int()))
}

inline fn Rows.listed_row(self, at: Int) -> Row {
  Entry { start, item: low } = @listed.entries[at]
  Row { low: low.int(), start: start.int(), size: @listed.start(at + 1) - start.int() }
}

// Returns the row that has tuple number `count`, and that tuple's last rung.
pub inline fn Rows.find(self, count: Int) -> (Int, Int) {
  claim if @draft.is_sound() and 0 <= count < @draft.start_of(@draft.count()) {
    (at, rung) = result
    0 <= at < @draft.count()
      and @draft.start_of(at) <= count < @draft.start_of(at + 1)
      and rung == @draft.low_of(at) + (count - @draft.start_of(at))
  }

  if count < @band.start.int() { return @find_listed(count) }
  if count >= @band.end.int() { return @find_after_band(count) }

  position = (count - @band.start.int()) / @band.size.int()
  row = @band.row(position)
  (@band.from.int() + position, row.low + (count - row.start))
}

inline fn Rows.find_listed(self, count: Int) -> (Int, Int) {
  at = @listed.find(count)
  Entry { start, item: low } = @listed.entries[at]
  (at, low.int() + (count - start.int()))
}

fn Rows.find_after_band(self, count: Int) -> (Int, Int) {
  (at, rung) = @find_listed(count - (@band.end.int() - @band.start.int()))
  (at + (@band.to.int() - @band.from.int()), rung)
}

// Where a tuple's row is. After it come `siblings` more that differ only in the last rung but one,
// and they're `rows_apart` from one another. That's 1, or 0 if they all repeat this row.
pub data RowPlace { at: Int = 0, rows_apart: Int = 0, siblings: Int = 0 }

// `count` runs of one size, side by side. Each one's last rung but one is 1 more than that of the
// run before it, and its last rung starts `slope` later.
pub data Strip { low: Int = 0, offset: Int = 0, size: Int = 0, count: Int = 0, slope: Int = 0 }

pub spec fn DraftRows.is_in_strip(self, at: Int, strip: Strip, position: Int) -> Bool {
  @size_of(at) == strip.size and @low_of(at) == strip.low + position * strip.slope
}

// A strip has more than one row only if they're the same row, or in the band.
pub spec fn DraftRows.may_have_strip(self, place: RowPlace, count: Int) -> Bool {
  1 <= count <= place.siblings + 1
    and (count == 1 or place.rows_apart == 0 or place.at >= @band.from)
}

// Whether the strip has the row at this place, and some of its siblings.
pub spec fn DraftRows.has_strip(self, place: RowPlace, strip: Strip) -> Bool {
  @may_have_strip(place, strip.count)
    and @is_in_strip(place.at, strip, 0)
    and every position in 0..strip.count {
      @is_in_strip(place.at + position * place.rows_apart, strip, position)
    }
}

// The longest strip that's known to start at a row, which is at this offset.
pub inline fn Rows.strip(self, place: RowPlace, offset: Int) -> Strip {
  claim result.offset == offset
  claim if @draft.is_sound() and 0 <= place.rows_apart <= 1 and place.siblings >= 0 {
    @draft.has_strip(place, result)
  }

  row = @row(place.at)
  strip = Strip { low: row.low, offset, size: row.size, count: 1 }
  if place.rows_apart == 0 { return Strip { ..strip, count: place.siblings + 1 } }
  if place.at < @band.from.int() or place.at >= @band.to.int() { return strip }
  count = min(place.siblings + 1, @band.to.int() - place.at)
  Strip { ..strip, count, slope: @band.slope.int() }
}

// Returns the row's next sibling, if that's the next listed row before the band, and isn't empty.
pub inline fn Rows.next_listed(self, place: RowPlace) -> Row? {
  claim if @draft.is_sound() and result is some(row) {
    @draft.has_row(place.at + 1, row, 0)
      and row.size > 0
      and place.siblings != 0
      and place.rows_apart != 0
      and place.at + 1 < @draft.band.from
  }

  if place.siblings == 0 or place.rows_apart == 0 or place.at >= @band.from.int() - 1 {
    return none
  }

  row = @listed_row(place.at + 1)
  if row.size > 0 { row } else { none }
}
