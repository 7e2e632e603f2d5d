// Converts between tuples of indexes and offsets.
import ./bounds { Axis }
import ./notation { NotationError, parse_axes }
import ./building { LayoutError, build }
import ./tables { Found, Row, Tables }

// No list can be longer than this.
const no_limit = 1 << 56

// Numbers the allowed tuples of `rank` indexes from 0, in order, with the last index moving
// fastest.
pub type Layout<rank> { tables: AnyTables<rank>, entries: Int, pub readonly size: Int }

type AnyTables<rank> = narrow(Tables<i32, rank>) | wide(Tables<Int, rank>)

// Lays out the tuples that these axes allow, outermost first. The tables take as much memory as
// they need, so pass `max_table_entries` if the bounds come from outside.
pub fn Layout.new(axes: [Axis; rank], max_table_entries: Size = no_limit) -> Layout<rank>
    fails LayoutError {
  require rank >= 1

  built = build(axes, max_table_entries)
  tables: AnyTables<rank> = match Tables<i32, rank>.of(built.draft) {
    some(narrow) => :narrow(narrow)
    none => :wide(Tables<Int, rank>.of(built.draft) else panic("the draft's numbers are Ints"))
  }

  Layout { tables, entries: built.entries, size: built.size }
}

// Like `new`, with each axis written as a line such as "-l <= m <= l".
pub fn Layout.parse(lines: [Str; rank], max_table_entries: Size = no_limit) -> Layout<rank>
    fails NotationError | LayoutError {
  require rank >= 1

  Layout.new(parse_axes(lines), max_table_entries)
}

// The size of the tables. An entry takes at most 64 bytes.
pub fn Layout.table_entries(self) -> Int { @entries }

// Returns a tuple's offset, or none if it's outside the bounds.
pub inline fn Layout.offset(self, tuple: [Int; rank]) -> Int? {
  require rank >= 1

  match @tables {
    :narrow(tables) => tables.offset(tuple)
    :wide(tables) => tables.offset(tuple)
  }
}

// Returns the tuple at an offset, or none if the offset isn't in `0..size`.
pub inline fn Layout.tuple(self, offset: Int) -> [Int; rank]? {
  require rank >= 1

  if offset < 0 or offset >= @size { return none }
  @find(offset).tuple
}

inline fn Layout.find(self, offset: Int) -> Found<rank> {
  require rank >= 1

  match @tables {
    :narrow(tables) => tables.find(offset)
    :wide(tables) => tables.find(offset)
  }
}

inline fn Layout.row(self, at: Int) -> Row {
  match @tables {
    :narrow(tables) => tables.row(at)
    :wide(tables) => tables.row(at)
  }
}

// The offsets `offset..offset + size`, of which there's at least one.
pub data Block { offset: Int, size: Int }

// Returns the offsets of all the tuples that begin with these indexes, or none if no tuple does.
pub fn Layout.block(self, prefix: [Int]) -> Block? {
  if prefix.size > rank { return none }
  if rank >= 1 and prefix.size == rank {
    var tuple = [0; rank]
    tuple.copy_from(prefix)
    return Block { offset: try @offset(tuple), size: 1 }
  }

  (offset, size) = try match @tables {
    :narrow(tables) => tables.under(prefix)
    :wide(tables) => tables.under(prefix)
  }

  if size == 0 { none } else { Block { offset, size } }
}

// All the tuples that differ from `first` in the last index alone. The one at `offset + k` has a
// last index that's k more than that of `first`. A run is never empty.
pub data Run<rank> { first: [Int; rank], offset: Int, size: Int }

// The least and the greatest value of the last index.
pub fn Run.low(self) -> Int {
  require rank >= 1

  @first[rank - 1]
}

pub fn Run.high(self) -> Int {
  require rank >= 1

  @low() + (@size - 1)
}

// The offset of the tuple that has this last index.
pub fn Run.offset_of(self, index: Int) -> Int {
  require rank >= 1, @low() <= index <= @high()

  @offset + (index - @low())
}

// Returns the run whose tuples begin with these indexes, or none if no tuple does.
pub fn Layout.run(self, prefix: [Int; rank - 1]) -> Run<rank>? {
  require rank >= 1

  row = try match @tables {
    :narrow(tables) => tables.row_after(prefix)
    :wide(tables) => tables.row_after(prefix)
  }

  if row.size == 0 { return none }

  var first = [row.low; rank]
  for axis, index in prefix { first[axis] = index }
  Run { first, offset: row.start, size: row.size }
}

// Goes through every run, in the order of their offsets.
pub fn Layout.runs(self) -> Runs<rank> {
  require rank >= 1

  Runs { layout: self, previous: Found { tuple: [0; rank], row: 0, row_step: 0, last_sibling: 0 } }
}

// `previous` is the previous run's first tuple, and `offset` is where that run ends.
pub type Runs<rank> { layout: read Layout<rank>, previous: Found<rank>, offset: Int = 0 }
  where rank >= 1

pub Runs<rank> is Iterator {
  inline fn next(edit self) -> Run<rank>? {
    // Usually the next run is the previous one's sibling. Otherwise its offset says which it is.
    var size = 0
    if rank >= 2 and @previous.tuple[rank - 2] < @previous.last_sibling {
      @previous.tuple[rank - 2] += 1
      @previous.row += @previous.row_step
      row = @layout.row(@previous.row)
      (@previous.tuple[rank - 1], size) = (row.low, row.size)
    }

    if size == 0 {
      if @offset == @layout.size { return none }
      @previous = @layout.find(@offset)
      size = @layout.row(@previous.row).size
    }

    run = Run { first: @previous.tuple, offset: @offset, size }
    @offset += size
    run
  }
}
