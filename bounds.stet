// The bounds of an index, as data.

// A constant plus multiples of earlier indexes. `multiples[k]` goes with index k, and those that
// are left off the end are 0.
pub data Bound { constant: Int = 0, multiples: List<Int> = [] }

pub fn Bound.multiple_of(self, index: Size) -> Int { @multiples.get(index) else 0 }

// One index's range. The index is at least each of `lows`, and at most each of `highs`.
pub data Axis { lows: List<Bound>, highs: List<Bound> }
