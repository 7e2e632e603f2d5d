#!/bin/sh
# Proves a user's claims that rest on the package's own. The prover takes less for granted in a
# project that imports the package, so a proof that passes here can still fail there.
set -e
package=$PWD
work=$(mktemp -d)
trap 'rm -rf "$work"' EXIT

stet new "$work/project" tool empty >/dev/null
cd "$work/project"
stet add "$package" local/ragged

cat >src/main.stet <<'END'
import local/ragged { Array, Axis, Layout }

pub fn entries(axes: [Axis; 3], limit: Size) -> Int {
  claim if succeeds { result <= limit }

  Layout.new(axes, limit).table_entries()
}

pub fn has_slot(layout: Layout<3>, tuple: [Int; 3]) -> Bool {
  claim never panics
  claim result == layout.allows(tuple)

  layout.offset(tuple) is not none
}

pub fn there_and_back(layout: Layout<3>, offset: Int) -> Int? {
  claim if 0 <= offset < layout.size { result == offset }

  layout.offset(try layout.tuple(offset))
}

pub fn start_of_run(layout: Layout<3>, prefix: [Int; 2]) -> [Int; 3]? {
  claim if result is some(first) { first[..2] == prefix[..] }

  layout.run(prefix)?.first
}

pub fn filled_with_orders(layout: Layout<3>, tuple: [Int; 3]) -> Int? {
  claim if layout.allows(tuple) { result == tuple[2] }

  Array.filled_by(layout, ([_, _, m]) => m).get(tuple)
}

pub fn stored(take array: Array<Int, 3>, tuple: [Int; 3], value: Int) -> Int? {
  claim if succeeds { result == value }

  array.set(tuple, value)
  array.get(tuple)
}

pub fn is_kept(array: Array<Int, 3>, layout: Layout<3>, tuple: [Int; 3]) -> Bool {
  claim result

  carried = array.with_layout(layout, 0)
  before = array.get(tuple) else return true
  after = carried.get(tuple) else return true
  after == before
}

fn main() {}
END
stet prove src/main.stet
