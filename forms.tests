// Lays out the same bounds in each form of table.
import ./bounds { Axis }
import ./layout { Layout }

// The first is what a caller gets, which is flat if it can be. The second has the shared tables.
pub fn both_forms<rank>(axes: [Axis; rank]) -> List<Layout<rank>> {
  require rank >= 1

  [Layout.new(axes), Layout.built(axes, 1 << 56, may_be_flat: false)]
}
