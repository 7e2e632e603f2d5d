// Builds the largest tables that the default limit allows, and then one entry more with a higher
// limit. Each takes about a gigabyte.
import ragged { Layout }

fn check(layout: Layout<2>, entries: Int, size: Int) {
  if layout.table_entries() != entries { panic("{layout.table_entries()} entries, not {entries}") }
  if layout.size != size { panic("{layout.size} tuples, not {size}") }

  last = entries - 2
  if layout.offset([last, last]) != size - 1 { panic("the last tuple isn't in the last slot") }
}

fn main() {
  check(Layout.parse(["0 <= a < 24999999", "0 <= b <= a"]), 25_000_000, 312_499_987_500_000)
  check(
    Layout.parse(["0 <= a < 25000000", "0 <= b <= a"], 25_000_001),
    25_000_001,
    312_500_012_500_000,
  )
}
