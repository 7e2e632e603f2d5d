// The limit on the tables: what counts toward it, and what it refuses.
import ./layout { Layout }

test "a long band is let through by a small limit" {
  rows = "0 <= i < 1000000000"
  whole = Layout.parse([rows, "i - 2 <= j <= i + 2"], 100)
  expect whole.size == 5_000_000_000
  expect whole.offset([999_999_999, 1_000_000_001]) == 4_999_999_999

  cut_off = Layout.parse([rows, "max(0, i - 2) <= j <= min(999999999, i + 2)"], 100)
  expect cut_off.size == 4_999_999_994
}
