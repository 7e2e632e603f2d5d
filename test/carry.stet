// Carries large arrays on several cores, between the two forms of table, and checks every value.
// With more than about a thousand values of n, these bounds get the general tables. Some go in
// steps.
import ragged { Array, Layout }

data Shape { count: Int, degrees: Int, orders: Int, l_step: Int = 1, m_step: Int = 1 }

fn Shape.layout(self) -> Layout<3> {
  Layout.parse([
    "0 <= n < {@count}",
    "0 <= l < {@degrees}" + if @l_step > 1 { ", l = n mod {@l_step}" } else { "" },
    "max(-l, -{@orders}) <= m <= min(l, {@orders})"
      + if @m_step > 1 { ", m = l mod {@m_step}" } else { "" },
  ])
}

fn Shape.skips(self, n: Int, l: Int, m: Int) -> Bool {
  (l - n) % @l_step != 0 or (m - l) % @m_step != 0
}

// This is different for each tuple, and is never the fill.
fn value_at(n: Int, l: Int, m: Int) -> Int { (n << 32) + (l << 16) + (m + l) }

fn check_carry(from: Shape, to: Shape) {
  array = Array.filled_by(from.layout(), ([n, l, m]) => value_at(n, l, m))
  carried = array.with_layout(to.layout(), -1)

  var offset = 0
  for n in 0..to.count {
    for l in 0..to.degrees {
      for m in max(-l, -to.orders)..=min(l, to.orders) {
        if to.skips(n, l, m) { continue }

        was_allowed =
          n < from.count and l < from.degrees and m.abs() <= from.orders and not from.skips(n, l, m)
        expected = if was_allowed { value_at(n, l, m) } else { -1 }
        if carried.values()[offset] != expected { panic("{from} to {to} is wrong at {[n, l, m]}") }
        offset += 1
      }
    }
  }

  if offset != carried.values().size { panic("{to} has the wrong size") }
}

fn main() {
  shapes = [
    Shape { count: 500, degrees: 70, orders: 70 },
    Shape { count: 900, degrees: 90, orders: 10 },
    Shape { count: 3000, degrees: 30, orders: 30 },
    Shape { count: 2000, degrees: 120, orders: 4 },
    Shape { count: 600, degrees: 80, orders: 80, m_step: 2 },
    Shape { count: 800, degrees: 70, orders: 50, m_step: 2 },
    Shape { count: 4000, degrees: 60, orders: 40, l_step: 2, m_step: 3 },
  ]

  for from in shapes {
    for to in shapes { check_carry(from, to) }
  }
}
