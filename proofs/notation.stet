// How a bound's value follows from its numbers, for spelling out an `abs`.
part of notation

proof fn values_add_up(sum: Bound, bound: Sum, multiple: Int, other: Bound, earlier: [Int]) {
  require sum.constant == bound.constant.written + bound.constant.inset + multiple * other.constant
  require every at in 0..earlier.size {
    (sum.multiples.get(at) else 0)
      == (bound.multiples.get(at) else 0) + multiple * (other.multiples.get(at) else 0)
  }

  claim sum.value_after(earlier)
    == bound.value_after(earlier) + multiple * other.value_after(earlier)

  if earlier.size > 0 {
    values_add_up(sum, bound, multiple, other, earlier[..earlier.size - 1])
  }
}
