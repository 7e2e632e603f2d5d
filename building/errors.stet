// Why bounds can't be laid out.
part of building

// An axis is given by its position, counting from 0.
pub type LayoutError =
  | unbounded(Size)
  | not_earlier(Size)
  | bound_overflows
  | too_many_tuples
  | tables_too_large(Size)
  | bad_step(Size)
  | condition_not_earlier(Size)

LayoutError is Shown {
  fn text(self) -> Text {
    match self {
      :unbounded(axis) => "axis {axis} needs both a lower and an upper bound"
      :not_earlier(axis) => "a bound of axis {axis} uses an index that doesn't come before it"
      :bound_overflows => "a bound's sum doesn't fit in an Int"
      :too_many_tuples => "the number of tuples doesn't fit in an Int"
      :tables_too_large(limit) => "the tables need more entries than max_table_entries, {limit}"
      :bad_step(axis) => "the condition of axis {axis} has a step below 1"
      :condition_not_earlier(axis) =>
        "the condition of axis {axis} uses an index that doesn't come before it"
    }
  }
}
