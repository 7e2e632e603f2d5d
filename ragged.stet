// Arrays whose inner index ranges depend on the outer indexes, stored with no holes.

pub module

import ./bounds
import ./layout
import ./notation
import ./tables

pub type Axis = bounds.Axis
pub type Block = layout.Block
pub type Bound = bounds.Bound
pub type Layout<rank> = layout.Layout<rank>
pub type LayoutError = tables.LayoutError
pub type Mistake = notation.Mistake
pub type NotationError = notation.NotationError
pub type Run<rank> = layout.Run<rank>
pub type Runs<rank> = layout.Runs<rank>
