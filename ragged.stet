// Arrays whose inner index ranges depend on the outer indexes, stored with no holes.

pub module

import ./array
import ./bounds
import ./layout
import ./notation
import ./building

pub type Array<T: Owned, rank> = array.Array<T, rank>
pub type Axis = bounds.Axis
pub type Block = layout.Block
pub type Bound = bounds.Bound
pub type Condition = bounds.Condition
pub type Layout<rank> = layout.Layout<rank>
pub type LayoutError = building.LayoutError
pub type Mistake = notation.Mistake
pub type NotationError = notation.NotationError
pub type OutOfBounds = array.OutOfBounds
pub type Run<rank> = layout.Run<rank>
pub type Runs<rank> = layout.Runs<rank>
pub type Step = bounds.Step
pub type WrongSize = array.WrongSize
