// Arrays whose inner index ranges depend on the outer indexes, stored with no holes.

pub module

import ./bounds
import ./notation

pub type Axis = bounds.Axis
pub type Bound = bounds.Bound
pub type Mistake = notation.Mistake
pub type NotationError = notation.NotationError
