// A tabletop maze that rearranges its walls behind a wandering robot, always out of sight and
// always leaving a way home.

pub module

import ./core/layout
import ./core/squares

pub type Side = layout.Side

pub type Square = squares.Square
pub type Squares = squares.Squares
pub type Layout = layout.Layout
pub type LayoutError = layout.LayoutError
