// A sparse board that indexes its occupied cells by row, column and both diagonals.

pub module

import ./geometry

pub type Point = geometry.Point
pub type Axis = geometry.Axis
pub type Direction = geometry.Direction
