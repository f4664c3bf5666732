// The exact subdivision of the plane by a set of labeled lines.

pub module

import ./geometry/equation
import ./geometry/fraction

pub type Fraction = fraction.Fraction
pub type Point = equation.Point
pub type Equation = equation.Equation
pub type Side = equation.Side
