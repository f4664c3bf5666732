// The exact subdivision of the plane by a set of labeled lines.

pub module

import ./geometry/fraction

pub type Fraction = fraction.Fraction
