// Reduces a polygon's corners without changing the area of any of its rings.

pub module

import ./geometry/fraction
import ./geometry/point
import ./geometry/ratio

pub type Ratio = ratio.Ratio

pub type Fraction = fraction.Fraction
pub type Point = point.Point
