// Reduces a polygon's corners without changing the area of any of its rings.

pub module

import ./geometry/fraction
import ./geometry/point
import ./geometry/polygon as polygons
import ./geometry/ratio

pub type Fraction = fraction.Fraction
pub type Point = point.Point
pub type Polygon = polygons.Polygon
pub type Position = polygons.Position
pub type Flaw = polygons.Flaw

// Only claims use this.
pub type Ratio = ratio.Ratio
