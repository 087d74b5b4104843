// Reduces a polygon's corners without changing the area of any of its rings.

pub module

import ./geometry/fraction
import ./geometry/point
import ./geometry/polygon as polygons
import ./geometry/ratio
import ./reduce/greedy

pub type Fraction = fraction.Fraction
pub type Point = point.Point
pub type Polygon = polygons.Polygon
pub type Position = polygons.Position
pub type Flaw = polygons.Flaw
pub type Simplified = greedy.Simplified
pub type Step = greedy.Step
pub type Stop = greedy.Stop

// Only claims use this.
pub type Ratio = ratio.Ratio

// Removes vertices until all the rings together have `target`, or no move is allowed.
pub fn simplify(polygon: Polygon, target: Size) -> Simplified { greedy.reduce(polygon, target) }
