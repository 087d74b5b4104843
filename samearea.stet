// Reduces a polygon's corners without changing the area of any of its rings.

pub module

import ./geometry/fraction
import ./geometry/point
import ./geometry/polygon as polygons
import ./geometry/ratio
import ./reduce/greedy

pub type Fraction = fraction.Fraction
pub type Point = point.Point
pub type Polygon = polygons.Polygon
pub type Position = polygons.Position
pub type Flaw = polygons.Flaw
pub type Simplified = greedy.Simplified
pub type Step = greedy.Step
pub type Stop = greedy.Stop

// Only claims use this.
pub type Ratio = ratio.Ratio

// Why `simplify` couldn't start.
pub type BadRequest = pin_is_not_a_vertex(Point)

pub BadRequest is Shown {
  fn text(self) -> Text {
    match self {
      :pin_is_not_a_vertex(pin) => "the pin {pin} isn't a vertex of the polygon"
    }
  }
}

// Removes vertices until all the rings together have `target`, or no move is allowed. Each of
// `pins` is a vertex that has to stay where it is.
pub fn simplify(polygon: Polygon, target: Size, pins: [Point] = []) -> Simplified fails BadRequest {
  greedy.reduce(polygon, target, checked_pins(polygon, pins))
}

// A pin that misses is a mistake, and the vertex that it was meant for would be free to move.
fn checked_pins(polygon: Polygon, pins: [Point]) -> Set<Point> fails BadRequest {
  var vertices = Set<Point>()
  for ring in polygon.rings { vertices.extend(ring) }
  for pin in pins {
    if not vertices.has(pin) { fail :pin_is_not_a_vertex(pin) }
  }

  Set.of(pins)
}
