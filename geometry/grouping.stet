// Chooses which boxes go together in a tree. A poor choice would only make searches slow.

import sorted
import ./bounds { Bounds }
import ./rounding { to_float }

// Returns the number of the box to put at each leaf, in a tree that has `leaves` leaves.
pub fn order_by_place(boxes: [Bounds], leaves: Size) -> List<Size> {
  claim result.size == boxes.size

  var items = List<Size>.filled_by(boxes.size, item => item)
  xs = boxes.map(box => Span(box.left, box.right))
  ys = boxes.map(box => Span(box.bottom, box.top))
  group_by_place(edit items, xs, ys, leaves)
  items
}

// Roughly where a box is along one axis.
type Span { middle: F64, length: F64 }

fn Span.new(low: Int, high: Int) -> Span {
  (from, to) = (to_float(low), to_float(high))
  Span { middle: from / 2.0 + to / 2.0, length: to - from }
}

// Orders the items under a node that has `leaves` leaves, so that each child gets one side of the
// region. The cut goes the way that passes through fewer boxes, which doesn't depend on the units
// of x and y. Cutting across long edges would leave both children as large as their parent.
fn group_by_place(edit items: [Size], xs: [Span], ys: [Span], leaves: Size) {
  decreases leaves

  if items.size <= 2 or leaves <= 2 { return }
  half = min(leaves / 2, items.size)
  if half < items.size {
    (first, second) = if cost_of_cut(items, xs) < cost_of_cut(items, ys) {
      (xs, ys)
    } else {
      (ys, xs)
    }

    sorted.select_nth(edit items, half, (a, b) => {
      (first[a].middle, second[a].middle) < (first[b].middle, second[b].middle)
    })
  }

  group_by_place(edit items[..half], xs, ys, leaves / 2)
  group_by_place(edit items[half..], xs, ys, leaves / 2)
}

// About how many boxes a cut would pass through. Where that's the same both ways, as for points,
// the cut goes across the wider spread.
fn cost_of_cut(items: [Size], spans: [Span]) -> (F64, F64) {
  var low = F64.infinity(), high = -F64.infinity(), total = 0.0
  for item in items {
    low = min(low, spans[item].middle)
    high = max(high, spans[item].middle)
    total += spans[item].length
  }

  (if high > low { total / (high - low) } else { F64.infinity() }, low - high)
}
