// A ring that can lose vertices in constant time.

import ../geometry/collapse { Window }
import ../geometry/point { Point }

// A vertex keeps the slot that it started in, so the slots in use are in the ring's order.
type Slot { point: Point, previous: Size, next: Size, is_used: Bool }

pub type Ring { slots: List<Slot>, pub readonly size: Size }

pub fn Ring.new(points: [Point]) -> Ring {
  require points.size >= 3

  last = points.size - 1
  slots = List.filled_by(points.size, at => Slot {
    point: points[at],
    previous: if at == 0 { last } else { at - 1 },
    next: if at == last { 0 } else { at + 1 },
    is_used: true,
  })

  Ring { slots, size: points.size }
}

pub fn Ring.has(self, slot: Size) -> Bool { slot < @slots.size and @slots[slot].is_used }
pub fn Ring.point(self, slot: Size) -> read Point { @slots[slot].point }
pub fn Ring.previous(self, slot: Size) -> Size { @slots[slot].previous }
pub fn Ring.next(self, slot: Size) -> Size { @slots[slot].next }

// The four vertices of which `b` is the second.
pub fn Ring.window(self, b: Size) -> Window {
  c = @next(b)
  Window(@point(@previous(b)), @point(b), @point(c), @point(@next(c)))
}

pub fn Ring.can_collapse(self, b: Size) -> Bool { @has(b) and @size > 3 }

// Replaces the vertex in slot `b`, and the one after it, with `e`, which takes over the slot.
pub fn Ring.collapse(edit self, b: Size, take e: Point) {
  require @can_collapse(b)

  c = @next(b)
  d = @next(c)
  @slots[b].point = e
  @slots[b].next = d
  @slots[c].is_used = false
  @slots[d].previous = b
  @size -= 1
}

pub fn Ring.points(self) -> List<Point> {
  var points = List<Point>()
  for slot in @slots {
    if slot.is_used { points.push(slot.point) }
  }

  points
}
