// A ring that can lose vertices in constant time.

import ../geometry/area { after, before, collapse_keeps_area, doubled_area, keeps_area }
import ../geometry/around { following, preceding }
import ../geometry/collapse { Window }
import ../geometry/moves { Path, collapsed, path_at }
import ../geometry/point { Point }

// A vertex keeps the slot that it started in, so the slots in use are in the ring's order.
pub data Slot { point: Point, previous: Size, next: Size, is_used: Bool }

pub type Ring {
  pub readonly slots: List<Slot>,
  first: Size,
  pub readonly size: Size,
  // The ring as a plain list, and the slot of each of its vertices.
  pub readonly vertices: ProofOnly<List<Point>>,
  order: ProofOnly<List<Size>>,
}
  claim @size >= 3 and @vertices.size == @size and @order.size == @size and @order[0] == @first
  claim every at in 0..@size {
    @slots.get(@order[at]) is some(slot)
      and slot.is_used
      and slot.point == @vertices[at]
      and slot.previous == @order[before(at, @size)]
      and slot.next == @order[after(at, @size)]
  }
  claim every j in 0..@size {
    every i in 0..j { @order[i] < @order[j] }
  }
  claim every at, slot in @slots {
    if slot.is_used { @order.has(at) }
  }

pub fn Ring.new(points: [Point]) -> Ring {
  require points.size >= 3
  claim result.vertices == points and result.slots.size == points.size
  claim every at in 0..points.size {
    result.slots[at].is_used
      and result.slots[at].point == points[at]
      and result.slots[at].next == after(at, points.size)
  }

  slots = List.filled_by(points.size, at => Slot {
    point: points[at],
    previous: preceding(at, points.size),
    next: following(at, points.size),
    is_used: true,
  })

  spec order = range_list(0, points.size)
  Ring {
    slots,
    first: 0,
    size: points.size,
    vertices: proof_only(points),
    order: proof_only(order),
  }
}

pub fn Ring.has(self, slot: Size) -> Bool { slot < @slots.size and @slots[slot].is_used }
pub fn Ring.point(self, slot: Size) -> read Point { @slots[slot].point }
pub fn Ring.previous(self, slot: Size) -> Size { @slots[slot].previous }
pub fn Ring.next(self, slot: Size) -> Size { @slots[slot].next }

// The four vertices, a to d, of the move whose b is in this slot.
pub fn Ring.move_vertices(self, b: Size) -> (read Point, read Point, read Point, read Point) {
  c = @next(b)
  (@point(@previous(b)), @point(b), @point(c), @point(@next(c)))
}

// The slots that its three edges start at, which are those of a, b and c.
pub fn Ring.move_edges(self, b: Size) -> [Size; 3] { [@previous(b), b, @next(b)] }

pub fn Ring.window(self, slot: Size) -> Window {
  (a, b, c, d) = @move_vertices(slot)
  Window(a, b, c, d)
}

pub fn Ring.can_collapse(self, b: Size) -> Bool { @has(b) and @size > 3 }

// Replaces the vertex in slot `b`, and the one after it, with `e`, which takes over the slot.
pub fn Ring.collapse(edit self, b: Size, e: Point) {
  require @can_collapse(b)
  proved require @keeps_area_with(b, e)
  claim @is_collapse_of(old self, b, e)
  claim @vertices == collapsed(old @vertices, (old self).index_of(b), e)
  claim @is_relinked_from(old self, b, e)

  c = @next(b)
  d = @next(c)
  spec at = @index_of(b)
  spec gone = after(at, @size)
  prove @order[at] == b and @order[gone] == c and @order[after(gone, @size)] == d
  proof collapse_keeps_area(@vertices, at, e)

  @slots[b].point = e
  @slots[b].next = d
  @slots[c].is_used = false
  @slots[d].previous = b
  if @first == c { @first = d }
  @size -= 1
  @vertices = proof_only(@vertices.with_item_at(at, e).without(gone))
  @order = proof_only(@order.without(gone))
}

pub fn Ring.points(self) -> List<Point> {
  claim result == @vertices

  var points = List<Point>(), slot = @first
  for at in 0..@size {
    invariant points == @vertices[..at] and (at == @size or slot == @order[at])

    points.push(@point(slot))
    slot = @next(slot)
  }

  points
}

pub spec fn Ring.keeps_area_with(self, b: Size, e: Point) -> Bool {
  @slots.get(b) is some(at_b)
    and @slots.get(at_b.previous) is some(at_a)
    and @slots.get(at_b.next) is some(at_c)
    and @slots.get(at_c.next) is some(at_d)
    and keeps_area(at_a.point, at_b.point, at_c.point, at_d.point, e)
}

// The ring has one vertex fewer and the same area. It gained only `e`, and lost only the vertex in
// slot `b` and the next.
pub spec fn Ring.is_collapse_of(self, earlier: Ring, b: Size, e: Point) -> Bool {
  earlier.slots.get(b) is some(at_b)
    and earlier.slots.get(at_b.next) is some(at_c)
    and @size == earlier.size - 1
    and doubled_area(@vertices).equals(doubled_area(earlier.vertices))
    and @vertices.has(e)
    and (every vertex in @vertices { vertex == e or earlier.vertices.has(vertex) })
    and every vertex in earlier.vertices {
      @vertices.has(vertex) or vertex == at_b.point or vertex == at_c.point
    }
}

// The vertex in slot `b` has moved to `e`, the next one has gone, and no other slot has changed.
pub spec fn Ring.is_relinked_from(self, earlier: Ring, b: Size, e: Point) -> Bool {
  c = earlier.slot(b).next
  d = earlier.slot(c).next
  @slots.size == earlier.slots.size and every at in 0..@slots.size {
    @slots[at].is_used == (earlier.slots[at].is_used and at != c)
      and @slots[at].point == (if at == b { e } else { earlier.slots[at].point })
      and @slots[at].next == (if at == b { d } else { earlier.slots[at].next })
      and @slots[at].previous == (if at == d { b } else { earlier.slots[at].previous })
  }
}

pub spec fn Ring.slot(self, at: Int) -> Slot { @slots.get(at) else @slots[@first] }

// Where a slot's vertex is in the plain list.
pub spec fn Ring.index_of(self, slot: Size) -> Size {
  claim result < @size

  @order.find(slot) else 0
}

pub spec fn Ring.slot_of(self, index: Int) -> Size { @order.get(index) else 0 }

pub spec fn Ring.path(self, b: Size) -> Path {
  c = @slot(@slot(b).next)
  Path { a: @slot(@slot(b).previous).point, b: @slot(b).point, c: c.point, d: @slot(c.next).point }
}

pub proof fn Ring.links_follow_vertices(self, slot: Size) {
  spec (at, links) = (@index_of(slot), @slot(slot))

  require @has(slot)

  claim @slot_of(at) == slot
    and @vertices[at] == links.point
    and @path(slot) == path_at(@vertices, at)
  claim @has(links.next) and @index_of(links.next) == after(at, @size)
  claim @has(links.previous) and @index_of(links.previous) == before(at, @size)
  claim @slot(links.next).previous == slot and @slot(links.previous).next == slot

  @every_vertex_has_a_slot(after(at, @size))
  @every_vertex_has_a_slot(before(at, @size))
}

pub proof fn Ring.every_vertex_has_a_slot(self, index: Int) {
  require 0 <= index < @size
  claim @has(@slot_of(index)) and @index_of(@slot_of(index)) == index
}

pub proof fn Ring.slots_are_in_order(self, first: Size, second: Size) {
  require @has(first), @has(second)
  claim (@index_of(first) < @index_of(second)) == (first < second)
  claim (@index_of(first) == @index_of(second)) == (first == second)
}
