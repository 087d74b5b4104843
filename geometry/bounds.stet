// Bounding boxes, and a tree that finds the boxes near a place.
//
// Boxes are rounded, but they only choose what to test exactly. Each side is the rank of an exact
// coordinate, and that never reverses the order of two numbers. So if two shapes touch, their boxes
// do too, and no margin for error is needed.

part proofs/bounds, proofs/boxes

import sorted
import ./plane { Place, Weights, blend, crossing, meet, passes_upward, place, rise }
import ./point { Point }
import ./ratio { Ratio }
import ./rounding { rank, rank_of, ranks_keep_order, to_float }

pub data Bounds { left: Int, bottom: Int, right: Int, top: Int }

pub const nowhere = Bounds {
  left: Int.max_value(),
  bottom: Int.max_value(),
  right: Int.min_value(),
  top: Int.min_value(),
}

pub fn Bounds.of(points: [Point]) -> Bounds {
  claim every point in points { result.contains(box_at(point)) }

  var bounds = nowhere
  for point in points { bounds = bounds.union(Bounds.at(point)) }
  bounds
}

pub fn Bounds.at(point: Point) -> Bounds {
  claim result == box_at(point)

  x = rank(point.scaled_x, point.scale)
  y = rank(point.scaled_y, point.scale)
  Bounds { left: x, bottom: y, right: x, top: y }
}

pub spec fn box_at(point: Point) -> Bounds {
  claim result.left == result.right and result.bottom == result.top
  claim Int.min_value() < result.left < Int.max_value()

  at = place(point)
  x = rank_of(Ratio { top: at.x, bottom: at.scale })
  y = rank_of(Ratio { top: at.y, bottom: at.scale })
  Bounds { left: x, bottom: y, right: x, top: y }
}

pub spec fn box_of(from: Point, to: Point) -> Bounds { box_at(from).union(box_at(to)) }

pub fn Bounds.union(self, other: Bounds) -> Bounds {
  Bounds {
    left: min(@left, other.left),
    bottom: min(@bottom, other.bottom),
    right: max(@right, other.right),
    top: max(@top, other.top),
  }
}

pub spec fn Bounds.contains(self, other: Bounds) -> Bool { @union(other) == self }

pub spec fn Bounds.is_somewhere(self) -> Bool {
  @left <= @right < Int.max_value() and @bottom <= @top
}

pub fn Bounds.overlaps(self, other: Bounds) -> Bool {
  @left <= other.right and other.left <= @right and @bottom <= other.top and other.bottom <= @top
}

pub fn Bounds.overlaps_any(self, region: [Bounds]) -> Bool { region.any(box => @overlaps(box)) }

// Holds a box for each of a fixed number of items. Items are grouped once, by where they start, so
// searches stay quick as long as the boxes stay in the same region.
pub type BoundsTree {
  // Node 1 is the root, node n covers nodes 2n and 2n + 1, and the second half are the leaves.
  nodes: List<Bounds>,
  item_at_leaf: List<Size>,
  node_of_item: List<Size>,
  pub readonly boxes: ProofOnly<List<Bounds>>,
}
  claim @nodes.size >= 2 and @nodes.size % 2 == 0 and @boxes.size <= @nodes.size / 2
  claim @item_at_leaf.size == @boxes.size and @node_of_item.size == @boxes.size
  claim every item, node in @node_of_item {
    @nodes.size / 2 <= node < @nodes.size
      and @item_at_leaf.get(node - @nodes.size / 2) == item
      and @nodes[node] == @boxes[item]
  }
  claim every leaf, item in @item_at_leaf { @node_of_item.get(item) == @nodes.size / 2 + leaf }
  claim every node in 1..@nodes.size / 2 { covers_children(@nodes, node) }

spec fn covers_children(nodes: [Bounds], node: Int) -> Bool {
  1 <= node < nodes.size / 2 and nodes[node] == nodes[2 * node].union(nodes[2 * node + 1])
}

pub fn BoundsTree.new(boxes: [Bounds]) -> BoundsTree {
  claim result.boxes == boxes

  var leaves: Size = 1
  while leaves < boxes.size { leaves *= 2 }

  var item_at_leaf = List<Size>.filled_by(boxes.size, item => item)
  xs = boxes.map(box => Span(box.left, box.right))
  ys = boxes.map(box => Span(box.bottom, box.top))
  group_by_place(edit item_at_leaf, xs, ys, leaves)

  var nodes = List.filled(2 * leaves, nowhere), node_of_item = List<Size>.filled(boxes.size, 0)
  for leaf, item in item_at_leaf {
    invariant every done in 0..leaf { node_of_item.get(item_at_leaf[done]) == leaves + done }
    invariant every other, node in node_of_item {
      node == 0
        or (leaves <= node < leaves + leaf
          and item_at_leaf[node - leaves] == other
          and nodes[node] == boxes[other])
    }

    if node_of_item[item] != 0 { panic("grouping repeats no item") }
    nodes[leaves + leaf] = boxes[item]
    node_of_item[item] = leaves + leaf
  }

  if node_of_item.has(0) { panic("grouping loses no item") }

  for node in reverse 1..leaves {
    invariant every done in node..leaves { covers_children(nodes, done) }

    nodes[node] = nodes[2 * node].union(nodes[2 * node + 1])
  }

  BoundsTree { nodes, item_at_leaf, node_of_item, boxes: proof_only(boxes) }
}

// Roughly where a box is along one axis.
type Span { middle: F64, length: F64 }

fn Span.new(low: Int, high: Int) -> Span {
  (from, to) = (to_float(low), to_float(high))
  Span { middle: from / 2.0 + to / 2.0, length: to - from }
}

// Roughly the length of a box's longer side.
pub fn Bounds.length(self) -> F64 { max(Span(@left, @right).length, Span(@bottom, @top).length) }

// Orders the items under a node that has `leaves` leaves, so that each child gets one side of the
// region. The cut goes the way that passes through fewer boxes, which doesn't depend on the units
// of x and y. Cutting across long edges would leave both children as large as their parent.
fn group_by_place(edit items: [Size], xs: [Span], ys: [Span], leaves: Size) {
  decreases leaves

  if items.size <= 2 or leaves <= 2 { return }
  half = min(leaves / 2, items.size)
  if half < items.size {
    (first, second) = if cost_of_cut(items, xs) < cost_of_cut(items, ys) {
      (xs, ys)
    } else {
      (ys, xs)
    }

    sorted.select_nth(edit items, half, (a, b) => {
      (first[a].middle, second[a].middle) < (first[b].middle, second[b].middle)
    })
  }

  group_by_place(edit items[..half], xs, ys, leaves / 2)
  group_by_place(edit items[half..], xs, ys, leaves / 2)
}

// About how many boxes a cut would pass through. Where that's the same both ways, as for points,
// the cut goes across the wider spread.
fn cost_of_cut(items: [Size], spans: [Span]) -> (F64, F64) {
  var low = F64.infinity(), high = -F64.infinity(), total = 0.0
  for item in items {
    low = min(low, spans[item].middle)
    high = max(high, spans[item].middle)
    total += spans[item].length
  }

  (if high > low { total / (high - low) } else { F64.infinity() }, low - high)
}

pub fn BoundsTree.get(self, item: Size) -> Bounds {
  claim @boxes.get(item) == result

  @nodes[@node_of_item[item]]
}

// A box around all the items.
pub fn BoundsTree.bounds(self) -> Bounds { @nodes[1] }

// A group is the items under one node. They stay the same as their boxes change.
pub spec fn BoundsTree.is_in(self, item: Int, group: Int) -> Bool {
  @node_of_item.get(item) is some(leaf) and is_under(leaf, group)
}

pub spec fn BoundsTree.group_count(self) -> Int { @nodes.size }

pub type Contents = nothing | one(Size) | halves(Size, Size)

// What a group has, apart from items whose boxes are `nowhere`.
pub fn BoundsTree.contents(self, group: Size) -> Contents {
  require group >= 1
  claim if result is :one(item) { item < @boxes.size }
  claim if result is :halves(first, second) { group < first < second < @group_count() }
  claim every item, box in @boxes {
    if @is_in(item, group) and box.is_somewhere() {
      match result {
        :nothing => false
        :one(only) => item == only
        :halves(first, second) => @is_in(item, first) or @is_in(item, second)
      }
    }
  }

  leaves = @nodes.size / 2
  is_empty = @nodes[group] == nowhere
  prove every item, box in @boxes {
    if @is_in(item, group) and box.is_somewhere() { @nodes[group].overlaps_any([box]) }
  }

  proof what_is_under(@nodes, group, [])
  if is_empty { return :nothing }
  if group < leaves {
    :halves(2 * group, 2 * group + 1)
  } else {
    :one(@item_at_leaf[group - leaves])
  }
}

// Every group that an item is in.
pub fn BoundsTree.groups_of(self, item: Size) -> List<Size> {
  claim every group: Size {
    if @is_in(item, group) { result.has(group) }
  }

  var node = @node_of_item[item], groups: List<Size> = [node]
  while node > 1 {
    invariant groups.has(node)
    invariant every group: Size {
      if @is_in(item, group) { groups.has(group) or is_under(node, group) }
    }

    node /= 2
    groups.push(node)
  }

  groups
}

// The largest groups that an item isn't in, if they overlap or touch any of `region`.
pub fn BoundsTree.groups_beside(self, item: Size, region: [Bounds]) -> List<Size> {
  @search_from(item).pending
    .filter(node => node != @node_of_item[item] and @nodes[node].overlaps_any(region))
}

// Replaces an item's box. No search finds an item whose box is `nowhere`.
pub fn BoundsTree.set(edit self, item: Size, bounds: Bounds) {
  claim item < @boxes.size and @boxes == (old @boxes).with_item_at(item, bounds)
  claim every each: Int {
    every group: Int { @is_in(each, group) == (old self).is_in(each, group) }
  }

  var node = @node_of_item[item]
  @nodes[node] = bounds
  @boxes = proof_only(@boxes.with_item_at(item, bounds))
  while node > 1 {
    invariant every other in 1..@nodes.size / 2 {
      other == node / 2 or covers_children(@nodes, other)
    }

    node /= 2
    @nodes[node] = @nodes[2 * node].union(@nodes[2 * node + 1])
  }
}

// Returns the items whose boxes overlap or touch any of `region`, in no particular order.
pub fn BoundsTree.near(self, region: [Bounds]) -> List<Size> {
  claim every item in result { item < @boxes.size and @boxes[item].overlaps_any(region) }
  claim every item in 0..@boxes.size {
    result.count_of(item) == Int(@boxes[item].overlaps_any(region))
  }

  proof every_leaf_is_under_the_root(@nodes.size)
  var found = List<Size>(), search = Search { pending: [1] }
  while @next_near(edit search, region, _ => true) is some(next) {
    invariant every item in 0..@boxes.size {
      if @boxes[item].overlaps_any(region) {
        found.count_of(item) + @visits_left(search, item) == 1
      }
    }

    found.push(next)
  }

  found
}

// The nodes that a search hasn't come to yet, with the next one last.
pub type Search { pending: List<Size> }
  claim every node in @pending { node >= 1 }

pub spec fn BoundsTree.visits_left(self, search: Search, item: Int) -> Int {
  ways_to(@node_of_item.get(item) else 0, search.pending)
}

// Starts a search that works outward from one item, through ever larger groups.
pub fn BoundsTree.search_from(self, start: Size) -> Search {
  claim every item in 0..@boxes.size { @visits_left(result, item) == 1 }

  var node = @node_of_item[start], pending: List<Size> = [node]
  while node > 1 {
    invariant every leaf in @nodes.size / 2..@nodes.size {
      ways_to(leaf, pending) == Int(is_under(leaf, node))
    }

    proof what_is_under(@nodes, node / 2, [])
    pending.push(if node % 2 == 0 { node + 1 } else { node - 1 })
    node /= 2
  }

  proof every_leaf_is_under_the_root(@nodes.size)
  pending.reverse()
  Search { pending }
}

// Takes a search as far as the next item whose box overlaps or touches any of `region`. It leaves
// out each group that isn't wanted.
pub fn BoundsTree.next_near(
  self,
  edit search: Search,
  region: [Bounds],
  is_wanted: pure fn(Size) -> Bool,
) -> Size? {
  claim if result is some(item) {
    item < @boxes.size and @boxes[item].overlaps_any(region)
  } else {
    every item in 0..@boxes.size { @visits_left(search, item) == 0 }
  }

  claim every item in 0..@boxes.size {
    if @boxes[item].overlaps_any(region)
        and every group: Size { not @is_in(item, group) or is_wanted(group) } {
      @visits_left(old search, item) == @visits_left(search, item) + Int(result == item)
    }
  }

  leaves = @nodes.size / 2
  while search.pending.pop() is some(node) {
    invariant every item in 0..@boxes.size {
      if @boxes[item].overlaps_any(region)
          and every group: Size { not @is_in(item, group) or is_wanted(group) } {
        @visits_left(old search, item) == ways_to(@node_of_item[item], search.pending)
      }
    }

    is_near = @nodes[node].overlaps_any(region)
    proof what_is_under(@nodes, node, region)
    if not (is_near and is_wanted(node)) { continue }
    if node >= leaves { return @item_at_leaf[node - leaves] }
    search.pending.extend([2 * node, 2 * node + 1])
  }

  none
}
