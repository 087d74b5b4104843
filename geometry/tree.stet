// A tree of bounding boxes. grouping.stet chooses which go together, and search.stet finds those
// that are near a place.

part search, proofs/tree

import ./bounds { Bounds, nowhere }
import ./grouping { order_by_place }

// Holds a box for each of a fixed number of items. Items are grouped once, by where they start, so
// searches stay quick as long as the boxes stay in the same region.
pub type BoundsTree {
  // Node 1 is the root, node n covers nodes 2n and 2n + 1, and the second half are the leaves.
  nodes: List<Bounds>,
  item_at_leaf: List<Size>,
  node_of_item: List<Size>,
  pub readonly boxes: ProofOnly<List<Bounds>>,
}
  claim @nodes.size >= 2 and @nodes.size % 2 == 0 and @boxes.size <= @nodes.size / 2
  claim @item_at_leaf.size == @boxes.size and @node_of_item.size == @boxes.size
  claim every item, node in @node_of_item {
    @nodes.size / 2 <= node < @nodes.size
      and @item_at_leaf.get(node - @nodes.size / 2) == item
      and @nodes[node] == @boxes[item]
  }
  claim every leaf, item in @item_at_leaf { @node_of_item.get(item) == @nodes.size / 2 + leaf }
  claim every node in 1..@nodes.size / 2 { covers_children(@nodes, node) }

spec fn covers_children(nodes: [Bounds], node: Int) -> Bool {
  1 <= node < nodes.size / 2 and nodes[node] == nodes[2 * node].union(nodes[2 * node + 1])
}

pub fn BoundsTree.new(boxes: [Bounds]) -> BoundsTree {
  claim result.boxes == boxes

  var leaves: Size = 1
  while leaves < boxes.size { leaves *= 2 }

  item_at_leaf = order_by_place(boxes, leaves)
  var nodes = List.filled(2 * leaves, nowhere), node_of_item = List<Size>.filled(boxes.size, 0)
  for leaf, item in item_at_leaf {
    invariant every other, node in node_of_item {
      node == 0
        or (leaves <= node < leaves + leaf
          and item_at_leaf[node - leaves] == other
          and nodes[node] == boxes[other])
    }

    if node_of_item[item] != 0 { panic("grouping repeats no item") }
    nodes[leaves + leaf] = boxes[item]
    node_of_item[item] = leaves + leaf
  }

  if node_of_item.has(0) { panic("grouping loses no item") }

  for node in reverse 1..leaves {
    invariant every done in node..leaves { covers_children(nodes, done) }

    nodes[node] = nodes[2 * node].union(nodes[2 * node + 1])
  }

  BoundsTree { nodes, item_at_leaf, node_of_item, boxes: proof_only(boxes) }
}

pub fn BoundsTree.get(self, item: Size) -> Bounds {
  claim @boxes.get(item) == result

  @nodes[@node_of_item[item]]
}

// A box around all the items.
pub fn BoundsTree.bounds(self) -> Bounds { @nodes[1] }

// A group is the items under one node. They stay the same as their boxes change.
pub spec fn BoundsTree.is_in(self, item: Int, group: Int) -> Bool {
  @node_of_item.get(item) is some(leaf) and is_under(leaf, group)
}

pub spec fn BoundsTree.group_count(self) -> Int { @nodes.size }

pub type Contents = nothing | one(Size) | halves(Size, Size)

// What a group has, apart from items whose boxes are `nowhere`.
pub fn BoundsTree.contents(self, group: Size) -> Contents {
  require group >= 1
  claim if result is :one(item) { item < @boxes.size }
  claim if result is :halves(first, second) { group < first < second < @group_count() }
  claim every item, box in @boxes {
    if @is_in(item, group) and box.is_somewhere() {
      match result {
        :nothing => false
        :one(only) => item == only
        :halves(first, second) => @is_in(item, first) or @is_in(item, second)
      }
    }
  }

  leaves = @nodes.size / 2
  is_empty = @nodes[group] == nowhere
  prove every item, box in @boxes {
    if @is_in(item, group) and box.is_somewhere() { @nodes[group].overlaps_any([box]) }
  }

  proof what_is_under(@nodes, group, [])
  if is_empty { return :nothing }
  if group < leaves {
    :halves(2 * group, 2 * group + 1)
  } else {
    :one(@item_at_leaf[group - leaves])
  }
}

// Every group that an item is in.
pub fn BoundsTree.groups_of(self, item: Size) -> List<Size> {
  claim every group: Size {
    if @is_in(item, group) { result.has(group) }
  }

  var node = @node_of_item[item], groups: List<Size> = [node]
  while node > 1 {
    invariant groups.has(node)
    invariant every group: Size {
      if @is_in(item, group) { groups.has(group) or is_under(node, group) }
    }

    node /= 2
    groups.push(node)
  }

  groups
}

// Replaces an item's box. No search finds an item whose box is `nowhere`.
pub fn BoundsTree.set(edit self, item: Size, bounds: Bounds) {
  claim item < @boxes.size and @boxes == (old @boxes).with_item_at(item, bounds)
  claim every each: Int {
    every group: Int { @is_in(each, group) == (old self).is_in(each, group) }
  }

  var node = @node_of_item[item]
  @nodes[node] = bounds
  @boxes = proof_only(@boxes.with_item_at(item, bounds))
  while node > 1 {
    invariant every other in 1..@nodes.size / 2 {
      other == node / 2 or covers_children(@nodes, other)
    }

    node /= 2
    @nodes[node] = @nodes[2 * node].union(@nodes[2 * node + 1])
  }
}
