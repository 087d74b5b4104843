// Searches a tree for the boxes that are near a place.

part of tree

// Returns the items whose boxes overlap or touch any of `region`, in no particular order.
pub fn BoundsTree.near(self, region: [Bounds]) -> List<Size> {
  claim every item in result { item < @boxes.size and @boxes[item].overlaps_any(region) }
  claim every item in 0..@boxes.size {
    result.count_of(item) == Int(@boxes[item].overlaps_any(region))
  }

  proof every_leaf_is_under_the_root(@nodes.size)
  var found = List<Size>(), search = Search { pending: [1] }
  while @next_near(edit search, region, _ => true) is some(next) {
    invariant every item in 0..@boxes.size {
      if @boxes[item].overlaps_any(region) {
        found.count_of(item) + @visits_left(search, item) == 1
      }
    }

    found.push(next)
  }

  found
}

// The nodes that a search hasn't come to yet, with the next one last.
pub type Search { pending: List<Size> }
  claim every node in @pending { node >= 1 }

pub spec fn BoundsTree.visits_left(self, search: Search, item: Int) -> Int {
  ways_to(@node_of_item.get(item) else 0, search.pending)
}

// Starts a search that works outward from one item, through ever larger groups.
pub fn BoundsTree.search_from(self, start: Size) -> Search {
  claim every item in 0..@boxes.size { @visits_left(result, item) == 1 }

  var node = @node_of_item[start], pending: List<Size> = [node]
  while node > 1 {
    invariant every leaf in @nodes.size / 2..@nodes.size {
      ways_to(leaf, pending) == Int(is_under(leaf, node))
    }

    proof what_is_under(@nodes, node / 2, [])
    pending.push(if node % 2 == 0 { node + 1 } else { node - 1 })
    node /= 2
  }

  proof every_leaf_is_under_the_root(@nodes.size)
  pending.reverse()
  Search { pending }
}

// Takes a search as far as the next item whose box overlaps or touches any of `region`. It leaves
// out each group that isn't wanted.
pub fn BoundsTree.next_near(
  self,
  edit search: Search,
  region: [Bounds],
  is_wanted: pure fn(Size) -> Bool,
) -> Size? {
  claim if result is some(item) {
    item < @boxes.size and @boxes[item].overlaps_any(region)
  } else {
    every item in 0..@boxes.size { @visits_left(search, item) == 0 }
  }

  claim every item in 0..@boxes.size {
    if @boxes[item].overlaps_any(region)
        and every group: Size { not @is_in(item, group) or is_wanted(group) } {
      @visits_left(old search, item) == @visits_left(search, item) + Int(result == item)
    }
  }

  leaves = @nodes.size / 2
  while search.pending.pop() is some(node) {
    invariant every item in 0..@boxes.size {
      if @boxes[item].overlaps_any(region)
          and every group: Size { not @is_in(item, group) or is_wanted(group) } {
        @visits_left(old search, item) == ways_to(@node_of_item[item], search.pending)
      }
    }

    is_near = @nodes[node].overlaps_any(region)
    proof what_is_under(@nodes, node, region)
    if not (is_near and is_wanted(node)) { continue }
    if node >= leaves { return @item_at_leaf[node - leaves] }
    search.pending.extend([2 * node, 2 * node + 1])
  }

  none
}

// The largest groups that an item isn't in, if they overlap or touch any of `region`.
pub fn BoundsTree.groups_beside(self, item: Size, region: [Bounds]) -> List<Size> {
  @search_from(item).pending
    .filter(node => node != @node_of_item[item] and @nodes[node].overlaps_any(region))
}
