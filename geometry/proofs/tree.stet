// Shows that a search of the tree comes to each box that it should, once.

part of tree

spec fn is_under(leaf: Int, node: Int) -> Bool {
  if leaf <= node or leaf <= 1 { leaf == node } else { is_under(leaf / 2, node) }
}

// How many of the nodes that are still to be searched lead to a leaf.
spec fn ways_to(leaf: Int, pending: [Size]) -> Int { pending.count(node => is_under(leaf, node)) }

proof fn every_leaf_is_under_the_root(size: Int) {
  claim every leaf in 1..size { is_under(leaf, 1) }
}

proof fn is_under_one_child(leaf: Int, node: Int) {
  require node >= 1, leaf != node
  claim Int(is_under(leaf, node))
    == Int(is_under(leaf, 2 * node)) + Int(is_under(leaf, 2 * node + 1))
  decreases max(leaf, 0)

  if leaf > 2 * node + 1 { is_under_one_child(leaf / 2, node) }
}

proof fn overlaps_pass_up(nodes: [Bounds], leaf: Int, node: Int, region: [Bounds]) {
  require nodes.size % 2 == 0, every each in 1..nodes.size / 2 { covers_children(nodes, each) }
  require 1 <= node, 1 <= leaf < nodes.size, is_under(leaf, node), nodes[leaf].overlaps_any(region)
  claim node < nodes.size and nodes[node].overlaps_any(region)
  decreases leaf

  if leaf != node { overlaps_pass_up(nodes, leaf / 2, node, region) }
}

proof fn what_is_under(nodes: [Bounds], node: Int, region: [Bounds]) {
  spec leaves = nodes.size / 2

  require nodes.size % 2 == 0, every each in 1..leaves { covers_children(nodes, each) }
  require 1 <= node < nodes.size

  claim every leaf in leaves..nodes.size {
    if is_under(leaf, node) and nodes[leaf].overlaps_any(region) {
      nodes[node].overlaps_any(region)
    }
  } by {
    overlaps_pass_up(nodes, leaf, node, region)
  }

  claim every leaf in leaves..nodes.size {
    Int(is_under(leaf, node))
      == if node >= leaves {
        Int(leaf == node)
      } else {
        Int(is_under(leaf, 2 * node)) + Int(is_under(leaf, 2 * node + 1))
      }
  } by {
    if node < leaves { is_under_one_child(leaf, node) }
  }
}
