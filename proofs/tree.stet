// Why a sound tree is low and takes little memory, and lemmas about its root.
part of tree

// Each level past the second takes four times as much text.
pub proof fn height_is_logarithmic(tree: Tree) {
  require tree.is_sound()
  claim if tree.height() >= 2 { 4.power(tree.height() - 2) <= tree.text().size }
  claim 0 <= tree.height() <= max_height

  if tree.root is :branch(branch) and branch.height >= 2 {
    root_is_large(branch.node, branch.height)
    if branch.height > max_height {
      power_grows_with_exponent(4, max_height - 1, branch.height - 2)
    }
  }
}

// This leaves room under 256 KB for a draft, and for the text that it has yet to delete.
pub proof fn tree_holds_little(tree: Tree) {
  require tree.is_sound()
  claim tree.memory() <= 10 * tree.counts.bytes + 220_000

  height_is_logarithmic(tree)
  match tree.root {
    :empty => {}
    :chunk(chunk) => block_is_small(chunk, tree.counts)
    :branch(branch) => {
      node_holds_little(branch.node, Spot.root(branch.height))

      // The nodes on the edges only add up in a tree that's high, and so has a lot of text.
      if branch.height > 10 { power_grows_with_exponent(4, 9, branch.height - 2) }
    }
  }
}

// The root has a child that's off the edges, or else its two children have so many that one does.
proof fn root_is_large(root: Node, height: Int) {
  require root.is_sound(Spot.root(height)), height >= 2, root.size() >= 2, not root.is_needless()
  claim root.total().bytes >= 4.power(height - 2)

  spot = Spot.root(height)
  if root.size() > 2 {
    inner_child_is_large(root, spot, 1)
  } else {
    larger = if root.child(0).size() > 2 { 0 } else { 1 }
    child_is_part(root, spot, larger)
    inner_child_is_large(root.child(larger), spot.child(larger, 2), 1)
  }
}

// Off the edges, every node has at least four children, and no chunk is empty.
proof fn inner_child_is_large(node: Node, spot: Spot, index: Int) {
  spec below = spot.child(index, node.size())

  require node.is_sound(spot), 0 <= index < node.size(), not below.is_edge()
  decreases spot.height

  claim node.entry(index).size.bytes >= 4.power(spot.height - 1)

  child_is_part(node, spot, index)
  if not node.is_lowest() {
    child = node.child(index)
    inner_child_is_large(child, below, 0)
    inner_child_is_large(child, below, 1)
    inner_child_is_large(child, below, 2)
    inner_child_is_large(child, below, 3)
  }
}

proof fn only_chunk_is_all(node: Node, height: Int) {
  require node.is_sound(Spot.root(height))
  claim if node.children is :chunks([only]) {
    only.has_counts(node.total()) and only.bytes(node.total().bytes) == node.text()
  }
}

proof fn is_sound_as_root(node: Node, spot: Spot) {
  require node.is_sound(spot)
  claim node.is_sound(Spot.root(spot.height))

  is_sound_on_edge(node.as_entry(), spot, Spot.root(spot.height))
}
