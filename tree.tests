// Returns a tree of line breaks that's higher than a rope's of its size can be, since each chunk
// has one byte and each node has the fewest children. They're shared, so it takes little memory.
fn thinnest_tree(height: Int) -> Tree {
  var child: Child = :chunk(Chunk.of_short("\n")), counts = Counts.of("\n")
  for _ in 0..height {
    var node = Node.of(counts, child)
    for _ in 1..4 { node.add(:back, counts, child) }
    counts = node.counts()
    child = :node(Frozen.of(node))
  }

  :node(root) = child else panic("the height isn't 0")
  rooted(root, height)
}

fn text_from(tree: Tree, byte: Int) -> Str {
  (start, chunk) = tree.chunk_around(byte)
  chunk[byte - start..]
}

// The proofs leave out running out of stack, so this takes each recursion about as deep as it goes.
test "a very high tree is cut, joined and spliced" {
  tree = thinnest_tree(31)
  size = tree.counts.bytes
  expect tree.height() == 31 and size == 1 << 62

  at = each(1, size / 3, size / 2, size - 2)
  (start, end) = (tree.before_line(at), tree.before_line(at + 1))
  joined_up = join(tree.slice(start, tree.counts), tree.slice(Counts {}, start))
  expect joined_up.counts == tree.counts and joined_up.height() <= max_height

  edited = tree.replace(start, end, Tree.of("é"))
  expect edited.counts == Counts { bytes: size + 1, chars: size, breaks: size - 1 }
  expect edited.line(at).counts == Counts.of("é\n") and text_from(edited, at).starts_with("é")
}
