// What a sound node is, and the other terms that the claims of several parts are written in.
// They're never compiled.
part of node

// A child with its counts. Proofs see a node as a list of these, and so can forget its starts.
pub spec data Entry { child: Child, size: Counts }

// Where a node or a chunk is in a tree: how high, and whether it's on the left or the right edge.
pub spec data Spot { height: Int, is_first: Bool, is_last: Bool }

pub spec fn Spot.root(height: Int) -> Spot { Spot { height, is_first: true, is_last: true } }

// The spots of two neighbors that share this one.

pub spec fn Spot.left(self) -> Spot { Spot { ..self, is_last: false } }

pub spec fn Spot.right(self) -> Spot { Spot { ..self, is_first: false } }

pub spec fn Spot.half(self, side: Side) -> Spot {
  if side is :front { @left() } else { @right() }
}

// The spot of one of `size` children.
pub spec fn Spot.child(self, index: Int, size: Int) -> Spot { @unmended_child(index, size, 0) }

// If two edges meet before the child at `seam`, the children there still count as being on them.
pub spec fn Spot.unmended_child(self, index: Int, size: Int, seam: Int) -> Spot {
  Spot {
    height: @height - 1,
    is_first: if index == 0 { @is_first } else { index == seam },
    is_last: if index == size - 1 { @is_last } else { index + 1 == seam },
  }
}

pub spec fn Spot.is_edge(self) -> Bool { @is_first or @is_last }

pub spec fn Spot.min_size(self) -> Int {
  if @is_edge() { 1 } else { min_children }
}

pub spec fn Side.add<T: Exact>(self, items: [T], added: [T]) -> [T] {
  if self is :front { added + items } else { items + added }
}

pub spec fn Node.is_lowest(self) -> Bool { @children is :chunks(_) }

pub spec fn Node.start(self, index: Int) -> Counts { @starts.at(index) }

pub spec fn Node.total(self) -> Counts { @start(@size()) }

pub spec fn Node.is_ordered(self) -> Bool { @starts.is_ordered(@size()) }

pub spec fn Children.get(self, index: Int) -> Child? {
  if not 0 <= index < @size() { return none }
  match self {
    :chunks(chunks) => Child.chunk(chunks[index])
    :nodes(nodes) => Child.node(nodes[index])
  }
}

// These two have some value even if there's no such child, so that claims needn't test for that.

pub spec fn Node.child(self, index: Int) -> Node {
  if @children is :nodes(nodes) and 0 <= index < nodes.size { nodes[index].value } else { self }
}

pub spec fn Node.entry(self, index: Int) -> Entry {
  child = @children.get(index) else Child.node(Frozen.of(self))
  Entry { child, size: @start(index).until(@start(index + 1)) }
}

pub spec fn Node.entries(self) -> [Entry] {
  opaque

  claim result.size == @size()
  claim every k in 0..@size() { result[k] == @entry(k) }

  range_list(0, @size()).map(k => @entry(k))
}

pub spec fn Node.as_entry(self) -> Entry { Entry { child: :node(Frozen.of(self)), size: @total() } }

// The node's chunks, one after another.
pub spec fn Node.text(self) -> [u8] {
  opaque

  @text_before(@size())
}

spec fn Node.text_before(self, index: Int) -> [u8] {
  opaque

  if not 0 < index <= @size() { return [] }
  @text_before(index - 1) + match @children {
    :chunks(chunks) => chunks[index - 1].bytes(@entry(index - 1).size.bytes)
    :nodes(nodes) => nodes[index - 1].text()
  }
}

pub spec fn Entry.text(self) -> [u8] {
  match @child {
    :chunk(chunk) => chunk.bytes(@size.bytes)
    :node(node) => node.text()
  }
}

pub spec fn text_in(entries: [Entry]) -> [u8] {
  opaque

  entries.flat_map(entry => entry.text())
}

// The memory of the node and all that's under it. What's shared is counted each time that it's
// used.
pub spec fn Node.memory(self) -> Int {
  opaque

  node_memory + @memory_before(@size())
}

spec fn Node.memory_before(self, index: Int) -> Int {
  opaque

  if not 0 < index <= @size() { return 0 }
  @memory_before(index - 1) + match @children {
    :chunks(chunks) => chunks[index - 1].memory()
    :nodes(nodes) => nodes[index - 1].memory()
  }
}

// Whether the node has the spot's height, is full enough for it, and counts rightly, and the same
// goes for every node under it.
pub spec fn Node.is_sound(self, spot: Spot) -> Bool {
  opaque

  decreases (max(0, spot.height), 1)
  claim if result { @is_at(spot.height) and @size() > 0 }

  @is_at(spot.height) and @size() >= spot.min_size() and are_mendable(@entries(), spot, 0)
}

// Whether these could be the children of a node at this spot, if their number didn't matter.
pub spec fn are_sound(entries: [Entry], spot: Spot) -> Bool { are_mendable(entries, spot, 0) }

// The same, if a seam among them were mended.
pub spec fn are_mendable(entries: [Entry], spot: Spot, seam: Int) -> Bool {
  opaque

  decreases (max(0, spot.height), 0)

  spot.height > 0 and every k in 0..entries.size {
    entries[k].is_sound(spot.unmended_child(k, entries.size, seam))
  }
}

pub spec fn Entry.is_sound(self, spot: Spot) -> Bool {
  opaque

  decreases (max(0, spot.height), 2)

  match @child {
    :chunk(chunk) => spot.height == 0
      and chunk.has_counts(@size)
      and (spot.is_edge() or chunk.is_lean(@size.bytes))
    :node(node) => node.is_sound(spot) and node.total() == @size
  }
}

// Whether the node's starts are in order, and it has the right kind of children for this height.
pub spec fn Node.is_at(self, height: Int) -> Bool {
  @is_ordered() and height > 0 and @is_lowest() == (height == 1)
}

pub spec fn Node.can_take(self, counts: Counts, child: Child) -> Bool {
  @is_ordered()
    and @size() < max_children
    and @is_lowest() == (child is :chunk(_))
    and counts.is_valid()
    and @total().bytes + counts.bytes <= Int.max_value()
}

// Whether children can be moved from either node to the other.
spec fn are_siblings(left: Node, right: Node) -> Bool {
  left.is_ordered()
    and right.is_ordered()
    and left.is_lowest() == right.is_lowest()
    and left.total().bytes + right.total().bytes <= Int.max_value()
}

// Whether the first two nodes have the same counts between them as the other two.
spec fn have_same_total(a: Node, b: Node, c: Node, d: Node) -> Bool {
  a.total().bytes + b.total().bytes == c.total().bytes + d.total().bytes
    and a.total().chars + b.total().chars == c.total().chars + d.total().chars
    and a.total().breaks + b.total().breaks == c.total().breaks + d.total().breaks
}

pub spec fn Node.holds(self, text: [u8], spot: Spot) -> Bool { @is_sound(spot) and @text() == text }

// Whether two nodes have this text between them, and are sound as neighbors that share a spot.
pub spec fn are_halves(left: Node, right: Node, text: [u8], spot: Spot) -> Bool {
  left.is_sound(spot.left()) and right.is_sound(spot.right()) and left.text() + right.text() == text
}

// Whether the node is sound and has this text, along with any that it has overflowed into.
pub spec fn Node.has_grown(
  self,
  overflow: Frozen<Node>?,
  side: Side,
  text: [u8],
  spot: Spot,
) -> Bool {
  beside = overflow else return @holds(text, spot)
  if side is :front {
    are_halves(beside, self, text, spot)
  } else {
    are_halves(self, beside, text, spot)
  }
}

// Whether the node would be sound with `all` as its children, if it had room for the added one.
spec fn Node.can_grow_to(self, all: [Entry], added: Node, spot: Spot) -> Bool {
  @is_at(spot.height)
    and not @is_lowest()
    and @size() >= spot.min_size()
    and are_sound(all, spot)
    and added.is_ordered()
    and @total().bytes + added.total().bytes <= Int.max_value()
}

// Whether the node has `added` in place of the child that was at `index` and the next.
spec fn Node.replaces_pair(self, was: Node, index: Int, added: [Entry]) -> Bool {
  @is_ordered()
    and @is_lowest() == was.is_lowest()
    and @total() == was.total()
    and 0 <= index < was.size() - 1
    and @entries() == was.entries()[..index] + added + was.entries()[index + 2..]
}
