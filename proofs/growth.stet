// Lemmas about splices and joins, which edit one path of nodes and may overflow each of them.
part of node

spec fn Node.with_overflow(self, overflow: Frozen<Node>?, side: Side) -> [Entry] {
  beside = overflow else return [@as_entry()]
  if side is :front { [beside.as_entry(), @as_entry()] } else { [@as_entry(), beside.as_entry()] }
}

// A node and its overflow can be all the children of a new parent.
pub proof fn grown_is_sound(
  node: Node,
  overflow: Frozen<Node>?,
  side: Side,
  text: [u8],
  spot: Spot,
) {
  spec both = node.with_overflow(overflow, side)

  require node.has_grown(overflow, side, text, spot)

  claim text_in(both) == text and are_sound(both, Spot { ..spot, height: spot.height + 1 })
  claim node.total().bytes + (if overflow is some(beside) { beside.total().bytes } else { 0 })
    == text.size

  text_of_few(both)
  if overflow is some(beside) {
    node_is_counted(beside, spot.half(side))
    node_is_counted(node, if side is :front { spot.right() } else { spot.left() })
  } else {
    node_is_counted(node, spot)
  }
}

pub proof fn only_child_is_root(parent: Node, height: Int) {
  spec only = parent.entry(0)

  require parent.is_ordered(), parent.size() == 1, only.is_sound(Spot.root(height - 1))

  claim parent.holds(only.text(), Spot.root(height))
}

pub proof fn two_chunks_are_root(parent: Node) {
  require parent.is_ordered(), parent.size() == 2
  require parent.entry(0).is_sound(Spot.root(0)), parent.entry(1).is_sound(Spot.root(0))
  claim parent.holds(parent.entry(0).text() + parent.entry(1).text(), Spot.root(1))

  node_is_its_entries(parent, Spot.root(1))
}

// Once a child has been edited, its parent only has to recount it and take in any overflow.
proof fn child_has_grown(
  was: Node,
  now: Node,
  spot: Spot,
  index: Int,
  overflow: Frozen<Node>?,
  side: Side,
  text: [u8],
) {
  spec child = now.child(index)
  spec recounted = now.entries().with_item_at(index, child.as_entry())
  spec at = if side is :front { index } else { index + 1 }
  spec all = if overflow is some(beside) {
    recounted[..at] + [beside.as_entry()] + recounted[at..]
  } else {
    recounted
  }

  require was.is_sound(spot), not was.is_lowest(), 0 <= index < was.size() == now.size()
  require identical(now.starts, was.starts)
  require every k in 0..now.size() { k == index or now.children.get(k) == was.children.get(k) }
  require child.has_grown(overflow, side, text, spot.child(index, was.size()))

  claim are_sound(all, spot) and was.size() >= spot.min_size()
  claim text_in(all)
    == spliced(was.text(), was.start(index).bytes, was.start(index + 1).bytes, text)
  claim child.total().bytes + (if overflow is some(beside) { beside.total().bytes } else { 0 })
    == text.size

  both = child.with_overflow(overflow, side)
  below = spot.child(index, was.size())
  grown_is_sound(child, overflow, side, text, below)
  prove every k in 0..now.size() { k == index or now.entry(k) == was.entry(k) }
  prove recounted == was.entries()[..index] + [child.as_entry()] + was.entries()[index + 1..]
  child_is_replaced(was, spot, index, both)
}

proof fn child_is_replaced(node: Node, spot: Spot, index: Int, added: [Entry]) {
  spec all = node.entries()[..index] + added + node.entries()[index + 1..]
  spec shared = Spot { ..spot.child(index, node.size()), height: spot.height }

  require node.is_sound(spot), 0 <= index < node.size(), added.size > 0, are_sound(added, shared)

  claim are_sound(all, spot) and node.size() >= spot.min_size()
  claim text_in(all)
    == spliced(node.text(), node.start(index).bytes, node.start(index + 1).bytes, text_in(added))

  run_is_replaced(node.entries(), spot, index, index + 1, added)

  text_is_replaced(node.entries(), index, index + 1, added)
  start_is_position(node, spot, index)
  start_is_position(node, spot, index + 1)
}

// To add text at one side of the child on that edge is to add it at that side of the node.
proof fn edge_is_extended(node: Node, spot: Spot, side: Side, edge: Int, added: [u8]) {
  spec grown = side.add(node.entry(edge).text(), added)

  require node.is_sound(spot), edge == if side is :front { 0 } else { node.size() - 1 }

  claim spliced(node.text(), node.start(edge).bytes, node.start(edge + 1).bytes, grown)
    == side.add(node.text(), added)

  node_is_counted(node, spot)
  child_is_part(node, spot, edge)
}

// A range cuts at most one child in two, and takes in those from `seam` up to `last`.
proof fn range_takes_children(
  node: Node,
  spot: Spot,
  seam: Int,
  last: Int,
  start: Counts,
  end: Counts,
) {
  require node.is_sound(spot), is_span(start, end, node.text())
  require node.has_head_in(seam, start), node.has_tail_in(last, end)
  claim seam <= last + 1 and node.keeps_children(start, end) == (last <= seam)

  unfold node.starts.is_ordered(node.size())
  if seam < last {
    prove start.bytes <= node.start(seam).bytes and node.start(seam + 1).bytes <= end.bytes
  }
}

proof fn range_is_in_half(
  left: Node,
  right: Node,
  spot: Spot,
  start: Counts,
  end: Counts,
  added: [u8],
) {
  spec text = left.text() + right.text()
  spec edited = spliced(text, start.bytes, end.bytes, added)
  spec offset = left.total()

  require are_halves(left, right, text, spot), is_span(start, end, text)

  claim if end.bytes <= offset.bytes {
    is_span(start, end, left.text())
      and edited == spliced(left.text(), start.bytes, end.bytes, added) + right.text()
  }

  claim if offset.bytes <= start.bytes {
    (from, to) = (offset.until(start), offset.until(end))
    is_span(from, to, right.text())
      and edited == left.text() + spliced(right.text(), from.bytes, to.bytes, added)
  }

  node_is_counted(left, spot.left())
  node_is_counted(right, spot.right())
  if end.bytes <= offset.bytes { span_in_part(text, Counts {}, left.text(), start, end) }
  if offset.bytes <= start.bytes { span_in_part(text, offset, right.text(), start, end) }
}

proof fn run_has_edge(run: [Entry], spot: Spot, edge: Spot) {
  require run.size == 0 or are_sound(run, spot), edge.height == spot.height, spot.height > 0
  require edge.is_first or not spot.is_first, edge.is_last or not spot.is_last
  claim are_sound(run, edge) and (run.size > 0 or text_in(run).size == 0)

  prove every k in 0..run.size { run[k].is_sound(edge.child(k, run.size)) } by {
    is_sound_on_edge(run[k], spot.child(k, run.size), edge.child(k, run.size))
  }
}
