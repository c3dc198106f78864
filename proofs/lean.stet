// Lemmas about making a node's chunks lean, and about the memory that it then takes.
part of node

proof fn seam_is_in_chunks(entries: [Entry], spot: Spot, seam: Int) {
  require are_mendable(entries, spot, seam), spot.height == 1
  claim are_lean_outside(entries, spot, seam - 1, seam + 1)
}

// Either side may be empty.
proof fn chunks_are_joined(head: [Entry], added: [Entry], tail: [Entry], spot: Spot) {
  require spot.height == 1, are_sound(head, Spot { ..spot, is_last: true })
  require are_sound(tail, Spot { ..spot, is_first: true })
  require every k in 0..added.size { added[k].is_chunk(false) }
  claim are_lean_outside(head + added + tail, spot, head.size - 1, head.size + added.size + 1)
}

proof fn pair_is_counted(node: Node, index: Int) {
  spec left = node.entry(index)
  spec right = node.entry(index + 1)

  require node.has_chunk_pair(index)

  claim node.start(index).until(node.start(index + 2)).measure(left.text() + right.text())
}

proof fn chunk_is_replaced(was: Node, now: Node, spot: Spot, from: Int, index: Int) {
  require are_lean_outside(was.entries(), spot, from, index + 1)
  require 0 <= index < was.size() == now.size(), identical(now.starts, was.starts), now.is_lowest()
  require every k in 0..now.size() { k == index or now.children.get(k) == was.children.get(k) }
  require now.entry(index).is_chunk(true), now.entry(index).text() == was.entry(index).text()
  claim are_lean_outside(now.entries(), spot, from, index)
  claim text_in(now.entries()) == text_in(was.entries())

  prove now.entries() == was.entries()[..index] + [now.entry(index)] + was.entries()[index + 1..]

  text_is_replaced(was.entries(), index, index + 1, [now.entry(index)])
}

// If two chunks are still too short once they're fused, then the neighbor wasn't lean either. So it
// was on an edge, or is yet to be made lean, and the same goes for what's in its place.
proof fn short_chunk_is_mended(
  was: Node,
  now: Node,
  spot: Spot,
  from: Int,
  index: Int,
  added: [Entry],
) {
  spec pair = min(index, was.size() - 2)

  require was.is_at(1), are_lean_outside(was.entries(), spot, from, index + 1), 0 <= from <= index
  require now.recuts_pair(was, pair, added)
  require (added.size == 1 and added[0].size.is_sum(was.entry(pair).size, was.entry(pair + 1).size))
    or (added.size == 2 and min(added[0].size.bytes, added[1].size.bytes) >= min_lean)

  claim are_lean_outside(now.entries(), spot, from, index)
  claim text_in(now.entries()) == text_in(was.entries())

  text_is_replaced(was.entries(), pair, pair + 2, added)
}

// Each edge may have a block that isn't worth its memory, and a thin node on every level.
pub spec fn edge_memory(is_on_edge: Bool, height: Int) -> Int {
  if is_on_edge { max_block_memory + height * node_memory } else { 0 }
}

// Four children's shares pay for their node, and leave one share for the node above.
pub proof fn node_holds_little(node: Node, spot: Spot) {
  require node.is_sound(spot)
  decreases (max(0, spot.height), max_children + 1)
  claim node.memory() + share_of_nodes
    <= max_bloat * node.total().bytes
      + edge_memory(spot.is_first, spot.height)
      + edge_memory(spot.is_last, spot.height)

  children_hold_little(node, spot, node.size())
}

proof fn children_hold_little(node: Node, spot: Spot, count: Int) {
  require node.is_sound(spot), 0 <= count <= node.size()
  decreases (max(0, spot.height), count)
  claim node.memory_before(count) + count * share_of_nodes
    <= max_bloat * node.start(count).bytes
      + edge_memory(spot.is_first and count > 0, spot.height - 1)
      + edge_memory(spot.is_last and count == node.size(), spot.height - 1)

  if count == 0 { return }

  last = count - 1
  children_hold_little(node, spot, last)
  child_is_part(node, spot, last)
  match node.children {
    :chunks(chunks) => block_is_small(chunks[last], node.entry(last).size)
    :nodes(nodes) => node_holds_little(nodes[last], spot.child(last, node.size()))
  }
}
