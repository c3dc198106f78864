// Lemmas about cutting a range out of a node.
part of node

// Less is asked of a node on an edge.
pub proof fn is_sound_on_edge(entry: Entry, spot: Spot, edge: Spot) {
  require entry.is_sound(spot), edge.height == spot.height
  require edge.is_first or not spot.is_first, edge.is_last or not spot.is_last
  decreases max(0, spot.height)
  claim entry.is_sound(edge)

  if entry.child is :node(node) {
    (entries, size) = (node.entries(), node.size())
    prove every k in 0..size { entries[k].is_sound(edge.child(k, size)) } by {
      is_sound_on_edge(entries[k], spot.child(k, size), edge.child(k, size))
    }

    prove node.is_sound(edge)
  }
}

proof fn whole_is_part(node: Node, spot: Spot, start: Counts, end: Counts) {
  require node.can_cut(start, end, spot), end.bytes - start.bytes == node.total().bytes
  claim node.is_part(node, start, end, spot)

  node_is_counted(node, spot)
}

proof fn range_is_ordered(
  node: Node,
  spot: Spot,
  first: Int,
  last: Int,
  start: Counts,
  end: Counts,
) {
  require node.can_cut(start, end, spot), node.has_range_in(first, last, start, end)
  claim start.precedes(end)
    and node.start(first).precedes(start)
    and end.precedes(node.start(last + 1))
  claim every k in first + 1..=last {
    start.precedes(node.start(k)) and node.start(k).precedes(end)
  }

  positions_are_ordered(node.text(), start, end)
  start_is_ordered(node, spot, last + 1, end)
}

proof fn start_is_ordered(node: Node, spot: Spot, index: Int, position: Counts) {
  spec start = node.start(index)

  require node.is_sound(spot), 0 <= index <= node.size(), is_position(position, node.text())

  claim if start.bytes <= position.bytes {
    start.precedes(position)
  } else {
    position.precedes(start)
  }

  start_is_position(node, spot, index)
  positions_are_ordered(node.text(), start, position)
}

// What a child has of a range is a range of that child.
proof fn range_in_child(node: Node, spot: Spot, index: Int, start: Counts, end: Counts) {
  spec from = node.within(index, start)
  spec to = node.within(index, end)
  spec base = node.start(index)

  require node.can_cut(start, end, spot), 0 <= index < node.size()
  require start.bytes < node.start(index + 1).bytes, base.bytes < end.bytes

  claim is_span(from, to, node.entry(index).text()) and from.bytes < to.bytes
  claim node.entry(index).text()[from.bytes..to.bytes]
    == node.text()[base.bytes + from.bytes..base.bytes + to.bytes]
  claim match node.children {
    :chunks(chunks) => chunks[index].can_skip(from)
    :nodes(nodes) => nodes[index].can_cut(from, to, spot.child(index, node.size()))
      and nodes[index].total() == node.entry(index).size
  }

  next = node.start(index + 1)
  child_is_part(node, spot, index)
  start_is_position(node, spot, index + 1)
  span_in_part(
    node.text(),
    base,
    node.entry(index).text(),
    if start.bytes <= base.bytes { base } else { start },
    if end.bytes >= next.bytes { next } else { end },
  )
}

proof fn inner_child_is_kept(node: Node, spot: Spot, index: Int, start: Counts, end: Counts) {
  require node.is_sound(spot), not node.is_lowest(), 0 <= index < node.size()
  require start.bytes <= node.start(index).bytes, node.start(index + 1).bytes <= end.bytes
  claim node.entry(index).child.is_trimmed(node, index, start, end, spot)

  child_is_part(node, spot, index)
}

proof fn trimmed_is_part(
  entry: Entry,
  source: Node,
  spot: Spot,
  index: Int,
  start: Counts,
  end: Counts,
  edge: Spot,
) {
  spec below = spot.child(index, source.size())
  spec low = source.start(index).bytes
  spec high = source.start(index + 1).bytes

  require source.can_cut(start, end, spot), 0 <= index < source.size()
  require start.bytes < high, low < end.bytes, entry.is_trimmed(source, index, start, end, spot)
  require edge.height == below.height
  require edge.is_first or not (below.is_first or start.bytes > low)
  require edge.is_last or not (below.is_last or end.bytes < high)

  claim entry.is_sound(edge)
  claim low < high and entry.text() == source.text()[max(low, start.bytes)..min(high, end.bytes)]

  (from, to, whole) = (source.within(index, start), source.within(index, end), source.entry(index))
  child_is_part(source, spot, index)
  range_in_child(source, spot, index, start, end)
  if entry.child is :chunk(chunk) and whole.child is :chunk(was) {
    span_is_chunk(was, whole.size, from, to, chunk, entry.size)
  }

  if whole.child is :node(was) {
    is_sound_on_edge(entry, was.spot_of_part(from, to, below), edge)
  }
}

proof fn trimmed_run_is_part(
  run: [Entry],
  source: Node,
  spot: Spot,
  first: Int,
  start: Counts,
  end: Counts,
) {
  spec edge = source.spot_of_part(start, end, spot)

  require source.can_cut(start, end, spot),
    source.has_range_in(first, first + run.size - 1, start, end)
  require every k in 0..run.size { run[k].is_trimmed(source, first + k, start, end, spot) }

  claim are_sound(run, edge)
  claim text_in(run) == source.text()[start.bytes..end.bytes]

  prove every k in 0..run.size {
    (low, high) = (source.start(first + k).bytes, source.start(first + k + 1).bytes)
    (k == 0 or start.bytes < low) and (k == run.size - 1 or high < end.bytes) and low <= high
  } by {
    unfold source.starts.is_ordered(source.size())
  }

  prove every k in 0..run.size { run[k].is_sound(edge.child(k, run.size)) } by {
    trimmed_is_part(run[k], source, spot, first + k, start, end, edge.child(k, run.size))
  }

  text_of_few(run[0..0])
  prove every k in 0..run.size {
    text_in(run[0..k + 1])
      == source.text()[start.bytes..min(source.start(first + k + 1).bytes, end.bytes)]
  } by {
    trimmed_is_part(run[k], source, spot, first + k, start, end, Spot.root(spot.height - 1))
    text_grows(run, 0, k)
  }
}
