// Cuts a range out of a node, for a slice or for what a splice keeps.
//
// The children inside the range are shared. Only those at its two ends are trimmed, and they're
// then on an edge, so nothing has to be balanced or copied.
part of node

// Returns the text between two positions, as a node of the same height. They can't be equal.
pub simd fn Node.part(self, start: Counts, end: Counts, spot: ProofOnly<Spot>) -> Frozen<Node> {
  spec height = spot.height

  proved require @can_cut(start, end, spot)
  decreases (height, 2)
  claim result.is_part(self, start, end, spot)
  claim never panics except ["deep recursion"]
  claim terminates

  proof node_is_counted(self, spot)
  first = @find(:bytes, start.bytes)
  last = @find(:bytes, end.bytes - 1)
  prove first <= last
  var node = @empty_sibling(room: last + 1 - first)
  node.add_part(self, first, last, start, end, spot)
  proof {
    text_is_in_entries(node)
    run_is_counted(self, spot, 0, first)
    run_is_counted(self, spot, last + 1, @size())
  }

  Frozen.of(node)
}

// Adds the text between two positions of `source`, which are in its children `first` and `last`.
inline fn Node.add_part(
  edit self,
  source: Node,
  first: Int,
  last: Int,
  start: Counts,
  end: Counts,
  spot: ProofOnly<Spot>,
) {
  spec height = spot.height
  spec kept = (old self).size()

  proved require source.can_cut(start, end, spot) and source.has_range_in(first, last, start, end)
  proved require @is_at(spot.height) and kept + last - first < max_children
  proved require @total().bytes + end.bytes - start.bytes <= Int.max_value()
  decreases (height, 1)
  claim @is_at(spot.height) and @size() == kept + last + 1 - first
  claim @total().is_sum((old self).total(), start.until(end))
  claim @entries()[..kept] == (old self).entries()
  claim are_sound(@entries()[kept..], source.spot_of_part(start, end, spot))
  claim text_in(@entries()[kept..]) == source.text()[start.bytes..end.bytes]
  claim never panics except ["deep recursion"]
  claim terminates

  proof range_is_ordered(source, spot, first, last, start, end)
  (at, shift) = (@size(), @counts().minus(start))
  @starts.copy_from(at + 1, source.starts, first + 1, last, shift)
  @starts.set(at + last + 1 - first, end.plus(shift))
  prove @starts.is_ordered(at + last + 1 - first)
  prove every k in 0..=at { @start(k) == (old self).start(k) }
  prove every k in first..=last {
    @start(at + k - first).until(@start(at + k - first + 1))
      == source.within(k, start).until(source.within(k, end))
  }

  @children.add_part(source, first, last, start, end, spot)

  prove every k in 0..at { @entry(k) == (old self).entry(k) }
  prove every k in 0..=last - first {
    @entry(at + k).is_trimmed(source, first + k, start, end, spot)
  }

  proof trimmed_run_is_part(@entries()[at..], source, spot, first, start, end)
}

// Adds just the children for that.
inline fn Children.add_part(
  edit self,
  source: Node,
  first: Int,
  last: Int,
  start: Counts,
  end: Counts,
  spot: ProofOnly<Spot>,
) {
  spec height = spot.height
  spec kept = (old self).size()

  proved require source.can_cut(start, end, spot) and source.has_range_in(first, last, start, end)
  proved require (self is :chunks(_)) == source.is_lowest() and kept < max_children
  decreases (height, 0)
  claim (self is :chunks(_)) == source.is_lowest() and @size() == kept + last + 1 - first
  claim every k in 0..kept { @get(k) == (old self).get(k) }
  claim every k in kept..@size() {
    @get(k) is some(child) and child.is_trimmed(source, first + k - kept, start, end, spot)
  }

  claim never panics except ["deep recursion"]
  claim terminates

  proof {
    range_is_ordered(source, spot, first, last, start, end)
    range_in_child(source, spot, first, start, end)
    range_in_child(source, spot, last, start, end)
  }

  head = start.minus(source.before(first))
  prove head == source.within(first, start)
  match source.children {
    :chunks(given) => {
      edit chunks = @as_chunks()
      at = chunks.size
      spec was = chunks
      for done, chunk in given[first..last + 1] {
        invariant chunks == was + given[first..first + done]

        chunks.push(chunk)
      }

      chunks[at].skip(head)
      prove every k in at..chunks.size {
        chunks[k].is_rest(given[first + k - at], source.within(first + k - at, start))
      }

      prove every k in at..chunks.size {
        Child.chunk(chunks[k]).is_trimmed(source, first + k - at, start, end, spot)
      }
    }
    :nodes(given) => {
      edit nodes = @as_nodes()
      head_end = if first == last { end } else { source.before(first + 1) }
      nodes.push(
        share_part(
          given[first],
          head,
          head_end.minus(source.before(first)),
          source.counts_of(first).bytes,
          proof_only(spot.child(first, source.size())),
        )
      )
      if first < last {
        for done, node in given[first + 1..last] {
          invariant nodes.size == kept + 1 + done

          proof inner_child_is_kept(source, spot, first + 1 + done, start, end)
          nodes.push(node)
        }

        nodes.push(
          share_part(
            given[last],
            Counts {},
            end.minus(source.before(last)),
            source.counts_of(last).bytes,
            proof_only(spot.child(last, source.size())),
          )
        )
        prove Child.node(nodes[nodes.size - 1]).is_trimmed(source, last, start, end, spot)
      }
    }
  }
}

inline fn share_part(
  node: Frozen<Node>,
  start: Counts,
  end: Counts,
  bytes: Int,
  spot: ProofOnly<Spot>,
) -> Frozen<Node> {
  spec height = spot.height

  proved require node.can_cut(start, end, spot) and bytes == node.total().bytes
  decreases (height, 3)
  claim result.is_part(node, start, end, spot)
  claim never panics except ["deep recursion"]
  claim terminates

  proof if end.bytes - start.bytes == bytes { whole_is_part(node, spot, start, end) }
  if end.bytes - start.bytes == bytes { node } else { node.part(start, end, spot) }
}

// The claims are written in terms of these definitions, which are never compiled.

pub spec fn Node.can_cut(self, start: Counts, end: Counts, spot: Spot) -> Bool {
  @is_sound(spot) and is_span(start, end, @text()) and start.bytes < end.bytes
}

// A cut makes a new edge.
pub spec fn Node.spot_of_part(self, start: Counts, end: Counts, spot: Spot) -> Spot {
  Spot {
    height: spot.height,
    is_first: spot.is_first or start.bytes > 0,
    is_last: spot.is_last or end.bytes < @total().bytes,
  }
}

pub spec fn Node.is_part(self, whole: Node, start: Counts, end: Counts, spot: Spot) -> Bool {
  is_span(start, end, whole.text())
    and @holds(whole.text()[start.bytes..end.bytes], whole.spot_of_part(start, end, spot))
    and end.is_sum(start, @total())
}

// Whether a range's first byte is in the child `first`, and its last byte in the child `last`.
spec fn Node.has_range_in(self, first: Int, last: Int, start: Counts, end: Counts) -> Bool {
  0 <= first <= last < @size()
    and @start(first).bytes <= start.bytes < @start(first + 1).bytes
    and @start(last).bytes < end.bytes <= @start(last + 1).bytes
}

// A position in the node, as one in a child. If it's outside that child, this is the nearer end.
spec fn Node.within(self, index: Int, position: Counts) -> Counts {
  if position.bytes <= @start(index).bytes { return Counts {} }
  if position.bytes >= @start(index + 1).bytes { return @entry(index).size }
  @start(index).until(position)
}

// Whether this is what `add_part` makes of one of the source's children.
spec fn Entry.is_trimmed(
  self,
  source: Node,
  index: Int,
  start: Counts,
  end: Counts,
  spot: Spot,
) -> Bool {
  @size == source.within(index, start).until(source.within(index, end))
    and @child.is_trimmed(source, index, start, end, spot)
}

spec fn Child.is_trimmed(
  self,
  source: Node,
  index: Int,
  start: Counts,
  end: Counts,
  spot: Spot,
) -> Bool {
  opaque

  (from, to, whole) = (source.within(index, start), source.within(index, end), source.entry(index))
  match self {
    :chunk(chunk) => whole.child is :chunk(was) and chunk.is_rest(was, from)
    :node(node) => whole.child is :node(was)
      and ((node == was and from.until(to) == whole.size)
        or node.is_part(was, from, to, spot.child(index, source.size())))
  }
}
