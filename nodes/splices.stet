// Replaces a range with one chunk or with nothing, and changes only the nodes on one path.
//
// This is a shortcut for small edits. If it's declined, the tree is cut and joined instead.
part of node

// A node that overflows is split, and its second half is returned.
pub type Spliced = done | split(Frozen<Node>) | declined

// Replaces a range with a chunk of `size`, or with nothing, under the lowest node that has all of
// the range. Declines if that would leave this node too empty or change one of its edges.
pub simd fn Node.splice(
  edit self,
  start: Counts,
  end: Counts,
  added: Chunk?,
  size: Counts,
  spot: ProofOnly<Spot>,
) -> Spliced {
  spec height = spot.height

  proved require @can_splice(start, end, added, size, spot)
  decreases (height, @size(), 2)
  claim @is_spliced(old self, result, (old self).text_with(start, end, added, size), spot)
  claim if (old self).has_room_for(start, end) { result is :done }
  claim never panics except ["deep recursion"]
  claim terminates

  proof node_is_counted(self, spot)
  first = @find(:bytes, max(0, start.bytes - 1))
  if @children is :chunks(_) { return @splice_chunks(first, start, end, added, size, spot) }
  if end.bytes <= @before(first + 1).bytes {
    outcome = @splice_in_child(first, start, end, added, size, spot)
    if outcome is not :declined { return outcome }
  }

  // A chunk can't go between two nodes.
  if added is none { @delete_among_nodes(first, start, end, spot) } else { :declined }
}

inline fn Node.splice_in_child(
  edit self,
  index: Int,
  start: Counts,
  end: Counts,
  added: Chunk?,
  size: Counts,
  spot: ProofOnly<Spot>,
) -> Spliced {
  spec height = spot.height

  proved require @can_splice(start, end, added, size, spot)
    and not @is_lowest()
    and 0 <= index < @size()
  proved require @start(index).bytes <= start.bytes and end.bytes <= @start(index + 1).bytes
  decreases (height, @size(), 1)
  claim @is_spliced(old self, result, (old self).text_with(start, end, added, size), spot)
  claim never panics except ["deep recursion"]
  claim terminates

  proof {
    node_is_counted(self, spot)
    child_is_part(self, spot, index)
    span_in_part(@text(), @start(index), @child(index).text(), start, end)
  }

  (from, to) = (start.minus(@before(index)), end.minus(@before(index)))
  below: ProofOnly<Spot> = proof_only(spot.child(index, @size()))
  spec edited = @child(index).text_with(from, to, added, size)
  proof splice_in_part(
    @text(),
    @start(index),
    @child(index).text(),
    from.bytes,
    to.bytes,
    chunk_text(added, size),
  )

  // allow(deep-input): this recurses for each level, and a tree has at most `max_height` of them.
  outcome = @nodes()[index].edit_value(it => it.splice(from, to, added, size, below))
  if outcome is :declined { return :declined }

  proof child_has_grown(old self, self, spot, index, outcome.half(), :back, edited)
  @recount(index)
  proof node_is_its_entries(self, spot)
  :split(half) = take outcome else return :done
  @insert_or_split(index + 1, half, spot)
}

// Splices in a node of chunks. The child `first` has the byte before the range.
inline fn Node.splice_chunks(
  edit self,
  first: Int,
  start: Counts,
  end: Counts,
  added: Chunk?,
  size: Counts,
  spot: ProofOnly<Spot>,
) -> Spliced {
  spec height = spot.height

  proved require @can_splice(start, end, added, size, spot) and @is_lowest()
  proved require @has_byte_in(first, max(0, start.bytes - 1))
  decreases (height, @size(), 1)
  claim @is_spliced(old self, result, (old self).text_with(start, end, added, size), spot)
  claim if (old self).has_room_for(start, end) { result is :done }
  claim never panics except ["deep recursion"]
  claim terminates

  proof node_is_counted(self, spot)
  seam = if start.bytes > 0 { first + 1 } else { 0 }
  last = if end.bytes < @counts().bytes { @find(:bytes, end.bytes) } else { @size() }
  tail_at = if added is none { seam } else { seam + 1 }
  count = tail_at + @size() - last
  proof range_takes_children(self, spot, seam, last, start, end)

  // allow(deep-input): a node is only split once, since each half has room for the splice.
  if count > max_children { return @split_and_splice(start, end, added, size, spot) }
  if count < min_children { return :declined }

  var node = @head(seam, start, count, spot)
  spec head = node.entries()
  if added is some(chunk) { node.add(:back, size, :chunk(chunk)) }
  spec left = node.entries()
  proof if added is some(chunk) { text_grows(left, 0, seam) }

  prove text_in(left) == @text()[..start.bytes] + chunk_text(added, size)
  node.add_tail(self, last, end, spot)
  proof chunks_are_joined(head, left[seam..], node.entries()[tail_at..], spot)

  // Only the added chunk and those that were cut may not be lean.
  node.make_lean(max(seam - 1, 0), min(tail_at + 1, count), spot)
  if node.size() < min_children { return :declined }
  self = node
  :done
}

// Deletes a range that no one child node could. The child `first` has the byte before it.
inline fn Node.delete_among_nodes(
  edit self,
  first: Int,
  start: Counts,
  end: Counts,
  spot: ProofOnly<Spot>,
) -> Spliced {
  proved require @is_sound(spot) and not @is_lowest() and is_span(start, end, @text())
  proved require @has_byte_in(first, max(0, start.bytes - 1))
  claim @is_spliced(old self, result, spliced((old self).text(), start.bytes, end.bytes, []), spot)
  claim never panics except ["deep recursion"]
  claim terminates

  proof node_is_counted(self, spot)
  if start.bytes == 0 or end.bytes >= @counts().bytes { return :declined }
  (seam, last) = (first + 1, @find(:bytes, end.bytes))
  count = seam + @size() - last
  if not roomy <= count <= max_children { return :declined }

  var node = @head(seam, start, count, spot)
  spec head = node.entries()
  node.add_tail(self, last, end, spot)
  proof seam_is_between(head, node.entries()[seam..], spot)
  node.mend(seam, spot)
  self = node
  :done
}

// Returns a node of the text before `start`, which is in the first `seam` children. It has room for
// `room` children in all.
inline fn Node.head(self, seam: Int, start: Counts, room: Int, spot: ProofOnly<Spot>) -> Node {
  proved require @is_sound(spot) and is_position(start, @text()) and @has_head_in(seam, start)
  proved require 0 <= room <= max_children
  claim result.is_at(spot.height) and result.size() == seam and result.total().bytes == start.bytes
  claim text_in(result.entries()) == @text()[..start.bytes]
  claim are_sound(result.entries(), Spot { ..spot, is_last: true })
  claim never panics except ["deep recursion"]
  claim terminates

  proof child_is_part(self, spot, 0)
  var node = @empty_sibling(room)
  if seam > 0 { node.add_part(self, 0, seam - 1, Counts {}, start, spot) }
  spec edge = Spot { ..spot, is_last: true }
  proof run_has_edge(node.entries(), @spot_of_part(Counts {}, start, spot), edge)
  node
}

// Adds the text of `source` after `end`, which is in its children from `last` on.
inline fn Node.add_tail(edit self, source: Node, last: Int, end: Counts, spot: ProofOnly<Spot>) {
  spec kept = (old self).size()

  proved require source.is_sound(spot) and is_position(end, source.text())
  proved require source.has_tail_in(last, end)
  proved require @is_at(spot.height) and kept + source.size() - last <= max_children
  proved require @total().bytes + source.text().size - end.bytes <= Int.max_value()
  claim @is_at(spot.height) and @size() == kept + source.size() - last
  claim @entries() == (old self).entries() + @entries()[kept..]
  claim text_in(@entries()) == text_in((old self).entries()) + source.text()[end.bytes..]
  claim are_sound(@entries()[kept..], Spot { ..spot, is_first: true })
  claim never panics except ["deep recursion"]
  claim terminates

  proof {
    node_is_counted(source, spot)
    child_is_part(source, spot, source.size() - 1)
  }

  if last < source.size() {
    @add_part(source, last, source.size() - 1, end, source.counts(), spot)
  }

  spec tail = @entries()[kept..]
  spec edge = Spot { ..spot, is_first: true }
  proof run_has_edge(tail, source.spot_of_part(end, source.total(), spot), edge)
}

// A range that overflows a node of chunks takes in at most two of them, so it fits in one half.
fn Node.split_and_splice(
  edit self,
  start: Counts,
  end: Counts,
  added: Chunk?,
  size: Counts,
  spot: ProofOnly<Spot>,
) -> Spliced {
  spec height = spot.height

  proved require @can_splice(start, end, added, size, spot)
  proved require @is_lowest() and @size() >= max_children - 1 and @keeps_children(start, end)
  decreases (height, @size(), 0)
  claim @is_spliced(old self, result, (old self).text_with(start, end, added, size), spot)
  claim never panics except ["deep recursion"]
  claim terminates

  middle = max_children / 2
  kept = if start.bytes < @before(middle).bytes < end.bytes { middle + 1 } else { middle }
  var half = @empty_sibling()
  divide(edit self, edit half, kept)
  proof {
    node_is_its_entries(old self, spot)
    prove @entries() + half.entries() == (old self).entries()
    halves_are_sound(self, half, spot)
    range_is_in_half(self, half, spot, start, end, chunk_text(added, size))
  }

  offset = @counts()
  outcome = if end.bytes <= offset.bytes {
    @splice(start, end, added, size, proof_only(spot.left()))
  } else {
    half.splice(start.minus(offset), end.minus(offset), added, size, proof_only(spot.right()))
  }

  if outcome is not :done { panic("half of a node has room for a splice") }
  :split(Frozen.of(half))
}

fn Node.insert_or_split(
  edit self,
  index: Int,
  take node: Frozen<Node>,
  spot: ProofOnly<Spot>,
) -> Spliced {
  spec all = (old self).entries()[..index] + [(old node).as_entry()] + (old self).entries()[index..]

  proved require 0 < index <= @size() and @can_grow_to(all, node, spot)
  claim result is not :declined and @has_grown(result.half(), :back, text_in(all), spot)
  claim never panics
  claim terminates

  if @size() < max_children {
    @insert(index, node.counts(), :node(node))
    proof node_is_its_entries(self, spot)
    return :done
  }

  middle = max_children / 2
  var half = @empty_sibling()
  divide(edit self, edit half, middle)
  if index <= middle {
    @insert(index, node.counts(), :node(node))
  } else {
    half.insert(index - middle, node.counts(), :node(node))
  }

  prove @entries() + half.entries() == all
  proof halves_are_sound(self, half, spot)
  :split(Frozen.of(half))
}

// The claims are written in terms of these definitions, which are never compiled.

pub spec fn chunk_text(chunk: Chunk?, size: Counts) -> [u8] {
  if chunk is some(given) { given.bytes(size.bytes) } else { [] }
}

pub spec fn Node.text_with(self, start: Counts, end: Counts, added: Chunk?, size: Counts) -> [u8] {
  spliced(@text(), start.bytes, end.bytes, chunk_text(added, size))
}

pub spec fn Node.can_splice(
  self,
  start: Counts,
  end: Counts,
  added: Chunk?,
  size: Counts,
  spot: Spot,
) -> Bool {
  @is_sound(spot)
    and is_span(start, end, @text())
    and (if added is some(chunk) { chunk.has_counts(size) } else { true })
    and @text_with(start, end, added, size).size <= Int.max_value()
}

pub spec fn Spliced.half(self) -> Frozen<Node>? {
  if self is :split(half) { half } else { none }
}

pub spec fn Node.is_spliced(self, was: Node, outcome: Spliced, text: [u8], spot: Spot) -> Bool {
  if outcome is :declined {
    identical(self, was)
  } else {
    @has_grown(outcome.half(), :back, text, spot)
  }
}

// Whether each child has some text outside the range.
pub spec fn Node.keeps_children(self, start: Counts, end: Counts) -> Bool {
  every k in 0..@size() {
    @start(k).bytes < start.bytes or end.bytes < @start(k + 1).bytes
  }
}

// Whether a splice is sure to leave this node with neither too few chunks nor too many.
pub spec fn Node.has_room_for(self, start: Counts, end: Counts) -> Bool {
  @is_lowest() and roomy <= @size() <= max_children - 2 and @keeps_children(start, end)
}

spec fn Node.has_byte_in(self, index: Int, byte: Int) -> Bool {
  0 <= index < @size() and @start(index).bytes <= byte < @start(index + 1).bytes
}

// Whether just the first `seam` children have text before a position.
spec fn Node.has_head_in(self, seam: Int, start: Counts) -> Bool {
  if start.bytes == 0 { seam == 0 } else { @has_byte_in(seam - 1, start.bytes - 1) }
}

// Whether just the children from `last` on have text after a position.
spec fn Node.has_tail_in(self, last: Int, end: Counts) -> Bool {
  if end.bytes == @total().bytes { last == @size() } else { @has_byte_in(last, end.bytes) }
}
