// The nodes of a B-tree of chunks.
//
// All chunks are at the same depth. A node is at least a quarter full, unless it's on the tree's
// left or right edge, where one child is enough. So cutting a tree only trims the nodes on one
// path, and the work of balancing is left for when that edge is joined to another.
//
// In the same way, every chunk is lean, unless it's the tree's first or last. So a cut copies no
// text, and at most two blocks are kept alive for little of theirs.
//
// This file stores a node's children and their counts. Each job that's done with them has a part in
// nodes/, which ends with the terms of its own claims. The terms that they share are in
// nodes/terms.stet, and proofs/ has only lemmas and what those alone use.

part nodes/cuts, nodes/splices, nodes/joins, nodes/seams, nodes/lean, nodes/terms
part proofs/cuts, proofs/entries, proofs/growth, proofs/lean, proofs/seams

import ./chunk {
  Chunk, block_is_small, even_out, joined, max_block_memory, max_fused, span_is_chunk,
}
import ./counts {
  Counts, Unit, counts_add_up, has_part, is_position, is_span, positions_are_ordered, span_in_part,
  splice_in_part, spliced,
}
import ./footprint { max_bloat, min_lean, node_memory, share_of_nodes }
import ./starts { Starts, max_children, min_children }

pub type Node { starts: Starts, pub readonly children: Children }

pub type Children = chunks(List<Chunk>) | nodes(List<Frozen<Node>>)

pub type Child = chunk(Chunk) | node(Frozen<Node>)

pub type Side = front | back

pub fn Node.of(counts: Counts, take child: Child) -> Node {
  proved require counts.is_valid()
  claim result.is_ordered() and result.is_lowest() == (child is :chunk(_))
  claim result.entries() == [Entry { child, size: counts }] and result.total() == counts
  claim never panics

  children: Children = if child is :chunk(_) { :chunks([]) } else { :nodes([]) }
  var node = Node { starts: Starts.new(), children }
  node.add(:back, counts, child)
  node
}

inline fn Node.empty_sibling(self, room: Int = 0) -> Node {
  claim result.is_ordered() and result.is_lowest() == @is_lowest() and result.size() == 0

  children: Children = match @children {
    :chunks(_) => :chunks(with_room<Chunk>(room))
    :nodes(_) => :nodes(with_room<Frozen<Node>>(room))
  }

  Node { starts: Starts.new(), children }
}

inline fn with_room<T: Owned>(room: Int) -> List<T> {
  var items = List<T>()
  items.reserve_exact(room)
  items
}

pub inline fn Node.size(self) -> Int { @children.size() }

inline fn Children.size(self) -> Int {
  match self {
    :chunks(chunks) => chunks.size
    :nodes(nodes) => nodes.size
  }
}

// The counts of the children before `index`.
pub inline fn Node.before(self, index: Int) -> Counts {
  proved require 0 <= index <= max_children
  claim result == @start(index)

  @starts.get(index)
}

pub inline fn Node.counts(self) -> Counts {
  proved require @size() <= max_children
  claim result == @total()

  @before(@size())
}

pub inline fn Node.counts_of(self, index: Int) -> Counts {
  proved require @is_ordered() and 0 <= index < @size()
  claim result == @entry(index).size and @start(index + 1).is_sum(@start(index), result)
  claim never panics

  @before(index + 1).minus(@before(index))
}

// Returns the index of the child that has a byte, character or break, which must be in the node.
pub inline fn Node.find(self, unit: Unit, position: Int) -> Int {
  proved require @is_ordered() and 0 <= position < @total().get(unit)
  claim 0 <= result < @size()
  claim @start(result).get(unit) <= position < @start(result + 1).get(unit)
  claim never panics
  claim terminates

  @starts.find(unit, position)
}

fn Node.nodes(self) -> edit List<Frozen<Node>> { @children.as_nodes() }

fn Node.chunks(self) -> edit List<Chunk> { @children.as_chunks() }

fn Children.as_nodes(self) -> edit List<Frozen<Node>> {
  match edit self {
    :chunks(_) => panic("the node isn't on the lowest level")
    :nodes(nodes) => nodes
  }
}

fn Children.as_chunks(self) -> edit List<Chunk> {
  match edit self {
    :chunks(chunks) => chunks
    :nodes(_) => panic("the node is on the lowest level")
  }
}

pub fn Node.add(edit self, side: Side, counts: Counts, take child: Child) {
  proved require @can_take(counts, child)
  claim @is_ordered() and @is_lowest() == (old self).is_lowest()
  claim @entries() == side.add((old self).entries(), [Entry { child, size: counts }])
  claim @total().is_sum((old self).total(), counts)
  claim never panics

  @insert(if side is :front { 0 } else { @size() }, counts, child)
}

fn Node.insert(edit self, index: Int, counts: Counts, take child: Child) {
  spec was = (old self).entries()

  proved require @can_take(counts, child) and 0 <= index <= @size()
  claim @is_ordered() and @is_lowest() == (old self).is_lowest()
  claim @entries() == was[..index] + [Entry { child, size: counts }] + was[index..]
  claim @total().is_sum((old self).total(), counts)
  claim never panics

  @starts.move(index + 2, index + 1, @size(), counts)
  @starts.set(index + 1, @before(index).plus(counts))
  proof insert_keeps_order(old @starts, @starts, @size(), index, counts)

  match take child {
    :node(node) => {
      @nodes().reserve_exact(1)
      @nodes().insert(index, node)
    }
    :chunk(chunk) => {
      @chunks().reserve_exact(1)
      @chunks().insert(index, chunk)
    }
  }

  prove every k in 0..@size() {
    @entry(k)
      == if k == index {
        Entry { child: old child, size: counts }
      } else {
        (old self).entry(if k < index { k } else { k - 1 })
      }
  }
}

// Updates the counts after a child node has been edited.
fn Node.recount(edit self, index: Int) {
  proved require @is_ordered() and not @is_lowest() and 0 <= index < @size()
  proved require @child(index).is_ordered()
  proved require @total().bytes - @entry(index).size.bytes + @child(index).total().bytes
    <= Int.max_value()
  claim @is_ordered() and identical(@children, old @children)
  claim @entries() == (old self).entries().with_item_at(index, @child(index).as_entry())
  claim @total().bytes
    == (old self).total().bytes - (old self).entry(index).size.bytes + @child(index).total().bytes
  claim never panics

  change = @nodes()[index].counts().minus(@counts_of(index))
  @starts.move(index + 1, index + 1, @size(), change)
  prove every k in 0..@size() {
    @entry(k) == if k == index { @child(index).as_entry() } else { (old self).entry(k) }
  }
}

// Updates the counts after the child at `index` has been removed, and its text has gone to the one
// before it.
fn Node.remove_start(edit self, index: Int) {
  proved require 0 < index <= @size() and @starts.is_ordered(@size() + 1)
  claim @is_ordered() and identical(@children, old @children)
  claim every k in 0..=@size() {
    @start(k) == (old self).start(if k < index { k } else { k + 1 })
  }

  claim never panics

  @starts.move(index, index + 1, @size() + 1, Counts {})
}

// Moves children between two neighbors, so that the left one has `kept`.
fn divide(edit left: Node, edit right: Node, kept: Int) {
  spec all = (old left).entries() + (old right).entries()

  proved require are_siblings(left, right)
  proved require 0 <= kept <= max_children and 0 <= all.size - kept <= max_children
  claim are_siblings(left, right) and left.is_lowest() == (old left).is_lowest()
  claim left.entries() == all[..kept] and right.entries() == all[kept..]
  claim have_same_total(left, right, old left, old right)
  claim every k in 0..=(old left).size() {
    (old left).start(k).bytes
      == if k <= kept {
        left.start(k).bytes
      } else {
        left.total().bytes + right.start(k - kept).bytes
      }
  }

  claim never panics
  claim terminates

  (left_size, right_size) = (left.size(), right.size())
  if kept >= left_size {
    moving = kept - left_size
    left.starts.copy_from(left_size + 1, right.starts, 1, moving, left.counts())
    right.starts.move(1, moving + 1, right_size, Counts {}.minus(right.before(moving)))
  } else {
    right.starts.move(left_size - kept + 1, 1, right_size, left.counts().minus(left.before(kept)))
    right.starts.copy_from(1, left.starts, kept + 1, left_size, Counts {}.minus(left.before(kept)))
  }

  match edit left.children {
    :chunks(chunks) => divide_items(edit chunks, edit right.chunks(), kept)
    :nodes(nodes) => divide_items(edit nodes, edit right.nodes(), kept)
  }

  prove left.size() == kept and right.size() == all.size - kept
  prove left.is_ordered()
  prove right.is_ordered()
  prove every k in 0..kept {
    left.entry(k)
      == if k < left_size { (old left).entry(k) } else { (old right).entry(k - left_size) }
  }

  prove every k in 0..right.size() {
    right.entry(k)
      == if kept + k < left_size {
        (old left).entry(kept + k)
      } else {
        (old right).entry(kept + k - left_size)
      }
  }
}

// Old versions keep their nodes, so the lists get no spare room.
inline fn divide_items<T: Owned>(edit left: List<T>, edit right: List<T>, kept: Int) {
  spec all = old left + old right

  proved require 0 <= kept <= all.size
  claim identical(left, all[..kept]) and identical(right, all[kept..])
  claim never panics
  claim terminates

  left.reserve_exact(max(0, kept - left.size))
  right.reserve_exact(max(0, left.size - kept))
  if kept == left.size + right.size { return left.append(right.take()) }
  while left.size < kept { left.push(right.remove(0)) }

  while left.size > kept { right.insert(0, left.remove(left.size - 1)) }
}
