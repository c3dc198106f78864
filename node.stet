// The nodes of a B-tree of chunks.
//
// All chunks are at the same depth. A node is at least a quarter full, unless it's on the tree's
// left or right edge, where one child is enough. So cutting a tree only trims the nodes on one
// path, and the work of balancing is left for when that edge is joined to another.

import ./chunk { Chunk, joined }
import ./counts { Counts, Unit }
import ./starts { Starts, max_children }

const min_children = 4

// Mending a seam takes at most two of a node's children, so this many is enough to start with.
const roomy = min_children + 2

// Neighboring chunks with no more bytes than this are copied into one, since each chunk costs about
// 40 bytes of the tree.
pub const max_fused = 64

pub type Node { starts: Starts, pub readonly children: Children }

pub type Children = chunks(List<Chunk>) | nodes(List<Frozen<Node>>)

pub type Child = chunk(Chunk) | node(Frozen<Node>)

pub type Side = front | back

pub fn Node.of(counts: Counts, take child: Child) -> Node {
  children: Children = if child is :chunk(_) { :chunks([]) } else { :nodes([]) }
  var node = Node { starts: Starts.new(), children }
  node.add(:back, counts, child)
  node
}

inline fn Node.empty_sibling(self, room: Int = 0) -> Node {
  children: Children = match @children {
    :chunks(_) => :chunks(with_room<Chunk>(room))
    :nodes(_) => :nodes(with_room<Frozen<Node>>(room))
  }

  Node { starts: Starts.new(), children }
}

inline fn with_room<T: Owned>(room: Int) -> List<T> {
  var items = List<T>()
  items.reserve_exact(room)
  items
}

pub inline fn Node.size(self) -> Int {
  match @children {
    :chunks(chunks) => chunks.size
    :nodes(nodes) => nodes.size
  }
}

// The counts of the children before `index`.
pub inline fn Node.before(self, index: Int) -> Counts { @starts.get(index) }

pub inline fn Node.counts(self) -> Counts { @before(@size()) }

pub inline fn Node.counts_of(self, index: Int) -> Counts {
  @before(index + 1).minus(@before(index))
}

// Returns the index of the child that has a byte, character or break, which must be in the node.
pub inline fn Node.find(self, unit: Unit, position: Int) -> Int { @starts.find(unit, position) }

fn Node.nodes(self) -> edit List<Frozen<Node>> {
  match edit @children {
    :chunks(_) => panic("the node isn't on the lowest level")
    :nodes(nodes) => nodes
  }
}

fn Node.chunks(self) -> edit List<Chunk> {
  match edit @children {
    :chunks(chunks) => chunks
    :nodes(_) => panic("the node is on the lowest level")
  }
}

fn Node.insert(edit self, index: Int, counts: Counts, take child: Child) {
  @starts.move(index + 2, index + 1, @size(), counts)
  @starts.set(index + 1, @before(index).plus(counts))

  match take child {
    :node(node) => {
      @nodes().reserve_exact(1)
      @nodes().insert(index, node)
    }
    :chunk(chunk) => @chunks().insert(index, chunk)
  }
}

// Updates the counts after a child node has been edited.
fn Node.recount(edit self, index: Int) {
  change = @nodes()[index].counts().minus(@counts_of(index))
  @starts.move(index + 1, index + 1, @size(), change)
}

// Updates the counts after the child at `index` has been removed, and its text has gone to the one
// before it.
fn Node.remove_start(edit self, index: Int) {
  @starts.move(index, index + 1, @size() + 1, Counts {})
}

// Returns the text between two positions, as a node of the same height. They can't be equal.
pub simd fn Node.part(self, start: Counts, end: Counts) -> Frozen<Node> {
  first = @find(:bytes, start.bytes)
  last = @find(:bytes, end.bytes - 1)
  var node = @empty_sibling(room: last + 1 - first)
  node.add_part(self, first, last, start, end)
  Frozen.of(node)
}

// Adds the text between two positions of `source`, which are in its children `first` and `last`.
inline fn Node.add_part(
  edit self,
  source: Node,
  first: Int,
  last: Int,
  start: Counts,
  end: Counts,
) {
  (at, shift) = (@size(), @counts().minus(start))
  @starts.copy_from(at + 1, source.starts, first + 1, last, shift)
  @starts.set(at + last + 1 - first, end.plus(shift))

  head = start.minus(source.before(first))
  match source.children {
    :chunks(given) => {
      edit chunks = @chunks()
      for chunk in given[first..last + 1] { chunks.push(chunk) }
      chunks[at].skip(head)
    }
    :nodes(given) => {
      edit nodes = @nodes()
      head_end = if first == last { end } else { source.before(first + 1) }
      nodes.push(
        share_part(
          given[first],
          head,
          head_end.minus(source.before(first)),
          source.counts_of(first).bytes,
        )
      )
      if first < last {
        for node in given[first + 1..last] { nodes.push(node) }
        nodes.push(
          share_part(
            given[last],
            Counts {},
            end.minus(source.before(last)),
            source.counts_of(last).bytes,
          )
        )
      }
    }
  }
}

inline fn share_part(node: Frozen<Node>, start: Counts, end: Counts, bytes: Int) -> Frozen<Node> {
  if end.bytes - start.bytes == bytes { node } else { node.part(start, end) }
}

// A node that overflows is split, and its second half is returned.
pub type Spliced = done | split(Frozen<Node>) | declined

// Replaces a range with a chunk of `size`, or with nothing, under the lowest node that has all of
// the range. Declines if that would leave this node too empty or change one of its edges.
pub simd fn Node.splice(
  edit self,
  start: Counts,
  end: Counts,
  added: Chunk?,
  size: Counts,
) -> Spliced {
  first = @find(:bytes, max(0, start.bytes - 1))
  is_lowest = @children is :chunks(_)
  if not is_lowest and end.bytes <= @before(first + 1).bytes {
    (from, to) = (start.minus(@before(first)), end.minus(@before(first)))
    outcome = @nodes()[first].edit_value(it => it.splice(from, to, added, size))
    if outcome is not :declined {
      @recount(first)
      :split(half) = take outcome else return :done
      return @insert_or_split(first + 1, half)
    }
  }

  (has_head, has_tail) = (start.bytes > 0, end.bytes < @counts().bytes)
  if not is_lowest and not (has_head and has_tail and added is none) { return :declined }

  seam = if has_head { first + 1 } else { 0 }
  last = if has_tail { @find(:bytes, end.bytes) } else { @size() }
  count = seam + Int(added is not none) + @size() - last
  if is_lowest and count > max_children { return @split_and_splice(start, end, added, size) }
  if not (if is_lowest { min_children } else { roomy }) <= count <= max_children {
    return :declined
  }

  var node = @empty_sibling(room: count)
  if has_head { node.add_part(self, 0, first, Counts {}, start) }
  if added is some(chunk) { node.add(:back, size, :chunk(chunk)) }
  if has_tail { node.add_part(self, last, @size() - 1, end, @counts()) }
  if is_lowest { node.fuse(seam - 1, seam + 2, min_children) } else { node.mend(seam) }
  self = node
  :done
}

// A range that overflows a node of chunks takes in at most two of them, so it fits in one half.
fn Node.split_and_splice(
  edit self,
  start: Counts,
  end: Counts,
  added: Chunk?,
  size: Counts,
) -> Spliced {
  middle = max_children / 2
  kept = if start.bytes < @before(middle).bytes < end.bytes { middle + 2 } else { middle }
  var half = @empty_sibling()
  divide(edit self, edit half, kept)
  offset = @counts()
  outcome = if end.bytes <= offset.bytes {
    @splice(start, end, added, size)
  } else {
    half.splice(start.minus(offset), end.minus(offset), added, size)
  }

  if outcome is not :done { panic("half of a node has room for a splice") }
  :split(Frozen.of(half))
}

fn Node.insert_or_split(edit self, index: Int, take node: Frozen<Node>) -> Spliced {
  if @size() < max_children {
    @insert(index, node.counts(), :node(node))
    return :done
  }

  middle = max_children / 2
  var half = @empty_sibling()
  divide(edit self, edit half, middle)
  if index <= middle {
    @insert(index, node.counts(), :node(node))
  } else {
    half.insert(index - middle, node.counts(), :node(node))
  }

  :split(Frozen.of(half))
}

// Adds a subtree at one side of the node that's `depth` levels down on that edge. If this node has
// no room for the result, returns another that goes beside it. The subtree is taken out of an
// optional, since a closure would copy it, and its edge couldn't then be changed in place.
pub fn Node.attach(
  edit self,
  side: Side,
  depth: Int,
  counts: Counts,
  edit subtree: Child?,
) -> Frozen<Node>? {
  if depth > 0 {
    edge = if side is :front { 0 } else { @size() - 1 }
    overflow = @nodes()[edge].edit_value(it => it.attach(side, depth - 1, counts, edit subtree))
    @recount(edge)
    node = try overflow
    if @size() < max_children {
      @add(side, node.counts(), :node(node))
      return none
    }

    var beside = @empty_sibling()
    beside.add(side, node.counts(), :node(node))
    return Frozen.of(beside)
  }

  child = subtree.take() else panic("there's a subtree to add")
  if @size() < max_children {
    @add_and_mend(side, counts, child)
    return none
  }

  // Only the child at the seam moves, so a tree that grows at one end is left with full nodes.
  var beside = @empty_sibling()
  match side {
    :front => divide(edit beside, edit self, 1)
    :back => divide(edit self, edit beside, max_children - 1)
  }

  beside.add_and_mend(side, counts, child)
  Frozen.of(beside)
}

pub fn Node.add(edit self, side: Side, counts: Counts, take child: Child) {
  @insert(if side is :front { 0 } else { @size() }, counts, child)
}

pub fn Node.add_and_mend(edit self, side: Side, counts: Counts, take child: Child) {
  @add(side, counts, child)
  @mend(if side is :front { 1 } else { @size() - 1 })
}

// Fills out the nodes that used to be on two edges, which now meet before the child at `seam`.
// This node may lose two children, so it has to be `roomy`, or else on an edge itself.
fn Node.mend(edit self, seam: Int) {
  if @children is :chunks(_) { return @fuse(seam - 1, seam + 1, @size() - 2) }

  // The seam is moved inside one roomy child, which is then mended in the same way.
  inner = @nodes()[seam - 1].size()
  both = inner + @nodes()[seam].size()
  if both < roomy and @size() > 2 { return @mend_thin(seam - 1, inner, both) }
  if both <= max_children { return @merge(seam - 1, (edit merged) => merged.mend(inner)) }

  @edit_pair(seam - 1, (edit left, edit right) => {
    if both == 2 * max_children {
      mend_between_full(edit left, edit right)
    } else if 2 * inner <= both {
      divide(edit left, edit right, max(inner + 1, roomy))
      left.mend(inner)
    } else {
      kept = min(inner - 1, both - roomy)
      divide(edit left, edit right, kept)
      right.mend(inner - kept)
    }
  })
}

// The children at `index` and after it have too few between them, so they get more from a neighbor.
fn Node.mend_thin(edit self, index: Int, inner: Int, both: Int) {
  @merge(index, (edit _) => {})
  if index + 1 < @size() {
    if both + @nodes()[index + 1].size() <= max_children {
      return @merge(index, (edit merged) => merged.mend(inner))
    }

    return @edit_pair(index, (edit left, edit right) => {
      divide(edit left, edit right, roomy)
      left.mend(inner)
    })
  }

  earlier = @nodes()[index - 1].size()
  if earlier + both <= max_children {
    return @merge(index - 1, (edit merged) => merged.mend(earlier + inner))
  }

  @edit_pair(index - 1, (edit left, edit right) => {
    divide(edit left, edit right, earlier + both - roomy)
    right.mend(inner + roomy - both)
  })
}

// Neither node has room for the seam, so a third holds it for a while.
fn mend_between_full(edit left: Node, edit right: Node) {
  var middle = left.empty_sibling()
  divide(edit left, edit middle, max_children - roomy / 2)
  divide(edit middle, edit right, roomy)
  middle.mend(roomy / 2)
  divide(edit left, edit middle, max_children)
  divide(edit middle, edit right, 0)
}

// Copies each small chunk from `first` to `last` into the one before it, if that's small too, for
// as long as there are more than `keep`.
fn Node.fuse(edit self, first: Int, last: Int, keep: Int) {
  for index in reverse max(first, 1)..=min(last, @size() - 1) {
    if @before(index + 1).bytes - @before(index - 1).bytes > max_fused or @size() <= keep {
      continue
    }

    (left, right) = (@counts_of(index - 1).bytes, @counts_of(index).bytes)
    edit chunks = @chunks()
    chunks[index - 1] =
      Chunk.of_short(joined(chunks[index - 1].text(0, left), chunks[index].text(0, right)))
    chunks.remove(index)
    @remove_start(index)
  }
}

// Whether the node's children are one node, or two that would fit in one.
pub fn Node.children_fit_in_one(self) -> Bool {
  match @children {
    :nodes([_]) => true
    :nodes([left, right]) => left.size() + right.size() <= max_children
    else => false
  }
}

// Makes one node of the one or two child nodes.
pub fn Node.merge_all(edit self) -> Frozen<Node> {
  if @size() > 1 {
    @merge(0, (edit _) => {})
  }

  @nodes().remove(0)
}

// Makes one child node of the one at `index` and the next, and then has `finish` edit it. That's
// done here since each edit of a Frozen moves the whole node twice.
inline fn Node.merge(edit self, index: Int, finish: nonblocking fn(edit Node)) {
  var right = @nodes().remove(index + 1).into_owned()
  @remove_start(index + 1)
  @nodes()[index].edit_value(left => {
    divide(edit left, edit right, left.size() + right.size())
    finish(edit left)
  })
}

inline fn Node.edit_pair(edit self, index: Int, change: nonblocking fn(edit Node, edit Node)) {
  @nodes().edit_two(index, index + 1, (a, b) => {
    a.edit_value(left => b.edit_value(right => change(edit left, edit right)))
  })

  @starts.set(index + 1, @before(index).plus(@nodes()[index].counts()))
}

// Moves children between two neighbors, so that the left one has `kept`.
fn divide(edit left: Node, edit right: Node, kept: Int) {
  (left_size, right_size) = (left.size(), right.size())
  if kept >= left_size {
    moving = kept - left_size
    left.starts.copy_from(left_size + 1, right.starts, 1, moving, left.counts())
    right.starts.move(1, moving + 1, right_size, Counts {}.minus(right.before(moving)))
  } else {
    right.starts.move(left_size - kept + 1, 1, right_size, left.counts().minus(left.before(kept)))
    right.starts.copy_from(1, left.starts, kept + 1, left_size, Counts {}.minus(left.before(kept)))
  }

  match edit left.children {
    :chunks(chunks) => divide_items(edit chunks, edit right.chunks(), kept)
    :nodes(nodes) => divide_items(edit nodes, edit right.nodes(), kept)
  }
}

// Old versions keep their nodes, so the lists get no spare room.
inline fn divide_items<T: Owned>(edit left: List<T>, edit right: List<T>, kept: Int) {
  left.reserve_exact(max(0, kept - left.size))
  right.reserve_exact(max(0, left.size - kept))
  if kept == left.size + right.size { return left.append(right.take()) }
  while left.size < kept { left.push(right.remove(0)) }
  while left.size > kept { right.insert(0, left.remove(left.size - 1)) }
}

// The claims are written in terms of these definitions, which are never compiled.

// The node's chunks, one after another.
pub spec fn Node.text(self) -> [u8] { @text_before(@size()) }

spec fn Node.text_before(self, index: Int) -> [u8] {
  if index <= 0 { return [] }
  @text_before(index - 1) + match @children {
    :chunks(chunks) => chunks[index - 1].bytes(@counts_of(index - 1).bytes)
    :nodes(nodes) => nodes[index - 1].text()
  }
}

// Whether the node has this height, is full enough for the edges that it's on, and counts rightly.
pub spec fn Node.is_sound(self, height: Int, is_first: Bool, is_last: Bool) -> Bool {
  size = @size()
  (if is_first or is_last { 1 } else { min_children }) <= size <= max_children
    and @before(0) == Counts {}
    and every k in 0..size {
      @before(k).bytes <= @before(k + 1).bytes
        and @before(k).chars <= @before(k + 1).chars
        and @before(k).breaks <= @before(k + 1).breaks
        and match @children {
          :chunks(chunks) => height == 1 and chunks[k].has_counts(@counts_of(k))
          :nodes(nodes) => height > 1
            and nodes[k].is_sound(height - 1, is_first and k == 0, is_last and k == size - 1)
            and nodes[k].counts() == @counts_of(k)
        }
    }
}
