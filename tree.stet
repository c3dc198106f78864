// A B-tree of chunks of text, whose nodes are shared between versions.
//
// A position is passed around as the counts of the text before it, so it's only searched for once.

part proofs/tree

import ./chunk { Chunk, block_is_small, joined, max_block, max_fused, max_scan, span_is_chunk }
import ./counts {
  Counts, Unit, counts_add_up, has_part, is_byte_position, is_line_position, is_piece_around,
  is_position, is_span, line_in_part, line_is_between_its_ends, line_of, part_in_part,
  positions_are_ordered, span_in_part, spliced,
}
import ./node {
  Child, Entry, Node, Side, Spot, child_is_part, grown_is_sound, is_sound_on_edge,
  node_holds_little, node_is_counted, node_is_its_entries, only_child_is_root, two_chunks_are_root,
}

pub type Tree { pub readonly counts: Counts = Counts {}, pub readonly root: Root = :empty }

// A text of one chunk has no node, so taking a line out of a tree doesn't allocate.
pub type Root = empty | chunk(Chunk) | branch(Branch)

// A node of chunks has a height of 1. A root has at least two children, and if it has just two
// nodes, they wouldn't fit in one. So some of what's under it is off the edges, where nodes are a
// quarter full, and the height is logarithmic.
pub data Branch { node: Frozen<Node>, height: Int }

// No tree is higher than this, since its size fits in an Int.
pub const max_height = 33

// Makes a tree of a text of at most `max_scan` bytes, without copying it.
pub fn Tree.of_short(take text: Text, counts: Counts) -> Tree {
  proved require text.size <= max_scan and counts.measure(text.bytes)
  claim result.holds(text.bytes)
  claim never panics

  if text.is_empty() { return Tree {} }
  Tree { counts, root: :chunk(Chunk.of_short(text)) }
}

pub fn Tree.of(text: Str) -> Tree {
  claim result.holds(text.bytes)
  claim never panics except ["deep recursion"]
  claim terminates

  var tree = Tree {}, rest = text
  while not rest.is_empty() {
    // The tree has all of the text that comes before `rest`.
    invariant tree.is_sound() and tree.text() + rest.bytes == text.bytes
    decreases rest.size

    (chunk, counts) = Chunk.from_start_of(rest)
    tree = join(tree, Tree { counts, root: :chunk(chunk) })
    rest = rest[counts.bytes..]
  }

  tree
}

// Makes a tree of a node, without the levels at the top that aren't needed.
fn rooted(take node: Frozen<Node>, height: Int) -> Tree {
  proved require node.is_sound(Spot.root(height))
  decreases height
  claim result.holds(node.text())
  claim never panics except ["deep recursion"]
  claim terminates

  proof only_chunk_is_all(node, height)
  match node.children {
    :chunks([chunk]) => Tree { counts: node.counts(), root: :chunk(chunk) }
    :nodes(_) if node.children_fit_in_one() => {
      var top = node.into_owned()

      // allow(deep-input): each call drops a level, and a tree has at most `max_height` of them.
      rooted(top.merge_all(proof_only(Spot.root(height))), height - 1)
    }
    else => Tree { counts: node.counts(), root: :branch(Branch { node, height }) }
  }
}

pub fn Tree.height(self) -> Int {
  if @root is :branch(branch) { branch.height } else { 0 }
}

fn Tree.into_child(take self) -> Child {
  proved require @is_sound() and @counts.bytes > 0
  claim Entry { child: result, size: @counts }.is_sound(Spot.root(@height()))
  claim Entry { child: result, size: @counts }.text() == @text()
  claim never panics

  match take @root {
    :empty => panic("an empty tree isn't joined")
    :chunk(chunk) => :chunk(chunk)
    :branch(branch) => :node(take branch.node)
  }
}

// Returns a tree with the text of both. A node on the seam is copied if another version has it too,
// and is otherwise changed in place.
pub fn join(take left: Tree, take right: Tree) -> Tree {
  proved require left.is_sound() and right.is_sound()
  proved require left.counts.bytes + right.counts.bytes <= Int.max_value()
  claim result.holds(left.text() + right.text())
  claim never panics except ["deep recursion"]
  claim terminates

  if left.counts.bytes == 0 { return right }
  if right.counts.bytes == 0 { return left }
  if left.height() > right.height() { return left.with_shorter(:back, right) }
  if left.height() < right.height() { return right.with_shorter(:front, left) }
  if left.height() == 0 { return join_chunks(left, right) }

  proof height_is_logarithmic(left)
  (height, left_counts, right_counts) = (left.height(), left.counts, right.counts)
  spot: ProofOnly<Spot> = proof_only(Spot.root(height + 1))
  var parent = Node.of(left_counts, left.into_child())
  proof only_child_is_root(parent, height + 1)
  parent.add_and_mend(:back, right_counts, right.into_child(), spot)
  if parent.children_fit_in_one() { return rooted(parent.merge_all(spot), height) }
  rooted(Frozen.of(parent), height + 1)
}

// Joins two trees of one chunk each. Both stay on an edge, so neither has to be made lean, and
// they're only copied if they're too short to be worth a node.
inline fn join_chunks(take left: Tree, take right: Tree) -> Tree {
  proved require left.is_sound() and left.root is :chunk(_)
  proved require right.is_sound() and right.root is :chunk(_)
  claim result.holds(left.text() + right.text())
  claim never panics

  (left_size, right_size) = (left.counts, right.counts)
  counts = left_size.plus(right_size)
  proof counts_add_up(left_size, left.text(), right_size, right.text(), counts)
  :chunk(first) = take left.root else panic("the tree is one chunk")
  :chunk(second) = take right.root else panic("the tree is one chunk")
  if counts.bytes <= max_fused {
    text = joined(first.text(0, left_size.bytes), second.text(0, right_size.bytes))
    return Tree { counts, root: :chunk(Chunk.of_short(text)) }
  }

  var parent = Node.of(left_size, :chunk(first))
  parent.add(:back, right_size, :chunk(second))
  proof two_chunks_are_root(parent)
  Tree { counts, root: :branch(Branch { node: Frozen.of(parent), height: 1 }) }
}

fn Tree.with_shorter(take self, side: Side, take other: Tree) -> Tree {
  proved require @is_sound() and other.is_sound() and @height() > other.height()
  proved require 0 < other.counts.bytes <= Int.max_value() - @counts.bytes
  claim result.holds(side.add(@text(), other.text()))
  claim never panics except ["deep recursion"]
  claim terminates

  proof height_is_logarithmic(self)
  text: ProofOnly<List<u8>> = proof_only(side.add(@text(), other.text()))
  (depth, counts) = (@height() - other.height() - 1, other.counts)
  var child: Child? = other.into_child()
  overflow = if edit @root is :branch(branch) {
    spot: ProofOnly<Spot> = proof_only(Spot.root(branch.height))
    branch.node.edit_value(it => it.attach(side, depth, counts, edit child, spot))
  } else {
    panic("the taller tree has a node")
  }

  @regrown(side, overflow, text)
}

// Brings a tree up to date once its root has been edited, and has perhaps overflowed at one side.
fn Tree.regrown(
  take self,
  side: Side,
  take overflow: Frozen<Node>?,
  text: ProofOnly<List<u8>>,
) -> Tree {
  proved require @root is :branch(branch)
    and branch.height <= max_height
    and branch.node.has_grown(overflow, side, text, Spot.root(branch.height))
  proved require text.size <= Int.max_value()
  claim result.holds(text)
  claim never panics except ["deep recursion"]
  claim terminates

  :branch(branch) = take @root else panic("the root is a node")
  Branch { node, height } = take branch
  proof grown_is_sound(node, overflow, side, text, Spot.root(height))
  beside = overflow else return rooted(node, height)
  var parent = Node.of(node.counts(), :node(node))
  parent.add(side, beside.counts(), :node(beside))
  proof node_is_its_entries(parent, Spot.root(height + 1))
  rooted(Frozen.of(parent), height + 1)
}

pub simd fn Tree.slice(self, start: Counts, end: Counts) -> Tree {
  spec wanted = @text()[start.bytes..end.bytes]

  proved require @is_sound() and is_span(start, end, @text())
  claim result.holds(wanted)
  claim never panics except ["deep recursion"]
  claim terminates

  proof positions_are_ordered(@text(), start, end)
  counts = end.minus(start)
  if counts.bytes == 0 { return Tree {} }
  if counts.bytes == @counts.bytes { return self }
  var node: read Node = match @root {
    :empty => panic("the range is in the tree")
    :chunk(chunk) => return tree_in(chunk, start, counts, proof_only(@counts))
    :branch(branch) => branch.node.value
  }

  // The root of the slice is the lowest node that has all of it.
  var height = @height(), from = start
  spec var spot = Spot.root(height), to = end
  loop {
    invariant node.can_cut(from, to, spot) and spot.height == height and to.is_sum(from, counts)
    invariant node.text()[from.bytes..to.bytes] == wanted
    decreases height

    index = node.find(:bytes, from.bytes)
    if from.bytes + counts.bytes > node.before(index + 1).bytes { break }

    proof child_is_part(node, spot, index)
    proof span_in_part(node.text(), node.start(index), node.entry(index).text(), from, to)
    spec spot = spot.child(index, node.size())
    spec to = node.start(index).until(to)
    from = from.minus(node.before(index))
    height -= 1
    match node.children {
      :chunks(chunks) =>
        return tree_in(chunks[index], from, counts, proof_only(node.entry(index).size))
      :nodes(nodes) => node = nodes[index].value
    }
  }

  proof is_sound_as_root(node, spot)
  rooted(node.part(from, from.plus(counts), proof_only(Spot.root(height))), height)
}

inline fn tree_in(
  take chunk: Chunk,
  start: Counts,
  counts: Counts,
  size: ProofOnly<Counts>,
) -> Tree {
  spec whole = (old chunk).bytes(size.bytes)

  proved require chunk.has_counts(size) and counts.bytes > 0 and start.can_add(counts)
  proved require is_span(start, start.plus(counts), whole)
  claim result.holds(whole[start.bytes..start.bytes + counts.bytes])
  claim never panics

  var part = chunk
  part.skip(start)
  proof span_is_chunk(old chunk, size, start, start.plus(counts), part, counts)
  Tree { counts, root: :chunk(part) }
}

// Returns a line with its break.
pub simd fn Tree.line(self, line: Int) -> Tree {
  proved require @is_sound() and 0 <= line <= @counts.breaks
  claim result.holds(line_of(@text(), line))
  claim never panics except ["deep recursion"]
  claim terminates

  if line < @counts.breaks {
    place = @find(:breaks, line, :line)
    if place.offset > 0 {
      proof line_in_part(@text(), place.true_passed, place.text(), place.offset)
      (part, counts) = place.chunk.line(u16(place.offset), place.true_size)
      return Tree { counts, root: :chunk(part) }
    }
  }

  proof line_is_between_its_ends(@text(), line)
  slice_line(line, @counts, n => @before_line(n), (start, end) => @slice(start, end))
}

// Takes a line that may be in several chunks, by finding each of its ends. The counts and the two
// functions are a tree's or a draft's, whose own claims cover this.
pub inline fn slice_line(
  line: Int,
  counts: Counts,
  before_line: fn(Int) -> Counts,
  slice: fn(Counts, Counts) -> Tree,
) -> Tree {
  start = before_line(line)
  end = if line < counts.breaks { before_line(line + 1) } else { counts }
  slice(start, end)
}

// A node on the way is copied if another version has it too, and is otherwise changed in place.
pub fn Tree.replace(take self, start: Counts, end: Counts, take added: Tree) -> Tree {
  spec edited = spliced((old self).text(), start.bytes, end.bytes, (old added).text())

  proved require @is_sound() and added.is_sound() and is_span(start, end, @text())
  proved require edited.size <= Int.max_value()
  claim result.holds(edited)
  claim never panics except ["deep recursion"]
  claim terminates

  proof height_is_logarithmic(self)
  if edit @root is :branch(branch) and added.height() == 0 and start.bytes < @counts.bytes {
    chunk: Chunk? = if added.root is :chunk(only) { only } else { none }
    spot: ProofOnly<Spot> = proof_only(Spot.root(branch.height))
    match branch.node.edit_value(it => it.splice(start, end, chunk, added.counts, spot)) {
      :done => return @regrown(:back, none, proof_only(edited))
      :split(half) => return @regrown(:back, half, proof_only(edited))
      :declined => {}
    }
  }

  prove identical(self, old self)
  join(join(@slice(Counts {}, start), added), @slice(end, @counts))
}

// Returns the counts before a byte position, or none if that's inside a character.
pub simd fn Tree.before_byte(self, byte: Int) -> Counts? {
  proved require @is_sound() and 0 <= byte <= @counts.bytes
  claim is_byte_position(result, @text(), byte)
  claim never panics
  claim terminates

  if byte == 0 { return Counts {} }
  if byte == @counts.bytes { return @counts }
  place = @find(:bytes, byte, :position)
  place.in_tree(try place.chunk.before_byte(place.offset, place.size), proof_only(@text()))
}

pub simd fn Tree.before_char(self, char: Int) -> Counts {
  proved require @is_sound() and 0 <= char <= @counts.chars
  claim is_position(result, @text()) and result.chars == char
  claim never panics
  claim terminates

  if char == @counts.chars { return @counts }
  place = @find(:chars, char, :position)
  place.in_tree(place.chunk.before_char(place.offset, place.size), proof_only(@text()))
}

pub simd fn Tree.before_line(self, line: Int) -> Counts {
  proved require @is_sound() and 0 <= line <= @counts.breaks
  claim is_line_position(result, @text(), line)
  claim never panics
  claim terminates

  if line == 0 { return Counts {} }
  place = @find(:breaks, line - 1, :line_start)
  place.in_tree(place.chunk.through_break(place.offset, place.true_size), proof_only(@text()))
}

// Returns all of the chunk that has a byte, after the position at which it starts.
pub simd fn Tree.chunk_around(self, byte: Int) -> (Int, Str) {
  proved require @is_sound() and 0 <= byte < @counts.bytes
  claim is_piece_around(result.1.bytes, result.0, @text(), byte)
  claim if @height() == 0 { result.1.size == @counts.bytes }
  claim never panics
  claim terminates

  place = @find(:bytes, byte, :walk)
  (byte - place.offset, place.chunk.text(0, place.size.bytes))
}

// Returns how many bytes would be copied out of their blocks, if text were joined at both ends.
// Those are the first and the last chunk's, unless they're lean.
pub fn Tree.copied_if_joined(self) -> Int {
  proved require @is_sound()
  claim 0 <= result <= 2 * max_block
  claim never panics
  claim terminates

  if @counts.bytes == 0 { return 0 }
  first = @find(:bytes, 0, :position).size_unless_lean()
  if @height() == 0 { return first }
  first + @find(:bytes, @counts.bytes - 1, :position).size_unless_lean()
}

inline fn Place.size_unless_lean(self) -> Int {
  if @chunk.is_lean(@size.bytes) { 0 } else { @size.bytes }
}

// A search only works out the counts that its caller reads.
table Purpose | reads_passed: Bool | reads_size: Bool {
  position    | true               | true
  line_start  | true               | false
  line        | false              | false
  walk        | false              | true
}

// A position in a chunk. `passed` counts the chunks before it, and `size` the chunk itself, if the
// search's purpose reads them. Proofs always have both.
type Place {
  chunk: read Chunk,
  offset: Int,
  passed: Counts,
  size: Counts,
  true_passed: ProofOnly<Counts>,
  true_size: ProofOnly<Counts>,
}

// Converts a position in the chunk to one in the tree, which has this text.
inline fn Place.in_tree(self, position: Counts, text: ProofOnly<List<u8>>) -> Counts {
  proved require text.size <= Int.max_value() and has_part(text, @passed, @text())
  proved require is_position(position, @text())
  claim result.is_sum(@passed, position) and is_position(result, text)
  claim if position.bytes > 0 { text[result.bytes - 1] == @text()[position.bytes - 1] }
  claim never panics

  @passed.plus(position)
}

// Finds the chunk that has a byte, character or break, and how many come before it there.
inline fn Tree.find(self, unit: Unit, position: Int, purpose: Purpose) -> Place {
  proved require @is_sound() and 0 <= position < @counts.get(unit)
  claim result.chunk.has_counts(result.true_size)
    and has_part(@text(), result.true_passed, result.text())
  claim result.offset == position - result.true_passed.get(unit)
  claim 0 <= result.offset < result.true_size.get(unit)
  claim if purpose.reads_passed { result.passed == result.true_passed }
  claim if purpose.reads_size { result.size == result.true_size }
  claim if @height() == 0 { result.true_size == @counts }
  claim never panics
  claim terminates

  var offset = position, passed = Counts {}, size = @counts
  var true_passed: ProofOnly<Counts> = proof_only(passed)
  var node: read Node = match @root {
    :empty => panic("the position is in the tree")
    :chunk(chunk) => return Place {
      chunk,
      offset,
      passed,
      size,
      true_passed,
      true_size: proof_only(size),
    }
    :branch(branch) => branch.node.value
  }

  spec var spot = Spot.root(@height())
  loop {
    invariant node.is_sound(spot) and has_part(@text(), true_passed, node.text())

    // The offset is the same position, counted from the start of this node.
    invariant offset == position - true_passed.get(unit) and 0 <= offset < node.total().get(unit)
    invariant if purpose.reads_passed { passed == true_passed }
    decreases spot.height

    index = node.find(unit, offset)
    start = node.before(index)
    proof {
      child_is_part(node, spot, index)
      part_in_part(
        @text(),
        true_passed,
        node.text(),
        start,
        true_passed.plus(start),
        node.entry(index).text(),
      )
    }

    spec spot = spot.child(index, node.size())
    true_passed = proof_only(true_passed.plus(start))
    if purpose.reads_passed { passed = passed.plus(start) }
    offset -= start.get(unit)
    match node.children {
      :nodes(nodes) => node = nodes[index].value
      :chunks(chunks) => {
        if purpose.reads_size { size = node.counts_of(index) }

        // After many edits, neighboring chunks are far apart in memory.
        if purpose is :walk and index == 0 {
          for later in chunks { later.prefetch() }
        }

        true_size: ProofOnly<Counts> = proof_only(node.entry(index).size)
        return Place { chunk: chunks[index], offset, passed, size, true_passed, true_size }
      }
    }
  }
}

// The claims are written in terms of these definitions, which are never compiled.

spec fn Place.text(self) -> [u8] { @chunk.bytes(@true_size.bytes) }

// The tree's chunks, one after another.
pub spec fn Tree.text(self) -> [u8] {
  opaque

  match @root {
    :empty => []
    :chunk(chunk) => chunk.bytes(@counts.bytes)
    :branch(branch) => branch.node.text()
  }
}

pub spec fn Tree.memory(self) -> Int {
  match @root {
    :empty => 0
    :chunk(chunk) => chunk.memory()
    :branch(branch) => branch.node.memory()
  }
}

// Whether the tree's counts are right, it's balanced, and it has no level that it could do without.
// The bound on its height follows from these, by `height_is_logarithmic`.
pub spec fn Tree.is_sound(self) -> Bool {
  opaque

  claim if result { @counts.is_all(@text()) } by {
    if @root is :branch(branch) { node_is_counted(branch.node, Spot.root(branch.height)) }
  }

  match @root {
    :empty => @counts == Counts {}
    :chunk(chunk) => chunk.has_counts(@counts)
    :branch(branch) => branch.node.is_sound(Spot.root(branch.height))
      and branch.node.size() >= 2
      and not branch.node.is_needless()
      and branch.node.total() == @counts
  }
}

pub spec fn Tree.holds(self, text: [u8]) -> Bool { @is_sound() and @text() == text }
