// A B-tree of chunks of text, whose nodes are shared between versions.
//
// A position is passed around as the counts of the text before it, so it's only searched for once.

import ./chunk { Chunk, joined }
import ./counts { Counts, Unit }
import ./node { Child, Node, Side, Spot, max_fused }

pub type Tree { pub readonly counts: Counts = Counts {}, pub readonly root: Root = :empty }

// A text of one chunk has no node, so taking a line out of a tree doesn't allocate.
pub type Root = empty | chunk(Chunk) | branch(Branch)

// A node of chunks has a height of 1. A root has at least two children, and if it has just two
// nodes, they wouldn't fit in one. So some of what's under it is off the edges, where nodes are a
// quarter full, and the height is logarithmic.
pub data Branch { node: Frozen<Node>, height: Int }

// Makes a tree of a text of at most `max_scan` bytes, without copying it.
pub fn Tree.of_short(take text: Text, counts: Counts) -> Tree {
  if text.is_empty() { return Tree {} }
  Tree { counts, root: :chunk(Chunk.of_short(text)) }
}

pub fn Tree.of(text: Str) -> Tree {
  var tree = Tree {}, rest = text
  while not rest.is_empty() {
    (chunk, counts) = Chunk.from_start_of(rest)
    tree = join(tree, Tree { counts, root: :chunk(chunk) })
    rest = rest[counts.bytes..]
  }

  tree
}

// Makes a tree of a node, without the levels at the top that aren't needed.
fn rooted(take node: Frozen<Node>, height: Int) -> Tree {
  match node.children {
    :chunks([chunk]) => Tree { counts: node.counts(), root: :chunk(chunk) }
    :nodes(_) if node.children_fit_in_one() => {
      var top = node.into_owned()
      rooted(top.merge_all(proof_only(Spot.root(height))), height - 1)
    }
    else => Tree { counts: node.counts(), root: :branch(Branch { node, height }) }
  }
}

fn Tree.height(self) -> Int {
  if @root is :branch(branch) { branch.height } else { 0 }
}

fn Tree.into_child(take self) -> Child {
  match take @root {
    :empty => panic("an empty tree isn't joined")
    :chunk(chunk) => :chunk(chunk)
    :branch(branch) => :node(take branch.node)
  }
}

// Returns a tree with the text of both. A node on the seam is copied if another version has it too,
// and is otherwise changed in place.
pub fn join(take left: Tree, take right: Tree) -> Tree {
  if left.counts.bytes == 0 { return right }
  if right.counts.bytes == 0 { return left }
  if left.height() > right.height() { return left.with_shorter(:back, right) }
  if left.height() < right.height() { return right.with_shorter(:front, left) }
  if left.counts.bytes <= max_fused - right.counts.bytes and left.height() == 0 {
    text = joined(left.text_at(0), right.text_at(0))
    return Tree { counts: left.counts.plus(right.counts), root: :chunk(Chunk.of_short(text)) }
  }

  (height, left_counts, right_counts) = (left.height(), left.counts, right.counts)
  spot: ProofOnly<Spot> = proof_only(Spot.root(height + 1))
  var parent = Node.of(left_counts, left.into_child())
  parent.add_and_mend(:back, right_counts, right.into_child(), spot)
  if parent.children_fit_in_one() { return rooted(parent.merge_all(spot), height) }
  rooted(Frozen.of(parent), height + 1)
}

fn Tree.with_shorter(take self, side: Side, take other: Tree) -> Tree {
  (depth, counts) = (@height() - other.height() - 1, other.counts)
  var child: Child? = other.into_child()
  overflow = if edit @root is :branch(branch) {
    spot: ProofOnly<Spot> = proof_only(Spot.root(branch.height))
    branch.node.edit_value(it => it.attach(side, depth, counts, edit child, spot))
  } else {
    panic("the taller tree has a node")
  }

  @regrown(side, overflow)
}

// Brings a tree up to date once its root has been edited, and has perhaps overflowed at one side.
fn Tree.regrown(take self, side: Side, take overflow: Frozen<Node>?) -> Tree {
  height = @height()
  :node(node) = @into_child() else panic("the root is a node")
  beside = overflow else return rooted(node, height)
  var parent = Node.of(node.counts(), :node(node))
  parent.add(side, beside.counts(), :node(beside))
  rooted(Frozen.of(parent), height + 1)
}

pub simd fn Tree.slice(self, start: Counts, end: Counts) -> Tree {
  counts = end.minus(start)
  if counts.bytes == 0 { return Tree {} }
  if counts.bytes == @counts.bytes { return self }
  :branch(branch) = @root else return tree_in(@find(:bytes, 0).chunk, start, counts)

  // The root of the slice is the lowest node that has all of it.
  var node: read Node = branch.node.value, height = branch.height, from = start
  loop {
    index = node.find(:bytes, from.bytes)
    if from.bytes + counts.bytes > node.before(index + 1).bytes { break }
    from = from.minus(node.before(index))
    height -= 1
    match node.children {
      :chunks(chunks) => return tree_in(chunks[index], from, counts)
      :nodes(nodes) => node = nodes[index].value
    }
  }

  rooted(node.part(from, from.plus(counts), proof_only(Spot.root(height))), height)
}

inline fn tree_in(take chunk: Chunk, start: Counts, counts: Counts) -> Tree {
  var part = chunk
  part.skip(start)
  Tree { counts, root: :chunk(part) }
}

// Returns a line with its break.
pub simd fn Tree.line(self, line: Int) -> Tree {
  if line < @counts.breaks {
    (chunk, n) = @descend(:breaks, line, (_, _) => {})
    if n > 0 {
      (part, counts) = chunk.line(u16(n), proof_only(@counts))
      return Tree { counts, root: :chunk(part) }
    }
  }

  @line_across_chunks(line)
}

fn Tree.line_across_chunks(self, line: Int) -> Tree {
  @slice(@before_line(line), if line < @counts.breaks { @before_line(line + 1) } else { @counts })
}

// A node on the way is copied if another version has it too, and is otherwise changed in place.
pub fn Tree.replace(take self, start: Counts, end: Counts, take added: Tree) -> Tree {
  if edit @root is :branch(branch) and added.height() == 0 and start.bytes < @counts.bytes {
    chunk: Chunk? = if added.root is :chunk(only) { only } else { none }
    spot: ProofOnly<Spot> = proof_only(Spot.root(branch.height))
    match branch.node.edit_value(it => it.splice(start, end, chunk, added.counts, spot)) {
      :done => return @regrown(:back, none)
      :split(half) => return @regrown(:back, half)
      :declined => {}
    }
  }

  join(join(@slice(Counts {}, start), added), @slice(end, @counts))
}

// Returns the counts before a byte position, or none if that's inside a character.
pub simd fn Tree.before_byte(self, byte: Int) -> Counts? {
  if byte == 0 { return Counts {} }
  if byte == @counts.bytes { return @counts }
  place = @find(:bytes, byte)
  place.passed.plus(try place.chunk.before_byte(place.offset, place.size))
}

pub simd fn Tree.before_char(self, char: Int) -> Counts {
  if char == @counts.chars { return @counts }
  place = @find(:chars, char)
  place.passed.plus(place.chunk.before_char(place.offset, place.size))
}

pub simd fn Tree.before_line(self, line: Int) -> Counts {
  if line == 0 { return Counts {} }
  var passed = Counts {}
  (chunk, n) = @descend(:breaks, line - 1, (node, index) => {
    passed.bytes += node.before(index).bytes
    passed.chars += node.before(index).chars
  })

  Counts { ..passed.plus(chunk.through_break(n, proof_only(@counts))), breaks: line }
}

// Returns the text from a byte position to the end of the chunk that has it. This is for walks.
pub simd fn Tree.text_at(self, byte: Int) -> Str {
  var size = @counts.bytes
  (chunk, offset) = @descend(:bytes, byte, (node, index) => {
    :chunks(chunks) = node.children else return
    size = node.counts_of(index).bytes

    // After many edits, neighboring chunks are far apart in memory.
    if index == 0 {
      for later in chunks { later.prefetch() }
    }
  })

  chunk.text(offset, size)
}

// A position in a chunk. `passed` counts the chunks before it, and `size` the chunk itself.
type Place { chunk: read Chunk, passed: Counts, size: Counts, offset: Int }

inline fn Tree.find(self, unit: Unit, position: Int) -> Place {
  var passed = Counts {}, size = @counts
  (chunk, offset) = @descend(unit, position, (node, index) => {
    passed = passed.plus(node.before(index))
    if node.children is :chunks(_) { size = node.counts_of(index) }
  })

  Place { chunk, passed, size, offset }
}

// Finds the chunk that has a byte, character or break, which must be in the tree, and how many come
// before it there. `visit` is given each node on the way, with the index of the child that's taken.
inline fn Tree.descend(self, unit: Unit, position: Int, visit: fn(Node, Int)) -> (read Chunk, Int) {
  from self

  var node: read Node = match @root {
    :empty => panic("the position is in the tree")
    :chunk(chunk) => return (chunk, position)
    :branch(branch) => branch.node.value
  }

  var offset = position
  loop {
    index = node.find(unit, offset)
    visit(node, index)
    offset -= node.before(index).get(unit)
    match node.children {
      :chunks(chunks) => return (chunks[index], offset)
      :nodes(nodes) => node = nodes[index].value
    }
  }
}

// The claims are written in terms of these definitions, which are never compiled.

// The tree's chunks, one after another.
pub spec fn Tree.text(self) -> [u8] {
  match @root {
    :empty => []
    :chunk(chunk) => chunk.bytes(@counts.bytes)
    :branch(branch) => branch.node.text()
  }
}

// Whether the tree's counts are right, it's balanced, and its height is logarithmic.
pub spec fn Tree.is_sound(self) -> Bool {
  match @root {
    :empty => @counts == Counts {}
    :chunk(chunk) => chunk.has_counts(@counts)
    :branch(branch) => branch.node.is_sound(Spot.root(branch.height))
      and branch.node.size() >= 2
      and branch.node.total() == @counts
      and (branch.height < 2 or @counts.bytes >= 4.power(branch.height - 2))
  }
}
