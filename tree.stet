// A B-tree of chunks of text, whose nodes are shared between versions.
//
// All chunks are at the same depth, and every node but the root is at least a quarter full, so the
// height is logarithmic in the size. New nodes are left with room to grow, so that most edits
// neither split nor merge one.

import ./counts { Counts, count_breaks, count_chars, find_break, find_char }

// These are in bytes.
const min_chunk = 256
const new_chunk = 768
const max_chunk = 1024

const min_children = 4
const new_children = 12
const max_children = 16

// The counts are outside the shared part, so a search can pass over a child without loading it.
pub type Tree { pub readonly counts: Counts, pub readonly height: Int, pub readonly body: Body }
pub type Body = leaf(Frozen<Text>) | branch(Frozen<List<Tree>>)

pub fn Tree.of(text: Str) -> Tree {
  if text.size <= max_chunk { return leaf(text) }

  var leaves = List<Tree>(), rest = text
  while rest.size > max_chunk {
    // Taking at most half leaves enough for the last chunk.
    chunk = rest.first_bytes(min(new_chunk, rest.size / 2))
    leaves.push(leaf(chunk))
    rest = rest[chunk.size..]
  }

  leaves.push(leaf(rest))
  gather(leaves)
}

fn leaf(take chunk: Text) -> Tree {
  Tree { counts: Counts.of(chunk), height: 0, body: :leaf(Frozen.of(chunk)) }
}

fn branch(take children: List<Tree>) -> Tree {
  var counts = Counts {}
  for child in children { counts = counts.plus(child.counts) }
  Tree { counts, height: children[0].height + 1, body: :branch(Frozen.of(children)) }
}

// Makes one tree of any number of siblings, which have the same height and are full enough.
fn gather(take siblings: List<Tree>) -> Tree {
  if siblings.is_empty() { return leaf("") }
  if siblings.size == 1 { return siblings[0] }
  if siblings.size <= max_children { return branch(siblings) }

  var parents = List<Tree>(), rest = siblings[..]
  while rest.size > max_children {
    count = min(new_children, rest.size / 2)
    parents.push(branch(copy rest[..count]))
    rest = rest[count..]
  }

  parents.push(branch(copy rest))
  gather(parents)
}

// Returns a tree with the text of both. The time goes by the difference between their heights.
pub fn join(take left: Tree, take right: Tree) -> Tree {
  if left.counts.bytes == 0 { return right }
  if right.counts.bytes == 0 { return left }

  // The shorter tree is joined to the nearest child of the taller one.
  if left.height > right.height {
    var children = left.into_children()
    last = children.remove(children.size - 1)
    height = last.height
    children.append(join(last, right).into_level(height))
    return gather(children)
  }

  if left.height < right.height {
    var children = right.into_children()
    first = children.remove(0)
    height = first.height
    return gather(join(left, first).into_level(height) + children)
  }

  if left.is_full_enough() and right.is_full_enough() { return branch([left, right]) }
  if left.body is :leaf(a) and right.body is :leaf(b) { return Tree.of(a.value + b.value) }
  gather(left.into_children() + right.into_children())
}

// Whether the tree may be another's child, and not just a root.
fn Tree.is_full_enough(self) -> Bool {
  match @body {
    :leaf(_) => @counts.bytes >= min_chunk
    :branch(children) => children.size >= min_children
  }
}

fn Tree.into_children(take self) -> List<Tree> {
  match take @body {
    :leaf(_) => panic("only a branch has children")
    :branch(children) => children.into_owned()
  }
}

// Returns the nodes at `height`, of a tree that's as tall as that or one taller.
fn Tree.into_level(take self, height: Int) -> List<Tree> {
  if @height == height { [self] } else { @into_children() }
}

// Returns the text between two byte positions, neither of which is inside a character.
pub fn Tree.slice(self, start: Int, end: Int) -> Tree {
  require 0 <= start <= end <= @counts.bytes

  if start == end { return leaf("") }
  if end - start == @counts.bytes { return self }
  match @body {
    :leaf(chunk) => leaf(chunk.value[start..end])
    :branch(children) => {
      (first, first_start) = find_child(children.value, start)
      (last, last_start) = find_child(children.value, end - 1)
      if first == last {
        return children[first].slice(start - first_start, end - first_start)
      }

      head = children[first].slice(start - first_start, children[first].counts.bytes)
      tail = children[last].slice(0, end - last_start)
      join(join(head, gather(copy children.value[first + 1..last])), tail)
    }
  }
}

// Replaces the text between two byte positions, neither of which is inside a character. A node on
// the way is copied if another version has it too, and is otherwise changed in place.
pub fn Tree.replace(edit self, start: Int, end: Int, text: Str) {
  require 0 <= start <= end <= @counts.bytes

  match edit @body {
    :leaf(chunk) => if chunk.size - (end - start) + text.size <= max_chunk {
      @counts = @counts.minus(Counts.of(chunk.value[start..end])).plus(Counts.of(text))
      chunk.edit_value(it => it.replace_range(start, end, text))
      return
    }
    :branch(children) => {
      (index, offset) = find_child(children.value, start)
      if end <= offset + children[index].counts.bytes {
        others = @counts.minus(children[index].counts)
        children.edit_value(it => it[index].replace(start - offset, end - offset, text))
        child = children[index]
        if child.height == @height - 1 and child.is_full_enough() {
          @counts = others.plus(child.counts)
        } else {
          self = rejoin(children.value, index)
        }

        return
      }
    }
  }

  // The edit overflows this chunk, or spans several of this node's children.
  self = join(join(@slice(0, start), Tree.of(text)), @slice(end, @counts.bytes))
}

// Makes a balanced tree of siblings, of which the one at `misfit` may have any height or size.
fn rejoin(siblings: [Tree], misfit: Int) -> Tree {
  before = gather(copy siblings[..misfit])
  after = gather(copy siblings[misfit + 1..])
  join(join(before, siblings[misfit]), after)
}

// Finds the child that has a byte, or else the last child. Returns its index, and where it starts.
fn find_child(children: [Tree], byte: Int) -> (Int, Int) {
  var index = 0, start = 0
  while index < children.size - 1 and start + children[index].counts.bytes <= byte {
    start += children[index].counts.bytes
    index += 1
  }

  (index, start)
}

// Adds all of the tree's text to `out`.
pub fn Tree.write_to(self, edit out: Text) {
  match @body {
    :leaf(chunk) => out.add(chunk.value)
    :branch(children) => for child in children.value { child.write_to(edit out) }
  }
}

// A walk over a tree's chunks. For each level that it's in, it has the nodes that are still to
// come.
pub type Chunks { next_node: read Tree?, pending: List<[Tree]> }

pub fn Tree.chunks(self) -> Chunks {
  Chunks { next_node: if @counts.bytes == 0 { none } else { self }, pending: [] }
}

pub Chunks is Iterator {
  fn next(edit self) -> Str? {
    var node: read Tree = @next_node.take() else try @next_sibling()
    loop {
      match node.body {
        :leaf(chunk) => return chunk.value
        :branch(children) => {
          @pending.push(children.value[1..])
          node = children.value[0]
        }
      }
    }
  }
}

fn Chunks.next_sibling(edit self) -> read Tree? {
  loop {
    siblings = try @pending.pop()
    if siblings.is_empty() { continue }
    @pending.push(siblings[1..])
    return siblings[0]
  }
}

// A position in a tree's text, which can be read in any unit. `passed` counts the chunks that come
// before `chunk`.
pub type Place { passed: Counts, chunk: Str, offset: Int }

pub fn Place.byte(self) -> Int { @passed.bytes + @offset }

pub fn Place.char(self) -> Int { @passed.chars + count_chars(@chunk.bytes[..@offset]) }

pub fn Place.line(self) -> Int { @passed.breaks + count_breaks(@chunk.bytes[..@offset]) }

pub fn Place.is_inside_char(self) -> Bool { not @chunk.is_boundary(@offset) }

pub fn Tree.at_byte(self, byte: Int) -> Place {
  require 0 <= byte <= @counts.bytes

  (passed, chunk) = @find_chunk(byte, counts => counts.bytes)
  Place { passed, chunk, offset: byte - passed.bytes }
}

pub fn Tree.at_char(self, char: Int) -> Place {
  require 0 <= char <= @counts.chars

  (passed, chunk) = @find_chunk(char, counts => counts.chars)
  Place { passed, chunk, offset: find_char(chunk, char - passed.chars) }
}

// Returns the start of a line.
pub fn Tree.at_line(self, line: Int) -> Place {
  require 0 <= line <= @counts.breaks

  if line == 0 { return @at_byte(0) }
  (passed, chunk) = @find_chunk(line - 1, counts => counts.breaks)
  Place { passed, chunk, offset: find_break(chunk, line - 1 - passed.breaks) + 1 }
}

// Finds the chunk that has the byte, character or break at `position`, or else the last chunk.
// Returns it with the counts of those before it.
inline fn Tree.find_chunk(self, position: Int, unit: fn(Counts) -> Int) -> (Counts, Str) {
  var node: read Tree = self, passed = Counts {}
  loop {
    match node.body {
      :leaf(chunk) => return (passed, chunk.value)
      :branch(children) => {
        var index = 0
        while index < children.size - 1
            and unit(passed) + unit(children[index].counts) <= position {
          passed = passed.plus(children[index].counts)
          index += 1
        }

        node = children[index]
      }
    }
  }
}
