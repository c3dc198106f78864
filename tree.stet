// A B-tree of chunks of text, whose nodes are shared between versions.
//
// All chunks are at the same depth, and every node but the root is at least a quarter full, so the
// height is logarithmic in the size. New nodes are left with room to grow, so that most edits
// neither split nor merge one.

part tree_lemmas

import ./counts {
  Counts, breaks_in, chars_in, count_breaks, count_chars, find_break, find_char, is_char_start,
  is_line_start,
}

// These are in bytes.
const min_chunk = 256
const new_chunk = 768
const max_chunk = 1024

const min_children = 4
const new_children = 12
const max_children = 16

// The counts are outside the shared part, so a search can pass over a child without loading it.
pub type Tree { pub readonly counts: Counts, pub readonly height: Int, pub readonly body: Body }
  claim @counts.measure(@body.text())
  claim match @body {
    :leaf(chunk) => @height == 0 and chunk.size <= max_chunk
    :branch(children) =>
      2 <= children.size <= max_children and all_fit_at(children.value, @height - 1)
  }
  claim @height >= 0 and (@height == 0 or @counts.bytes >= min_chunk)

pub type Body = leaf(Frozen<Text>) | branch(Frozen<List<Tree>>)

pub fn Tree.of(text: Str) -> Tree {
  claim result.text() == text.bytes
  claim if text.size <= 2 * max_chunk { result.height <= 1 }

  if text.size <= max_chunk { return leaf(text) }

  var leaves = List<Tree>(), rest = text
  while rest.size > max_chunk {
    invariant text_of(leaves) + rest.bytes == text.bytes and all_fit_at(leaves, 0)
    invariant rest.size >= min_chunk and leaves.size * min_chunk + rest.size <= text.size

    // Taking at most half leaves enough for the last chunk.
    chunk = rest.first_bytes(min(new_chunk, rest.size / 2))
    leaves.push(leaf(chunk))
    rest = rest[chunk.size..]
  }

  leaves.push(leaf(rest))
  gather(leaves)
}

fn leaf(take chunk: Text) -> Tree {
  proved require chunk.size <= max_chunk
  claim result.text() == (old chunk).bytes and result.height == 0

  Tree { counts: Counts.of(chunk), height: 0, body: :leaf(Frozen.of(chunk)) }
}

fn branch(take children: List<Tree>) -> Tree {
  proved require 2 <= children.size <= max_children and are_siblings(children)
  claim result.text() == text_of(old children) and result.height == (old children)[0].height + 1
  claim if (old children).size >= min_children { result.is_full_enough() }

  var counts = Counts {}
  for index, child in children {
    invariant counts.measure(text_of(children[..index]))

    counts = counts.plus(child.counts)
  }

  Tree { counts, height: children[0].height + 1, body: :branch(Frozen.of(children)) }
}

// Makes one tree of any number of siblings, which have the same height and are full enough.
fn gather(take siblings: List<Tree>) -> Tree {
  spec given = old siblings

  proved require are_siblings(siblings)
  claim result.text() == text_of(given)
  claim if given.size == 1 { result.height == given[0].height and result.is_full_enough() }
  claim if 2 <= given.size <= max_children { result.height == given[0].height + 1 }
  claim if min_children <= given.size <= max_children { result.is_full_enough() }
  claim if max_children < given.size <= 2 * max_children { result.height == given[0].height + 2 }
  claim terminates
  decreases siblings.size

  if siblings.is_empty() { return leaf("") }
  if siblings.size == 1 { return siblings[0] }
  if siblings.size <= max_children { return branch(siblings) }

  var parents = List<Tree>(), rest = siblings[..]
  while rest.size > max_children {
    invariant text_of(parents) + text_of(rest) == text_of(siblings)
    invariant all_fit_at(parents, siblings[0].height + 1) and all_fit_at(rest, siblings[0].height)
    invariant rest.size >= min_children and parents.size * min_children + rest.size <= siblings.size

    count = min(new_children, rest.size / 2)
    parents.push(branch(copy rest[..count]))
    rest = rest[count..]
  }

  parents.push(branch(copy rest))
  gather(parents)
}

// Returns a tree with the text of both. The time goes by the difference between their heights.
pub fn join(take left: Tree, take right: Tree) -> Tree {
  spec taller = max(old left.height, old right.height)

  claim result.text() == (old left).text() + (old right).text()
  claim taller <= result.height <= taller + 1
  claim if (old left).fits_at(result.height) or (old right).fits_at(result.height) {
    result.is_full_enough()
  }

  claim terminates
  decreases left.height + right.height

  if left.counts.bytes == 0 { return right }
  if right.counts.bytes == 0 { return left }

  // The shorter tree is joined to the nearest child of the taller one.
  if left.height > right.height {
    var children = left.into_children()
    last = children.remove(children.size - 1)
    height = last.height

    // allow(deep-input): Each call goes down a level, and the height is logarithmic.
    children.append(join(last, right).into_level(height))
    return gather(children)
  }

  if left.height < right.height {
    var children = right.into_children()
    first = children.remove(0)
    height = first.height
    return gather(join(left, first).into_level(height) + children)
  }

  if left.is_full_enough() and right.is_full_enough() { return branch([left, right]) }
  if left.body is :leaf(a) and right.body is :leaf(b) { return Tree.of(a.value + b.value) }
  gather(left.into_children() + right.into_children())
}

// Whether the tree may be another's child, and not just a root.
fn Tree.is_full_enough(self) -> Bool {
  match @body {
    :leaf(_) => @counts.bytes >= min_chunk
    :branch(children) => children.size >= min_children
  }
}

fn Tree.into_children(take self) -> List<Tree> {
  proved require @height > 0
  claim (old self).body is :branch(children) and identical(result, children.value)

  match take @body {
    :leaf(_) => panic("only a branch has children")
    :branch(children) => children.into_owned()
  }
}

// Returns the nodes at `height`, of a tree that's as tall as that or one taller.
fn Tree.into_level(take self, height: Int) -> List<Tree> {
  proved require height >= 0 and (@fits_at(height) or @height == height + 1)
  claim text_of(result) == (old self).text() and all_fit_at(result, height)
  claim 1 <= result.size <= max_children

  if @height == height { [self] } else { @into_children() }
}

// Returns the text between two byte positions, neither of which is inside a character.
pub fn Tree.slice(self, start: Int, end: Int) -> Tree {
  require 0 <= start <= end <= @counts.bytes
  claim result.text() == @text()[start..end]

  if start == end { return leaf("") }
  if end - start == @counts.bytes { return self }
  match @body {
    :leaf(chunk) => leaf(chunk.value[start..end])
    :branch(children) => {
      (first, first_start) = find_child(children.value, start)
      (last, last_start) = find_child(children.value, end - 1)
      if first == last {
        return children[first].slice(start - first_start, end - first_start)
      }

      head = children[first].slice(start - first_start, children[first].counts.bytes)
      tail = children[last].slice(0, end - last_start)
      join(join(head, gather(copy children.value[first + 1..last])), tail)
    }
  }
}

// Replaces the text between two byte positions, neither of which is inside a character. A node on
// the way is copied if another version has it too, and is otherwise changed in place.
pub fn Tree.replace(edit self, start: Int, end: Int, text: Str) {
  require 0 <= start <= end <= @counts.bytes
  claim @text() == (old self).text()[..start] + text.bytes + (old self).text()[end..]

  match edit @body {
    :leaf(chunk) => if chunk.size - (end - start) + text.size <= max_chunk {
      @counts = @counts.minus(Counts.of(chunk.value[start..end])).plus(Counts.of(text))
      chunk.edit_value(it => it.replace_range(start, end, text))
      return
    }
    :branch(children) => {
      (index, offset) = find_child(children.value, start)
      if end <= offset + children[index].counts.bytes {
        others = @counts.minus(children[index].counts)
        spec was = children.value
        children.edit_value(it => it[index].replace(start - offset, end - offset, text))
        proof edit_in_child(was, children.value, index, start, end, text.bytes)
        child = children[index]
        if child.height == @height - 1 and child.is_full_enough() {
          // The branch still has at least as much text as this child.
          prove others.bytes >= 0 and child.counts.bytes >= min_chunk
          @counts = others.plus(child.counts)
        } else {
          self = rejoin(children.value, index)
        }

        return
      }
    }
  }

  // The edit overflows this chunk, or spans several of this node's children.
  self = join(join(@slice(0, start), Tree.of(text)), @slice(end, @counts.bytes))
}

// Makes a balanced tree of siblings, of which the one at `misfit` may have any height or size.
fn rejoin(siblings: [Tree], misfit: Int) -> Tree {
  proved require 0 <= misfit < siblings.size
  proved require are_siblings(siblings[..misfit]) and are_siblings(siblings[misfit + 1..])
  claim result.text() == text_of(siblings)

  before = gather(copy siblings[..misfit])
  after = gather(copy siblings[misfit + 1..])
  join(join(before, siblings[misfit]), after)
}

// Finds the child that has a byte, or else the last child. Returns its index, and where it starts.
fn find_child(children: [Tree], byte: Int) -> (Int, Int) {
  proved require children.size > 0 and byte >= 0
  claim 0 <= result.0 < children.size and result.1 == text_of(children[..result.0]).size
  claim result.1 <= byte
  claim byte < result.1 + children[result.0].counts.bytes or result.0 == children.size - 1

  var index = 0, start = 0
  while index < children.size - 1 and start + children[index].counts.bytes <= byte {
    start += children[index].counts.bytes
    index += 1
  }

  (index, start)
}

// Adds all of the tree's text to `out`.
pub fn Tree.write_to(self, edit out: Text) {
  claim out.bytes == (old out).bytes + @text()

  match @body {
    :leaf(chunk) => out.add(chunk.value)
    :branch(children) => for child in children.value { child.write_to(edit out) }
  }
}

// A walk over a tree's chunks. For each level that it's in, it has the nodes that are still to
// come.
pub type Chunks { next_node: read Tree?, pending: List<[Tree]> }

pub fn Tree.chunks(self) -> Chunks {
  Chunks { next_node: if @counts.bytes == 0 { none } else { self }, pending: [] }
}

pub Chunks is Iterator {
  fn next(edit self) -> Str? {
    var node: read Tree = @next_node.take() else try @next_sibling()
    loop {
      match node.body {
        :leaf(chunk) => return chunk.value
        :branch(children) => {
          @pending.push(children.value[1..])
          node = children.value[0]
        }
      }
    }
  }
}

fn Chunks.next_sibling(edit self) -> read Tree? {
  loop {
    siblings = try @pending.pop()
    if siblings.is_empty() { continue }
    @pending.push(siblings[1..])
    return siblings[0]
  }
}

// A position in a tree's text, which can be read in any unit. `passed` counts the chunks that come
// before `chunk`.
pub type Place { passed: Counts, chunk: Str, offset: Int }

pub fn Place.byte(self) -> Int { @passed.bytes + @offset }

pub fn Place.char(self) -> Int { @passed.chars + count_chars(@chunk.bytes[..@offset]) }

pub fn Place.line(self) -> Int { @passed.breaks + count_breaks(@chunk.bytes[..@offset]) }

pub fn Place.is_inside_char(self) -> Bool { not @chunk.is_boundary(@offset) }

pub fn Tree.at_byte(self, byte: Int) -> Place {
  require 0 <= byte <= @counts.bytes
  claim result.is_in(@text()) and result.byte() == byte
  claim result.is_inside_char() == not @text().is_boundary(byte)

  (passed, chunk) = @find_chunk(byte, counts => counts.bytes)
  Place { passed, chunk, offset: byte - passed.bytes }
}

pub fn Tree.at_char(self, char: Int) -> Place {
  require 0 <= char <= @counts.chars
  claim result.is_in(@text()) and is_char_start(@text(), char, result.byte())

  (passed, chunk) = @find_chunk(char, counts => counts.chars)
  Place { passed, chunk, offset: find_char(chunk, char - passed.chars) }
}

// Returns the start of a line.
pub fn Tree.at_line(self, line: Int) -> Place {
  require 0 <= line <= @counts.breaks
  claim result.is_in(@text()) and is_line_start(@text(), line, result.byte())

  if line == 0 { return @at_byte(0) }
  (passed, chunk) = @find_chunk(line - 1, counts => counts.breaks)
  Place { passed, chunk, offset: find_break(chunk, line - 1 - passed.breaks) + 1 }
}

// Finds the chunk that has the byte, character or break at `position`, or else the last chunk.
// Returns it with the counts of those before it.
inline fn Tree.find_chunk(self, position: Int, unit: fn(Counts) -> Int) -> (Counts, Str) {
  proved require position >= 0

  var node: read Tree = self, passed = Counts {}
  loop {
    invariant lies_after(@text(), passed, node.text()) and unit(passed) <= position
    invariant position < unit(passed) + unit(node.counts)
      or passed.bytes + node.counts.bytes == @counts.bytes
    decreases node.height

    match node.body {
      :leaf(chunk) => return (passed, chunk.value)
      :branch(children) => {
        spec before = @text()[..passed.bytes]
        var index = 0
        while index < children.size - 1
            and unit(passed) + unit(children[index].counts) <= position {
          invariant 0 <= index < children.size and unit(passed) <= position
          invariant passed.measure(before + text_of(children.value[..index]))

          passed = passed.plus(children[index].counts)
          index += 1
        }

        proof split_around(children.value, index)
        node = children[index]
      }
    }
  }
}

// The claims are written in terms of these definitions, which are never compiled.

// The tree's chunks, one after another.
pub spec fn Tree.text(self) -> [u8] { @body.text() }

spec fn Body.text(self) -> [u8] {
  match self {
    :leaf(chunk) => chunk.value.bytes
    :branch(children) => children.value.flat_map(child => child.body.text())
  }
}

spec fn text_of(trees: [Tree]) -> [u8] { trees.flat_map(tree => tree.body.text()) }

spec fn Tree.fits_at(self, height: Int) -> Bool { @height == height and @is_full_enough() }

spec fn all_fit_at(trees: [Tree], height: Int) -> Bool {
  every tree in trees { tree.fits_at(height) }
}

spec fn are_siblings(trees: [Tree]) -> Bool {
  trees.size == 0 or all_fit_at(trees, trees[0].height)
}

// Whether `part` is in `text`, just after the text that `passed` counts.
spec fn lies_after(text: [u8], passed: Counts, part: [u8]) -> Bool {
  0 <= passed.bytes <= text.size - part.size
    and passed.measure(text[..passed.bytes])
    and text[passed.bytes..passed.bytes + part.size] == part
}

// Whether the place's byte, character and line are those of one position in `text`.
pub spec fn Place.is_in(self, text: [u8]) -> Bool {
  byte = @passed.bytes + @offset
  0 <= @offset <= @chunk.size
    and 0 <= byte <= text.size
    and @passed.chars + chars_in(@chunk.bytes[..@offset]) == chars_in(text[..byte])
    and @passed.breaks + breaks_in(@chunk.bytes[..@offset]) == breaks_in(text[..byte])
}
