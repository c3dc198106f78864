// What the tests share: sample texts and ropes, and checks of a rope's text and shape.
import random
import ./chunk { Chunk, max_block, max_fused, max_scan }
import ./counts { Counts }
import ./footprint { min_lean }
import ./node { Node, Side }
import ./starts { max_children }
import ./textrope { Rope }
import ./tree { Tree }

// The kinds of text that are hard in different ways.
pub table Style | pieces: List<Text> {
  mixed         | ["a", "word ", "é", "€", "🦀", "\n", "\r\n", "\r", "\u{2028}", "\u{0}", "e\u{301}"]
  prose         | ["some words ", "and a few more ", "naïve ", "5 € ", "🦀", "the end.\n", "\n"]
  one_line      | ["a", "b", "c"]
  wide          | ["🦀", "😀", "\u{10ffff}"]
  breaks        | ["\n", "\r\n"]
}

// Returns a text of `size` bytes, which is the same each time for the same arguments.
pub fn sample(style: Style, size: Int, seed: u64 = 1) -> Text {
  var rng = random.new(seed), text = ""
  pieces = style.pieces
  while text.size < min(size, 1500) { text.add(pieces[rng.below(pieces.size)]) }

  // A long text repeats, for speed. The numbers keep its parts from being mistaken for each other.
  block = copy text
  while text.size < size { text.add("{text.size}{block}") }

  whole_chars = text.first_bytes(size)
  whole_chars + ".".repeat(size - whole_chars.size)
}

// The ways to make a rope of a text, whose chunks end in different places.
pub type Build = whole | pieces | typed

// Returns a rope of the text. The seed chooses where it's cut.
pub fn built(text: Str, build: Build, seed: u64 = 1) -> Rope {
  var rng = random.new(seed)
  match build {
    :whole => Rope(text)
    :pieces => {
      // These are as short as they can be without being fused, and go in front to stay apart.
      var rope = Rope(), rest = text
      while not rest.is_empty() {
        piece = rest.last_bytes(min_lean + rng.below(8))
        rope = Rope(piece).concat(rope)
        rest = rest[..rest.size - piece.size]
      }

      rope
    }
    :typed => {
      // This leaves a draft, which has some typed text and some keys in place of a crab.
      start = text.first_bytes(rng.below(text.size + 1)).size
      typed = text[start..].first_bytes(rng.below(9))
      keys = text[start + typed.size..].first_bytes(rng.below(5))
      end = start + typed.size + keys.size
      var rope = Rope("{text[..start]}🦀{text[end..]}").replace(start, start + 4, typed)
      var cursor = start + typed.size
      for key in keys.chars {
        rope = rope.insert(cursor, "{key}")
        cursor += key.utf8_size()
      }

      rope
    }
  }
}

// Returns a rope of `max_bytes` bytes, which are all this one.
pub fn largest_rope(byte: Str) -> Rope {
  var rope = Rope()
  for _ in 0..62 { rope = rope.concat(rope).concat(Rope(byte.repeat(2))) }
  rope
}

// Sizes on both sides of each point where a new tree, or the join of two, changes shape.
pub const sizes: List<Int> = [
  0,
  1,
  min_lean - 1,  // A chunk is too short to stay as it is between two others.
  min_lean,
  max_fused / 2,  // Two chunks are fused.
  max_fused / 2 + 1,
  max_scan,  // A block that doesn't list its breaks is full.
  max_scan + 1,
  max_children * max_scan,  // So is a node of those.
  max_children * max_scan + 1,
  max_block,  // A block that lists them is full.
  max_block + 1,
  160_000,
]

// Checks a rope's text, its counts, its walk and the shape of its tree.
pub fn expect_holds(rope: Rope, text: Str) {
  expect rope.text() == text
  expect rope.byte_count() == text.size and rope.is_empty() == text.is_empty()
  expect rope.char_count() == text.char_count()
  expect rope.line_count() == text.count("\n") + 1
  expect rope.chunks().list().join("") == text
  expect rope.chunks().all(chunk => not chunk.is_empty())
  expect_sound((copy rope).into_tree())
}

// Checks the shape that makes a tree's operations logarithmic, and the counts that it has stored.
pub fn expect_sound(tree: Tree) {
  match tree.root {
    :empty => expect tree.counts == Counts {}
    :chunk(chunk) => expect_sound_chunk(chunk, tree.counts)
    :branch(branch) => {
      expect tree.counts == branch.node.counts() and branch.node.size() >= 2
      if branch.node.children is :nodes([left, right]) { expect left.size() + right.size() > 16 }
      expect_sound_node(branch.node, branch.height)
    }
  }
}

fn expect_sound_chunk(chunk: Chunk, counts: Counts) {
  text = chunk.text(0, counts.bytes)
  expect 0 < text.size <= 65_536 and text.bytes.utf8() is not none
  expect counts == Counts { bytes: text.size, chars: text.char_count(), breaks: text.count("\n") }
}

// Checks that a node is full enough for where it is, and the counts that it has stored. `sides` are
// the edges of the tree that it's on.
pub fn expect_sound_node(node: Node, height: Int, sides: [Side] = [:front, :back]) {
  size = node.size()
  expect (if sides.is_empty() { 4 } else { 1 }) <= size <= 16
  expect node.before(0) == Counts {}
  match node.children {
    :chunks(chunks) => for index, chunk in chunks {
      expect height == 1
      expect_sound_chunk(chunk, node.counts_of(index))
      is_on_edge = sides.any(side => index == if side is :front { 0 } else { size - 1 })
      expect is_on_edge or chunk.is_lean(node.counts_of(index).bytes)
    }
    :nodes(nodes) => for index, child in nodes {
      expect node.counts_of(index) == child.counts()
      on_edges = sides.filter(side => index == if side is :front { 0 } else { size - 1 })
      expect_sound_node(child, height - 1, on_edges)
    }
  }
}
