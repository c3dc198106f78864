// The two forms that a rope takes, and what its calls ask of either.
part of textrope

// After a small edit, a rope is a draft, which has that edit beside the tree from before it.
type State = settled(Tree) | drafted(Draft)

internal fn Rope.into_tree(take self) -> Tree {
  claim result.holds((old self).bytes())

  match take @state {
    :settled(tree) => tree
    :drafted(draft) => draft.settle()
  }
}

inline fn Rope.counts(self) -> Counts {
  claim result.is_all(@bytes()) and result.bytes <= max_bytes

  match @state {
    :settled(tree) => tree.counts
    :drafted(draft) => draft.counts
  }
}

// Returns the whole text if it's in one piece, as a line usually is.
inline fn Rope.only_chunk(self) -> Str? {
  claim if result is some(text) { text.bytes == @bytes() }
  claim never panics

  :settled(tree) = @state else return none
  :chunk(chunk) = tree.root else return none
  chunk.text(0, tree.counts.bytes)
}

// Returns all of the chunk that has a byte, after the position at which it starts.
internal fn Rope.chunk_around(self, byte: Int) -> (Int, Str) {
  proved require 0 <= byte < @bytes().size
  claim is_piece_around(result.1.bytes, result.0, @bytes(), byte)
  claim never panics
  claim terminates

  match @state {
    :settled(tree) => tree.chunk_around(byte)
    :drafted(draft) => draft.chunk_around(byte)
  }
}

// Returns none for a position that's inside a character.
inline fn Rope.try_before_byte(self, byte: Int) -> Counts? {
  match @state {
    :settled(tree) => tree.before_byte(byte)
    :drafted(draft) => draft.before_byte(byte)
  }
}

// The claims are written in terms of these definitions, which are never compiled.

// The tree that a rope keeps alive, and that its calls search.
internal spec fn Rope.stored_tree(self) -> Tree {
  match @state {
    :settled(tree) => tree
    :drafted(draft) => draft.tree()
  }
}

// The most memory that a rope keeps alive.
internal spec fn Rope.memory(self) -> Int {
  match @state {
    :settled(tree) => tree.memory()
    :drafted(draft) => draft.memory()
  }
}
