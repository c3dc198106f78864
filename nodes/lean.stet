// Makes the chunks beside a seam or a splice lean, now that they may be inside the tree.
part of node

// Makes the chunks from `from` up to `to` lean. The node may lose a child for each of them.
fn Node.make_lean(edit self, from: Int, to: Int, spot: ProofOnly<Spot>) {
  proved require @is_at(1) and are_lean_outside(@entries(), spot, from, to)
  proved require 0 <= from < to <= @size() and (@size() > to - from or spot.is_edge())
  claim @is_at(1) and are_sound(@entries(), spot) and @total() == (old self).total()
  claim text_in(@entries()) == text_in((old self).entries())
  claim max(1, (old self).size() - (to - from)) <= @size() <= (old self).size()
  claim never panics
  claim terminates

  for index in reverse from..to {
    invariant @is_at(1) and are_lean_outside(@entries(), spot, from, index)
    invariant text_in(@entries()) == text_in((old self).entries())
      and @total() == (old self).total()
    invariant max(max(1, index), (old self).size() - (to - index)) <= @size() <= (old self).size()

    @make_one_lean(proof_only(from), index, spot)
  }
}

// A chunk that's too short to be lean is fused with a neighbor, or takes some of its text. That's
// the next one if it can be, so that an edit at the start of a line doesn't cut the line before.
inline fn Node.make_one_lean(edit self, from: ProofOnly<Int>, index: Int, spot: ProofOnly<Spot>) {
  proved require @is_at(1) and are_lean_outside(@entries(), spot, from, index + 1)
  proved require 0 <= from <= index < @size() and (@size() > 1 or spot.is_edge())
  claim @is_at(1) and are_lean_outside(@entries(), spot, from, index)
  claim text_in(@entries()) == text_in((old self).entries()) and @total() == (old self).total()
  claim max(1, (old self).size() - 1) <= @size() <= (old self).size()
  claim never panics
  claim terminates

  size = @counts_of(index)
  if size.bytes >= min_lean {
    @chunks()[index].make_lean(size)
    proof chunk_is_replaced(old self, self, spot, from, index)
  } else if @size() > 1 {
    pair = min(index, @size() - 2)
    if @before(pair + 2).bytes - @before(pair).bytes <= max_fused {
      @fuse_pair(pair)
      proof short_chunk_is_mended(old self, self, spot, from, index, [@entry(pair)])
    } else {
      @even_out_pair(pair)
      proof short_chunk_is_mended(old self, self, spot, from, index, [
        @entry(pair),
        @entry(pair + 1),
      ])
    }
  }
}

inline fn Node.fuse_pair(edit self, index: Int) {
  proved require @has_chunk_pair(index)
    and @start(index + 2).bytes - @start(index).bytes <= max_fused
  claim @recuts_pair(old self, index, [@entry(index)]) and @size() == (old self).size() - 1
  claim never panics

  proof pair_is_counted(self, index)
  (left, right) = (@counts_of(index).bytes, @counts_of(index + 1).bytes)
  edit chunks = @chunks()
  chunks[index] =
    Chunk.of_short(joined(chunks[index].text(0, left), chunks[index + 1].text(0, right)))
  chunks.remove(index + 1)
  @remove_start(index + 1)

  proof {
    merger_has_entries(old self, self, index)
    text_of_few([@entry(index)])
  }
}

inline fn Node.even_out_pair(edit self, index: Int) {
  proved require @has_chunk_pair(index)
    and @start(index + 2).bytes - @start(index).bytes > max_fused
  proved require min(@entry(index).size.bytes, @entry(index + 1).size.bytes) < min_lean
  claim @recuts_pair(old self, index, [@entry(index), @entry(index + 1)])
  claim @size() == (old self).size()
  claim min(@entry(index).size.bytes, @entry(index + 1).size.bytes) >= min_lean
  claim never panics
  claim terminates

  (left_size, right_size) = (@counts_of(index), @counts_of(index + 1))
  kept = @chunks().edit_two(index, index + 1, (left, right) => {
    even_out(edit left, left_size, edit right, right_size)
  })

  @starts.set(index + 1, @before(index).plus(kept))
  proof {
    shared_pair_has_entries(old self, self, index)
    text_of_few([@entry(index), @entry(index + 1)])
  }
}

// The claims are written in terms of these definitions, which are never compiled.

// Whether these chunks would be sound as a node's children, if those in a range were lean.
spec fn are_lean_outside(entries: [Entry], spot: Spot, from: Int, to: Int) -> Bool {
  opaque

  spot.height == 1 and every k in 0..entries.size {
    entries[k].is_chunk(not (from <= k < to or spot.child(k, entries.size).is_edge()))
  }
}

spec fn Entry.is_chunk(self, must_be_lean: Bool) -> Bool {
  @child is :chunk(chunk)
    and chunk.has_counts(@size)
    and (not must_be_lean or chunk.is_lean(@size.bytes))
}

spec fn Node.has_chunk_pair(self, index: Int) -> Bool {
  @is_at(1)
    and 0 <= index < @size() - 1
    and @entry(index).is_chunk(false)
    and @entry(index + 1).is_chunk(false)
}

// Whether the text of two chunks is now in the added ones, and those are lean if they can be.
spec fn Node.recuts_pair(self, was: Node, index: Int, added: [Entry]) -> Bool {
  @replaces_pair(was, index, added)
    and text_in(added) == was.entry(index).text() + was.entry(index + 1).text()
    and every k in 0..added.size { added[k].is_chunk(added[k].size.bytes >= min_lean) }
}
