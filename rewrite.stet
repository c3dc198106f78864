// Makes a new version of a rope from left to right, out of parts of the old one and added text.
//
// A long part is shared with the old version. Short parts and added text are gathered into large
// blocks, since a chunk for each would take several times the memory.

import ./chunk { max_block }
import ./reader { Reader }
import ./textrope { Error, Rope, is_range, max_bytes }

// A shorter part is always copied, since it isn't worth a slice, a join and a chunk of its own.
// This trades time against memory, and no other limit depends on it.
const min_shared = 2048

// The text so far is `done` and then `gathered`. The last part that was shared ends at `shared_to`
// in the old version. The shared parts may keep `wasted` more bytes of their blocks alive.
pub type Rewrite {
  done: Rope,
  gathered: Text = "",
  pub readonly shared_to: Int = 0,
  wasted: Int = 0,
}
  claim @shared_to >= 0 and @wasted >= 0

pub fn Rewrite.new() -> Rewrite {
  claim result.text().size == 0 and result.shared_to == 0

  Rewrite { done: Rope() }
}

// Adds a part of the old version, which comes after those that were kept before.
pub fn Rewrite.keep(edit self, edit source: Reader, start: Int, end: Int) fails Error {
  spec text = (old source).rope.bytes()

  proved require is_range(source.rope.bytes(), start, end) and @shared_to <= start
  proved require @text().size + (end - start) <= max_bytes
  claim succeeds and @text() == (old self).text() + text[start..end]
  claim @shared_to <= end and source.rope.bytes() == text
  claim never panics except ["deep recursion"]
  claim terminates

  if end - start >= min_shared {
    // What lies between two shared parts stays alive if it's in the block at either end, and so may
    // the old copy of an end that's copied. That mustn't come to more than the new text, as it
    // could where most of the old is being removed.
    part = source.rope.slice(start, end)
    copied = part.sparse_ends()
    waste = min(start - @shared_to, 2 * max_block) + copied
    new_size = @done.byte_count() + @gathered.size + (end - start)
    if copied < end - start and waste <= new_size - @wasted {
      @flush()
      @append(part)
      @shared_to = end
      @wasted += waste
      return
    }
  }

  var at = start
  while at < end {
    invariant start <= at <= end and text.is_boundary(at) and source.rope.bytes() == text
    invariant @text() == (old self).text() + text[start..at] and @shared_to <= start
    decreases end - at

    piece = source.text(at, end)
    @add(piece)
    at += piece.size
  }
}

pub inline fn Rewrite.add(edit self, text: Str) fails Error {
  proved require @text().size + text.size <= max_bytes
  claim succeeds and @text() == (old self).text() + text.bytes and @shared_to == old @shared_to
  claim never panics except ["deep recursion"]
  claim terminates

  if @gathered.size + text.size > max_block { @flush() }
  @gathered.add(text)
}

pub fn Rewrite.finish(take self) -> Rope fails Error {
  proved require @text().size <= max_bytes
  claim succeeds and result.bytes() == (old self).text()
  claim never panics except ["deep recursion"]
  claim terminates

  (take @done).concat(Rope(@gathered))
}

fn Rewrite.flush(edit self) fails Error {
  @append(Rope(@gathered))
  @gathered.clear()
}

// `done` is moved out first, so that its nodes are changed in place.
fn Rewrite.append(edit self, take more: Rope) fails Error {
  @done = replace(edit @done, Rope()).concat(more)
}

// The new text so far. This is only for claims, and is never compiled.
pub spec fn Rewrite.text(self) -> [u8] { @done.bytes() + @gathered.bytes }
