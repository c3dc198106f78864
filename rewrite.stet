// Makes a new version of a rope from left to right, out of parts of the old one and added text.
//
// A part is shared with the old version if it's long, and that wouldn't keep too much of the old
// text alive. The other parts are copied. They and the added text are gathered into large blocks,
// since a chunk for each would take several times the memory.

import ./chunk { max_block }
import ./reader { Reader }
import ./textrope { Error, Rope, is_range, max_bytes }

// A shorter part is always copied, since it isn't worth a slice, a join and a chunk of its own.
// This trades time against memory, and no other limit depends on it.
const min_shared = 2048

// The text so far is `done` and then `gathered`.
pub type Rewrite { done: Rope, gathered: Text = "", waste: Waste = Waste {} }

// The parts that were shared may keep this many `bytes` of their blocks alive, besides their own.
// The last of them ends at `shared_to` in the old version.
type Waste { bytes: Int = 0, shared_to: Int = 0 }
  claim @shared_to >= 0 and @bytes >= 0

// Returns the waste if a part that's at `start` in the old version is shared too, or none if it
// should be copied. The waste mustn't come to more than the `new_size` of the text so far, as it
// could where most of the old text is being removed.
inline fn Waste.with_shared(self, part: Rope, start: Int, new_size: Int) -> Waste? {
  proved require @shared_to <= start <= max_bytes - part.bytes().size and new_size >= 0
  claim if result is some(waste) {
    waste.bytes <= new_size and waste.shared_to == start + part.bytes().size
  }

  claim never panics except ["deep recursion"]
  claim terminates

  // If joining the part would copy all of it, nothing would be shared.
  copied = (copy part).into_tree().copied_if_joined()
  if copied >= part.byte_count() { return none }

  // What lies between two shared parts stays alive if it's in the block at either end, and so may
  // the old copy of an end that's copied.
  added = min(start - @shared_to, 2 * max_block) + copied
  if added > new_size - @bytes { return none }
  Waste { bytes: @bytes + added, shared_to: start + part.byte_count() }
}

pub fn Rewrite.new() -> Rewrite {
  claim result.text().size == 0 and result.shared_to() == 0

  Rewrite { done: Rope() }
}

// Adds a part of the old version, which comes after those that were kept before.
pub fn Rewrite.keep(edit self, edit source: Reader, start: Int, end: Int) fails Error {
  spec text = (old source).rope.bytes()

  proved require is_range(source.rope.bytes(), start, end) and @shared_to() <= start
  proved require @text().size + (end - start) <= max_bytes
  claim succeeds and @text() == (old self).text() + text[start..end]
  claim @shared_to() <= end and source.rope.bytes() == text
  claim never panics except ["deep recursion"]
  claim terminates

  if end - start >= min_shared {
    part = source.rope.slice(start, end)
    new_size = @done.byte_count() + @gathered.size + (end - start)
    if @waste.with_shared(part, start, new_size) is some(waste) {
      @waste = waste
      @flush()
      return @append(part)
    }
  }

  @add_copy(edit source, start, end)
}

inline fn Rewrite.add_copy(edit self, edit source: Reader, start: Int, end: Int) fails Error {
  spec text = (old source).rope.bytes()

  proved require is_range(source.rope.bytes(), start, end)
  proved require @text().size + (end - start) <= max_bytes
  claim succeeds and @text() == (old self).text() + text[start..end]
  claim @shared_to() == (old self).shared_to() and source.rope.bytes() == text
  claim never panics except ["deep recursion"]
  claim terminates

  var at = start
  while at < end {
    invariant @text() == (old self).text() + text[start..at]
    decreases end - at

    piece = source.text(at, end)
    @add(piece)
    at += piece.size
  }
}

pub inline fn Rewrite.add(edit self, text: Str) fails Error {
  proved require @text().size + text.size <= max_bytes
  claim succeeds and @text() == (old self).text() + text.bytes
  claim @shared_to() == (old self).shared_to()
  claim never panics except ["deep recursion"]
  claim terminates

  if @gathered.size + text.size > max_block { @flush() }
  @gathered.add(text)
}

pub fn Rewrite.finish(take self) -> Rope fails Error {
  proved require @text().size <= max_bytes
  claim succeeds and result.bytes() == (old self).text()
  claim never panics except ["deep recursion"]
  claim terminates

  (take @done).concat(Rope(@gathered))
}

fn Rewrite.flush(edit self) fails Error {
  @append(Rope(@gathered))
  @gathered.clear()
}

// `done` is moved out first, so that its nodes are changed in place.
fn Rewrite.append(edit self, take more: Rope) fails Error {
  @done = replace(edit @done, Rope()).concat(more)
}

// The claims are written in terms of these definitions, which are never compiled.

// The new text so far.
pub spec fn Rewrite.text(self) -> [u8] { @done.bytes() + @gathered.bytes }

pub spec fn Rewrite.shared_to(self) -> Int { @waste.shared_to }
