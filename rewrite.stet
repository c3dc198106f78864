// Makes a new version of a rope from left to right, out of parts of the old one and added text.
//
// A long part is shared with the old version. Short parts and added text are gathered into large
// blocks, since a chunk for each would take several times the memory.

import ./chunk { max_block, max_scan }
import ./reader { Reader }
import ./textrope { Error, Rope }

// The text so far is `done` and then `gathered`. The last part that was shared ends at `shared_to`
// in the old version. The shared parts may keep `wasted` more bytes of their blocks alive.
pub type Rewrite { done: Rope, gathered: Text = "", shared_to: Int = 0, wasted: Int = 0 }

pub fn Rewrite.new() -> Rewrite { Rewrite { done: Rope() } }

// Adds a part of the old version, which comes after those that were kept before.
pub fn Rewrite.keep(edit self, edit source: Reader, start: Int, end: Int) fails Error {
  // What lies between two shared parts stays alive if it's in the block at either end. That mustn't
  // come to more than the new text, as it could where most of the old is being removed.
  waste = min(start - @shared_to, 2 * max_block)
  new_size = @done.byte_count() + @gathered.size + (end - start)
  if end - start >= max_scan and waste <= new_size - @wasted {
    @flush()
    @append(source.rope.slice(start, end))
    @shared_to = end
    @wasted += waste
    return
  }

  var at = start
  while at < end {
    piece = source.text(at, end)
    @add(piece)
    at += piece.size
  }
}

pub inline fn Rewrite.add(edit self, text: Str) fails Error {
  if @gathered.size + text.size > max_block { @flush() }
  @gathered.add(text)
}

pub fn Rewrite.finish(take self) -> Rope fails Error { (take @done).concat(Rope(@gathered)) }

fn Rewrite.flush(edit self) fails Error {
  @append(Rope(@gathered))
  @gathered.clear()
}

// `done` is moved out first, so that its nodes are changed in place.
fn Rewrite.append(edit self, take more: Rope) fails Error {
  @done = replace(edit @done, Rope()).concat(more)
}
