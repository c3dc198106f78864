// Lemmas about a block's list of breaks, and about the chunks that are cut from it.
part of chunk

// What lies between two positions of a chunk is a chunk too.
pub proof fn span_is_chunk(
  whole: Chunk,
  size: Counts,
  start: Counts,
  end: Counts,
  part: Chunk,
  counts: Counts,
) {
  require whole.has_counts(size), is_span(start, end, whole.bytes(size.bytes)), counts.bytes > 0
  require part.is_rest(whole, start), end.is_sum(start, counts)
  claim part.has_counts(counts)
  claim part.bytes(counts.bytes) == whole.bytes(size.bytes)[start.bytes..end.bytes]

  (block, text) = (whole.block.text.bytes, whole.bytes(size.bytes))
  span_is_part(text, start, end)
  position_in_part(block, whole.skipped(), text, start, part.skipped())
}

proof fn chunk_is_in_block(chunk: Chunk, size: Counts) {
  require chunk.has_counts(size)
  claim chunk.block.is_sound()
  claim has_part(chunk.block.text.bytes, chunk.skipped(), chunk.bytes(size.bytes))
  claim chunk.start.breaks + size.breaks <= breaks_in(chunk.block.text.bytes)
}

// No block takes more memory than this.
pub const max_block_memory = max_block + 4 * max_listed + 1024

pub proof fn block_is_small(chunk: Chunk, size: Counts) {
  require chunk.has_counts(size)
  claim chunk.memory() + share_of_nodes <= max_block_memory
}

// The chunk's counts through one of its breaks, as the block's list has them.
spec fn Chunk.after_listed(self, n: Int) -> Counts {
  if not 0 <= n < @block.breaks.size - @start.breaks { return Counts {} }
  found = @block.breaks[@start.breaks + n]
  Counts {
    bytes: Int(found.byte) + 1 - @start.bytes,
    chars: Int(found.char) + 1 - @start.chars,
    breaks: n + 1,
  }
}

proof fn listed_break_is_in_chunk(chunk: Chunk, size: Counts, n: Int) {
  require chunk.has_counts(size), chunk.block.breaks.size > 0, 0 <= n < size.breaks
  claim chunk.block.is_sound() and chunk.start.breaks + n < chunk.block.breaks.size <= max_block
  claim is_line_position(chunk.after_listed(n), chunk.bytes(size.bytes), n + 1)

  chunk_is_in_block(chunk, size)
  (block, text) = (chunk.block.text.bytes, chunk.bytes(size.bytes))
  (start, end) = (chunk.skipped(), chunk.skipped().plus(size))
  found = chunk.block.breaks[start.breaks + n]
  prove found.is_nth(start.breaks + n, block)
  unfold found.is_nth(start.breaks + n, block)

  after = start.plus(chunk.after_listed(n))
  position_in_part(block, start, text, chunk.after_listed(n), after)
}

proof fn prefix_keeps_breaks(breaks: [Break], text: [u8], size: Int) {
  require 0 <= size <= text.size, breaks.size == breaks_in(text[..size])
  require are_breaks(breaks, breaks.size, 0, text)
  claim are_breaks(breaks, breaks.size, 0, text[..size])
}

// A character has at most four bytes.
proof fn char_ends_soon(text: Str, at: Int) {
  require 0 <= at <= text.size <= max_block
  claim text.is_boundary(at)
    or text.is_boundary(at + 1)
    or text.is_boundary(at + 2)
    or text.is_boundary(at + 3)

  prove text.is_boundary(text.first_bytes(at + 3).size)
}

// Whether a mask marks the breaks in the 64 bytes from `at` on, except in the first `passed`.
spec fn marks_breaks(mask: u64, text: [u8], at: Int, passed: Int) -> Bool {
  opaque

  0 <= at <= text.size - 64
    and every k in 0..64 { has_bit(mask, k) == (k >= passed and text[at + k] == '\n') }
}

// Whether a mask marks those of the 64 bytes from `at` on that start a character.
spec fn marks_chars(mask: u64, text: [u8], at: Int) -> Bool {
  opaque

  0 <= at <= text.size - 64
    and every k in 0..64 { has_bit(mask, k) == not 128 <= text[at + k] < 192 }
}

spec fn past_first_bit(mask: u64) -> Int { min(masks.first_set_bit(mask) + 1, 64) }

spec fn low_bits(mask: u64, count: Int) -> u64 {
  opaque

  if 0 <= count < 64 { mask & ((u64(1) <<% count) -% 1) } else { mask }
}

// Whether this is the first break that `ends` marks, going by the masks alone.
spec fn Break.is_first(self, ends: u64, starts: u64, at: Int, chars: Int) -> Bool {
  first = masks.first_set_bit(ends)
  @byte == at + first and @char == chars + low_bits(starts, first).count_ones()
}

proof fn bits_before_first(ends: u64, starts: u64, before: u64) {
  require before == (ends ^ (ends -% 1)) >> 1
  claim before.count_ones() < 64 and (starts & before).count_ones() < 64 by bits
  claim ends == 0 or before.count_ones() == masks.first_set_bit(ends) by bits
  claim ends == 0 or starts & before == low_bits(starts, masks.first_set_bit(ends))
}

proof fn low_bits_are_kept(mask: u64, count: Int) {
  require 0 <= count < 64
  claim every k in 0..64 {
    has_bit(low_bits(mask, count), k) == (k < count and has_bit(mask, k))
  } by bits
}

proof fn vector_counts(ends: u64, starts: u64, text: [u8], at: Int) {
  require 0 <= at <= text.size - 64, marks_breaks(ends, text, at, 0), marks_chars(starts, text, at)
  claim breaks_in(text[..at + 64]) == breaks_in(text[..at]) + ends.count_ones()
  claim chars_in(text[..at + 64]) == chars_in(text[..at]) + starts.count_ones()

  mask_counts(ends, text[at..at + 64], byte => byte == '\n')
  mask_counts(starts, text[at..at + 64], byte => not 128 <= byte < 192)
}

proof fn no_breaks_between(ends: u64, text: [u8], at: Int, passed: Int, next: Int) {
  require 0 <= at <= text.size - 64, marks_breaks(ends, text, at, passed)
  require 0 <= passed <= next <= masks.first_set_bit(ends)
  claim breaks_in(text[..at + next]) == breaks_in(text[..at + passed])
}

// A mask's first bit is the text's next break, and clearing it leaves those after that.
proof fn break_is_noted(found: Break, ends: u64, starts: u64, text: [u8], at: Int, passed: Int) {
  spec earlier = breaks_in(text[..at + passed])

  require 0 <= at <= text.size - 64, 0 <= passed <= 64
  require marks_breaks(ends, text, at, passed), marks_chars(starts, text, at)
  require ends == 0 or found.is_first(ends, starts, at, chars_in(text[..at]))

  claim marks_breaks(masks.clear_first_set_bit(ends), text, at, past_first_bit(ends))
  claim breaks_in(text[..at + past_first_bit(ends)]) == earlier + Int(ends != 0)
  claim ends == 0 or (found.is_nth(earlier, text) and passed < past_first_bit(ends))

  unfold marks_breaks(ends, text, at, passed)
  unfold marks_chars(starts, text, at)
  first = masks.first_set_bit(ends)
  no_breaks_between(ends, text, at, passed, first)
  if ends != 0 {
    low_bits_are_kept(starts, first)
    mask_counts(low_bits(starts, first), text[at..at + first], byte => not 128 <= byte < 192)
  }
}
