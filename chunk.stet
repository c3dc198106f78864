// Chunks of text, which are parts of shared blocks that never change.
//
// A chunk is cut in two without copying or reading its text. A large block lists its line breaks,
// so a line is found without reading the text either, and any other position by reading one line.
//
// A chunk keeps all of its block alive. It's lean if it has enough text to be worth that, and one
// that hasn't can be copied into a block of its own.

part proofs/chunk

import masks
import ./counts {
  Counts, Unit, breaks_in, chars_in, count_chars, find_break, find_char, has_part, is_byte_position,
  is_line_position, is_position, is_span, line_is_between, line_of, mask_counts, position_in_part,
  span_is_part,
}
import ./footprint { allocated, block_header, guide_memory, max_bloat, min_lean, share_of_nodes }

// The most bytes in a block. Every offset inside one fits in a u16.
pub const max_block = 65_536

// About the most bytes that are read to find a position. Only a block of this size or less may
// leave out the list if it has breaks, and no line in a block is more than a character longer.
pub const max_scan = 2048

// A block is ended by a stride that has no breaks, or so many that they aren't worth listing.
const stride = max_scan / 2
const max_stride_breaks = stride / 8

// So no block lists more breaks than this.
const max_listed = max_block / 8 + stride

// The position of a line break in its block.
data Break { byte: u16, char: u16 }

inline fn Break.get(self, unit: Unit) -> Int {
  if unit is :bytes { @byte } else { @char }
}

// `breaks` has all of the text's breaks and there's a guide, or else it's empty and there's none.
type Block { text: Text, breaks: List<Break>, guide: Box<Guide>? = none }

// Where every `1 << shift`th line of a block starts, or about where it would. This is much smaller
// than the list of breaks, so it's likely to be in the cache when that isn't.
data Guide { shift: u8 where it < 16 = 0, starts: [u16; guide_size + 1] = [0; guide_size + 1] }

const guide_size = 32

data Offsets { bytes: u16 = 0, chars: u16 = 0, breaks: u16 = 0 }

// A chunk doesn't know where it ends. The tree keeps its counts, and passes them in as `size`.
pub type Chunk { block: Frozen<Block>, start: Offsets = Offsets {} }

// The memory that the chunk keeps alive, which is all of its block.
pub inline fn Chunk.memory(self) -> Int {
  list = if @block.guide is none { 0 } else { guide_memory + allocated(4 * @block.breaks.size) }
  block_header + allocated(@block.text.size) + list
}

// Whether the chunk has enough text for the memory that it costs.
pub inline fn Chunk.is_lean(self, size: Int) -> Bool {
  size >= min_lean and (@memory() + share_of_nodes).ceil_div(max_bloat) <= size
}

// Makes a chunk of all of a short text.
pub fn Chunk.of_short(take text: Text) -> Chunk {
  require text.size <= max_scan
  claim result.bytes(text.size) == text.bytes
  claim text.size < min_lean or result.is_lean(text.size)
  claim every size: Counts {
    if size.measure(text.bytes) and size.bytes > 0 { result.has_counts(size) }
  }

  Chunk { block: Frozen.of(Block { text, breaks: [] }) }
}

// This allocates once, where `+` would grow a copy of `a`.
pub inline fn joined(a: Str, b: Str) -> Text {
  claim result.bytes == a.bytes + b.bytes

  var text = ""
  text.reserve(a.size + b.size)
  text.add(a)
  text.add(b)
  text
}

// Copies as much of the start of `text` as belongs in one block, and returns it with its counts.
pub fn Chunk.from_start_of(text: Str) -> (Chunk, Counts) {
  proved require text.size > 0
  claim result.0.has_counts(result.1) and text.is_boundary(result.1.bytes)
  claim result.1.bytes <= text.size
    and result.0.bytes(result.1.bytes) == text.bytes[..result.1.bytes]
  claim never panics
  claim terminates

  if text.size > max_scan {
    // Equal shares keep a text that's just too long for one block from leaving a scrap. There's
    // room for each to end up to three bytes early, before a character.
    blocks = if text.size <= max_block { 1 } else { text.size.ceil_div(max_block - 3) }
    share = text.first_bytes(text.size.ceil_div(blocks))
    (breaks, size) = list_breaks(share)
    if size.bytes > stride + 3 {
      proof prefix_keeps_breaks(breaks, share.bytes, size.bytes)
      block = Block {
        text: share[..size.bytes],
        guide: Box.of(Guide.of(breaks, size.bytes)),
        breaks,
      }

      prove block.is_sound()
      return (Chunk { block: Frozen.of(block) }, size)
    }
  }

  short = text.first_bytes(max_scan)
  (Chunk.of_short(short), Counts.of(short))
}

// Lists the breaks in `text`, up to the end of the stride that ends the block, or of the character
// that's there. Returns them with the counts of that part.
simd fn list_breaks(text: Str) -> (List<Break>, Counts) {
  require text.size <= max_block
  claim is_position(result.1, text.bytes)
  claim result.0.size == result.1.breaks and are_breaks(result.0, result.0.size, 0, text.bytes)
  claim result.0.size <= max_listed and (result.0.size > 0 or result.1.bytes <= stride + 3)
  claim never panics
  claim terminates

  var breaks = List<Break>(), found = [Break { byte: 0, char: 0 }; stride + 2]
  var at = 0, chars = 0
  while at < text.size {
    invariant 0 <= at <= text.size and chars == chars_in(text.bytes[..at])
    invariant breaks.size == breaks_in(text.bytes[..at]) and (at == 0 or breaks.size > 0)
    invariant are_breaks(breaks, breaks.size, 0, text.bytes)
    invariant 8 * breaks.size <= at or (at == text.size and breaks.size <= max_listed)
    decreases text.size - at

    spec start = at
    end = min(at + stride, text.size)
    var count = 0
    while at + 64 <= end {
      invariant start <= at <= end and chars == chars_in(text.bytes[..at])
      invariant 0 <= count <= at - start and breaks.size + count == breaks_in(text.bytes[..at])
      invariant are_breaks(found, count, breaks.size, text.bytes)

      ends = masks.bitmask_x64(k => text[at + k] == '\n')
      starts = masks.bitmask_x64(k => text[at + k] & 0xc0 != 0x80)
      prove marks_breaks(ends, text.bytes, at, 0)
      prove marks_chars(starts, text.bytes, at)
      proof vector_counts(ends, starts, text.bytes, at)
      note_breaks(edit found, count, ends, starts, at, chars, proof_only(text.bytes))
      count += ends.count_ones()
      chars += starts.count_ones()
      at += 64
    }

    while at < end {
      invariant start <= at <= end and chars == chars_in(text.bytes[..at])
      invariant 0 <= count <= at - start and breaks.size + count == breaks_in(text.bytes[..at])
      invariant are_breaks(found, count, breaks.size, text.bytes)

      if text[at] == '\n' {
        found[count] = Break { byte: u16(at), char: u16(chars) }
        prove found[count].is_nth(breaks.size + count, text.bytes)
        count += 1
      }

      chars += Int(text[at] & 0xc0 != 0x80)
      at += 1
    }

    breaks.extend(found[..count])
    if count == 0 or count > max_stride_breaks { break }
  }

  spec listed = at
  proof char_ends_soon(text, at)
  while not text.is_boundary(at) {
    invariant listed <= at <= text.size and every k in listed..at { not text.bytes.is_boundary(k) }
    invariant chars == chars_in(text.bytes[..at]) and breaks.size == breaks_in(text.bytes[..at])
    decreases text.size - at

    at += 1
  }

  (copy breaks[..], Counts { bytes: at, chars, breaks: breaks.size })
}

// Notes the breaks in the 64 bytes from `at` on, after the `count` that were found before. The
// masks mark the bytes that end a line and that start a character. There are `chars` before those
// bytes.
inline fn note_breaks(
  edit found: [Break; stride + 2],
  count: Int,
  ends: u64,
  starts: u64,
  at: Int,
  chars: Int,
  text: ProofOnly<List<u8>>,
) {
  spec earlier = breaks_in(text[..at]) - count

  proved require 0 <= at <= text.size - 64 and text.size <= max_block and 0 <= count <= stride - 64
  proved require marks_breaks(ends, text, at, 0) and marks_chars(starts, text, at)
  proved require chars == chars_in(text[..at]) and are_breaks(found, count, earlier, text)
  claim are_breaks(found, breaks_in(text[..at + 64]) - earlier, earlier, text)
  claim never panics
  claim terminates

  var rest = ends, next = count
  spec var passed = 0

  // Two are noted whether they're there or not, since a branch on that can't be predicted.
  loop {
    invariant 0 <= next - count <= passed <= 64 and marks_breaks(rest, text, at, passed)
    invariant earlier + next == breaks_in(text[..at + passed])
    invariant are_breaks(found, next, earlier, text)
    decreases 64 - passed

    found[next] = first_break(rest, starts, at, chars)
    proof break_is_noted(found[next], rest, starts, text, at, passed)
    spec passed = past_first_bit(rest)
    rest = masks.clear_first_set_bit(rest)

    found[next + 1] = first_break(rest, starts, at, chars)
    proof break_is_noted(found[next + 1], rest, starts, text, at, passed)
    spec passed = past_first_bit(rest)
    rest = masks.clear_first_set_bit(rest)

    if rest == 0 {
      proof no_breaks_between(rest, text, at, passed, 64)
      break
    }

    next += 2
  }
}

// Returns the first break that a mask marks, or any value if it marks none.
inline fn first_break(ends: u64, starts: u64, at: Int, chars: Int) -> Break {
  proved require 0 <= chars <= at <= max_block - 64
  claim ends == 0 or result.is_first(ends, starts, at, chars)
  claim never panics

  before = (ends ^ (ends -% 1)) >> 1
  proof bits_before_first(ends, starts, before)
  Break { byte: u16(at + before.count_ones()), char: u16(chars + (starts & before).count_ones()) }
}

fn Guide.of(breaks: [Break], size: Int) -> Guide {
  proved require 0 < breaks.size <= size <= max_block
  claim breaks.size >> result.shift < guide_size
  claim never panics

  var guide = Guide { shift: u8(u64(breaks.size / guide_size).bit_width()) }
  for k in 1..=guide_size {
    line = k << guide.shift
    guide.starts[k] = if breaks.get(line - 1) is some(found) {
      found.byte
    } else {
      u16(min(line * size / breaks.size, max_block - 1))
    }
  }

  guide
}

// Returns about where a line of the block starts.
inline fn Guide.guess(self, line: Int) -> Int {
  proved require 0 <= line <= max_block and line >> @shift < guide_size
  claim -(1 << 32) <= result <= 1 << 32
  claim never panics

  k = line >> @shift
  span = Int(@starts[k + 1]) - Int(@starts[k])
  Int(@starts[k]) + ((span * (line & ((1 << @shift) - 1))) >> @shift)
}

// Returns the chunk's text between two of its byte positions.
pub fn Chunk.text(self, start: Int, end: Int) -> Str {
  proved require @can_read(end) and 0 <= start <= end and @bytes(end).is_boundary(start)
  claim result.bytes == @bytes(end)[start..]
  claim never panics

  @block.text[@start.bytes + start..@start.bytes + end]
}

// Starts loading the first few cache lines of the chunk's text.
pub inline fn Chunk.prefetch(self) {
  for k in 0..3 { @block.text.bytes.prefetch(Int(@start.bytes) + 64 * k) }
}

// Leaves out the start of the chunk, which mustn't be all of it.
pub fn Chunk.skip(edit self, skipped: Counts) {
  proved require @can_skip(skipped)
  claim @is_rest(old self, skipped)
  claim never panics

  @start = Offsets {
    bytes: u16(@start.bytes + skipped.bytes),
    chars: u16(@start.chars + skipped.chars),
    breaks: u16(@start.breaks + skipped.breaks),
  }
}

// Copies the chunk out of its block, unless it's lean. That's at most a ninth of a block's memory.
pub inline fn Chunk.make_lean(edit self, size: Counts) {
  proved require @has_counts(size) and size.bytes >= min_lean
  claim @is_lean_with(size, (old self).bytes(size.bytes))
  claim never panics
  claim terminates

  if not @is_lean(size.bytes) { self = @in_own_block(size) }
}

// A copy that's this short is read as quickly as a list of its breaks would be.
const max_unlisted_copy = 256

fn Chunk.in_own_block(self, size: Counts) -> Chunk {
  proved require @has_counts(size) and size.bytes >= min_lean
  claim result.is_lean_with(size, @bytes(size.bytes))
  claim never panics
  claim terminates

  var block = Block { text: @text(0, size.bytes), breaks: [] }
  if @block.guide is not none and size.breaks > 0 and size.bytes > max_unlisted_copy {
    block.breaks.reserve_exact(size.breaks)
    for n in 0..size.breaks {
      invariant block.breaks.size == n and are_breaks(block.breaks, n, 0, @bytes(size.bytes))

      after = @through_break(n, proof_only(size))
      block.breaks.push(Break { byte: u16(after.bytes - 1), char: u16(after.chars - 1) })
    }

    block.guide = Box.of(Guide.of(block.breaks, size.bytes))
  }

  prove block.is_sound()
  Chunk { block: Frozen.of(block) }
}

// Two neighbors with more bytes than this can both be lean, wherever their characters end.
pub const max_fused = 2 * min_lean + 2

// Makes two neighbors lean, when one is too short for that, by giving it a few characters of the
// other. Returns the left one's new counts.
pub fn even_out(
  edit left: Chunk,
  left_size: Counts,
  edit right: Chunk,
  right_size: Counts,
) -> Counts {
  spec both = (old left).bytes(left_size.bytes) + (old right).bytes(right_size.bytes)
  spec total = left_size.plus(right_size)

  proved require left.has_counts(left_size) and right.has_counts(right_size)
  proved require min(left_size.bytes, right_size.bytes) < min_lean
  proved require left_size.bytes + right_size.bytes > max_fused
  claim result.is_valid() and result.precedes(total)
  claim left.is_lean_with(result, both[..result.bytes])
  claim right.is_lean_with(result.until(total), both[result.bytes..])
  claim never panics
  claim terminates

  (head, tail) = (left.text(0, left_size.bytes), right.text(0, right_size.bytes))
  if head.size < min_lean {
    taken = tail.first_bytes(min_lean + 3 - head.size)
    moved = Counts.of(taken)
    left = Chunk.of_short(joined(head, taken))
    right.skip(moved)
    proof span_is_chunk(old right, right_size, moved, right_size, right, right_size.minus(moved))
    right.make_lean(right_size.minus(moved))
    return left_size.plus(moved)
  }

  given = head[head.first_bytes(head.size + tail.size - min_lean).size..]
  kept = left_size.minus(Counts.of(given))
  right = Chunk.of_short(joined(given, tail))
  proof span_is_chunk(left, left_size, Counts {}, kept, left, kept)
  left.make_lean(kept)
  kept
}

// Returns the counts up to and including the break that has `n` others before it in the chunk.
pub inline fn Chunk.through_break(self, n: Int, size: ProofOnly<Counts>) -> Counts {
  proved require @has_counts(size) and 0 <= n < size.breaks
  claim is_line_position(result, @bytes(size.bytes), n + 1)
  claim never panics
  claim terminates

  if @block.breaks.is_empty() { return @scan_through_break(n, size) }
  found = @block.breaks[@start.breaks + n]
  proof listed_break_is_in_chunk(self, size, n)
  Counts {
    bytes: Int(found.byte) + 1 - @start.bytes,
    chars: Int(found.char) + 1 - @start.chars,
    breaks: n + 1,
  }
}

// Returns the line that's ended by the break with `n` others before it in the chunk, and its
// counts. It mustn't be the first break, whose line may start in another chunk.
pub inline fn Chunk.line(self, n: u16, size: ProofOnly<Counts>) -> (Chunk, Counts) {
  proved require @has_counts(size) and 0 < n < size.breaks
  claim result.0.has_counts(result.1)
  claim result.0.bytes(result.1.bytes) == line_of(@bytes(size.bytes), n)
  claim never panics
  claim terminates

  guide = @block.guide else return @scan_line(n, size)

  proof {
    listed_break_is_in_chunk(self, size, n - 1)
    listed_break_is_in_chunk(self, size, n)
    line_is_between(@bytes(size.bytes), n, @after_listed(n - 1), @after_listed(n))
  }

  // The caller is about to read the line, so that wait for memory can overlap the one for its
  // breaks.
  line = Int(@start.breaks) + n
  guess = guide.guess(line)
  for k in 0..8 { @block.text.bytes.prefetch(guess - 128 + 64 * k) }

  (previous, found) = (@block.breaks[line - 1], @block.breaks[line])
  start = Offsets { bytes: previous.byte + 1, chars: previous.char + 1, breaks: u16(line) }
  counts = Counts {
    bytes: Int(found.byte) - previous.byte,
    chars: Int(found.char) - previous.char,
    breaks: 1,
  }

  proof span_is_chunk(
    self,
    size,
    @after_listed(n - 1),
    @after_listed(n),
    Chunk { block: @block, start },
    counts,
  )
  (Chunk { block: @block, start }, counts)
}

fn Chunk.scan_line(self, n: Int, size: ProofOnly<Counts>) -> (Chunk, Counts) {
  proved require @has_counts(size) and 0 < n < size.breaks
  claim result.0.has_counts(result.1)
  claim result.0.bytes(result.1.bytes) == line_of(@bytes(size.bytes), n)
  claim never panics
  claim terminates

  start = @scan_through_break(n - 1, size)
  var line = copy self
  line.skip(start)
  spec rest = size.minus(start)
  proof span_is_chunk(self, size, start, size, line, rest)

  counts = line.scan_through_break(0, proof_only(rest))
  proof {
    position_in_part(@bytes(size.bytes), start, line.bytes(rest.bytes), counts, start.plus(counts))
    line_is_between(@bytes(size.bytes), n, start, start.plus(counts))
  }

  (line, counts)
}

fn Chunk.scan_through_break(self, n: Int, size: ProofOnly<Counts>) -> Counts {
  proved require @has_counts(size) and 0 <= n < size.breaks
  claim is_line_position(result, @bytes(size.bytes), n + 1)
  claim never panics
  claim terminates

  bytes = find_break(@onward(0), n) + 1
  Counts { bytes, chars: count_chars(@onward(0)[..bytes]), breaks: n + 1 }
}

// Returns the counts before a byte position, or none if that's inside a character.
pub fn Chunk.before_byte(self, byte: Int, size: Counts) -> Counts? {
  proved require @has_counts(size) and 0 <= byte < size.bytes
  claim is_byte_position(result, @bytes(size.bytes), byte)
  claim never panics
  claim terminates

  line = @line_start(:bytes, @start.bytes + byte, size)
  if line.bytes == byte { return line }
  if not @block.text.is_boundary(@start.bytes + byte) { return none }
  line.plus(Counts.of(@onward(line.bytes)[..byte - line.bytes]))
}

// Returns the counts before a character position.
pub fn Chunk.before_char(self, char: Int, size: Counts) -> Counts {
  proved require @has_counts(size) and 0 <= char < size.chars
  claim is_position(result, @bytes(size.bytes)) and result.chars == char
  claim never panics
  claim terminates

  line = @line_start(:chars, @start.chars + char, size)
  if line.chars == char { return line }
  rest = @onward(line.bytes)
  line.plus(Counts.of(rest[..find_char(rest, char - line.chars)]))
}

// The bytes from a position in the chunk to the end of its block.
fn Chunk.onward(self, byte: Int) -> [u8] { @block.text.bytes[@start.bytes + byte..] }

// How many breaks fill a cache line.
const nearby = 16

// Returns the counts through the chunk's last listed break that's before a byte or a character
// position in the block. They're zeros if there's none.
inline fn Chunk.line_start(self, unit: Unit, position: Int, size: Counts) -> Counts {
  spec offset = position - @skipped().get(unit)

  proved require @has_counts(size) and unit is not :breaks and 0 <= offset <= max_block
  claim is_position(result, @bytes(size.bytes)) and result.get(unit) <= offset
  claim never panics
  claim terminates

  if @block.breaks.is_empty() { return Counts {} }

  proof chunk_is_in_block(self, size)
  breaks = @block.breaks[@start.breaks..@start.breaks + size.breaks]
  var low = 0, high = breaks.size
  if breaks.size > 4 * nearby {
    // A search of the whole list would wait for memory at most of its steps, so guess first.
    (first, last) = (breaks[0].get(unit), breaks[high - 1].get(unit))
    prove first < last by {
      listed_break_is_in_chunk(self, size, 0)
      listed_break_is_in_chunk(self, size, high - 1)
    }

    guess = (position - first) * high / (last - first)
    (below, above) = ((guess - nearby).clamp(0, high - 1), (guess + nearby).clamp(0, high - 1))
    if breaks[below].get(unit) < position { low = below }
    if breaks[above].get(unit) >= position { high = above }
  }

  passed = low + breaks[low..high].partition_point(found => found.get(unit) < position)
  if passed == 0 { Counts {} } else { @through_break(passed - 1, proof_only(size)) }
}

// The claims are written in terms of these definitions, which are never compiled.

pub spec fn Chunk.bytes(self, size: Int) -> [u8] {
  opaque

  if not 0 <= size <= @block.text.size - @start.bytes { return [] }
  @block.text.bytes[@start.bytes..@start.bytes + size]
}

// Whether the chunk is some whole characters of its block, and has these counts.
pub spec fn Chunk.has_counts(self, size: Counts) -> Bool {
  opaque

  claim if result {
    0 < size.bytes <= max_block and size.is_all(@bytes(size.bytes)) and @can_read(size.bytes)
  }

  claim if result {
    @skipped().is_valid() and @skipped().bytes + size.bytes <= max_block
  }

  @block.is_sound()
    and size.bytes > 0
    and @can_read(size.bytes)
    and is_position(@skipped(), @block.text.bytes)
    and size.measure(@bytes(size.bytes))
}

pub spec fn Chunk.is_lean_with(self, size: Counts, text: [u8]) -> Bool {
  @has_counts(size) and @is_lean(size.bytes) and @bytes(size.bytes) == text
}

spec fn Block.is_sound(self) -> Bool {
  if @text.size > max_block { return false }
  guide = @guide
    else return @breaks.is_empty() and (@text.size <= max_scan or breaks_in(@text.bytes) == 0)
  @breaks.size <= max_listed
    and 0 < @breaks.size == breaks_in(@text.bytes)
    and @breaks.size >> guide.shift < guide_size
    and are_breaks(@breaks, @breaks.size, 0, @text.bytes)
}

// The counts of the block's text before the chunk.
pub spec fn Chunk.skipped(self) -> Counts {
  Counts { bytes: @start.bytes, chars: @start.chars, breaks: @start.breaks }
}

// Whether the block has this many bytes from the chunk's start, and they end with a whole
// character.
pub spec fn Chunk.can_read(self, size: Int) -> Bool {
  opaque

  size >= 0 and @block.text.bytes.is_boundary(@start.bytes + size)
}

// Whether the chunk's offsets would still fit in 16 bits.
pub spec fn Chunk.can_skip(self, more: Counts) -> Bool {
  @skipped().is_valid() and more.is_valid() and @skipped().bytes + more.bytes < max_block
}

// Whether this is `whole` from the position `start` on.
pub spec fn Chunk.is_rest(self, whole: Chunk, start: Counts) -> Bool {
  identical(@block, whole.block) and @skipped().is_sum(whole.skipped(), start)
}

// Whether this is the break that has `n` others before it in the text.
spec fn Break.is_nth(self, n: Int, text: [u8]) -> Bool {
  opaque

  @byte < text.size
    and text[@byte] == '\n'
    and breaks_in(text[..@byte]) == n
    and chars_in(text[..@byte]) == @char
}

// Whether the first `count` of these are the text's breaks, after the `earlier` ones.
spec fn are_breaks(breaks: [Break], count: Int, earlier: Int, text: [u8]) -> Bool {
  count <= breaks.size and every n in 0..count { breaks[n].is_nth(earlier + n, text) }
}
