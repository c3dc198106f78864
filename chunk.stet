// Chunks of text, which are parts of shared blocks that never change.
//
// A chunk is cut in two without copying or reading its text. A large block lists its line breaks,
// so a line is found without reading the text either, and any other position by reading one line.

import masks
import ./counts { Counts, breaks_in, chars_in, count_chars, find_break, find_char }

// The most bytes in a block. Every offset inside one fits in a u16.
pub const max_block = 65_536

// About the most bytes that a search has to read. Only a block of this size or less may go without
// a list of its breaks, and no line in a block is more than a character longer.
pub const max_scan = 2048

// A block is ended by a stride that has no breaks, or so many that they aren't worth listing.
const stride = max_scan / 2
const max_stride_breaks = stride / 8

// The position of a line break in its block.
data Break { byte: u16, char: u16 }

// `breaks` has all of the text's breaks and there's a guide, or else it's empty and there's none.
type Block { text: Text, breaks: List<Break>, guide: Box<Guide>? = none }

// Where every `1 << shift`th line of a block starts, or about where it would. This is much smaller
// than the list of breaks, so it's likely to be in the cache when that isn't.
data Guide { shift: u8 where it < 16 = 0, starts: [u16; guide_size + 1] = [0; guide_size + 1] }

const guide_size = 32

data Offsets { bytes: u16 = 0, chars: u16 = 0, breaks: u16 = 0 }

// A chunk doesn't know where it ends. The tree keeps its counts, and passes them in as `size`.
pub type Chunk { block: Frozen<Block>, start: Offsets = Offsets {} }

// Makes a chunk of all of a short text.
pub fn Chunk.of_short(take text: Text) -> Chunk {
  require text.size <= max_scan

  Chunk { block: Frozen.of(Block { text, breaks: [] }) }
}

// This allocates once, where `+` would grow a copy of `a`.
pub inline fn joined(a: Str, b: Str) -> Text {
  var text = ""
  text.reserve(a.size + b.size)
  text.add(a)
  text.add(b)
  text
}

// Copies as much of the start of `text` as belongs in one block, and returns it with its counts.
pub fn Chunk.from_start_of(text: Str) -> (Chunk, Counts) {
  if text.size > max_scan {
    // Equal shares keep a text that's just too long for one block from leaving a scrap. There's
    // room for each to end up to three bytes early, before a character.
    blocks = if text.size <= max_block { 1 } else { text.size.ceil_div(max_block - 3) }
    share = text.first_bytes(text.size.ceil_div(blocks))
    (breaks, size) = list_breaks(share)
    if size.bytes > stride + 3 {
      block = Block {
        text: share[..size.bytes],
        guide: Box.of(Guide.of(breaks, size.bytes)),
        breaks,
      }

      return (Chunk { block: Frozen.of(block) }, size)
    }
  }

  short = text.first_bytes(max_scan)
  (Chunk.of_short(short), Counts.of(short))
}

// Lists the breaks in `text`, up to the end of the stride that ends the block, or of the character
// that's there. Returns them with the counts of that part.
simd fn list_breaks(text: Str) -> (List<Break>, Counts) {
  require text.size <= max_block

  var breaks = List<Break>(), found = [Break { byte: 0, char: 0 }; stride + 2]
  var at = 0, chars = 0
  while at < text.size {
    end = min(at + stride, text.size)
    var count = 0
    while at + 64 <= end {
      var rest = masks.bitmask_x64(k => text[at + k] == '\n')
      starts = masks.bitmask_x64(k => text[at + k] & 0xc0 != 0x80)
      next_count = count + rest.count_ones()

      // Two are noted whether they're there or not, since a branch on that can't be predicted.
      loop {
        for k in 0..2 {
          before = (rest ^ (rest -% 1)) >> 1
          found[count + k] = Break {
            byte: u16(at + before.count_ones()),
            char: u16(chars + (starts & before).count_ones()),
          }

          rest = masks.clear_first_set_bit(rest)
        }

        if rest == 0 { break }
        count += 2
      }

      count = next_count
      chars += starts.count_ones()
      at += 64
    }

    while at < end {
      if text[at] == '\n' {
        found[count] = Break { byte: u16(at), char: u16(chars) }
        count += 1
      }

      chars += Int(text[at] & 0xc0 != 0x80)
      at += 1
    }

    breaks.extend(found[..count])
    if count == 0 or count > max_stride_breaks { break }
  }

  while not text.is_boundary(at) { at += 1 }
  (copy breaks[..], Counts { bytes: at, chars, breaks: breaks.size })
}

fn Guide.of(breaks: [Break], size: Int) -> Guide {
  var guide = Guide { shift: u8(u64(breaks.size / guide_size).bit_width()) }
  for k in 1..=guide_size {
    line = k << guide.shift
    guide.starts[k] = if breaks.get(line - 1) is some(found) {
      found.byte
    } else {
      u16(min(line * size / breaks.size, max_block - 1))
    }
  }

  guide
}

// Returns about where a line of the block starts.
inline fn Guide.guess(self, line: Int) -> Int {
  k = line >> @shift
  span = Int(@starts[k + 1]) - Int(@starts[k])
  Int(@starts[k]) + ((span * (line & ((1 << @shift) - 1))) >> @shift)
}

// Returns the chunk's text between two of its byte positions.
pub fn Chunk.text(self, start: Int, end: Int) -> Str {
  @block.text[@start.bytes + start..@start.bytes + end]
}

// Starts loading the first few cache lines of the chunk's text.
pub inline fn Chunk.prefetch(self) {
  for k in 0..3 { @block.text.bytes.prefetch(Int(@start.bytes) + 64 * k) }
}

// Leaves out the start of the chunk, which mustn't be all of it.
pub fn Chunk.skip(edit self, skipped: Counts) {
  @start = Offsets {
    bytes: u16(@start.bytes + skipped.bytes),
    chars: u16(@start.chars + skipped.chars),
    breaks: u16(@start.breaks + skipped.breaks),
  }
}

// Returns the counts up to and including the break that has `n` others before it in the chunk.
pub inline fn Chunk.through_break(self, n: Int) -> Counts {
  if @block.breaks.is_empty() { return @scan_through_break(n) }
  found = @block.breaks[@start.breaks + n]
  Counts {
    bytes: Int(found.byte) + 1 - @start.bytes,
    chars: Int(found.char) + 1 - @start.chars,
    breaks: n + 1,
  }
}

// Returns the line that's ended by the break with `n` others before it in the chunk, and its
// counts. It mustn't be the first break, whose line may start in another chunk.
pub inline fn Chunk.line(self, n: u16) -> (Chunk, Counts) {
  guide = @block.guide else return @scan_line(n)

  // The caller is about to read the line, so that wait for memory can overlap the one for its
  // breaks.
  line = Int(@start.breaks) + n
  guess = guide.guess(line)
  for k in 0..8 { @block.text.bytes.prefetch(guess - 128 + 64 * k) }

  (previous, found) = (@block.breaks[line - 1], @block.breaks[line])
  start = Offsets { bytes: previous.byte + 1, chars: previous.char + 1, breaks: u16(line) }
  counts = Counts {
    bytes: Int(found.byte) - previous.byte,
    chars: Int(found.char) - previous.char,
    breaks: 1,
  }

  (Chunk { block: @block, start }, counts)
}

fn Chunk.scan_line(self, n: Int) -> (Chunk, Counts) {
  var line = copy self
  line.skip(@scan_through_break(n - 1))
  (line, line.scan_through_break(0))
}

fn Chunk.scan_through_break(self, n: Int) -> Counts {
  bytes = find_break(@onward(0), n) + 1
  Counts { bytes, chars: count_chars(@onward(0)[..bytes]), breaks: n + 1 }
}

// Returns the counts before a byte position, or none if that's inside a character.
pub fn Chunk.before_byte(self, byte: Int, size: Counts) -> Counts? {
  line = @line_start(@start.bytes + byte, size.breaks, found => found.byte)
  if line.bytes == byte { return line }
  if not @block.text.is_boundary(@start.bytes + byte) { return none }
  line.plus(Counts.of(@onward(line.bytes)[..byte - line.bytes]))
}

// Returns the counts before a character position.
pub fn Chunk.before_char(self, char: Int, size: Counts) -> Counts {
  line = @line_start(@start.chars + char, size.breaks, found => found.char)
  if line.chars == char { return line }
  rest = @onward(line.bytes)
  line.plus(Counts.of(rest[..find_char(rest, char - line.chars)]))
}

// The bytes from a position in the chunk to the end of its block.
fn Chunk.onward(self, byte: Int) -> [u8] { @block.text.bytes[@start.bytes + byte..] }

// How many breaks fill a cache line.
const nearby = 16

// Returns the counts through the last listed break, of the chunk's `break_count`, that's before a
// position in the block. They're zeros if there's none.
inline fn Chunk.line_start(
  self,
  position: Int,
  break_count: Int,
  unit: fn(Break) -> u16,
) -> Counts {
  if @block.breaks.is_empty() { return Counts {} }

  breaks = @block.breaks[@start.breaks..@start.breaks + break_count]
  var low = 0, high = breaks.size
  if breaks.size > 4 * nearby {
    // A search of the whole list would wait for memory at most of its steps, so guess first.
    (first, last) = (Int(unit(breaks[0])), Int(unit(breaks[high - 1])))
    guess = (position - first) * high / (last - first)
    (below, above) = ((guess - nearby).clamp(0, high - 1), (guess + nearby).clamp(0, high - 1))
    if unit(breaks[below]) < position { low = below }
    if unit(breaks[above]) >= position { high = above }
  }

  passed = low + breaks[low..high].partition_point(found => unit(found) < position)
  if passed == 0 { Counts {} } else { @through_break(passed - 1) }
}

// The claims are written in terms of these definitions, which are never compiled.

pub spec fn Chunk.bytes(self, size: Int) -> [u8] {
  @block.text.bytes[@start.bytes..@start.bytes + size]
}

// Whether the chunk is some whole characters of its block, and has these counts.
pub spec fn Chunk.has_counts(self, size: Counts) -> Bool {
  text = @block.text
  before = Counts { bytes: @start.bytes, chars: @start.chars, breaks: @start.breaks }
  @block.is_sound()
    and 0 < size.bytes <= text.size - before.bytes
    and text.is_boundary(before.bytes)
    and text.is_boundary(before.bytes + size.bytes)
    and before.measure(text.bytes[..before.bytes])
    and size.measure(@bytes(size.bytes))
}

spec fn Block.is_sound(self) -> Bool {
  if @breaks.is_empty() { return @guide is none and @text.size <= max_scan }
  @guide is not none
    and @text.size <= max_block
    and @breaks.size == breaks_in(@text.bytes)
    and every n in 0..@breaks.size {
      from = if n == 0 { 0 } else { Int(@breaks[n - 1].byte) + 1 }
      chars = if n == 0 { 0 } else { Int(@breaks[n - 1].char) + 1 }
      found = @breaks[n]
      from <= found.byte < @text.size
        and @text[found.byte] == '\n'
        and found.char == chars + chars_in(@text.bytes[from..found.byte])
    }
}
