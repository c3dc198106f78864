// Measures text in the rope's three units.
//
// Each unit is a number of bytes of some kind, and no byte's kind depends on its neighbors. So the
// counts of a text are the sums of its pieces' counts, wherever it's cut.

part proofs/edits, proofs/masks, proofs/positions

import masks

pub data Counts { bytes: Int = 0, chars: Int = 0, breaks: Int = 0 }

pub type Unit = bytes | chars | breaks

pub inline fn Counts.get(self, unit: Unit) -> Int {
  match unit {
    :bytes => @bytes
    :chars => @chars
    :breaks => @breaks
  }
}

// In UTF-8, all but the first byte of a character look like 10xxxxxx.
fn starts_char(byte: u8) -> Bool { byte & 0xc0 != 0x80 }

fn is_break(byte: u8) -> Bool { byte == '\n' }

pub simd fn count_chars(text: [u8]) -> Int {
  claim result == chars_in(text)

  text.count(starts_char)
}

pub inline fn Counts.of(text: [u8]) -> Counts {
  claim result.measure(text)
  claim never panics

  (chars, breaks) = if text is [byte] {
    (Int(starts_char(byte)), Int(is_break(byte)))
  } else {
    count_both(text)
  }

  Counts { bytes: text.size, chars, breaks }
}

// Counts characters and breaks. The last vector overlaps the one before, so that no bytes are left
// to be counted one at a time.
simd fn count_both(text: [u8]) -> (Int, Int) {
  claim result.0 == chars_in(text) and result.1 == breaks_in(text)
  claim never panics

  var chars = 0, breaks = 0
  if text.size < 16 {
    for at, byte in text {
      invariant chars == chars_in(text[..at]) and breaks == breaks_in(text[..at])

      chars += Int(starts_char(byte))
      breaks += Int(is_break(byte))
    }

    return (chars, breaks)
  }

  var at = 0
  while at + 64 < text.size {
    invariant 0 <= at < text.size
    invariant chars == text[..at].count(starts_char) and breaks == text[..at].count(is_break)

    chars += count_next(text, at, starts_char)
    breaks += count_next(text, at, is_break)
    at += 64
  }

  (chars + count_last(text, at, starts_char), breaks + count_last(text, at, is_break))
}

// Counts in the 64 bytes from `start` on.
inline fn count_next(text: [u8], start: Int, matches: fn(u8) -> Bool) -> Int {
  proved require 0 <= start <= text.size - 64
  claim result == text[start..start + 64].count(matches)

  found = masks.bitmask_x64(k => matches(text[start + k]))
  proof mask_counts(found, text[start..start + 64], matches)
  found.count_ones()
}

// Counts from `start` on, where there are 1 to 64 bytes, in a text of at least 16.
inline fn count_last(text: [u8], start: Int, matches: fn(u8) -> Bool) -> Int {
  proved require text.size >= 16 and 0 <= start < text.size <= start + 64
  claim result == text[start..].count(matches)

  var found: u64 = 0
  for quarter in 0..4 {
    invariant every k in start - text.size + 64..64 {
      has_bit(found, k)
        == (k + text.size - 64 < start + 16 * quarter and matches(text[k + text.size - 64]))
    }

    at = min(start + 16 * quarter, text.size - 16)
    mask = masks.bitmask_x16(k => matches(text[at + k]))
    found |= u64(mask) << (at - text.size + 64)
  }

  proof mask_counts(found >> (start - text.size + 64), text[start..], matches)
  (found >> (start - text.size + 64)).count_ones()
}

pub fn Counts.plus(self, other: Counts) -> Counts {
  Counts {
    bytes: @bytes + other.bytes,
    chars: @chars + other.chars,
    breaks: @breaks + other.breaks,
  }
}

pub fn Counts.minus(self, other: Counts) -> Counts {
  Counts {
    bytes: @bytes - other.bytes,
    chars: @chars - other.chars,
    breaks: @breaks - other.breaks,
  }
}

// Returns the offset of the character that has `n` others before it, or the size if there's none.
pub simd fn find_char(text: [u8], n: Int) -> Int {
  require n >= 0
  claim 0 <= result <= text.size and text.is_boundary(result)
  claim chars_in(text[..result]) == min(n, chars_in(text))
  claim (result < text.size) == (n < chars_in(text))

  find_nth(text, n, starts_char)
}

// Returns the offset of the line break that has `n` others before it, or the size if there's none.
pub simd fn find_break(text: [u8], n: Int) -> Int {
  require n >= 0
  claim if n < breaks_in(text) {
    0 <= result < text.size and text[result] == '\n' and breaks_in(text[..result]) == n
  }

  find_nth(text, n, is_break)
}

// How many bytes are counted at once, which is a vector of them.
const group_size = 32

inline fn find_nth(text: [u8], n: Int, matches: fn(u8) -> Bool) -> Int {
  proved require n >= 0

  // Counting is vectorized, so it's quicker to pass over whole groups first.
  var start = 0, to_pass = n
  while start + group_size <= text.size {
    invariant 0 <= start <= text.size and 0 <= to_pass == n - text[..start].count(matches)

    in_group = text[start..start + group_size].count(matches)
    if in_group > to_pass { break }
    to_pass -= in_group
    start += group_size
  }

  for at in start..text.size {
    invariant 0 <= to_pass == n - text[..at].count(matches)

    to_pass -= Int(matches(text[at]))
    if to_pass < 0 { return at }
  }

  text.size
}

// The claims are written in terms of these definitions, which are never compiled.

pub spec fn chars_in(text: [u8]) -> Int { text.count(byte => not 128 <= byte < 192) }

// Counting the bytes that start a character counts the Unicode scalar values.
pub proof fn chars_in_counts_chars(text: [u8]) {
  claim chars_in(text) == text.char_count()

  if text.size > 0 { chars_in_counts_chars(text[..text.size - 1]) }
}

pub spec fn breaks_in(text: [u8]) -> Int { text.count(byte => byte == '\n') }

pub spec fn is_char_start(text: [u8], char: Int, byte: Int) -> Bool {
  text.is_boundary(byte) and chars_in(text[..byte]) == char
}

pub spec fn is_line_start(text: [u8], line: Int, byte: Int) -> Bool {
  0 <= byte <= text.size
    and (byte == 0 or text[byte - 1] == '\n')
    and breaks_in(text[..byte]) == line
}

pub spec fn Counts.measure(self, text: [u8]) -> Bool {
  @bytes == text.size and @chars == chars_in(text) and @breaks == breaks_in(text)
}

// Whether some text could have these counts.
pub spec fn Counts.is_valid(self) -> Bool { 0 <= @breaks <= @chars <= @bytes }

// Whether some text could lie between this position and a later one.
pub spec fn Counts.precedes(self, later: Counts) -> Bool {
  0 <= later.breaks - @breaks <= later.chars - @chars <= later.bytes - @bytes
}

// This is `self == a.plus(b)`, but it can't overflow.
pub spec fn Counts.is_sum(self, a: Counts, b: Counts) -> Bool {
  @bytes == a.bytes + b.bytes and @chars == a.chars + b.chars and @breaks == a.breaks + b.breaks
}

// The counts from this position to a later one.
pub spec fn Counts.until(self, later: Counts) -> Counts {
  if not (@is_valid() and later.is_valid()) { return Counts {} }
  Counts {
    bytes: later.bytes - @bytes,
    chars: later.chars - @chars,
    breaks: later.breaks - @breaks,
  }
}

// Whether the sum is valid, and fits.
pub spec fn Counts.can_add(self, other: Counts) -> Bool {
  0 <= @breaks + other.breaks <= @chars + other.chars <= @bytes + other.bytes <= Int.max_value()
}

// Whether these are the counts before a character of the text, or before its end.
pub spec fn is_position(counts: Counts, text: [u8]) -> Bool {
  opaque

  claim if result {
    counts.is_valid() and counts.bytes <= text.size and text.is_boundary(counts.bytes)
  }

  text.is_boundary(counts.bytes) and counts.measure(text[..counts.bytes])
}

// Whether these are the counts of all of a text, which doesn't start inside a character.
pub spec fn Counts.is_all(self, text: [u8]) -> Bool {
  claim if result { @measure(text) }

  @bytes == text.size and is_position(Counts {}, text) and is_position(self, text)
}

// Whether these are the counts before a line.
pub spec fn is_line_position(counts: Counts, text: [u8], line: Int) -> Bool {
  is_position(counts, text)
    and counts.breaks == line
    and (counts.bytes == 0 or text[counts.bytes - 1] == '\n')
}

// Whether a search for a byte position gave its counts, or none if it's inside a character.
pub spec fn is_byte_position(found: Counts?, text: [u8], byte: Int) -> Bool {
  match found {
    some(counts) => counts.bytes == byte and is_position(counts, text)
    none => not text.is_boundary(byte)
  }
}

// Whether both are positions in the text, and they're in order.
pub spec fn is_span(start: Counts, end: Counts, text: [u8]) -> Bool {
  is_position(start, text) and is_position(end, text) and start.bytes <= end.bytes
}

// Whether `part` is some whole characters of the text, from the position `start` on.
pub spec fn has_part(text: [u8], start: Counts, part: [u8]) -> Bool {
  opaque

  claim if result {
    is_position(start, text) and start.bytes + part.size <= text.size
  }

  is_position(start, text)
    and text.is_boundary(start.bytes + part.size)
    and text[start.bytes..start.bytes + part.size] == part
}

// Whether `piece` is the text from this byte on, up to the end of some character.
pub spec fn is_piece(piece: [u8], text: [u8], byte: Int) -> Bool {
  end = byte + piece.size
  0 <= byte < end and text.is_boundary(end) and text[byte..end] == piece
}

// Whether `piece` is whole characters of the text from `start` on, and has this byte.
pub spec fn is_piece_around(piece: [u8], start: Int, text: [u8], byte: Int) -> Bool {
  is_piece(piece, text, start) and start <= byte < start + piece.size
}

// Where a line starts. Those after the last are taken to start at the end of the text.
pub spec fn start_of_line(text: [u8], line: Int) -> Int {
  opaque

  claim 0 <= result <= text.size
  claim if 0 <= line <= breaks_in(text) { is_line_start(text, line, result) }
  claim if line > breaks_in(text) { result == text.size }

  if text.size == 0 or breaks_in(text[..text.size - 1]) < line { return text.size }
  start_of_line(text[..text.size - 1], line)
}

// A line, with its break.
pub spec fn line_of(text: [u8], line: Int) -> [u8] {
  start = start_of_line(text, line)
  text[start..max(start, start_of_line(text, line + 1))]
}

// The text with `added` in place of a range of it.
pub spec fn spliced(text: [u8], start: Int, end: Int, added: [u8]) -> [u8] {
  opaque

  claim if 0 <= start <= end <= text.size { result.size == text.size - (end - start) + added.size }

  if 0 <= start <= end <= text.size { text[..start] + added + text[end..] } else { text }
}
