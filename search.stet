// Finds the matches of a pattern in a range of a rope.
//
// A backward search is a forward one for the reversed pattern in the reversed text, so inside this
// module, positions count from whichever end of the rope the search starts at.

part proofs/search

import masks
import unicode
import ./pattern { Pattern, has_prefix }
import ./query { Query, are_alike, has_word_byte, is_match, match_is_whole_chars }
import ./reader { Reader }
import ./textrope { Options, Rope, rope_is_utf8 }

pub type Direction = forward | backward

// How a search sees a text of this size.
data View { size: Int, direction: Direction, options: Options }

// Converts the position of some bytes in the text to theirs in the view, or the other way.
inline fn View.place(self, at: Int, size: Int) -> Int {
  proved require 0 <= at and 0 <= size <= @size - at

  if @direction is :forward { at } else { @size - size - at }
}

inline fn View.fold(self, byte: u8) -> u8 {
  if @options.ignore_case { byte.lower_ascii() } else { byte }
}

inline fn is_ascii_word_char(byte: u8) -> Bool { byte is 'a'..='z' | 'A'..='Z' | '0'..='9' | '_' }

const byte_order_mark = '\u{feff}'

// Whether the character that has this byte is a word character, if it's outside ASCII.
fn has_wide_word_char(edit reader: Reader, at: Int) -> Bool {
  spec text = (old reader).rope.bytes()

  proved require 0 <= at < text.size and text[at] >= 128
  claim result == has_word_byte(text, at) and reader.rope.bytes() == text
  claim never panics
  claim terminates

  char = reader.char_around(at)
  char != byte_order_mark and not unicode.category(char).label[0] is 'P' | 'S' | 'Z'
}

inline fn View.has_word_at(self, edit reader: Reader, at: Int) -> Bool {
  spec text = (old reader).rope.bytes()

  proved require @size == reader.rope.bytes().size
  claim result == @has_word_byte(text, at) and reader.rope.bytes() == text
  claim never panics
  claim terminates

  if not 0 <= at < @size { return false }
  place = @place(at, 1)
  byte = reader.byte(place)
  if byte < 128 { is_ascii_word_char(byte) } else { has_wide_word_char(edit reader, place) }
}

// Returns the text from `at` to `end`, or as much of it as is in the same chunk as `at`.
inline fn View.part(self, edit reader: Reader, at: Int, end: Int) -> [u8] {
  spec text = (old reader).rope.bytes()

  proved require 0 <= at < end <= @size == reader.rope.bytes().size
  claim 0 < result.size <= end - at and @is_part(result, @of(text), at)
  claim reader.rope.bytes() == text
  claim never panics
  claim terminates

  match @direction {
    :forward => reader.first_bytes(at, end)
    :backward => reader.last_bytes(@size - end, @size - at)
  }
}

// Reads a part of the text until the whole pattern is matched, or the part ends. Returns how many
// bytes that passed, and how many of the pattern's are then matched. The part is at `base` in the
// text that's seen.
simd fn View.scan(
  self,
  part: [u8],
  pattern: Pattern,
  matched: Int,
  text: ProofOnly<List<u8>>,
  base: ProofOnly<Int>,
) -> (Int, Int) {
  spec seen = @of(text)
  spec from = base - matched

  proved require part.size > 0 and @is_part(part, seen, base) and seen.size <= Int.max_value()
  proved require has_prefix(seen, from, pattern.bytes, matched)
  proved require matched < pattern.bytes.size or not @is_hit(text, from, pattern.bytes)
  claim 0 < result.0 <= part.size
    and @has_passed(text, pattern.bytes, from, base + result.0, result.1)
  claim never panics
  claim terminates

  view = View { ..self, size: part.size }
  var at = 0, now = matched
  while at < part.size {
    invariant 0 <= at <= part.size and @has_passed(text, pattern.bytes, from, base + at, now)
    invariant now < pattern.bytes.size or not @is_hit(text, base + at - now, pattern.bytes)
    decreases part.size - at

    if now == 0 {
      next = view.skip(part, at, pattern.bytes)
      proof skip_misses_none(self, part, text, base, pattern.bytes, from, at, next)
      at = next
    }

    byte = view.fold(part[view.place(at, 1)])
    now = pattern.advance(now, byte, proof_only(seen), proof_only(base + at))
    at += 1
    if now < pattern.bytes.size { continue }

    // In a long ASCII word, every byte may end an occurrence, and it's slow to return for each.
    runs_on =
      @options.whole_words and at < part.size and is_ascii_word_char(part[view.place(at, 1)])
    if not runs_on { break }
  }

  (at, now)
}

const lanes = 32

// Passes over places at which the pattern can't start, by testing two of its bytes at many places
// at once. It stops short of the text's end.
inline fn View.skip(self, text: [u8], start: Int, pattern: [u8]) -> Int {
  proved require 0 <= start < text.size == @size and pattern.size > 0
  claim start <= result < text.size
  claim every place in start..result { is_ruled_out(@of(text), place, pattern) }
  claim never panics
  claim terminates

  other = min(pattern.size - 1, lanes)
  var at = start
  while at + other + lanes < text.size {
    invariant every place in start..at { is_ruled_out(@of(text), place, pattern) }
    decreases text.size - at

    hits = @marks(text, at, pattern[0]) & @marks(text, at + other, pattern[other])
    prove every place in at..at + lanes {
      has_bit(hits, @lane(place - at)) or is_ruled_out(@of(text), place, pattern)
    }

    if hits != 0 {
      return at + if @direction is :forward { hits.trailing_zeros() } else { hits.leading_zeros() }
    }

    at += lanes
  }

  at
}

// Marks where a byte is, among the places from `at` on. The bits are in the order of the text.
inline fn View.marks(self, text: [u8], at: Int, byte: u8) -> u32 {
  proved require 0 <= at <= text.size - lanes and text.size == @size
  claim every place in at..at + lanes {
    has_bit(result, @lane(place - at)) == (@of(text)[place] == byte)
  }

  claim never panics

  first = @place(at, lanes)
  masks.bitmask_x32(k => @fold(text[first + k]) == byte)
}

// The bytes from `at` to `end` have yet to be searched. The byte before an occurrence has a reader
// of its own, since it may be many chunks back. `given` is the pattern as the caller wrote it.
pub type Search {
  pattern: Pattern,
  given: ProofOnly<List<u8>>,
  view: View,
  ahead: Reader,
  behind: Reader,
  at: Int,
  end: Int,
}
  claim 0 <= @at <= @end <= @view.size == @ahead.rope.bytes().size
  claim @behind.rope.bytes() == @ahead.rope.bytes() and @pattern.bytes == @view.of(@given)
  claim is_utf8(@given)

pub fn Search.new(
  rope: Rope,
  pattern: Str,
  start: Int,
  end: Int,
  options: Options,
  direction: Direction,
) -> Search {
  proved require 0 <= start <= end <= rope.bytes().size and pattern.size > 0
  claim result.query() == rope.query(pattern, start, end, options)
  claim result.direction() == direction
  claim never panics
  claim terminates

  view = View { size: rope.byte_count(), direction, options }
  pattern_view = View { ..view, size: pattern.size }
  bytes = List.filled_by(pattern.size, at => view.fold(pattern[pattern_view.place(at, 1)]))
  at = view.place(start, end - start)
  Search {
    pattern: Pattern(bytes),
    given: proof_only(pattern.bytes),
    view,
    ahead: Reader(rope),
    behind: Reader(rope),
    at,
    end: at + (end - start),
  }
}

// Returns the position of the next match in the rope, and moves past it.
pub fn Search.next(edit self) -> Int? {
  spec was = (old self).query()

  claim @direction() == (old self).direction()
  claim match @direction() {
    :forward => was.is_first(result)
      and @query() == was.from(if result is some(at) { at + was.pattern.size } else { was.end })
    :backward => was.is_last(result)
  }

  claim was.can_cut_out(result)
  claim never panics
  claim terminates

  (view, size, end) = (@view, @pattern.bytes.size, @end)
  text: ProofOnly<List<u8>> = proof_only(was.text)
  spec from = @at
  var at = @at, matched = 0, found: Int? = none
  while at < end {
    // The last `matched` bytes are the pattern's start, and no match has been passed over.
    invariant at <= end and view.has_passed(text, @pattern.bytes, from, at, matched)
    decreases end - at

    part = view.part(edit @ahead, at, end)
    (passed, now) = view.scan(part, @pattern, matched, text, proof_only(at))
    (at, matched) = (at + passed, now)
    if matched < size { continue }

    touches_word = view.options.whole_words
      and (view.has_word_at(edit @ahead, at) or view.has_word_at(edit @behind, at - size - 1))
    if not touches_word {
      found = view.place(at - size, size)
      break
    }
  }

  proof hit_is_next_match(view, was, from, end, at, matched, found)
  proof if found is some(place) {
    rope_is_utf8(@ahead.rope, was.text.size)
    match_is_whole_chars(was.text, place, was.pattern, was.options)
  }

  @at = at
  found
}

// The claims are written in terms of these definitions, which are never compiled.

pub spec fn Search.direction(self) -> Direction { @view.direction }

// The search that's left to make, in the rope's own positions.
pub spec fn Search.query(self) -> Query {
  start = @view.placed(@at, @end - @at)
  Query {
    text: @ahead.rope.bytes(),
    pattern: @given,
    start,
    end: start + (@end - @at),
    options: @view.options,
  }
}

// This is `place`, for any numbers.
spec fn View.placed(self, at: Int, size: Int) -> Int {
  if @direction is :forward { at } else { @size - size - at }
}

// A text of any size as it's seen, in the search's direction and perhaps without its case.
spec fn View.of(self, text: [u8]) -> [u8] { seen_as(text, @direction, @options.ignore_case) }

spec fn seen_as(text: [u8], direction: Direction, ignore_case: Bool) -> [u8] {
  opaque

  claim result.size == text.size and every at in 0..text.size {
    byte = text[if direction is :forward { at } else { text.size - 1 - at }]
    result[at] == if ignore_case { byte.lower_ascii() } else { byte }
  }

  in_order = if direction is :forward { text } else { text.reversed() }
  in_order.map(byte => if ignore_case { byte.lower_ascii() } else { byte })
}

spec fn View.is_part(self, part: [u8], seen: [u8], base: Int) -> Bool {
  0 <= base <= seen.size - part.size and @of(part) == seen[base..base + part.size]
}

// Whether the byte that's seen here is part of a word character.
spec fn View.has_word_byte(self, text: [u8], at: Int) -> Bool {
  has_word_byte(text, if @direction is :forward { at } else { text.size - 1 - at })
}

// Whether there's a match here. The position and the pattern are as they're seen.
spec fn View.is_hit(self, text: [u8], at: Int, pattern: [u8]) -> Bool {
  touches_word = @has_word_byte(text, at - 1) or @has_word_byte(text, at + pattern.size)
  has_prefix(@of(text), at, pattern, pattern.size) and not (@options.whole_words and touches_word)
}

// Whether the last `matched` bytes before `at` match, and no hit from `from` on starts before them.
spec fn View.has_passed(self, text: [u8], pattern: [u8], from: Int, at: Int, matched: Int) -> Bool {
  from <= at - matched
    and has_prefix(@of(text), at - matched, pattern, matched)
    and every start in from..at - matched { not @is_hit(text, start, pattern) }
}

// Whether one of the two bytes that `skip` tests is there, and is wrong.
spec fn is_ruled_out(text: [u8], at: Int, pattern: [u8]) -> Bool {
  other = min(pattern.size - 1, lanes)
  0 <= at <= at + other < text.size
    and (text[at] != pattern[0] or text[at + other] != pattern[other])
}

// The bit of a mask that stands for the place this far on.
spec fn View.lane(self, offset: Int) -> Int {
  if @direction is :forward { offset } else { lanes - 1 - offset }
}
