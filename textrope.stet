// A persistent rope for large texts.
//
// A Rope never changes. An edit returns a new version, which shares nearly all its memory with the
// old one, and copying a Rope takes constant time.
//
// Positions count from 0. A character is a Unicode scalar value. A line break is an LF, so CR LF is
// one break and a lone CR is none.
//
// This file has the public types and calls, and then the terms that their claims are written in.

pub module

part rope/state, rope/checks, rope/trim
part proofs/textrope

import ./counts {
  Counts, breaks_in, chars_in, is_char_start, is_line_start, is_line_position, is_piece_around,
  is_position, line_of, others_are_ordered, start_of_line,
}
import ./draft { Draft, is_small_edit, max_added, max_removed }
import ./query { replaced_from, replaced_has_size, walk_starts_at_first }
import ./reader { Reader }
import ./rewrite { Rewrite }
import ./search { Search }
import ./tree { Tree, join }

// The most bytes that a rope can have, so that its number of lines fits in an Int. Since parts are
// shared, a rope that's joined to itself over and over gets there with little memory.
pub const max_bytes: Int = Int.max_value() - 1

pub type Rope { state: State }
  claim match @state {
    :settled(tree) => tree.is_sound() and tree.counts.bytes <= max_bytes
    :drafted(draft) => draft.is_sound() and draft.counts.bytes <= max_bytes
  }

  // Deleted text doesn't pile up in a rope's tree, where it would cost memory and time.
  claim @stored_tree().counts.bytes <= @bytes().size + max_removed

// An iterator of Strs, which are borrowed from a rope.
pub type Chunks { rope: read Rope, byte: Int }
  claim @rope.bytes().is_boundary(@byte)

pub Chunks is Iterator {
  inline fn next(edit self) -> Str? {
    // Each chunk is the next one or more whole characters, until there are none left.
    claim match result {
      some(chunk) =>
        chunk.size > 0 and is_utf8(chunk.bytes) and (old self).rest() == chunk.bytes + @rest()
      none => (old self).rest().size == 0 and @rest().size == 0
    }

    claim never panics
    claim terminates

    if @byte == @rope.byte_count() { return none }

    // A walk stops at the start of each chunk, so testing for that saves it the cost of slicing.
    (start, around) = @rope.chunk_around(@byte)
    chunk = if start == @byte { around } else { around[@byte - start..] }
    @byte += chunk.size
    chunk
  }
}

// What counts as a match.
pub data Options {
  // A to Z and a to z match each other. Every other character matches only itself.
  ignore_case: Bool = false,

  // A match has no word character just before it or just after it, even outside the range. Those
  // are the ASCII letters and digits, the underscore, and every character outside ASCII except the
  // byte order mark and Unicode's punctuation, symbols and separators.
  whole_words: Bool = false,
}

// An iterator of the byte positions at which matches start. It borrows a rope.
pub type Matches { search: Search }
  claim @search.direction() is :forward

pub Matches is Iterator {
  fn next(edit self) -> Int? {
    spec was = (old self).query()

    claim was.is_first(result) and was.can_cut_out(result)
    claim match result {
      some(at) => @query() == was.from(at + was.pattern.size)
        and (old self).remaining() == [at] + @remaining()
      none => (old self).remaining().size == 0 and @remaining().size == 0
    }

    claim never panics
    claim terminates

    found = @search.next()
    proof walk_starts_at_first(was, found)
    found
  }
}

// A search of a plain string, which the searches' claims compare a rope's with. A caller only needs
// it for claims of its own.
pub type Query = query.Query

// Why a call was refused.
pub type Error =
  | out_of_range(OutOfRange)
  | inside_char(Int)
  | backwards(Backwards)
  | too_large
  | empty_pattern
  | negative_limit(Int)

// A position, in the unit that the call takes, and the last one that the call would have accepted.
pub data OutOfRange { position: Int, last: Int }

// A range of bytes that ends before it starts.
pub data Backwards { start: Int, end: Int }

Error is Shown {
  fn text(self) -> Text {
    match self {
      :out_of_range(range) => "position {range.position} isn't between 0 and {range.last}"
      :inside_char(byte) => "byte {byte} is inside a character"
      :backwards(range) => "the range {range.start}..{range.end} ends before it starts"
      :too_large => "a rope can't have more than {max_bytes} bytes"
      :empty_pattern => "the pattern is empty"
      :negative_limit(limit) => "the limit {limit} is negative"
    }
  }
}

Rope is Shown {
  // Copies the whole text into one string.
  inline fn text(self) -> Text {
    claim result.bytes == @bytes()
    claim never panics
    claim terminates

    if @only_chunk() is some(chunk) { chunk } else { @joined_chunks() }
  }
}

fn Rope.joined_chunks(self) -> Text {
  claim result.bytes == @bytes()
  claim never panics
  claim terminates

  var out = ""
  out.reserve(@byte_count())
  for chunk in @chunks() {
    invariant out.bytes + _rest.rest() == @bytes()
    decreases _rest.rest().size

    out.add(chunk)
  }

  out
}

// Two ropes are equal if their texts are, wherever their chunks end.
Rope is Equal {
  fn equals(self, other: Rope) -> Bool {
    claim result == (@bytes() == other.bytes())
    claim never panics
    claim terminates

    if @counts() != other.counts() { return false }

    var theirs = other.chunks(), unmatched: [u8] = []
    spec var done = 0
    for chunk in @chunks() {
      // The first `done` bytes match, and each walk has the rest of its text still to come.
      invariant 0 <= done <= @bytes().size and @bytes()[..done] == other.bytes()[..done]
      invariant _rest.rest() == @bytes()[done..]
        and unmatched + theirs.rest() == other.bytes()[done..]
      decreases _rest.rest().size

      spec end = done + chunk.size
      var rest = chunk.bytes
      while not rest.is_empty() {
        invariant 0 <= done <= end and @bytes()[..done] == other.bytes()[..done]
        invariant rest == @bytes()[done..end] and unmatched + theirs.rest() == other.bytes()[done..]
        decreases rest.size

        if unmatched.is_empty() {
          unmatched = (theirs.next() else panic("the sizes match")).bytes
        }

        size = min(rest.size, unmatched.size)
        if rest[..size] != unmatched[..size] { return false }
        rest = rest[size..]
        unmatched = unmatched[size..]
        spec done += size
      }
    }

    true
  }
}

// Copies a string into a new rope.
pub fn Rope.new(text: Str = "") -> Rope {
  claim result.bytes() == text.bytes
  claim never panics except ["deep recursion"]
  claim terminates

  Rope { state: :settled(Tree.of(text)) }
}

pub fn Rope.byte_count(self) -> Int {
  claim result == @bytes().size
  claim never panics
  claim terminates

  @counts().bytes
}

pub fn Rope.char_count(self) -> Int {
  claim result == chars_in(@bytes())
  claim never panics
  claim terminates

  @counts().chars
}

// One more than the number of line breaks. So an empty rope has one line, and a rope that ends with
// a break has an empty last line.
pub fn Rope.line_count(self) -> Int {
  claim result == breaks_in(@bytes()) + 1
  claim never panics
  claim terminates

  @counts().breaks + 1
}

pub fn Rope.is_empty(self) -> Bool {
  claim result == (@bytes().size == 0)
  claim never panics
  claim terminates

  @byte_count() == 0
}

// Walks the text in order without copying it. Each chunk is one or more whole characters. Where
// chunks end depends on how the rope was made, and may be between a CR and its LF.
pub fn Rope.chunks(self) -> Chunks {
  claim result.rest() == @bytes()
  claim never panics
  claim terminates

  Chunks { rope: self, byte: 0 }
}

// Returns a version with `text` inserted at a byte position.
pub inline fn Rope.insert(take self, at: Int, text: Str) -> Rope fails Error {
  spec was = (old self).bytes()

  claim succeeds == (was.is_boundary(at) and was.size + text.size <= max_bytes)
  claim if succeeds { result.bytes() == was[..at] + text.bytes + was[at..] }
  claim if fails error { error.is_for_edit(was, at, at) }
  claim never panics except ["deep recursion"]
  claim terminates

  match take @state {
    :drafted(draft) if draft.can_extend(at, text) => {
      check_room(draft.counts.bytes, text.size)
      Rope { state: :drafted(draft.extended(text)) }
    }
    state => Rope { state }.replace(at, at, text)
  }
}

// Returns a version without the bytes from `start` up to but not including `end`.
pub inline fn Rope.delete(take self, start: Int, end: Int) -> Rope fails Error {
  spec was = (old self).bytes()

  claim succeeds == is_range(was, start, end)
  claim if succeeds { result.bytes() == was[..start] + was[end..] }
  claim if fails error { error.is_for_range(was, start, end) }
  claim never panics except ["deep recursion"]
  claim terminates

  match take @state {
    :drafted(draft) if draft.ends_with_keys(start, end) => Rope {
      state: :drafted(draft.without_keys(end - start)),
    }
    state => Rope { state }.replace(start, end, "")
  }
}

// Returns a version with `text` in place of the bytes from `start` up to but not including `end`.
pub fn Rope.replace(take self, start: Int, end: Int, text: Str) -> Rope fails Error {
  spec was = (old self).bytes()

  claim succeeds
    == (is_range(was, start, end) and was.size - (end - start) + text.size <= max_bytes)
  claim if succeeds { result.bytes() == was[..start] + text.bytes + was[end..] }
  claim if fails error { error.is_for_edit(was, start, end) }
  claim never panics except ["deep recursion"]
  claim terminates

  (from, to) = @range(start, end)
  check_room(@byte_count() - (end - start), text.size)
  if not is_small_edit(from, to, text) {
    return Rope { state: :settled(@into_tree().replace(from, to, Tree.of(text))) }
  }

  edited = match take @state {
    :settled(tree) => Draft.new(tree, from, to, text)
    :drafted(draft) => draft.replace(from, to, text)
  }

  Rope { state: :drafted(edited) }
}

// Returns the text from byte `start` up to but not including byte `end`. It isn't copied, so the
// result keeps alive all of the block, of up to 64 KB of text, that's at each of its ends.
pub fn Rope.slice(self, start: Int, end: Int) -> Rope fails Error {
  claim succeeds == is_range(@bytes(), start, end)
  claim if succeeds { result.bytes() == @bytes()[start..end] }
  claim if fails error { error.is_for_range(@bytes(), start, end) }
  claim never panics except ["deep recursion"]
  claim terminates

  (from, to) = @range(start, end)
  part = match @state {
    :settled(tree) => tree.slice(from, to)
    :drafted(draft) => draft.slice(from, to)
  }

  Rope { state: :settled(part) }
}

// Returns the text of a line, with its line break if it has one.
pub inline fn Rope.line(self, line: Int) -> Rope fails Error {
  claim succeeds == (0 <= line <= breaks_in(@bytes()))
  claim if succeeds {
    any from in 0..=@bytes().size {
      any to in from..=@bytes().size {
        is_line(@bytes(), line, from, to) and result.bytes() == @bytes()[from..to]
      }
    }
  }

  claim if fails error { error.is_out_of_range(line, breaks_in(@bytes())) }
  claim never panics except ["deep recursion"]
  claim terminates

  check_position(line, @line_count() - 1)
  proof line_of_is_line(@bytes(), line)
  part = match @state {
    :settled(tree) => tree.line(line)
    :drafted(draft) => draft.line(line)
  }

  Rope { state: :settled(part) }
}

// Returns this text followed by the other.
pub fn Rope.concat(take self, take other: Rope) -> Rope fails Error {
  spec joined = (old self).bytes() + (old other).bytes()

  claim if joined.size > max_bytes { fails } else { succeeds and result.bytes() == joined }
  claim if fails { fails :too_large }
  claim never panics except ["deep recursion"]
  claim terminates

  check_room(@byte_count(), other.byte_count())

  // A text that fits in a draft is inserted, so that many of them don't make many small chunks.
  if other.byte_count() <= max_added and other.only_chunk() is some(text) {
    return @insert(@byte_count(), text)
  }

  Rope { state: :settled(join(@into_tree(), other.into_tree())) }
}

// Returns a version of at most `limit` bytes, by dropping as few whole lines as it can from the
// start. The newest line is the last that has any bytes. If that's over the limit by itself, as
// many of its last characters are left as will fit.
pub fn Rope.keep_newest(self, limit: Int) -> Rope fails Error {
  claim succeeds == (limit >= 0)
  claim if succeeds {
    cut = @bytes().size - result.bytes().size
    is_cut_for(@bytes(), max(0, @bytes().size - limit), cut) and result.bytes() == @bytes()[cut..]
  }

  claim if fails error { error is :negative_limit(refused) and refused == limit }
  claim never panics except ["deep recursion"]
  claim terminates

  if limit < 0 { fail Error.negative_limit(limit) }
  size = @byte_count()
  if size <= limit { return self }

  start = @cut_from(size - limit)
  match @state {
    :drafted(draft) if draft.can_drop_start(start) => Rope {
      state: :drafted(draft.without_start(start)),
    }
    else => @slice(start.bytes, size)
  }
}

// Returns the number of characters before a byte position.
pub fn Rope.byte_to_char(self, byte: Int) -> Int fails Error {
  claim succeeds == @bytes().is_boundary(byte)
  claim if succeeds { result == chars_in(@bytes()[..byte]) }
  claim if fails error { error.is_for_byte(@bytes(), byte) }
  claim never panics
  claim terminates

  @before_byte(byte).chars
}

// Returns the line that a byte position is on. A line break is part of the line that it ends.
pub fn Rope.byte_to_line(self, byte: Int) -> Int fails Error {
  claim succeeds == @bytes().is_boundary(byte)
  claim if succeeds { result == breaks_in(@bytes()[..byte]) }
  claim if fails error { error.is_for_byte(@bytes(), byte) }
  claim never panics
  claim terminates

  @before_byte(byte).breaks
}

// Returns the number of bytes before a character position.
pub inline fn Rope.char_to_byte(self, char: Int) -> Int fails Error {
  claim succeeds == (0 <= char <= chars_in(@bytes()))
  claim if succeeds { is_char_start(@bytes(), char, result) }
  claim if fails error { error.is_out_of_range(char, chars_in(@bytes())) }
  claim never panics
  claim terminates

  @before_char(char).bytes
}

// Returns the line that a character position is on.
pub inline fn Rope.char_to_line(self, char: Int) -> Int fails Error {
  claim succeeds == (0 <= char <= chars_in(@bytes()))
  claim if succeeds {
    any byte in 0..=@bytes().size {
      is_char_start(@bytes(), char, byte) and result == breaks_in(@bytes()[..byte])
    }
  }

  claim if fails error { error.is_out_of_range(char, chars_in(@bytes())) }
  claim never panics
  claim terminates

  @before_char(char).breaks
}

// Returns the byte position at which a line starts.
pub inline fn Rope.line_to_byte(self, line: Int) -> Int fails Error {
  claim succeeds == (0 <= line <= breaks_in(@bytes()))
  claim if succeeds { is_line_start(@bytes(), line, result) }
  claim if fails error { error.is_out_of_range(line, breaks_in(@bytes())) }
  claim never panics
  claim terminates

  @before_line(line).bytes
}

// Returns the character position at which a line starts.
pub inline fn Rope.line_to_char(self, line: Int) -> Int fails Error {
  claim succeeds == (0 <= line <= breaks_in(@bytes()))
  claim if succeeds {
    any byte in 0..=@bytes().size {
      is_line_start(@bytes(), line, byte) and result == chars_in(@bytes()[..byte])
    }
  }

  claim if fails error { error.is_out_of_range(line, breaks_in(@bytes())) }
  claim never panics
  claim terminates

  @before_line(line).chars
}

// Returns the byte position of the earliest match that lies wholly inside a range of bytes. A
// pattern has no special characters.
pub fn Rope.find(self, pattern: Str, start: Int, end: Int, options: Options = Options {}) -> Int?
    fails Error {
  spec query = @query(pattern, start, end, options)

  claim succeeds == can_search(@bytes(), pattern.bytes, start, end)
  claim if succeeds { query.is_first(result) and query.can_cut_out(result) }
  claim if fails error { error.is_for_search(@bytes(), start, end) }
  claim never panics
  claim terminates

  var matches = @matches(pattern, start, end, options)
  matches.next()
}

// Returns the position of the match that starts latest, even if it overlaps an earlier one. It's
// sought from the range's end.
pub fn Rope.find_last(
  self,
  pattern: Str,
  start: Int,
  end: Int,
  options: Options = Options {},
) -> Int? fails Error {
  spec query = @query(pattern, start, end, options)

  claim succeeds == can_search(@bytes(), pattern.bytes, start, end)
  claim if succeeds { query.is_last(result) and query.can_cut_out(result) }
  claim if fails error { error.is_for_search(@bytes(), start, end) }
  claim never panics
  claim terminates

  @check_search(pattern, start, end)
  var search = Search(self, pattern, start, end, options, :backward)
  search.next()
}

// Walks the matches from left to right, and finds each only when it's asked for. Each is the first
// that starts at or after the end of the one before.
pub fn Rope.matches(
  self,
  pattern: Str,
  start: Int,
  end: Int,
  options: Options = Options {},
) -> Matches fails Error {
  spec query = @query(pattern, start, end, options)

  claim succeeds == can_search(@bytes(), pattern.bytes, start, end)
  claim if succeeds {
    result.query() == query and result.remaining() == query.walk()
  }

  claim if fails error { error.is_for_search(@bytes(), start, end) }
  claim never panics
  claim terminates

  @check_search(pattern, start, end)
  Matches { search: Search(self, pattern, start, end, options, :forward) }
}

// Returns how many matches the walk gives.
pub fn Rope.count_matches(
  self,
  pattern: Str,
  start: Int,
  end: Int,
  options: Options = Options {},
) -> Int fails Error {
  spec query = @query(pattern, start, end, options)

  claim succeeds == can_search(@bytes(), pattern.bytes, start, end)
  claim if succeeds { result == query.walk().size }
  claim if fails error { error.is_for_search(@bytes(), start, end) }
  claim never panics
  claim terminates

  var count = 0
  for _ in @matches(pattern, start, end, options) {
    decreases _rest.remaining().size

    count += 1
  }

  count
}

// Returns a version with `replacement` in place of each match that the walk gives, and how many
// those were. All are judged in the old text, so new text is never searched.
pub fn Rope.replace_all(
  self,
  pattern: Str,
  replacement: Str,
  start: Int,
  end: Int,
  options: Options = Options {},
) -> (Rope, Int) fails Error {
  spec query = @query(pattern, start, end, options)
  spec edited = query.replaced(replacement.bytes)
  spec is_valid = can_search(@bytes(), pattern.bytes, start, end)

  claim succeeds == (is_valid and edited.size <= max_bytes)
  claim if succeeds { result.0.bytes() == edited and result.1 == query.walk().size }
  claim if fails error {
    if is_valid { error is :too_large } else { error.is_for_search(@bytes(), start, end) }
  }

  claim never panics except ["deep recursion"]
  claim terminates

  matches = @matches(pattern, start, end, options)
  proof replaced_has_size(query, 0, replacement.bytes)
  check_growth(matches, end - start, replacement.size - pattern.size, max_bytes - @byte_count())

  var rewrite = Rewrite(), source = Reader(self), kept_from = 0, count = 0
  for at in matches {
    // The new text so far, and what's still to be made of the old, come to the whole result.
    invariant edited
      == rewrite.text()
        + replaced_from(@bytes(), kept_from, _rest.remaining(), pattern.size, replacement.bytes)
    invariant count >= 0 and count + _rest.remaining().size == query.walk().size
    invariant _rest.query() == query.from(_rest.query().start) and source.rope.bytes() == @bytes()
    invariant rewrite.shared_to() <= kept_from <= _rest.query().start
      and @bytes().is_boundary(kept_from)
    decreases _rest.remaining().size

    rewrite.keep(edit source, kept_from, at)
    rewrite.add(replacement)
    kept_from = at + pattern.size
    count += 1
  }

  rewrite.keep(edit source, kept_from, @byte_count())
  (rewrite.finish(), count)
}

// The claims are written in terms of these definitions, which are never compiled.

// The plain string that a rope stands for.
pub spec fn Rope.bytes(self) -> [u8] {
  match @state {
    :settled(tree) => tree.text()
    :drafted(draft) => draft.text()
  }
}

pub spec fn is_range(text: [u8], start: Int, end: Int) -> Bool {
  start <= end and text.is_boundary(start) and text.is_boundary(end)
}

pub spec fn is_line(text: [u8], line: Int, start: Int, end: Int) -> Bool {
  is_line_start(text, line, start)
    and if line == breaks_in(text) { end == text.size } else { is_line_start(text, line + 1, end) }
}

// Whether a line that has some bytes starts here.
pub spec fn starts_line(text: [u8], byte: Int) -> Bool {
  0 <= byte < text.size and (byte == 0 or text[byte - 1] == '\n')
}

// Whether `cut` is where a text is trimmed to, if at least `excess` bytes have to go. It's the
// first start of such a line from there on, or if there's none, the first position between
// characters.
pub spec fn is_cut_for(text: [u8], excess: Int, cut: Int) -> Bool {
  if not (0 <= excess <= cut and text.is_boundary(cut)) { return false }
  if starts_line(text, cut) {
    return every at in excess..cut { not starts_line(text, at) }
  }

  (every at in excess..text.size { not starts_line(text, at) })
    and every at in excess..cut { not text.is_boundary(at) }
}

// The text that a walk has yet to yield.
pub spec fn Chunks.rest(self) -> [u8] { @rope.bytes()[@byte..] }

pub spec fn can_search(text: [u8], pattern: [u8], start: Int, end: Int) -> Bool {
  is_range(text, start, end) and pattern.size > 0
}

// The same search of the plain string that a rope stands for.
pub spec fn Rope.query(self, pattern: Str, start: Int, end: Int, options: Options) -> Query {
  Query { text: @bytes(), pattern: pattern.bytes, start, end, options }
}

// The search that a walk has yet to make, and the matches that it has yet to yield.
pub spec fn Matches.query(self) -> Query { @search.query() }

pub spec fn Matches.remaining(self) -> [Int] { @query().walk() }

// These say which Error a refused call fails with.

pub spec fn Error.is_out_of_range(self, position: Int, last: Int) -> Bool {
  self is :out_of_range(range) and range.position == position and range.last == last
}

pub spec fn Error.is_for_byte(self, text: [u8], byte: Int) -> Bool {
  if 0 <= byte <= text.size {
    self is :inside_char(at) and at == byte
  } else {
    @is_out_of_range(byte, text.size)
  }
}

// A range's start is reported first, then its end, and then their order.
pub spec fn Error.is_for_range(self, text: [u8], start: Int, end: Int) -> Bool {
  if not text.is_boundary(start) { return @is_for_byte(text, start) }
  if not text.is_boundary(end) { return @is_for_byte(text, end) }
  self is :backwards(range) and range.start == start and range.end == end
}

pub spec fn Error.is_for_edit(self, text: [u8], start: Int, end: Int) -> Bool {
  if is_range(text, start, end) { self is :too_large } else { @is_for_range(text, start, end) }
}

pub spec fn Error.is_for_search(self, text: [u8], start: Int, end: Int) -> Bool {
  if is_range(text, start, end) { self is :empty_pattern } else { @is_for_range(text, start, end) }
}
