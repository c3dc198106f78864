// A tree with one small edit that hasn't been made in it yet.
//
// A rope that's in a field is copied for each edit, so its nodes are always shared, and changing
// the tree would copy a path of them. But typing and appending continue where the last edit ended.
// So that text is kept beside the tree, until there's a lot of it or an edit comes somewhere else.
// The same goes for a run of deletions, whose text isn't freed until the tree is changed.

part proofs/draft

import ./chunk { max_block, max_scan }
import ./counts {
  Counts, agree_up_to, breaks_in, chars_in, edit_keeps_sides, find_break, find_char, has_part,
  is_byte_position, is_line_position, is_piece_around, is_position, is_span, line_in_head,
  line_in_tail, line_is_between_its_ends, line_of, others_are_ordered, position_in_part,
  position_in_tail, share_head, share_tail, span_in_part, span_is_part, spliced,
}
import ./tree { Tree, join, slice_line }

// The most bytes that a draft adds. They go into the tree as one block that doesn't list its
// breaks, so this can't be more than `max_scan`.
pub const max_added = max_scan

// The most bytes of its tree that a draft removes. They aren't freed until it's settled, so the
// bounds on a rope's height and memory allow for them. It needn't match `max_added`.
pub const max_removed = 2048

// The part of `tree` from `start` to `end` is being replaced. Many versions share one of these.
// The `loose` bytes before `start` are short chunks, from earlier drafts of the same run of text.
type Site { tree: Tree, start: Counts, end: Counts, loose: Int }

// `text` goes in the site, and `end` is the position after it. `line_start` is the start of the
// line there, which an editor asks for after every key.
type Typed { site: Frozen<Site>, text: Text, end: Counts, line_start: Counts }

// The last few keys come after the typed text. They're held here, so most keys don't allocate. The
// position after them is called the cursor.
pub type Draft { pub readonly counts: Counts, typed: Frozen<Typed>, keys: Keys = Keys {} }

// ASCII characters other than breaks, so that their number gives their counts.
data Keys { chars: [Ascii; max_keys] = [0; max_keys], size: u8 = 0 }

// This many fit in the room that a rope has for a Tree.
const max_keys = 15

inline fn Keys.text(self) -> Str {
  proved require @size <= max_keys
  claim result.bytes == @bytes()

  @chars[..@size].as_str()
}

inline fn key_counts(keys: Int) -> Counts { Counts { bytes: keys, chars: keys } }

inline fn Draft.cursor(self) -> Counts {
  proved require @is_sound()
  claim result == @at_cursor()
  claim never panics

  @typed.end.plus(key_counts(@keys.size))
}

// How many bytes go in the site.
inline fn Draft.added_size(self) -> Int { @typed.text.size + @keys.size }

// Returns the first `size` of those bytes, followed by `more`.
inline fn Draft.added_text(self, size: Int, more: Str = "") -> Text {
  proved require @keys.size <= max_keys and @added().is_boundary(size)
  claim result.bytes == @added()[..size] + more.bytes
  claim never panics

  var text = ""
  text.reserve(size + more.size)
  text.add(@typed.text[..min(size, @typed.text.size)])
  if size > @typed.text.size { text.add(@keys.text()[..size - @typed.text.size]) }
  text.add(more)
  text
}

// Whether an edit is small enough for a draft.
pub fn is_small_edit(start: Counts, end: Counts, text: Str) -> Bool {
  end.bytes - start.bytes <= max_removed and text.size <= max_added
}

pub fn Draft.new(take tree: Tree, start: Counts, end: Counts, text: Str, loose: Int = 0) -> Draft {
  spec edited = spliced((old tree).text(), start.bytes, end.bytes, text.bytes)

  proved require Site { tree, start, end, loose }.is_sound()
  proved require text.size <= max_added and edited.size <= Int.max_value()
  claim result.holds(edited)
  claim never panics
  claim terminates

  added = Counts.of(text)
  cursor = start.plus(added)
  proof edit_keeps_sides(tree.text(), start, end, text.bytes, cursor)
  proof others_are_ordered(tree.text(), end)
  counts = cursor.plus(tree.counts.minus(end))
  line_start = last_line_start(text, added.breaks, cursor, proof_only(edited))
    else tree.before_line(start.breaks)
  prove is_line_position(line_start, edited, cursor.breaks)
  site = Frozen.of(Site { tree, start, end, loose })
  Draft { counts, typed: Frozen.of(Typed { site, text, end: cursor, line_start }) }
}

// Returns the start of the line that a text ends on, if that's inside the text. It has this many
// breaks, and ends at `end`. If it has none, the line starts where it did before the text was
// added.
inline fn last_line_start(
  text: Str,
  breaks: Int,
  end: Counts,
  whole: ProofOnly<List<u8>>,
) -> Counts? {
  proved require ends_at(whole, end, text.bytes) and breaks == breaks_in(text.bytes)
  claim if result is some(start) { is_line_position(start, whole, end.breaks) } else { breaks == 0 }
  claim never panics
  claim terminates

  if breaks == 0 { return none }
  if text.bytes.last() == '\n' { return end }
  last = text.bytes.find_last('\n') else panic("the text has a break")
  start_of(text.bytes[last + 1..], end, whole)
}

// Returns the position of a text that ends at `end`.
inline fn start_of(text: [u8], end: Counts, whole: ProofOnly<List<u8>>) -> Counts {
  proved require ends_at(whole, end, text) and text.is_boundary(0)
  claim is_position(result, whole) and result.until(end).measure(text)
  claim never panics
  claim terminates

  end.minus(Counts.of(text))
}

// Each edit copies the draft's text so far, while settling it costs an edit of the tree. So an
// edit may copy a little whatever its size, and more for each byte that it adds. A key then copies
// under 300 bytes, and lines of 75 bytes or more fill the draft. These two only affect speed.
const copied_per_edit = 256
const copied_per_byte = 24

// Whether a draft should take `added` more bytes after `kept` of its own.
inline fn has_room(kept: Int, added: Int) -> Bool {
  added == 0 or kept + added <= min(max_added, copied_per_edit + copied_per_byte * added)
}

// Whether `text` can be inserted at a byte position by `extended`.
pub inline fn Draft.can_extend(self, at: Int, text: Str) -> Bool {
  proved require @is_sound()
  claim if result {
    at == @at_cursor().bytes and @text().is_boundary(at) and @added().size + text.size <= max_added
  }

  claim never panics

  proof draft_has_parts(self)
  at == @cursor().bytes and has_room(@added_size(), text.size)
}

// Inserts at the cursor. `replace` could do that too, but this has to stay for the speed of typing
// and appending, since it needs no position looked up, and holds a key without allocating.
pub inline fn Draft.extended(take self, text: Str) -> Draft {
  spec at = (old self).at_cursor()
  spec edited = spliced((old self).text(), at.bytes, at.bytes, text.bytes)

  proved require @is_sound() and @added().size + text.size <= max_added
  proved require @counts.bytes + text.size <= Int.max_value()
  claim result.holds(edited)
  claim never panics
  claim terminates

  proof {
    draft_has_parts(self)
    site_is_edited(self, at.bytes, at.bytes, text.bytes)
    edit_keeps_sides(@text(), at, at, text.bytes, at.plus(Counts.of(text)))
  }

  if text.bytes is [byte]
      and Ascii.of(byte) is some(key)
      and key != '\n'
      and @keys.size < max_keys {
    var keys = @keys
    keys.chars[keys.size] = key
    keys.size += 1
    prove keys.bytes() == @keys.bytes() + text.bytes
    return Draft { counts: @counts.plus(key_counts(1)), typed: take @typed, keys }
  }

  added = Counts.of(text)
  end = @cursor().plus(added)
  line_start = last_line_start(text, added.breaks, end, proof_only(edited)) else @typed.line_start
  prove is_line_position(line_start, edited, end.breaks)
  typed = Typed { site: @typed.site, text: @added_text(@added_size(), text), end, line_start }
  Draft { counts: @counts.plus(added), typed: Frozen.of(typed) }
}

// Whether a range of bytes can be deleted by `without_keys`.
pub inline fn Draft.ends_with_keys(self, start: Int, end: Int) -> Bool {
  proved require @is_sound()
  claim if result {
    end == @at_cursor().bytes
      and @has_keys(end - start)
      and @text().is_boundary(start)
      and @text().is_boundary(end)
  }

  claim never panics

  @typed.end.bytes <= start <= end and end == @cursor().bytes
}

pub inline fn Draft.without_keys(take self, count: Int) -> Draft {
  spec end = (old self).at_cursor()

  proved require @is_sound() and @has_keys(count)
  claim result.holds(spliced((old self).text(), end.bytes - count, end.bytes, []))
  claim never panics

  spec start = @after_keys(@keys.size - count)
  proof {
    draft_has_parts(self)
    key_is_position(self, @keys.size - count)
    site_is_edited(self, start.bytes, end.bytes, [])
    edit_keeps_sides(@text(), start, end, [], start)
  }

  keys = Keys { chars: @keys.chars, size: u8(@keys.size - count) }
  prove @typed.text.bytes + keys.bytes() == @added()[..@added().size - count]
  Draft { counts: @counts.minus(key_counts(count)), typed: take @typed, keys }
}

// Makes any small edit.
pub fn Draft.replace(take self, start: Counts, end: Counts, text: Str) -> Draft {
  spec edited = spliced((old self).text(), start.bytes, end.bytes, text.bytes)

  proved require @is_sound() and is_span(start, end, @text())
  proved require is_small_edit(start, end, text) and edited.size <= Int.max_value()
  claim result.holds(edited)
  claim never panics except ["deep recursion"]
  claim terminates

  proof draft_has_parts(self)
  typed = @typed.value
  if not start.bytes <= @cursor().bytes <= end.bytes {
    return Draft.new(@settle(), start, end, text)
  }

  // The draft would have `kept` of its added bytes, and leave out `removed` of the tree's.
  kept = max(0, start.bytes - typed.site.start.bytes)
  removed = @in_tree(end).bytes - min(start.bytes, typed.site.start.bytes)
  if removed > max_removed or not has_room(kept, text.size) { return @run_on(start, end, text) }

  added = Counts.of(text)
  cursor = start.plus(added)
  proof {
    others_are_ordered(@text(), end)
    site_is_edited(self, start.bytes, end.bytes, text.bytes)
    edit_keeps_sides(@text(), start, end, text.bytes, cursor)
  }

  line_start =
    last_line_start(text, added.breaks, cursor, proof_only(edited)) else @before_line(start.breaks)
  prove is_line_position(line_start, edited, cursor.breaks)
  site = if start.bytes >= typed.site.start.bytes and end.bytes == @cursor().bytes {
    typed.site
  } else {
    @widened(start, end)
  }

  Draft {
    counts: cursor.plus(@counts.minus(end)),
    typed: Frozen.of(Typed { site, text: @added_text(kept, text), end: cursor, line_start }),
  }
}

// Settles a draft that's full, and starts the next. A long run of them is gathered into large
// blocks, which are quicker to search and take less memory.
fn Draft.run_on(take self, start: Counts, end: Counts, text: Str) -> Draft {
  spec edited = spliced((old self).text(), start.bytes, end.bytes, text.bytes)

  proved require @is_sound() and is_span(start, end, @text()) and start.bytes <= @at_cursor().bytes
  proved require is_small_edit(start, end, text) and edited.size <= Int.max_value()
  claim result.holds(edited)
  claim never panics except ["deep recursion"]
  claim terminates

  proof draft_has_parts(self)
  (site, cursor) = (@typed.site.value, @cursor())
  run = site.loose + @added_size()
  if run + max_added <= max_block {
    return Draft.new(@settle(), start, end, text, loose: max(0, run - (cursor.bytes - start.bytes)))
  }

  first = site.tree.before_byte(cursor.bytes - run) else panic("a draft starts at a character")
  var gathered = ""
  gathered.reserve(run)
  while gathered.size < run {
    invariant gathered.size <= run and @text().is_boundary(first.bytes + gathered.size)
    invariant gathered.bytes == @text()[first.bytes..first.bytes + gathered.size]
    decreases run - gathered.size

    at = first.bytes + gathered.size
    (chunk_start, chunk) = @chunk_around(at)
    gathered.add(chunk[at - chunk_start..])
  }

  Draft.new(site.tree.replace(first, site.end, Tree.of(gathered)), start, end, text)
}

// Returns a site that also takes in a range around the cursor.
fn Draft.widened(self, start: Counts, end: Counts) -> Frozen<Site> {
  spec was = @typed.site.value
  spec from = min(start.bytes, was.start.bytes)
  spec to = end.bytes - @at_cursor().bytes + was.end.bytes

  proved require @is_sound() and is_span(start, end, @text()) and end.bytes >= @at_cursor().bytes
  proved require to - from <= max_removed
  claim result.is_sound() and result.tree.text() == was.tree.text()
  claim result.start.bytes == from and result.end.bytes == to
  claim never panics

  proof draft_has_parts(self)
  site = @typed.site.value
  Frozen.of(Site {
    tree: site.tree,
    start: if start.bytes < site.start.bytes { start } else { site.start },
    end: @in_tree(end),
    loose: max(0, site.loose - max(0, site.start.bytes - start.bytes)),
  })
}

// Makes the edit in the tree.
pub fn Draft.settle(take self) -> Tree {
  proved require @is_sound()
  claim result.holds((old self).text())
  claim never panics except ["deep recursion"]
  claim terminates

  proof draft_has_parts(self)
  (text, cursor) = (@added_text(@added_size()), @cursor())
  Typed { site, .. } = (take @typed).into_owned()
  Site { tree, start, end, .. } = site.into_owned()
  tree.replace(start, end, Tree.of_short(text, cursor.minus(start)))
}

// These two convert a position that's at or after the cursor.

inline fn Draft.in_tree(self, position: Counts) -> Counts {
  spec site = @typed.site.value

  proved require @is_sound()
    and is_position(position, @text())
    and position.bytes >= @at_cursor().bytes
  claim is_position(result, site.tree.text())
    and result.is_sum(site.end, @at_cursor().until(position))
  claim never panics

  proof draft_has_parts(self)
  proof position_in_tail(@text(), @at_cursor(), site.tree.text(), site.end, position)
  position.minus(@cursor()).plus(@typed.site.end)
}

inline fn Draft.in_draft(self, position: Counts) -> Counts {
  spec site = @typed.site.value

  proved require @is_sound()
    and is_position(position, site.tree.text())
    and position.bytes >= site.end.bytes
  claim is_position(result, @text()) and result.is_sum(@at_cursor(), site.end.until(position))
  claim if position.bytes > site.end.bytes {
    @text()[result.bytes - 1] == site.tree.text()[position.bytes - 1]
  }

  claim never panics

  proof draft_has_parts(self)
  proof position_in_tail(site.tree.text(), site.end, @text(), @at_cursor(), position)
  position.minus(@typed.site.end).plus(@cursor())
}

// Returns the counts before a byte position, or none if that's inside a character.
pub inline fn Draft.before_byte(self, byte: Int) -> Counts? {
  proved require @is_sound() and 0 <= byte <= @counts.bytes
  claim is_byte_position(result, @text(), byte)
  claim never panics
  claim terminates

  key = byte - @typed.end.bytes
  proof if @has_keys(key) { key_is_position(self, key) }
  if 0 <= key <= @keys.size { @typed.end.plus(key_counts(key)) } else { @search_byte(byte) }
}

fn Draft.search_byte(self, byte: Int) -> Counts? {
  proved require @is_sound() and 0 <= byte <= @counts.bytes
  proved require not @has_keys(byte - @typed.end.bytes)
  claim is_byte_position(result, @text(), byte)
  claim never panics
  claim terminates

  proof draft_has_parts(self)
  (site, cursor) = (@typed.site.value, @cursor())
  if byte < site.start.bytes { return site.tree.before_byte(byte) }
  if byte > cursor.bytes {
    return @in_draft(try site.tree.before_byte(byte - cursor.bytes + site.end.bytes))
  }

  proof typed_text_is_part(self)
  start_of(
    try @typed.text.slice(byte - site.start.bytes, @typed.text.size),
    @typed.end,
    proof_only(@text()),
  )
}

pub inline fn Draft.before_char(self, char: Int) -> Counts {
  proved require @is_sound() and 0 <= char <= @counts.chars
  claim is_position(result, @text()) and result.chars == char
  claim never panics
  claim terminates

  key = char - @typed.end.chars
  proof if @has_keys(key) { key_is_position(self, key) }
  if 0 <= key <= @keys.size { @typed.end.plus(key_counts(key)) } else { @search_char(char) }
}

fn Draft.search_char(self, char: Int) -> Counts {
  proved require @is_sound() and 0 <= char <= @counts.chars
  proved require not @has_keys(char - @typed.end.chars)
  claim is_position(result, @text()) and result.chars == char
  claim never panics
  claim terminates

  proof draft_has_parts(self)
  (site, cursor) = (@typed.site.value, @cursor())
  proof others_are_ordered(site.tree.text(), site.start)
  proof others_are_ordered(site.tree.text(), site.end)
  if char < site.start.chars { return site.tree.before_char(char) }
  if char > cursor.chars {
    return @in_draft(site.tree.before_char(char - cursor.chars + site.end.chars))
  }

  // A backspace asks for the last character.
  text = @typed.text.bytes
  proof typed_text_is_part(self)
  offset = if char == @typed.end.chars - 1 {
    text.find_last_where(byte => byte & 0xc0 != 0x80) else panic("the text has a character")
  } else {
    find_char(text, char - site.start.chars)
  }

  prove chars_in(text[offset..]) == @typed.end.chars - char
  start_of(text[offset..], @typed.end, proof_only(@text()))
}

pub inline fn Draft.before_line(self, line: Int) -> Counts {
  proved require @is_sound() and 0 <= line <= @counts.breaks
  claim is_line_position(result, @text(), line)
  claim never panics
  claim terminates

  proof draft_has_parts(self)
  proof others_are_ordered(@typed.site.tree.text(), @typed.site.start)
  if line == @typed.end.breaks { return @typed.line_start }
  if line <= @typed.site.start.breaks { return @typed.site.tree.before_line(line) }
  @search_line(line)
}

fn Draft.search_line(self, line: Int) -> Counts {
  proved require @is_sound() and @typed.site.start.breaks < line <= @counts.breaks
  claim is_line_position(result, @text(), line)
  claim never panics
  claim terminates

  proof draft_has_parts(self)
  (site, cursor) = (@typed.site.value, @cursor())
  if line > cursor.breaks {
    proof others_are_ordered(site.tree.text(), site.end)
    return @in_draft(site.tree.before_line(line - cursor.breaks + site.end.breaks))
  }

  text = @typed.text.bytes
  proof typed_text_is_part(self)
  inner = Counts.of(text[..find_break(text, line - 1 - site.start.breaks) + 1])
  prove is_line_position(inner, text, line - site.start.breaks)
  proof position_in_part(@text(), site.start, text, inner, site.start.plus(inner))
  site.start.plus(inner)
}

pub inline fn Draft.line(self, line: Int) -> Tree {
  proved require @is_sound() and 0 <= line <= @counts.breaks
  claim result.holds(line_of(@text(), line))
  claim never panics except ["deep recursion"]
  claim terminates

  proof draft_has_parts(self)
  (site, cursor) = (@typed.site.value, @cursor())
  if line < site.start.breaks {
    proof line_in_head(site.tree.text(), @text(), site.start, line)
    return site.tree.line(line)
  }

  if line > cursor.breaks {
    proof line_in_tail(@text(), cursor, site.tree.text(), site.end, line)
    return site.tree.line(line - cursor.breaks + site.end.breaks)
  }

  proof line_is_between_its_ends(@text(), line)
  slice_line(line, @counts, n => @before_line(n), (start, end) => @slice(start, end))
}

pub fn Draft.slice(self, start: Counts, end: Counts) -> Tree {
  proved require @is_sound() and is_span(start, end, @text())
  claim result.holds(@text()[start.bytes..end.bytes])
  claim never panics except ["deep recursion"]
  claim terminates

  proof draft_has_parts(self)
  (site, cursor) = (@typed.site.value, @cursor())
  if end.bytes <= site.start.bytes { return site.tree.slice(start, end) }
  if start.bytes >= cursor.bytes { return site.tree.slice(@in_tree(start), @in_tree(end)) }

  from = max(start.bytes, site.start.bytes) - site.start.bytes
  var tree = Tree.of(@added_text(min(end.bytes, cursor.bytes) - site.start.bytes)[from..])
  if start.bytes < site.start.bytes { tree = join(site.tree.slice(start, site.start), tree) }
  if end.bytes > cursor.bytes { tree = join(tree, site.tree.slice(site.end, @in_tree(end))) }
  tree
}

// Whether the text before a position can be dropped by `without_start`.
pub inline fn Draft.can_drop_start(self, start: Counts) -> Bool {
  start.bytes <= @typed.site.start.bytes
}

// Drops the text before a position. The edit stays beside the tree, so a log that's trimmed after
// each append still has its lines gathered into blocks.
pub fn Draft.without_start(self, start: Counts) -> Draft {
  proved require @is_sound() and is_position(start, @text()) and @can_drop_start(start)
  claim result.holds(@text()[start.bytes..])
  claim never panics except ["deep recursion"]
  claim terminates

  proof draft_has_parts(self)
  proof text_has_pieces(self)
  site = @typed.site.value
  tree = site.tree.slice(start, site.tree.counts)
  proof span_in_part(site.tree.text(), start, tree.text(), site.start, site.end)
  (from, to) = (site.start.minus(start), site.end.minus(start))
  Draft.new(tree, from, to, @added_text(@added_size()), loose: min(site.loose, from.bytes))
}

// Returns all of the chunk that has a byte, after the position at which it starts.
pub fn Draft.chunk_around(self, byte: Int) -> (Int, Str) {
  proved require @is_sound() and 0 <= byte < @counts.bytes
  claim is_piece_around(result.1.bytes, result.0, @text(), byte)
  claim if byte < @at_cursor().bytes { result.0 + result.1.size <= @at_cursor().bytes }
  claim never panics
  claim terminates

  proof draft_has_parts(self)
  proof text_has_pieces(self)
  (site, cursor) = (@typed.site.value, @cursor())
  if byte >= cursor.bytes {
    (start, chunk) = site.tree.chunk_around(byte - cursor.bytes + site.end.bytes)
    kept = max(start, site.end.bytes)
    return (kept - site.end.bytes + cursor.bytes, chunk[kept - start..])
  }

  if byte >= @typed.end.bytes { return (@typed.end.bytes, @keys.text()) }
  if byte >= site.start.bytes { return (site.start.bytes, @typed.text) }
  (start, chunk) = site.tree.chunk_around(byte)
  (start, chunk[..min(chunk.size, site.start.bytes - start)])
}

// The claims are written in terms of these definitions, which are never compiled.

pub spec fn Draft.text(self) -> [u8] {
  opaque

  site = @typed.site.value
  spliced(site.tree.text(), site.start.bytes, site.end.bytes, @added())
}

// The tree from before the edit.
pub spec fn Draft.tree(self) -> Tree { @typed.site.tree }

// Beside its tree, a draft has the typed text, and less than 1 KB of other fields.
pub spec fn Draft.memory(self) -> Int { @tree().memory() + @typed.text.size + 1024 }

// The text that goes in the site.
pub spec fn Draft.added(self) -> [u8] { @typed.text.bytes + @keys.bytes() }

spec fn Keys.bytes(self) -> [u8] { @chars[..min(@size, max_keys)] }

pub spec fn Draft.has_keys(self, count: Int) -> Bool { 0 <= count <= @keys.size }

spec fn Draft.after_keys(self, count: Int) -> Counts {
  end = @typed.end
  if not (end.is_valid() and 0 <= count <= Int.max_value() - end.bytes) { return end }
  Counts { bytes: end.bytes + count, chars: end.chars + count, breaks: end.breaks }
}

pub spec fn Draft.at_cursor(self) -> Counts { @after_keys(@keys.size) }

// Whether the tree is sound, and each position that the draft keeps is right.
pub spec fn Draft.is_sound(self) -> Bool {
  opaque

  claim if result { @counts.is_all(@text()) }
  claim if result {
    @tree().is_sound() and @tree().counts.bytes <= @counts.bytes + max_removed
  }

  claim if result { @memory() <= @tree().memory() + max_added + 1024 }

  @keeps_rules()
}

spec fn Draft.keeps_rules(self) -> Bool {
  @typed.site.is_sound()
    and @keys.size <= max_keys
    and (every k in 0..@keys.size { @keys.chars[k] != '\n' })
    and @added().size <= max_added
    and @counts.is_all(@text())
    and is_position(@typed.end, @text())
    and @typed.end.bytes == @typed.site.start.bytes + @typed.text.size
    and is_line_position(@typed.line_start, @text(), @typed.end.breaks)
}

pub spec fn Draft.holds(self, text: [u8]) -> Bool { @text() == text and @is_sound() }

spec fn Site.is_sound(self) -> Bool {
  @tree.is_sound()
    and is_span(@start, @end, @tree.text())
    and @end.bytes - @start.bytes <= max_removed
    and 0 <= @loose <= max_block
    and @tree.text().is_boundary(@start.bytes - @loose)
}

// Whether `end` is a position in the whole text, and this part comes just before it.
spec fn ends_at(whole: [u8], end: Counts, part: [u8]) -> Bool {
  is_position(end, whole)
    and part.size <= end.bytes
    and whole[end.bytes - part.size..end.bytes] == part
}
