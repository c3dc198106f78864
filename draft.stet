// A tree with one small edit that hasn't been made in it yet.
//
// A rope that's in a field is copied for each edit, so its nodes are always shared, and changing
// the tree would copy a path of them. But typing and appending continue where the last edit ended.
// So that text is kept beside the tree, until there's a lot of it or an edit comes somewhere else.

import ./chunk { joined, max_block, max_scan }
import ./counts { Counts, find_break, find_char, is_line_start }
import ./tree { Tree, join }

// The part of `tree` from `start` to `end` is being replaced. Many versions share one of these.
// The `loose` bytes before `start` are short chunks, from earlier drafts of the same run of text.
type Site { tree: Tree, start: Counts, end: Counts, loose: Int }

// `text` goes in the site. The position after it is called the cursor, and `line_start` is the
// start of its line, which an editor asks for after every key.
type Typed { site: Frozen<Site>, text: Text, cursor: Counts, line_start: Counts }

pub type Draft { pub readonly counts: Counts, typed: Frozen<Typed> }

// Whether an edit is small enough for a draft.
pub fn is_small_edit(start: Counts, end: Counts, text: Str) -> Bool {
  end.bytes - start.bytes <= max_scan and text.size <= max_scan
}

pub fn Draft.new(take tree: Tree, start: Counts, end: Counts, text: Str, loose: Int = 0) -> Draft {
  cursor = start.plus(Counts.of(text))
  counts = cursor.plus(tree.counts.minus(end))
  line_start = if cursor.breaks > start.breaks {
    last_line_start(text, cursor)
  } else {
    tree.before_line(start.breaks)
  }

  site = Frozen.of(Site { tree, start, end, loose })
  Draft { counts, typed: Frozen.of(Typed { site, text, cursor, line_start }) }
}

// Returns the position after the last break in a text that ends at `end`.
inline fn last_line_start(text: [u8], end: Counts) -> Counts {
  if text.last() == '\n' { return end }
  last = text.find_last('\n') else panic("the text has a break")
  end.minus(Counts.of(text[last + 1..]))
}

// Each edit copies the text so far, so short additions get a lower limit.
inline fn has_room(kept: Int, added: Int) -> Bool {
  added == 0 or kept + added <= min(max_scan, 256 + 24 * added)
}

// Whether `text` can be inserted at a byte position by `extended`.
pub inline fn Draft.can_extend(self, at: Int, text: Str) -> Bool {
  at == @typed.cursor.bytes and has_room(@typed.text.size, text.size)
}

pub inline fn Draft.extended(self, text: Str) -> Draft {
  added = Counts.of(text)
  cursor = @typed.cursor.plus(added)
  line_start = if added.breaks == 0 { @typed.line_start } else { last_line_start(text, cursor) }
  typed = Typed { site: @typed.site, text: joined(@typed.text, text), cursor, line_start }
  Draft { counts: @counts.plus(added), typed: Frozen.of(typed) }
}

// Makes any small edit.
pub fn Draft.replace(take self, start: Counts, end: Counts, text: Str) -> Draft {
  typed = @typed.value
  if not start.bytes <= typed.cursor.bytes <= end.bytes {
    return Draft.new(@settle(), start, end, text)
  }

  kept = max(0, start.bytes - typed.site.start.bytes)
  if not has_room(kept, text.size) { return @run_on(start, end, text) }

  cursor = start.plus(Counts.of(text))
  line_start = if cursor.breaks > start.breaks {
    last_line_start(text, cursor)
  } else {
    @before_line(start.breaks)
  }

  site = if start.bytes >= typed.site.start.bytes and end.bytes == typed.cursor.bytes {
    typed.site
  } else {
    @widened(start, end)
  }

  Draft {
    counts: cursor.plus(@counts.minus(end)),
    typed: Frozen.of(Typed { site, text: joined(typed.text[..kept], text), cursor, line_start }),
  }
}

// Settles a draft that's full, and starts the next. A long run of them is gathered into large
// blocks, which are quicker to search and take less memory.
fn Draft.run_on(take self, start: Counts, end: Counts, text: Str) -> Draft {
  (site, cursor) = (@typed.site.value, @typed.cursor)
  run = site.loose + @typed.text.size
  if run + max_scan <= max_block {
    return Draft.new(@settle(), start, end, text, loose: max(0, run - (cursor.bytes - start.bytes)))
  }

  first = site.tree.before_byte(cursor.bytes - run) else panic("a draft starts at a character")
  var gathered = ""
  gathered.reserve(run)
  while gathered.size < run { gathered.add(@text_at(first.bytes + gathered.size)) }

  Draft.new(site.tree.replace(first, site.end, Tree.of(gathered)), start, end, text)
}

// Returns a site that also takes in a range around the cursor.
fn Draft.widened(self, start: Counts, end: Counts) -> Frozen<Site> {
  site = @typed.site.value
  Frozen.of(Site {
    tree: site.tree,
    start: if start.bytes < site.start.bytes { start } else { site.start },
    end: @in_tree(end),
    loose: max(0, site.loose - max(0, site.start.bytes - start.bytes)),
  })
}

// Makes the edit in the tree.
pub fn Draft.settle(take self) -> Tree {
  Typed { site, text, cursor, .. } = (take @typed).into_owned()
  Site { tree, start, end, .. } = site.into_owned()
  tree.replace(start, end, Tree.of_short(text, cursor.minus(start)))
}

// These two convert a position that's at or after the cursor.

inline fn Draft.in_tree(self, position: Counts) -> Counts {
  position.minus(@typed.cursor).plus(@typed.site.end)
}

inline fn Draft.in_draft(self, position: Counts) -> Counts {
  position.minus(@typed.site.end).plus(@typed.cursor)
}

// Returns the counts before a byte position, or none if that's inside a character.
pub inline fn Draft.before_byte(self, byte: Int) -> Counts? {
  if byte == @typed.cursor.bytes { @typed.cursor } else { @search_byte(byte) }
}

fn Draft.search_byte(self, byte: Int) -> Counts? {
  (site, cursor) = (@typed.site.value, @typed.cursor)
  if byte < site.start.bytes { return site.tree.before_byte(byte) }
  if byte > cursor.bytes {
    return @in_draft(try site.tree.before_byte(byte - cursor.bytes + site.end.bytes))
  }

  cursor.minus(Counts.of(try @typed.text.slice(byte - site.start.bytes, @typed.text.size)))
}

pub inline fn Draft.before_char(self, char: Int) -> Counts {
  if char == @typed.cursor.chars { @typed.cursor } else { @search_char(char) }
}

fn Draft.search_char(self, char: Int) -> Counts {
  (site, cursor) = (@typed.site.value, @typed.cursor)
  if char < site.start.chars { return site.tree.before_char(char) }
  if char > cursor.chars {
    return @in_draft(site.tree.before_char(char - cursor.chars + site.end.chars))
  }

  // A backspace asks for the last character.
  text = @typed.text.bytes
  offset = if char == cursor.chars - 1 {
    text.find_last_where(byte => byte & 0xc0 != 0x80) else panic("the text has a character")
  } else {
    find_char(text, char - site.start.chars)
  }

  cursor.minus(Counts.of(text[offset..]))
}

pub inline fn Draft.before_line(self, line: Int) -> Counts {
  if line == @typed.cursor.breaks { return @typed.line_start }
  if line <= @typed.site.start.breaks { return @typed.site.tree.before_line(line) }
  @search_line(line)
}

fn Draft.search_line(self, line: Int) -> Counts {
  (site, cursor) = (@typed.site.value, @typed.cursor)
  if line > cursor.breaks {
    return @in_draft(site.tree.before_line(line - cursor.breaks + site.end.breaks))
  }

  text = @typed.text.bytes
  site.start.plus(Counts.of(text[..find_break(text, line - 1 - site.start.breaks) + 1]))
}

pub inline fn Draft.line(self, line: Int) -> Tree {
  (site, cursor) = (@typed.site.value, @typed.cursor)
  if line < site.start.breaks { return site.tree.line(line) }
  if line > cursor.breaks {
    return site.tree.line(line - cursor.breaks + site.end.breaks)
  }

  @typed_line(line)
}

fn Draft.typed_line(self, line: Int) -> Tree {
  @slice(@before_line(line), if line < @counts.breaks { @before_line(line + 1) } else { @counts })
}

pub fn Draft.slice(self, start: Counts, end: Counts) -> Tree {
  (site, cursor) = (@typed.site.value, @typed.cursor)
  if end.bytes <= site.start.bytes { return site.tree.slice(start, end) }
  if start.bytes >= cursor.bytes { return site.tree.slice(@in_tree(start), @in_tree(end)) }

  from = max(start.bytes, site.start.bytes) - site.start.bytes
  var tree = Tree.of(@typed.text[from..min(end.bytes, cursor.bytes) - site.start.bytes])
  if start.bytes < site.start.bytes { tree = join(site.tree.slice(start, site.start), tree) }
  if end.bytes > cursor.bytes { tree = join(tree, site.tree.slice(site.end, @in_tree(end))) }
  tree
}

// Returns the text from a byte position to the end of the chunk that has it.
pub fn Draft.text_at(self, byte: Int) -> Str {
  (site, cursor) = (@typed.site.value, @typed.cursor)
  if byte >= cursor.bytes {
    return site.tree.text_at(byte - cursor.bytes + site.end.bytes)
  }

  if byte >= site.start.bytes { return @typed.text[byte - site.start.bytes..] }
  site.tree.text_at(byte).first_bytes(site.start.bytes - byte)
}

// The claims are written in terms of these definitions, which are never compiled.

pub spec fn Draft.text(self) -> [u8] {
  site = @typed.site.value
  site.tree.text()[..site.start.bytes] + @typed.text.bytes + site.tree.text()[site.end.bytes..]
}

// Whether the tree is sound, and each position that the draft keeps is right.
pub spec fn Draft.is_sound(self) -> Bool {
  site = @typed.site.value
  site.tree.is_sound()
    and is_position(site.start, site.tree.text())
    and is_position(site.end, site.tree.text())
    and site.start.bytes <= site.end.bytes
    and 0 <= site.loose <= site.start.bytes
    and site.tree.text().is_boundary(site.start.bytes - site.loose)
    and @typed.text.size <= max_scan
    and @counts.measure(@text())
    and is_position(@typed.cursor, @text())
    and @typed.cursor.bytes == site.start.bytes + @typed.text.size
    and is_position(@typed.line_start, @text())
    and is_line_start(@text(), @typed.cursor.breaks, @typed.line_start.bytes)
}

spec fn is_position(counts: Counts, text: [u8]) -> Bool {
  text.is_boundary(counts.bytes) and counts.measure(text[..counts.bytes])
}
