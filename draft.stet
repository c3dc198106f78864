// A tree with one small edit that hasn't been made in it yet.
//
// A rope that's in a field is copied for each edit, so its nodes are always shared, and changing
// the tree would copy a path of them. But typing and appending continue where the last edit ended.
// So that text is kept beside the tree, until there's a lot of it or an edit comes somewhere else.

import ./chunk { max_block, max_scan }
import ./counts { Counts, find_break, find_char, is_line_start, is_position }
import ./tree { Tree, join }

// The part of `tree` from `start` to `end` is being replaced. Many versions share one of these.
// The `loose` bytes before `start` are short chunks, from earlier drafts of the same run of text.
type Site { tree: Tree, start: Counts, end: Counts, loose: Int }

// `text` goes in the site, and `end` is the position after it. `line_start` is the start of the
// line there, which an editor asks for after every key.
type Typed { site: Frozen<Site>, text: Text, end: Counts, line_start: Counts }

// The last few keys come after the typed text. They're held here, so most keys don't allocate. The
// position after them is called the cursor.
pub type Draft { pub readonly counts: Counts, typed: Frozen<Typed>, keys: Keys = Keys {} }

// ASCII characters other than breaks, so that their number gives their counts.
data Keys { chars: [Ascii; max_keys] = [0; max_keys], size: u8 = 0 }

// This many fit in the room that a rope has for a Tree.
const max_keys = 15

inline fn Keys.text(self) -> Str { @chars[..@size].as_str() }

inline fn key_counts(keys: Int) -> Counts { Counts { bytes: keys, chars: keys } }

inline fn Draft.cursor(self) -> Counts { @typed.end.plus(key_counts(@keys.size)) }

// How many bytes go in the site.
inline fn Draft.added_size(self) -> Int { @typed.text.size + @keys.size }

// Returns the first `size` of those bytes, followed by `more`.
inline fn Draft.added_text(self, size: Int, more: Str = "") -> Text {
  var text = ""
  text.reserve(size + more.size)
  text.add(@typed.text[..min(size, @typed.text.size)])
  if size > @typed.text.size { text.add(@keys.text()[..size - @typed.text.size]) }
  text.add(more)
  text
}

// Whether an edit is small enough for a draft.
pub fn is_small_edit(start: Counts, end: Counts, text: Str) -> Bool {
  end.bytes - start.bytes <= max_scan and text.size <= max_scan
}

pub fn Draft.new(take tree: Tree, start: Counts, end: Counts, text: Str, loose: Int = 0) -> Draft {
  cursor = start.plus(Counts.of(text))
  counts = cursor.plus(tree.counts.minus(end))
  line_start = if cursor.breaks > start.breaks {
    last_line_start(text, cursor)
  } else {
    tree.before_line(start.breaks)
  }

  site = Frozen.of(Site { tree, start, end, loose })
  Draft { counts, typed: Frozen.of(Typed { site, text, end: cursor, line_start }) }
}

// Returns the position after the last break in a text that ends at `end`.
inline fn last_line_start(text: [u8], end: Counts) -> Counts {
  if text.last() == '\n' { return end }
  last = text.find_last('\n') else panic("the text has a break")
  end.minus(Counts.of(text[last + 1..]))
}

// Each edit copies the text so far, so short additions get a lower limit.
inline fn has_room(kept: Int, added: Int) -> Bool {
  added == 0 or kept + added <= min(max_scan, 256 + 24 * added)
}

// Whether `text` can be inserted at a byte position by `extended`.
pub inline fn Draft.can_extend(self, at: Int, text: Str) -> Bool {
  at == @cursor().bytes and has_room(@added_size(), text.size)
}

pub inline fn Draft.extended(take self, text: Str) -> Draft {
  if text.bytes is [byte]
      and Ascii.of(byte) is some(key)
      and key != '\n'
      and @keys.size < max_keys {
    var keys = @keys
    keys.chars[keys.size] = key
    keys.size += 1
    return Draft { counts: @counts.plus(key_counts(1)), typed: take @typed, keys }
  }

  added = Counts.of(text)
  end = @cursor().plus(added)
  line_start = if added.breaks == 0 { @typed.line_start } else { last_line_start(text, end) }
  typed = Typed { site: @typed.site, text: @added_text(@added_size(), text), end, line_start }
  Draft { counts: @counts.plus(added), typed: Frozen.of(typed) }
}

// Whether a range of bytes can be deleted by `without_keys`.
pub inline fn Draft.ends_with_keys(self, start: Int, end: Int) -> Bool {
  @typed.end.bytes <= start <= end and end == @cursor().bytes
}

pub inline fn Draft.without_keys(take self, count: Int) -> Draft {
  keys = Keys { chars: @keys.chars, size: u8(@keys.size - count) }
  Draft { counts: @counts.minus(key_counts(count)), typed: take @typed, keys }
}

// Makes any small edit.
pub fn Draft.replace(take self, start: Counts, end: Counts, text: Str) -> Draft {
  typed = @typed.value
  if not start.bytes <= @cursor().bytes <= end.bytes {
    return Draft.new(@settle(), start, end, text)
  }

  kept = max(0, start.bytes - typed.site.start.bytes)
  if not has_room(kept, text.size) { return @run_on(start, end, text) }

  cursor = start.plus(Counts.of(text))
  line_start = if cursor.breaks > start.breaks {
    last_line_start(text, cursor)
  } else {
    @before_line(start.breaks)
  }

  site = if start.bytes >= typed.site.start.bytes and end.bytes == @cursor().bytes {
    typed.site
  } else {
    @widened(start, end)
  }

  Draft {
    counts: cursor.plus(@counts.minus(end)),
    typed: Frozen.of(Typed { site, text: @added_text(kept, text), end: cursor, line_start }),
  }
}

// Settles a draft that's full, and starts the next. A long run of them is gathered into large
// blocks, which are quicker to search and take less memory.
fn Draft.run_on(take self, start: Counts, end: Counts, text: Str) -> Draft {
  (site, cursor) = (@typed.site.value, @cursor())
  run = site.loose + @added_size()
  if run + max_scan <= max_block {
    return Draft.new(@settle(), start, end, text, loose: max(0, run - (cursor.bytes - start.bytes)))
  }

  first = site.tree.before_byte(cursor.bytes - run) else panic("a draft starts at a character")
  var gathered = ""
  gathered.reserve(run)
  while gathered.size < run { gathered.add(@text_at(first.bytes + gathered.size)) }

  Draft.new(site.tree.replace(first, site.end, Tree.of(gathered)), start, end, text)
}

// Returns a site that also takes in a range around the cursor.
fn Draft.widened(self, start: Counts, end: Counts) -> Frozen<Site> {
  site = @typed.site.value
  Frozen.of(Site {
    tree: site.tree,
    start: if start.bytes < site.start.bytes { start } else { site.start },
    end: @in_tree(end),
    loose: max(0, site.loose - max(0, site.start.bytes - start.bytes)),
  })
}

// Makes the edit in the tree.
pub fn Draft.settle(take self) -> Tree {
  (text, cursor) = (@added_text(@added_size()), @cursor())
  Typed { site, .. } = (take @typed).into_owned()
  Site { tree, start, end, .. } = site.into_owned()
  tree.replace(start, end, Tree.of_short(text, cursor.minus(start)))
}

// These two convert a position that's at or after the cursor.

inline fn Draft.in_tree(self, position: Counts) -> Counts {
  position.minus(@cursor()).plus(@typed.site.end)
}

inline fn Draft.in_draft(self, position: Counts) -> Counts {
  position.minus(@typed.site.end).plus(@cursor())
}

// Returns the counts before a byte position, or none if that's inside a character.
pub inline fn Draft.before_byte(self, byte: Int) -> Counts? {
  key = byte - @typed.end.bytes
  if 0 <= key <= @keys.size { @typed.end.plus(key_counts(key)) } else { @search_byte(byte) }
}

fn Draft.search_byte(self, byte: Int) -> Counts? {
  (site, cursor) = (@typed.site.value, @cursor())
  if byte < site.start.bytes { return site.tree.before_byte(byte) }
  if byte > cursor.bytes {
    return @in_draft(try site.tree.before_byte(byte - cursor.bytes + site.end.bytes))
  }

  @typed.end.minus(Counts.of(try @typed.text.slice(byte - site.start.bytes, @typed.text.size)))
}

pub inline fn Draft.before_char(self, char: Int) -> Counts {
  key = char - @typed.end.chars
  if 0 <= key <= @keys.size { @typed.end.plus(key_counts(key)) } else { @search_char(char) }
}

fn Draft.search_char(self, char: Int) -> Counts {
  (site, cursor) = (@typed.site.value, @cursor())
  if char < site.start.chars { return site.tree.before_char(char) }
  if char > cursor.chars {
    return @in_draft(site.tree.before_char(char - cursor.chars + site.end.chars))
  }

  // A backspace asks for the last character.
  text = @typed.text.bytes
  offset = if char == @typed.end.chars - 1 {
    text.find_last_where(byte => byte & 0xc0 != 0x80) else panic("the text has a character")
  } else {
    find_char(text, char - site.start.chars)
  }

  @typed.end.minus(Counts.of(text[offset..]))
}

pub inline fn Draft.before_line(self, line: Int) -> Counts {
  if line == @typed.end.breaks { return @typed.line_start }
  if line <= @typed.site.start.breaks { return @typed.site.tree.before_line(line) }
  @search_line(line)
}

fn Draft.search_line(self, line: Int) -> Counts {
  (site, cursor) = (@typed.site.value, @cursor())
  if line > cursor.breaks {
    return @in_draft(site.tree.before_line(line - cursor.breaks + site.end.breaks))
  }

  text = @typed.text.bytes
  site.start.plus(Counts.of(text[..find_break(text, line - 1 - site.start.breaks) + 1]))
}

pub inline fn Draft.line(self, line: Int) -> Tree {
  (site, cursor) = (@typed.site.value, @cursor())
  if line < site.start.breaks { return site.tree.line(line) }
  if line > cursor.breaks {
    return site.tree.line(line - cursor.breaks + site.end.breaks)
  }

  @typed_line(line)
}

fn Draft.typed_line(self, line: Int) -> Tree {
  @slice(@before_line(line), if line < @counts.breaks { @before_line(line + 1) } else { @counts })
}

pub fn Draft.slice(self, start: Counts, end: Counts) -> Tree {
  (site, cursor) = (@typed.site.value, @cursor())
  if end.bytes <= site.start.bytes { return site.tree.slice(start, end) }
  if start.bytes >= cursor.bytes { return site.tree.slice(@in_tree(start), @in_tree(end)) }

  from = max(start.bytes, site.start.bytes) - site.start.bytes
  var tree = Tree.of(@added_text(min(end.bytes, cursor.bytes) - site.start.bytes)[from..])
  if start.bytes < site.start.bytes { tree = join(site.tree.slice(start, site.start), tree) }
  if end.bytes > cursor.bytes { tree = join(tree, site.tree.slice(site.end, @in_tree(end))) }
  tree
}

// Returns the text from a byte position to the end of the chunk that has it.
pub fn Draft.text_at(self, byte: Int) -> Str {
  (site, cursor) = (@typed.site.value, @cursor())
  if byte >= cursor.bytes {
    return site.tree.text_at(byte - cursor.bytes + site.end.bytes)
  }

  if byte >= @typed.end.bytes { return @keys.text()[byte - @typed.end.bytes..] }
  if byte >= site.start.bytes { return @typed.text[byte - site.start.bytes..] }
  site.tree.text_at(byte).first_bytes(site.start.bytes - byte)
}

// The claims are written in terms of these definitions, which are never compiled.

pub spec fn Draft.text(self) -> [u8] {
  site = @typed.site.value
  site.tree.text()[..site.start.bytes]
    + @typed.text.bytes
    + @keys.chars[..@keys.size].as_str().bytes
    + site.tree.text()[site.end.bytes..]
}

// Whether the tree is sound, and each position that the draft keeps is right.
pub spec fn Draft.is_sound(self) -> Bool {
  site = @typed.site.value
  site.tree.is_sound()
    and is_position(site.start, site.tree.text())
    and is_position(site.end, site.tree.text())
    and site.start.bytes <= site.end.bytes
    and 0 <= site.loose <= site.start.bytes
    and site.tree.text().is_boundary(site.start.bytes - site.loose)
    and @keys.size <= max_keys
    and not @keys.chars[..@keys.size].has('\n')
    and @typed.text.size + @keys.size <= max_scan
    and @counts.measure(@text())
    and is_position(@typed.end, @text())
    and @typed.end.bytes == site.start.bytes + @typed.text.size
    and is_position(@typed.line_start, @text())
    and is_line_start(@text(), @typed.end.breaks, @typed.line_start.bytes)
}
