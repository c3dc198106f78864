import cores
import random
import tasks
import ./chunk { max_block }
import ./helpers { Style, expect_holds, expect_sound, largest_rope, sample, sizes }

// The tree that a rope has once any draft is settled.
fn Rope.tree(self) -> Tree { (copy self).into_tree() }

test "a rope counts bytes, characters and lines" {
  rope = Rope("né\r\n🦀\r€\n")
  expect (rope.byte_count(), rope.char_count(), rope.line_count()) == (14, 8, 3)
  expect "<{rope}>" == "<né\r\n🦀\r€\n>"
}

test "an empty rope has one line" { expect Rope().is_empty() and Rope().line_count() == 1 }

test "a new rope holds any string" (text: Text) { expect_holds(Rope(text), text) }

test "a new rope of any size is balanced" {
  text = sample(each(Style.all), each(sizes))
  expect_holds(Rope(text), text)
}

test "a walk that has ended stays ended" {
  rope = Rope(sample(:mixed, each(0, 1, 40_000)))
  var chunks = rope.chunks()
  while chunks.next() is not none {}
  expect chunks.next() is none
}

// Walks a plain string a character at a time, and tries each conversion at every `stride`th one.
fn expect_positions(rope: Rope, text: Str, stride: Int = 1) {
  var byte = 0, char = 0, line = 0, starts_line = true
  for c in text.chars {
    if char % stride == 0 {
      expect_position(rope, byte, char, line, starts_line)
      for inside in byte + 1..byte + c.utf8_size() {
        expect rope.byte_to_char(inside) fails :inside_char(_)
        expect rope.byte_to_line(inside) fails :inside_char(_)
      }
    }

    byte += c.utf8_size()
    char += 1
    starts_line = c == '\n'
    if starts_line { line += 1 }
  }

  expect_position(rope, byte, char, line, starts_line)
}

fn expect_position(rope: Rope, byte: Int, char: Int, line: Int, starts_line: Bool) {
  expect rope.byte_to_char(byte) == char and rope.char_to_byte(char) == byte
  expect rope.byte_to_line(byte) == line and rope.char_to_line(char) == line
  if starts_line {
    expect rope.line_to_byte(line) == byte and rope.line_to_char(line) == char
  }
}

test "only an LF ends a line" {
  rope = Rope("é\r\nb\rc\u{2028}d\n")
  expect [0, 1, 2].map(line => rope.line_to_char(line)) == [0, 3, 9]
  expect [0, 1, 2, 3, 8, 9].map(char => rope.char_to_line(char)) == [0, 0, 0, 1, 1, 2]
}

test "positions in any string are those of a plain walk" (text: Text) {
  expect_positions(Rope(text), text)
}

test "positions across many chunks are those of a plain walk" {
  text = sample(each(Style.all), each(0, 2048, 2049, 13_000))
  expect_positions(Rope(text), text)
}

test "a position outside the text is refused" {
  rope = Rope("é\nb")
  expect rope.byte_to_char(5) fails :out_of_range(OutOfRange { position: 5, last: 4 })
  expect rope.byte_to_line(5) fails :out_of_range(OutOfRange { position: 5, last: 4 })
  expect rope.char_to_byte(4) fails :out_of_range(OutOfRange { position: 4, last: 3 })
  expect rope.char_to_line(4) fails :out_of_range(OutOfRange { position: 4, last: 3 })
  expect rope.line_to_byte(2) fails :out_of_range(OutOfRange { position: 2, last: 1 })
  expect rope.line_to_char(2) fails :out_of_range(OutOfRange { position: 2, last: 1 })

  far = each(-1, Int.min_value(), Int.max_value())
  expect rope.byte_to_char(far) fails :out_of_range(_)
  expect rope.char_to_byte(far) fails :out_of_range(_)
  expect rope.line_to_byte(far) fails :out_of_range(_)
}

test "ropes of any two sizes are joined, and stay as they were" {
  set_time_limit(120s)
  a = sample(:mixed, each(sizes), seed: 1)
  b = sample(:mixed, each(sizes), seed: 2)
  left = Rope(a)
  right = Rope(b)
  expect_holds(left.concat(right), a + b)
  expect left.text() == a and right.text() == b
}

test "a rope that grows at one end stays balanced" {
  at_front = each(true, false)
  var rope = Rope(), pieces = List<Text>()
  for n in 0..1500 {
    piece = "{n}" + "é".repeat(n % 200)
    rope = if at_front { Rope(piece).concat(rope) } else { rope.concat(Rope(piece)) }
    pieces.push(piece)
  }

  if at_front { pieces.reverse() }
  expect_holds(rope, pieces.join(""))
}

test "a CR and an LF that are joined make one break" {
  rope = Rope("a".repeat(299) + "\r").concat(Rope("\n" + "b".repeat(299)))
  expect rope.chunks().count() == 2
  expect rope.line_count() == 2 and rope.line_to_byte(1) == 301 and rope.byte_to_line(300) == 0
}

// A call whose time grew in step with the size would never finish here.
test "the largest rope works, and can't grow" {
  set_time_limit(120s)
  rope = largest_rope("\n")
  expect rope.byte_count() == max_bytes and rope.line_count() == Int.max_value()
  expect rope.line_to_char(max_bytes) == max_bytes and rope.char_to_line(1 << 62) == 1 << 62
  expect rope.chunks().first() is some(chunk) and chunk.starts_with("\n")
  expect rope.concat(Rope()).byte_count() == max_bytes
  expect rope.concat(Rope("a")) fails :too_large
  expect rope.concat(rope) fails :too_large
  expect rope.insert(7, "a") fails :too_large
  expect rope.replace(7, 8, "é") fails :too_large
  expect rope.delete(7, 8).insert(7, "a").insert(8, "b") fails :too_large
  expect rope.replace(7, 9, "é").char_count() == max_bytes - 1
  expect rope.delete(1, max_bytes - 1).text() == "\n\n"
  expect rope.keep_newest(2).text() == "\n\n"
  expect rope.keep_newest(max_bytes - 1).byte_count() == max_bytes - 1
  expect rope.keep_newest(Int.max_value()).byte_count() == max_bytes
  expect rope.slice(3, max_bytes - 3).insert(1 << 62, "é").line(1 << 62).text() == "é\n"
  expect rope.byte_to_char(1 << 62) == 1 << 62 and rope.char_to_byte(1 << 62) == 1 << 62
}

// A node keeps its counts in a wider form from 2 GB on. This rope is always whole copies of one
// text, so every position in it is known, and its pieces are on both sides of that size.
test "ropes of a few gigabytes are cut and joined" {
  set_time_limit(120s)
  unit = sample(:prose, 9999) + "\n"
  (chars, breaks) = (unit.char_count(), unit.count("\n"))
  var rope = Rope(unit), rng = random.new(1)
  for _ in 0..19 { rope = rope.concat(rope) }

  for _ in 0..150 {
    copies = rope.byte_count() / unit.size
    offset = unit.first_bytes(rng.below(unit.size)).size
    first = rng.below(copies / 2)
    (start, end) =
      (first * unit.size + offset, (first + rng.below(copies / 2)) * unit.size + offset)
    block = rope.slice(start, end)
    rope = rope.delete(start, end)

    n = rng.below(rope.byte_count() / unit.size)
    at = n * unit.size + offset
    rope = rope.slice(0, at).concat(block).concat(rope.slice(at, rope.byte_count()))
    rope = rope.replace(at, at + unit.size, unit[offset..] + unit[..offset])
    expect (rope.byte_count(), rope.char_count(), rope.line_count())
      == (copies * unit.size, copies * chars, copies * breaks + 1)

    for k in [first, n, rng.below(copies)] {
      expect rope.slice(k * unit.size, (k + 1) * unit.size).text() == unit
      expect_position(rope, k * unit.size, k * chars, k * breaks, starts_line: true)
    }
  }
}

test "a slice is that of a plain string, or is refused where that would be" (text: Text) {
  short = text.first_bytes(12)
  rope = Rope(short)
  for start in -1..short.size + 2 {
    for end in -1..short.size + 2 {
      match short.slice(start, end) {
        some(part) => expect_holds(rope.slice(start, end), part)
        none => expect rope.slice(start, end) fails _
      }
    }
  }
}

test "each refusal has a message" {
  expect "{Error.out_of_range(OutOfRange { position: 5, last: 4 })}"
    == "position 5 isn't between 0 and 4"
  expect "{Error.inside_char(2)}" == "byte 2 is inside a character"
  expect "{Error.backwards(Backwards { start: 3, end: 1 })}"
    == "the range 3..1 ends before it starts"
  expect "{Error.too_large}" == "a rope can't have more than 9223372036854775806 bytes"
  expect "{Error.empty_pattern}" == "the pattern is empty"
  expect "{Error.negative_limit(-1)}" == "the limit -1 is negative"
}

test "a refused slice says why" {
  rope = Rope("aéb")
  expect rope.slice(0, 5) fails :out_of_range(OutOfRange { position: 5, last: 4 })
  expect rope.slice(2, 2) fails :inside_char(2)
  expect rope.slice(0, 2) fails :inside_char(2)
  expect rope.slice(3, 1) fails :backwards(Backwards { start: 3, end: 1 })
}

test "a range that's wrong in several ways reports its start, then its end, then their order" {
  rope = each(Rope("aéb"), Rope("ab").insert(1, "é"))
  expect rope.slice(2, 9) fails :inside_char(2)
  expect rope.delete(9, 2) fails :out_of_range(OutOfRange { position: 9, last: 4 })
  expect rope.replace(3, 2, "x") fails :inside_char(2)
}

// Positions on and beside the ends of chunks and branches, in a new rope of 160,000 ASCII bytes.
const edges: List<Int> = [
  0, 1, 2047, 2048, 2049, 20_000, 30_719, 30_720, 30_721, 61_440, 159_999, 160_000,
]

test "slices that end on or beside the ends of nodes are balanced" {
  text = sample(:one_line, 160_000)
  rope = Rope(text)
  for i, start in edges {
    for end in edges[i..] { expect_holds(rope.slice(start, end), text[start..end]) }
  }
}

test "each line has its break, and the last has none" {
  text = sample(each(Style.all), each(0, 3000))
  rope = Rope(text)
  lines = text.split('\n').list()
  for n, line in lines {
    expect rope.line(n).text() == line + if n < lines.size - 1 { "\n" } else { "" }
  }

  expect rope.line(lines.size) fails :out_of_range(_)
  expect rope.line(-1) fails :out_of_range(_)
}

test "an edit makes a new version, and leaves the old one" {
  first = Rope("héllo\nworld")
  second = first.insert(7, "wide ")
  third = second.delete(1, 3)
  expect third.replace(0, 4, "bye").text() == "bye\nwide world"
  expect [first, second, third].map(rope => rope.text())
    == ["héllo\nworld", "héllo\nwide world", "hllo\nwide world"]
}

test "an edit is refused where a slice would be" {
  rope = Rope("aéb")
  expect rope.insert(2, "x") fails :inside_char(2)
  expect rope.insert(2, "") fails :inside_char(2)
  expect rope.insert(5, "x") fails :out_of_range(_)
  expect rope.delete(1, 2) fails :inside_char(2)
  expect rope.delete(3, 1) fails :backwards(_)
  expect rope.replace(Int.min_value(), Int.max_value(), "x") fails :out_of_range(_)
}

test "edits that end on or beside the ends of nodes are balanced" {
  text = sample(:one_line, 160_000)
  added = sample(:mixed, each(0, 5, 300, 20_000))
  rope = Rope(text)
  for i, start in edges {
    for end in edges[i..] {
      expect_holds(rope.replace(start, end, added), text[..start] + added + text[end..])
    }
  }

  expect_holds(rope, text)
}

test "typing in one place, and then deleting it all, keeps a rope balanced" {
  var rope = Rope("[]")
  for n in 0..20_000 {
    rope = rope.insert(1 + 4 * n, "🦀")
    if n % 100 == 0 { expect_sound(rope.tree()) }
  }

  expect_holds(rope, "[" + "🦀".repeat(20_000) + "]")
  for n in 0..20_000 {
    rope = rope.delete(1, 5)
    if n % 100 == 0 { expect_sound(rope.tree()) }
  }

  expect_holds(rope, "[]")
}

test "ropes are equal when their texts are" (a: Text, b: Text) {
  expect (Rope(a) == Rope(b)) == (a == b)
  expect Rope(a).concat(Rope(b)) == Rope(a + b)
}

test "equality doesn't depend on where chunks end" {
  text = sample(:one_line, 20_000)
  cut = each(300, 2047, 10_001)
  whole = Rope(text)
  joined = Rope(text[..cut]).concat(Rope(text[cut..]))
  expect whole.chunks().list() != joined.chunks().list()
  expect whole == joined and joined == whole

  at = each(0, cut - 1, cut, 19_999)
  changed = joined.replace(at, at + 1, "?")
  expect whole != changed and changed != whole
}

// A generated step only says roughly how long its ranges and texts are, so that each scale comes up
// often. The test's seed chooses the rest.
type Step = replace(Length, Style, Length) | slice(Length) | append | prepend | go_back
type Steps = List<Step> where it.size <= 16

table Length | most: Int {
  nothing    | 0
  few        | 8
  chunk      | 1200
  branch     | 15_000
  tree       | 200_000
}

data Version { rope: Rope, text: Text }

// Chooses a range of whole characters. One in four is at the start or the end of the text.
fn pick_range(edit rng: random.Rng, text: Str, length: Length) -> (Int, Int) {
  size = rng.below(min(length.most, text.size) + 1)
  room = text.size - size
  start = if rng.below(4) == 0 { room * rng.below(2) } else { rng.below(room + 1) }
  (text.first_bytes(start).size, text.first_bytes(start + size).size)
}

// Takes a step with the rope, and the same step with the plain string.
fn Version.take_step(edit self, step: Step, other: Version, edit rng: random.Rng) {
  match step {
    :replace(removed, style, added) => {
      (start, end) = pick_range(edit rng, @text, removed)
      new_text = sample(style, rng.below(added.most + 1))
      @rope = @rope.replace(start, end, new_text)
      @text.replace_range(start, end, new_text)
    }
    :slice(length) => {
      (start, end) = pick_range(edit rng, @text, length)
      self = Version { rope: @rope.slice(start, end), text: @text[start..end] }
    }
    :append => self = Version { rope: @rope.concat(other.rope), text: @text + other.text }
    :prepend => self = Version { rope: other.rope.concat(@rope), text: other.text + @text }
    :go_back => self = other
  }
}

test "every version agrees with a plain string" (first: Length, steps: Steps, seed: u64) {
  text = sample(:mixed, first.most, seed)
  var rng = random.new(seed), current = Version { rope: Rope(text), text }
  var versions: List<Version> = [current]
  for step in steps {
    current.take_step(step, versions[rng.below(versions.size)], edit rng)
    expect current.rope.text() == current.text
    expect_sound(current.rope.tree())
    versions.push(current)
  }

  expect_positions(current.rope, current.text, stride: 1 + current.text.size / 500)
  expect versions.all(version => version.rope.text() == version.text)
}

// Most of these edits are made in place, since only a few versions are kept.
test "a long run of edits agrees with a plain string" {
  text = sample(:mixed, 160_000)
  var rng = random.new(each(1, 2, 3)), current = Version { rope: Rope(text), text }
  var kept: List<Version> = [current]
  lengths = [Length.nothing, :few, :few, :chunk, :chunk, :chunk, :branch]
  for n in 0..2000 {
    removed = lengths[rng.below(lengths.size)]
    added = lengths[rng.below(lengths.size)]
    current.take_step(:replace(removed, Style.all[n % Style.all.size], added), kept[0], edit rng)
    if n % 20 == 0 { expect_sound(current.rope.tree()) }
    if n % 200 == 0 { kept.push(current) }
  }

  expect_positions(current.rope, current.text, stride: 7)
  for version in kept + [current] { expect_holds(version.rope, version.text) }
}

// Large blocks make a new tree low, so this one is cut up until it has four levels.
test "cutting and pasting agrees with a plain string" {
  set_time_limit(120s)
  var text = sample(:prose, 400_000), rope = Rope(text), rng = random.new(each(1, 2))
  for n in 0..3000 {
    (start, end) = pick_range(edit rng, text, if n % 10 == 0 { :tree } else { :branch })
    (block, block_text) = (rope.slice(start, end), copy text[start..end])
    rope = rope.delete(start, end)
    text.replace_range(start, end, "")

    (at, _) = pick_range(edit rng, text, :nothing)
    rope = rope.slice(0, at).concat(block).concat(rope.slice(at, rope.byte_count()))
    text.insert(at, block_text)
    if n % 200 == 0 { expect_sound(rope.tree()) }
  }

  expect rope.tree().root is :branch(branch) and branch.height == 4
  expect_holds(rope, text)
  expect_positions(rope, text, stride: 97)
}

// The tree grows to four levels by splits, and shrinks again as its nodes empty.
test "scattered small edits agree with a plain string" {
  set_time_limit(120s)
  var text = sample(:prose, 100_000), rope = Rope(text), rng = random.new(1)
  for n in 0..9000 {
    if n == 6000 {
      expect rope.tree().root is :branch(branch) and branch.height == 4
    }

    (start, end) = pick_range(edit rng, text, if n < 6000 { :few } else { :chunk })
    typed = sample(:mixed, if n < 6000 { 70 } else { rng.below(2) * 400 }, u64(n))
    rope = rope.replace(start, end, typed)
    text.replace_range(start, end, typed)
    if n % 500 == 0 { expect_holds(rope, text) }
  }

  expect_holds(rope, text)
}

test "a long run of added lines is gathered into large chunks" {
  (before, after) = each(("", ""), ("début\n", "fin"))
  by_concat = after.is_empty() and each(true, false)
  var rope = Rope(before + after), text = copy before, kept = List<Version>(), rng = random.new(1)
  for n in 0..3000 {
    line = "{n} " + "é€x".repeat(rng.below(24)) + "\n"
    rope = if by_concat { rope.concat(Rope(line)) } else { rope.insert(text.size, line) }
    text.add(line)

    // A few of these reach back past the start of the draft.
    if n % 7 == 0 {
      cut = text.first_bytes(max(0, text.size - rng.below(150))).size
      rope = rope.delete(cut, text.size)
      text.truncate(cut)
    }

    if n % 500 == 0 { kept.push(Version { rope, text: text + after }) }
  }

  expect rope.chunks().filter(chunk => chunk.size > 60_000).size == text.size / max_block
  expect_holds(rope, text + after)
  expect_positions(rope, text + after, stride: 31)
  for version in kept { expect_holds(version.rope, version.text) }
}

// What someone does at a cursor. These edits touch each other, which those above seldom do.
type Key =
  | letters(Style)
  | lines(Style)
  | backspace(Length)
  | delete(Length)
  | overwrite
  | move(Length)
  | undo

type Keys = List<Key> where it.size <= 24

// Returns the edit that a key makes, as a range and its new text.
fn edit_at(cursor: Int, key: Key, text: Str, edit rng: random.Rng) -> (Int, Int, Text) {
  match key {
    :letters(style) => (cursor, cursor, style.pieces[rng.below(style.pieces.size)])
    :lines(style) => (cursor, cursor, sample(style, rng.below(300), rng.next()) + "\n")
    :backspace(length) => {
      kept = text.first_bytes(max(0, cursor - rng.below(length.most / 8 + 2)))
      (kept.size, cursor, "")
    }
    :delete(length) => {
      removed = text[cursor..].first_bytes(rng.below(length.most / 8 + 5))
      (cursor, cursor + removed.size, "")
    }
    :overwrite => {
      start = text.first_bytes(max(0, cursor - rng.below(6))).size
      (start, text.first_bytes(cursor + rng.below(6)).size, "é\nb")
    }
    :move(length) => {
      at = text.first_bytes(max(0, cursor + rng.between(-length.most, length.most))).size
      (at, at, "")
    }
    :undo => (cursor, cursor, "")
  }
}

// Checks the positions within a few bytes of `at`, and the lines that they're on.
fn expect_around(rope: Rope, text: Str, at: Int) {
  from = text.first_bytes(max(0, at - 6))
  var char = from.char_count(), line = from.count("\n")
  for byte in from.size..=min(at + 6, text.size) {
    if text.is_boundary(byte) {
      start = (text[..byte].bytes.find_last('\n') else -1) + 1
      expect_position(rope, byte, char, line, byte == start)
      expect rope.line_to_byte(line) == start
      expect rope.line_to_char(line) == char - text[start..byte].char_count()
      end = min(byte + text[byte..].bytes.find_or_end('\n') + 1, text.size)
      expect rope.line(line).text() == text[start..end]
      expect rope.slice(from.size, byte).text() == text[from.size..byte]
      char += 1
      line += Int(text.get(byte) == '\n')
    } else {
      expect rope.byte_to_char(byte) fails :inside_char(_)
      expect rope.insert(byte, "x") fails :inside_char(_)
      expect rope.delete(min(byte, at), max(byte, at)) fails :inside_char(_)
    }
  }
}

test "work at a cursor agrees with a plain string" (
  style: Style,
  size: u16,
  keys: Keys,
  seed: u64,
) {
  text = sample(style, size % 6000, seed)
  var rng = random.new(seed), current = Version { rope: Rope(text), text }
  var cursor = text.first_bytes(rng.below(text.size + 1)).size
  var versions: List<(Version, Int)> = [(current, cursor)]
  for key in keys {
    if key is :undo { (current, cursor) = versions[rng.below(versions.size)] }

    // A key may be held down.
    for _ in 0..[1, 1, 3, 40][rng.below(4)] {
      (start, end, typed) = edit_at(cursor, key, current.text, edit rng)
      current.rope = if start == end {
        current.rope.insert(start, typed)
      } else if typed.is_empty() {
        current.rope.delete(start, end)
      } else {
        current.rope.replace(start, end, typed)
      }

      current.text.replace_range(start, end, typed)
      cursor = start + typed.size
    }

    expect_around(current.rope, current.text, cursor)
    expect_around(
      current.rope,
      current.text,
      versions[versions.size - 1].1.clamp(0, current.text.size),
    )
    versions.push((current, cursor))
  }

  expect_positions(current.rope, current.text, stride: 1 + current.text.size / 100)
  for (version, _) in versions { expect_holds(version.rope, version.text) }
}

test "each key leaves the version before it as it was" {
  var rope = Rope("é\n]"), text = "é\n]", cursor = 3, versions = List<Version>()
  for key in "a run of more than fifteen keys<<<<<<<<<<<<<<<<<<<<é<x\n<y\nz<<<".chars {
    versions.push(Version { rope, text })
    (start, typed) = if key == '<' {
      (text.first_bytes(cursor - 1).size, "")
    } else {
      (cursor, "{key}")
    }

    rope = if key == '<' { rope.delete(start, cursor) } else { rope.insert(cursor, typed) }
    text.replace_range(start, cursor, typed)
    cursor = start + typed.size
  }

  for version in versions {
    expect_holds(version.rope, version.text)
    expect_positions(version.rope, version.text)
  }
}

// Where a run of small edits eats into a text.
type Eaten = front | back | middle

// Removes 1000 bytes at a time from an ASCII text, and each edit touches the one before.
fn whittled(text: Text, eaten: Eaten) -> Rope {
  var rope = Rope(text)
  while rope.byte_count() > 1000 {
    size = rope.byte_count()
    rope = match eaten {
      :front => rope.delete(0, 1000)
      :back => rope.delete(size - 1000, size)
      :middle => rope.replace(size / 2 - 500, size / 2 + 501, "x")
    }
  }

  rope
}

// The texts come to 50 MB, but only one of them is needed at a time.
test "text that's deleted a little at a time is freed" {
  (text, eaten) = (sample(:one_line, 1_000_080), each(Eaten.all))
  left = tasks.isolated(limits: tasks.Limits { memory: 8 << 20 }, () => {
    ropes = List.filled_by(50, _ => whittled(text, eaten))
    ropes.sum(rope => rope.byte_count())
  })

  expect left == 50 * 80
}

test "several tasks edit one version at the same time" {
  text = sample(:one_line, 40_000)
  shared_rope = Rope(text)
  simulate(only: [], () => {
    results = cores.map(["x", "y", "z"], typed => {
      var rope = shared_rope
      for _ in 0..50 { rope = rope.insert(20_000, typed) }
      rope.text()
    })

    expect results
      == ["x", "y", "z"].map(typed => text[..20_000] + typed.repeat(50) + text[20_000..])
  })

  expect_holds(shared_rope, text)
}
