import ./helpers { Style, sample }

fn plain_counts(text: Str) -> Counts {
  Counts { bytes: text.size, chars: text.char_count(), breaks: text.count("\n") }
}

// Tries each search at every position of a chunk, against a plain walk of its text. That's the
// expected answer, so it's a Text, which a thorough run doesn't damage as it does an input.
fn expect_searches(chunk: Chunk, text: Text) {
  size = plain_counts(text)
  expect chunk.text(0, text.size) == text

  var passed = Counts {}, line_start = 0
  for c in text.chars {
    expect chunk.before_byte(passed.bytes, size) == passed
    expect chunk.before_char(passed.chars, size) == passed
    for inside in 1..c.utf8_size() {
      expect chunk.before_byte(passed.bytes + inside, size) is none
    }

    passed = passed.plus(Counts { bytes: c.utf8_size(), chars: 1, breaks: Int(c == '\n') })
    if c != '\n' { continue }

    expect chunk.through_break(passed.breaks - 1, proof_only(size)) == passed
    if passed.breaks > 1 {
      (line, counts) = chunk.line(u16(passed.breaks - 1), proof_only(size))
      expect line.text(0, counts.bytes) == text[line_start..passed.bytes]
      expect counts == plain_counts(text[line_start..passed.bytes])
      expect line.through_break(0, proof_only(counts)) == counts
    }

    line_start = passed.bytes
  }
}

// Cuts a text into blocks, checks each, and returns their sizes.
fn block_sizes(text: Str) -> List<Int> {
  var sizes = List<Int>(), rest = text
  while not rest.is_empty() {
    (chunk, size) = Chunk.from_start_of(rest)
    part = rest[..size.bytes]
    expect size == plain_counts(part) and chunk.block.text == part and part.size <= max_block
    expect part.size <= max_scan or chunk.block.breaks.size == size.breaks
    expect part.split('\n').all(line => line.size <= max_scan + 3)
    sizes.push(size.bytes)
    rest = rest[size.bytes..]
  }

  sizes
}

test "a chunk's searches agree with a plain walk, wherever it starts and ends" {
  text = sample(each(Style.all), each(1, 70, 2049, 7000))
  var (chunk, size) = Chunk.from_start_of(text)
  expect size.bytes > 0 and text.starts_with(chunk.text(0, size.bytes))

  skipped = text.first_bytes(size.bytes * each(0, 1) / 3)
  end = text.first_bytes(size.bytes * each(2, 3) / 3).size
  if end > skipped.size {
    chunk.skip(plain_counts(skipped))
    expect_searches(chunk, text[skipped.size..end])
  }
}

test "a part that's made lean has the same text and searches, and little more memory" {
  text = sample(each(Style.all), 60_000)
  var (chunk, size) = Chunk.from_start_of(text)
  skipped = text.first_bytes(size.bytes * each(0, 1) / 3)
  part = text[skipped.size..size.bytes].first_bytes(each(min_lean + 3, 256, 260, 2100, 6000))
  chunk.skip(plain_counts(skipped))
  chunk.make_lean(plain_counts(part))
  expect chunk.is_lean(part.size)
  expect_searches(chunk, part)
}

test "a block's longest line is copied, though it has no break to list" {
  long = "a".repeat(max_scan - 2) + "🦀"
  text = "1234567\n".repeat(4096) + "\n" + long
  var (chunk, size) = Chunk.from_start_of(text)
  expect size.bytes == text.size
  chunk.skip(plain_counts(text[..text.size - long.size]))
  chunk.make_lean(plain_counts(long))
  expect chunk.block.text == long
  expect_searches(chunk, long)
}

test "a short chunk takes whole characters from a neighbor on either side" {
  (short, long) = (sample(:wide, each(1, 4, 35)), sample(each(Style.wide, :prose), each(74, 9000)))
  (a, b) = each((short, long), (long, short))
  var (left, left_size) = Chunk.from_start_of(a)
  var (right, right_size) = Chunk.from_start_of(b)
  both = a[..left_size.bytes] + b[..right_size.bytes]
  kept = even_out(edit left, left_size, edit right, right_size)
  expect kept == plain_counts(both[..kept.bytes])
  expect left.is_lean(kept.bytes) and right.is_lean(both.size - kept.bytes)
  expect_searches(left, both[..kept.bytes])
  expect_searches(right, both[kept.bytes..])
}

test "searches are right where lines are far from even" {
  short = "é234567\n".repeat(300)
  long = ("€".repeat(300) + "\n").repeat(8)
  text = each(short + long, long + short, long + short + long)
  (chunk, size) = Chunk.from_start_of(text)
  expect size.bytes == text.size
  expect_searches(chunk, text)
}

test "the last byte of a full block may be a break" {
  text = ("a".repeat(63) + "\n").repeat(1024)
  var (chunk, size) = Chunk.from_start_of(text)
  expect size == plain_counts(text) and size.bytes == max_block
  expect chunk.through_break(1023, proof_only(size)) == size
  chunk.skip(plain_counts(text[..max_block - 1]))
  rest = plain_counts("\n")
  expect chunk.through_break(0, proof_only(rest)) == rest
}

test "ordinary lines are shared evenly among large blocks" {
  expect block_sizes(("a".repeat(63) + "\n").repeat(1025)) == [32_800, 32_800]
}

test "text with few breaks or very many goes in short blocks" {
  expect block_sizes(each("a", "\n", "é").repeat(8192)).all(size => size == max_scan)
}

test "any mixture of texts is cut into sound blocks" (parts: [(Style, u16); 4]) {
  text = parts.map(((style, size)) => sample(style, size % 5000)).join("")
  expect block_sizes(text).sum() == text.size
}
