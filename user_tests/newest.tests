// Keeping the newest part of a log, as a user of the package does it.
import random
import textrope { Rope }
import ../helpers { Build, Style, built, expect_holds, sample }

fn expect_kept(text: Str, limits: [Int], kept: Str) {
  for build in Build.all {
    rope = built(text, build)
    for limit in limits { expect_holds(rope.keep_newest(limit), kept) }
    expect_holds(rope, text)
  }
}

test "a text that fits comes back the same" {
  expect_kept("one\ntwo\nthree\n", [14, 1000, Int.max_value()], "one\ntwo\nthree\n")
  expect_kept("", [0, 5], "")
}

test "as few whole lines are dropped as will make the rest fit" {
  expect_kept("one\ntwo\nthree\n", [13, 10], "two\nthree\n")
  expect_kept("one\ntwo\nthree\n", [9, 6], "three\n")
  expect_kept("one\ntwo\nthr", [10, 7], "two\nthr")
  expect_kept("one\ntwo\nthr", [6, 3], "thr")
  expect_kept("first\ncafé\n", [11, 6], "café\n")
}

test "positions and lines count from the start of what's left" {
  expect Rope("one\ntwo\nthree\n").keep_newest(each(13, 10)).line_to_byte(1) == 4
  kept = Rope("first\ncafé\n").keep_newest(5)
  expect (kept.char_count(), kept.line_count()) == (4, 2)
}

test "only an LF ends a line, and an empty line is a line" {
  expect_kept("a\r\nb\rc\r\nd\r\n", [8], "b\rc\r\nd\r\n")
  expect_kept("a\r\nb\rc\r\nd\r\n", [7], "d\r\n")
  expect_kept("a\n\n\n", [3, 2], "\n\n")
  expect_kept("a\n\n\n", [1], "\n")
}

test "a newest line that's over the limit loses its start" {
  expect_kept("one\ntwo\nthree\n", [5], "hree\n")
  expect_kept("one\ntwo\nthree\n", [1], "\n")
  expect_kept("one\ntwo\nthree\n", [0], "")
  expect_kept("one\ntwo\nthr", [2], "hr")
  expect_kept("first\ncafé\n", [5], "afé\n")
  expect_kept("a\r\n", [1], "\n")
}

test "a character that doesn't fit is dropped whole" {
  expect_kept("first\ncafé\n", [3], "é\n")
  expect_kept("first\ncafé\n", [2, 1], "\n")
  expect_kept("🦀🦀", [7, 6, 5, 4], "🦀")
  expect_kept("🦀🦀", [3, 2, 1, 0], "")
  expect_kept("é\né\n", [5, 4, 3], "é\n")
}

test "a negative limit is refused" {
  limit = each(-1, Int.min_value())
  expect Rope(each("", "one\n")).keep_newest(limit) fails :negative_limit(limit)
}

// Drops one line at a time from a plain string, and then one character at a time.
fn plainly_kept(text: Str, limit: Int) -> Text {
  var rest = text
  while rest.size > limit {
    (_, later) = rest.cut('\n')
    after = later else break
    if after.is_empty() { break }
    rest = after
  }

  for char in rest.chars {
    if rest.size > limit { rest = rest[char.utf8_size()..] }
  }

  rest
}

test "every limit leaves what it would of a plain string" (
  style: Style,
  size: u8,
  build: Build,
  seed: u64,
) {
  text = sample(style, size, seed)
  rope = built(text, build, seed)
  for limit in 0..=text.size + 1 {
    expect_holds(rope.keep_newest(limit), plainly_kept(text, limit))
  }
}

// An append may have several lines, or end in the middle of one.
test "a viewer that appends and trims agrees with a plain string" {
  set_time_limit(120s)
  (source, limit) = (sample(each(Style.all), 5000), each(40, 3000, 70_000))
  var log = Rope(), text = "", versions = List<(Rope, Text)>(), rng = random.new(1)
  for n in 0..1500 {
    added = source.last_bytes(rng.below(source.size)).first_bytes(rng.below(200))
    log = log.insert(log.byte_count(), added).keep_newest(limit)
    text = plainly_kept(text + added, limit)
    expect log.byte_count() == text.size
    if n % 100 == 99 { versions.push((log, text)) }
  }

  for (version, version_text) in versions { expect_holds(version, version_text) }
}

// The smaller limit cuts into the run of lines that's yet to be gathered.
test "a log that's trimmed after each append doesn't keep a chunk for each line" {
  (line, count) = ("é".repeat(24) + "x\n", each(1000, 4000))
  var log = Rope()
  for _ in 0..6000 {
    log = log.insert(log.byte_count(), line).keep_newest(count * line.size)
  }

  expect_holds(log, line.repeat(count))
  expect log.chunks().count() <= 60
}
