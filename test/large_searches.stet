// Searches and replaces in large texts, and checks the time and the memory that it takes.
import textrope { Options, Rope }
import ./checks { Mismatch, verify, with_held_memory }

fn verify_soon<E>(what: Str, holds: fn() -> Bool fails E) fails E | Mismatch {
  start = Clock.monotonic()
  verify(holds(), what)
  verify(Clock.monotonic() - start < 1s, "the time for {what}")
}

// A search that went back over the text would compare about 10^12 bytes here.
fn search_repetitive_text(ignore_case: Bool) {
  rope = Rope("a".repeat(10_000_000) + "b")
  (size, half) = (rope.byte_count(), "a".repeat(50_000))
  cases: List<(Text, Bool, Int?)> = [
    ("{half}{half}b", false, 9_900_000),
    ("{half}b{half}", false, none),
    ("{half}{half}", true, none),
  ]

  for (pattern, whole_words, only) in cases {
    options = Options { ignore_case, whole_words }
    count = Int(only is not none)
    verify_soon("the first match", () => rope.find(pattern, 0, size, options) == only)
    verify_soon("the last match", () => rope.find_last(pattern, 0, size, options) == only)
    verify_soon("the count", () => rope.count_matches(pattern, 0, size, options) == count)
  }
}

// At each character an occurrence ends, and its neighbor has to be looked up.
fn search_one_long_word() {
  (rope, pattern) = (Rope("é".repeat(1_000_000)), "é".repeat(10_000))
  (size, options) = (rope.byte_count(), Options { whole_words: true })
  verify_soon("the first whole word", () => rope.find(pattern, 0, size, options) is none)
  verify_soon("the last whole word", () => rope.find_last(pattern, 0, size, options) is none)
  verify_soon("the whole words", () => rope.count_matches(pattern, 0, size, options) == 0)
}

fn replace_everywhere(rope: Rope, pattern: Str, replacement: Str) -> (Rope, Int) {
  rope.replace_all(pattern, replacement, 0, rope.byte_count())
}

fn convert_line_endings(lines: Rope) {
  (converted, count) = replace_everywhere(lines, "\n", "\r\n")
  verify(count == 1_000_000 and converted.byte_count() == 51_000_000, "the size with CR LF")
  verify(converted.line_count() == lines.line_count(), "the lines with CR LF")
  verify(converted.line_to_byte(500_000) == 25_500_000, "the middle line with CR LF")
  verify(replace_everywhere(converted, "\r\n", "\n") == (lines, 1_000_000), "converting back")
}

fn keep_many_versions(lines: Rope) {
  (_, added) = with_held_memory(() => {
    var versions: List<Rope> = [lines.insert(25_000_000, "<0>")]
    for n in 0..100 {
      (version, count) = replace_everywhere(versions[n], "<{n}>", "<{n + 1}>")
      verify(count == 1, "the count for version {n}")
      versions.push(version)
    }

    verify(versions[0] == lines.insert(25_000_000, "<0>"), "the first version")
    verify(versions[100] == lines.insert(25_000_000, "<100>"), "the last version")
    versions
  })

  verify(added < 2_000_000, "the memory of 100 versions")
}

// The old version is dropped, so all that stays alive of it counts as the result's.
fn replace_in_copies(unit: Str, word: Str, replacement: Str) {
  edited_unit = unit.replace(word, replacement)
  copies = 5_000_000 / edited_unit.size
  (text, edited) = (unit.repeat(copies), edited_unit.repeat(copies))
  (_, replaced) = with_held_memory(() => replace_everywhere(Rope(text), word, replacement))
  (_, afresh) = with_held_memory(() => Rope(edited))
  verify(4_000_000 < replaced <= afresh * 9 / 4, "the memory for copies of {unit.size} bytes")
}

fn main() {
  for ignore_case in [false, true] { search_repetitive_text(ignore_case) }
  search_one_long_word()

  lines = Rope(("x".repeat(49) + "\n").repeat(1_000_000))
  convert_line_endings(lines)
  keep_many_versions(lines)

  word = "#".repeat(40)
  for replacement in ["y", "{word}y"] {
    for width in [10, 500, 2100, 5000] {
      replace_in_copies("{word}{"x".repeat(width)}\n", word, replacement)
    }

    // Each long line is worth sharing, but starts in a block of short ones, which are copied.
    mixed = "{word}\n".repeat(1400) + "{word}{"x".repeat(3000)}\n"
    replace_in_copies(mixed, word, replacement)
  }

  // A part that's too short for its block is copied, while a longer one keeps that block alive.
  (kept, removed) = ("x".repeat(79) + "\n", "#".repeat(79) + "\n")
  for (gap, long) in [(200, 110), (400, 200), (320, 105)] {
    short_parts = (removed + kept.repeat(27)).repeat(12)
    replace_in_copies(removed.repeat(gap) + kept.repeat(long) + short_parts, removed, "")
  }
}
