// Finding and replacing, as a user of the package does them.
import random
import tasks
import textrope { Backwards, Options, OutOfRange, Rope, max_bytes }
import unicode
import ../helpers { Build, Style, built, largest_rope, sample }

// Checks the answers of every kind of search. `last` is only needed if it isn't the walk's.
fn expect_matches(
  rope: Rope,
  pattern: Str,
  start: Int,
  end: Int,
  walk: [Int],
  last: Int? = none,
  options: Options = Options {},
) {
  expect rope.find(pattern, start, end, options) == walk.first()
  expect rope.find_last(pattern, start, end, options) == (last else walk.last())
  expect rope.matches(pattern, start, end, options).list() == walk
  expect rope.count_matches(pattern, start, end, options) == walk.size

  // The replacement would match, if it were searched.
  (text, replacement) = (rope.text(), "é {pattern} ")
  var edited = copy text
  for at in reverse walk { edited.replace_range(at, at + pattern.size, replacement) }
  expect_replaced(rope.replace_all(pattern, replacement, start, end, options), edited, walk.size)
  expect rope.text() == text
}

fn expect_replaced(outcome: (Rope, Int), text: Str, count: Int) {
  expect outcome.0.text() == text and outcome.1 == count
  expect outcome.0 == Rope(text)
}

const any_case = Options { ignore_case: true }
const words = Options { whole_words: true }
const words_in_any_case = Options { ignore_case: true, whole_words: true }

fn joined_from_chars(text: Str) -> Rope {
  var rope = Rope()
  for char in text.chars { rope = rope.concat(Rope("{char}")) }
  rope
}

test "a match lies wholly inside the range, however the rope was made" {
  text = "héllo\nworld héllo"
  rope = each(Rope(text), joined_from_chars(text), Rope("ho\nworld héllo").insert(1, "éll"))
  expect_matches(rope, "héllo", 0, 19, [0, 13])
  expect_matches(rope, "héllo", 1, 19, [13])
  expect_matches(rope, "héllo", 0, 18, [0])
  expect_matches(rope, "héllo", 1, 18, [])
  expect_matches(rope, "héllo", 7, 7, [])
  expect_matches(rope, "o\nw", 0, 19, [5])
}

test "the walk's matches don't overlap, but the last match may" {
  expect_matches(Rope("aaaaa"), "aa", 0, 5, [0, 2], last: 3)
  expect_matches(Rope("aaaaa"), "aa", 1, 5, [1, 3])
}

test "only A to Z and a to z match each other when case is ignored" {
  rope = Rope("Error ERROR érror Érror")
  expect_matches(rope, "error", 0, 25, [])
  expect_matches(rope, "error", 0, 25, [0, 6], options: any_case)
  expect_matches(rope, "éRROR", 0, 25, [12], options: any_case)
  expect_matches(Rope("[\{"), "\{", 0, 2, [1], options: any_case)
}

test "a whole word has no word character beside it, even outside the range" {
  rope = Rope("cat cats _cat écat (Cat)")
  expect_matches(rope, "cat", 0, 25, [0], options: words)
  expect_matches(rope, "cat", 0, 25, [0, 21], options: words_in_any_case)
  expect_matches(rope, "cat", 4, 7, [4])
  expect_matches(rope, "cat", 4, 7, [], options: words)
  expect_matches(rope, "cat", 10, 13, [], options: words)
  expect_matches(Rope("--"), "-", 0, 2, [0, 1], options: words)
}

test "a byte order mark, punctuation, a symbol or a separator outside ASCII ends a word" {
  text = "\u{feff}cat, “cat”, cat—dog, cat’s, cat\u{a0}!, cat"
  rope = each(Rope(text), joined_from_chars(text))
  expect_matches(rope, "cat", 0, 50, [3, 11, 19, 30, 39, 47], options: words)
  expect rope.find_last("cat", 0, 47, words) == 39 and rope.find("cat", 11, 14, words) == 11
  expect_replaced(
    rope.replace_all("cat", "dog", 0, 50, words),
    "\u{feff}dog, “dog”, dog—dog, dog’s, dog\u{a0}!, dog",
    6,
  )

  wide = "«Cat» 🦀cat€ cat，cat。"
  for other in [Rope(wide), joined_from_chars(wide)] {
    expect_matches(other, "cat", 0, wide.size, [12, 19, 25], options: words)
    expect_matches(other, "cat", 0, wide.size, [2, 12, 19, 25], options: words_in_any_case)
  }
}

test "every other character outside ASCII is part of a word" {
  text = "écat caté cat\u{301} cat\u{ad}alog 猫cat cat² \u{1d400}cat"
  expect Rope(text).count_matches("cat", 0, text.size) == 7
  expect_matches(Rope(text), "cat", 0, text.size, [], options: words)
  expect_matches(Rope(text), "cat", 2, 5, [], options: words)
}

test "an occurrence that isn't a whole word hides none that overlaps it" {
  expect_matches(Rope("éa—a—a"), "a—a", 0, 11, [6], options: words)
  expect_matches(Rope("a—a—aé"), "a—a", 0, 11, [0], options: words)
  expect_matches(Rope("ba a a"), "a a", 0, 6, [3], options: words)
  expect_matches(Rope("a a ab"), "a a", 0, 6, [0], options: words)
}

test "a walk that has ended stays ended, and outlives its pattern" {
  rope = Rope("aaa")
  var matches = rope.matches("a".repeat(2), 0, 3)
  expect [matches.next(), matches.next(), matches.next()] == [0, none, none]
}

// Text that can't match is passed over many bytes at a time.
test "a lone match is found at any distance from either end" {
  size = each(1, 2, 32, 33, 34, 70)
  pattern = "N".repeat(size - 1) + "e"
  (found, options) = each((pattern, Options {}), (pattern.lower_ascii(), words_in_any_case))
  for at in 0..=140 {
    rope = Rope("-".repeat(at) + found + "-".repeat(140 - at))
    expect_matches(rope, pattern, 0, 140 + size, [at], options: options)
    expect_matches(rope, pattern, 0, at + size - 1, [], options: options)
    expect_matches(rope, pattern, at + 1, 140 + size, [], options: options)
  }
}

test "a pattern may be longer than any chunk" {
  pattern = List.filled_by(20_000, n => "{n}é\n").join("")
  false_start = pattern.first_bytes(100_000)
  rope = Rope("{false_start}{pattern}.")
  expect rope.chunks().all(chunk => chunk.size < pattern.size)
  expect_matches(rope, pattern, 0, rope.byte_count(), [false_start.size])
}

test "replace all puts in exactly what it's given, and leaves the old version" {
  rope = Rope("aaaaa")
  expect_replaced(rope.replace_all("aa", "baa", 0, 5), "baabaaa", 2)
  expect_replaced(rope.replace_all("aa", "", 0, 5), "a", 2)
  expect_replaced(rope.replace_all("aa", "é", 1, 4), "aéaa", 1)
  expect_replaced(rope.replace_all("a", "", 0, 5), "", 5)
  expect rope.text() == "aaaaa"

  errors = Rope("Error ERROR érror Érror")
  expect_replaced(errors.replace_all("error", "Ok", 0, 25, any_case), "Ok Ok érror Érror", 2)
  expect_replaced(Rope("--").replace_all("-", "x", 0, 2, words), "xx", 2)
}

// The gaps are on both sides of the sizes at which text is shared, and at which a block is full.
test "replace all agrees with a plain string, near or far apart" (style: Style, seed: u64) {
  var rng = random.new(seed)
  gaps = List.filled_by(6, _ => {
    sample(style, [0, 1, 700, 2047, 2048, 5000, 70_000][rng.below(7)], rng.next())
  })

  pattern = "#".repeat([1, 3000][rng.below(2)])
  replacement = sample(:mixed, [0, 3, 2049, 66_000][rng.below(4)])
  text = gaps.join(pattern)
  rope = built(text, if rng.below(2) == 0 { :whole } else { :typed }, seed)
  expect_replaced(rope.replace_all(pattern, replacement, 0, text.size), gaps.join(replacement), 5)
}

test "a nearby match in a huge rope is found and replaced at once" {
  var rope = Rope("ab\n")
  for _ in 0..58 { rope = rope.concat(rope) }
  size = 3 << 58
  expect rope.find_last("b\na", 0, size) == size - 5
  expect rope.find("b\na", 3 << 57, size) == (3 << 57) + 1

  var matches = rope.matches("b\na", 0, size)
  expect [matches.next(), matches.next(), matches.next()] == [1, 4, 7]

  (edited, count) = rope.replace_all("b\na", "-", 0, 9)
  expect count == 2 and edited.byte_count() == size - 4
  expect edited.slice(0, 8).text() == "a--b\nab\n"
}

// Returns a rope that's all "a", and has room for this many more bytes.
fn with_room_for(room: Int) -> Rope { largest_rope("a").slice(room, max_bytes) }

test "replace all is too large exactly when its result would be" {
  largest = with_room_for(0)
  expect largest.replace_all("a", "bb", 0, 1) fails :too_large
  expect largest.replace_all("a", "bb", 0, max_bytes) fails :too_large
  expect largest.replace_all("a", "b", 0, 1).0.slice(0, 2).text() == "ba"
  expect largest.replace_all("b", "bb", 0, 100).1 == 0
  expect largest.replace_all("", "bb", 0, 1) fails :empty_pattern

  room = each(6, 7)
  rope = with_room_for(room)
  expect rope.replace_all("aa", "bbbb", 0, 7).0.byte_count() == max_bytes - room + 6
  expect rope.replace_all("aa", "bbbb", 0, 8) fails :too_large
}

// The text that would fit comes to 10 GB.
test "a result that's too large is refused before it's built" {
  (rope, replacement) = (with_room_for(10_000_000_000), "b".repeat(1_000_000))
  tasks.isolated(limits: tasks.Limits { memory: 8 << 20 }, () => {
    expect rope.replace_all("a", replacement, 0, 20_000) fails :too_large
  })
}

type Call = find | find_last | matches | count_matches | replace_all

fn search(call: Call, rope: Rope, pattern: Str, start: Int, end: Int) {
  match call {
    :find => _ = rope.find(pattern, start, end)
    :find_last => _ = rope.find_last(pattern, start, end)
    :matches => _ = rope.matches(pattern, start, end)
    :count_matches => _ = rope.count_matches(pattern, start, end)
    :replace_all => _ = rope.replace_all(pattern, "x", start, end)
  }
}

test "a bad range is refused as a slice's is, and then an empty pattern" {
  (call, rope, pattern) = (each(Call.all), Rope("héllo"), each("l", ""))
  expect search(call, rope, pattern, 2, 6) fails :inside_char(2)
  expect search(call, rope, pattern, 0, 7) fails :out_of_range(OutOfRange { position: 7, last: 6 })
  expect search(call, rope, pattern, 4, 3) fails :backwards(Backwards { start: 4, end: 3 })
  expect search(call, rope, pattern, Int.min_value(), Int.max_value()) fails :out_of_range(_)
  expect search(call, rope, "", 0, 6) fails :empty_pattern
  expect search(call, rope, "", 3, 3) fails :empty_pattern
  expect_matches(rope, "héllo!", 0, 6, [])
}

// A slow search of a plain string, by the rules that README.md gives. It shares no code with the
// rope's search, or with the definitions in query.stet.

const capitals = "ABCDEFGHIJKLMNOPQRSTUVWXYZ"
const small_letters = "abcdefghijklmnopqrstuvwxyz"

fn without_capitals(text: Str) -> List<u8> {
  text.bytes.map(byte => if capitals.find(byte) is some(n) { small_letters[n] } else { byte })
}

fn is_word_char(char: Char) -> Bool {
  if char.utf8_size() == 1 {
    return "{capitals}{small_letters}0123456789_".contains("{char}")
  }

  is_separator = unicode.category(char) is :space_separator | :line_separator | :paragraph_separator
  not (char == '\u{feff}' or unicode.is_punctuation_or_symbol(char) or is_separator)
}

fn is_plain_match(text: Str, pattern: Str, at: Int, options: Options) -> Bool {
  found = text.slice(at, at + pattern.size) else return false
  is_same = found == pattern
    or (options.ignore_case and without_capitals(found) == without_capitals(pattern))
  if not is_same or not options.whole_words { return is_same }

  (before, after) = (text[..at].last_bytes(4).chars.last(), text[at + found.size..].chars.first())
  not [before, after].any(neighbor => neighbor is some(char) and is_word_char(char))
}

fn expect_plain_matches(
  rope: Rope,
  text: Str,
  pattern: Str,
  start: Int,
  end: Int,
  options: Options,
) {
  var walk = List<Int>(), last: Int? = none
  for at in start..=end - pattern.size {
    if not is_plain_match(text, pattern, at, options) { continue }
    overlaps = walk.last() is some(before) and at < before + pattern.size
    if not overlaps { walk.push(at) }
    last = at
  }

  expect_matches(rope, pattern, start, end, walk, last, options)
}

// With so few characters, matches are common, and so are those that overlap or nearly match.
table Alphabet | chars: List<Text> {
  one_letter   | ["a", "a", "a", "a", "a", "a", "a", "b"]
  two_letters  | ["a", "b"]
  cases        | ["a", "A", "b", " "]
  words        | ["a", " ", " ", "-"]
  wide         | ["é", "É", "🦀", "\n"]
  prose        | ["a", "a", "é", "猫", "\u{1d400}", "\u{301}", "\u{a0}", "—", "🦀", "\u{feff}"]
}

fn Alphabet.text(self, size: Int, edit rng: random.Rng) -> Text {
  chars = @chars
  List.filled_by(size, _ => chars[rng.below(chars.size)]).join("")
}

test "a search agrees with a plain string" (
  alphabet: Alphabet,
  build: Build,
  options: Options,
  seed: u64,
) {
  var rng = random.new(seed)
  text = alphabet.text(rng.below(300), edit rng)
  rope = built(text, build, seed)
  for longest in [1, 2, 3, 5, 8, 100] {
    // Most long patterns are taken from the text, or they would never match.
    part = text.last_bytes(rng.below(text.size + 1)).first_bytes(1 + rng.below(longest))
    made_up = part.is_empty() or rng.below(3) == 0
    pattern = if made_up { alphabet.text(1 + rng.below(longest), edit rng) } else { copy part }
    end = text.first_bytes(rng.below(text.size + 1)).size
    expect_plain_matches(rope, text, pattern, 0, text.size, options)
    expect_plain_matches(
      rope,
      text,
      pattern,
      text.first_bytes(rng.below(end + 1)).size,
      end,
      options,
    )
  }
}

test "both options treat every character as a plain search does" {
  chars = List.filled_by(256, n => "{Char(u8(n))}") + ["\u{212a}", "🦀"]
  text = chars.map(char => " ?{char} {char}? ").join("")
  rope = Rope(text)
  expect_plain_matches(rope, text, "?", 0, text.size, words)

  all = chars.join("")
  for char in chars {
    expect_plain_matches(Rope(all), all, char, 0, all.size, any_case)
  }
}

// Each category's first and last characters are where a slip in a table or a range would show.
test "a neighbor of any category ends a word just where it would in a plain search" {
  ranges = unicode.category_ranges(each(unicode.Category.all).label) else panic("it's a category")
  chars = ranges.filter_map(point => Char.of(u32(point)))
  text = chars.map(char => " ?{char} {char}? ").join("")
  expect_plain_matches(built(text, each(Build.whole, :pieces)), text, "?", 0, text.size, words)
}

// A later Stet may have newer tables.
test "word characters are those of the Unicode version that README.md gives" {
  expect unicode.version == "17.0.0"
}
