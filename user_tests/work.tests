// Limits on the work in a call, where the claims only say that its answer is right.
//
// Work is counted by the test runner and not by a clock, so it's the same on any machine.
import random
import runtime
import sim
import textrope { Options, Rope }
import ../helpers { Build, Style, built, sample }

data Work { steps: Int, allocated: Int }

fn steps_so_far() -> Int {
  runtime.read(:test_steps) else panic("a test counts its steps")
}

fn work_of<E>(call: fn() fails E) -> Work fails E {
  before = steps_so_far()
  allocated = sim.bytes_allocated(call)
  Work { steps: steps_so_far() - before, allocated }
}

type Call = insert | delete | replace | slice | line | concat | from_byte | from_char | from_line
type Calls = List<Call> where 1 <= it.size <= 12
type Doublings = Int where 0 <= it <= 42

fn any_position(rope: Rope, edit rng: random.Rng) -> Int {
  rope.char_to_byte(rng.below(rope.char_count() + 1))
}

// The limits leave room to copy the few KB beside a cut. Reading or copying a whole block breaks
// them.
test "the work in a call grows with the logarithm of the size" (
  style: Style,
  doublings: Doublings,
  calls: Calls,
  seed: u64,
) {
  var first = Rope(sample(style, 130_000)), rng = random.new(seed)
  for _ in 0..doublings { first = first.concat(first) }
  bits = u64(first.byte_count()).bit_width()

  // Every version is kept, so no call can save work by changing one in place.
  var versions: List<Rope> = [first]
  for call in calls {
    var rope = versions[rng.below(versions.size)]
    (a, b) = (any_position(rope, edit rng), any_position(rope, edit rng))
    (start, end) = (min(a, b), max(a, b))
    (char, line) = (rope.byte_to_char(start), rope.byte_to_line(start))
    work = work_of(() => {
      match call {
        :insert => rope = rope.insert(start, "é\n")
        :delete => rope = rope.delete(start, end)
        :replace => rope = rope.replace(start, end, "é\n")
        :slice => rope = rope.slice(start, end)
        :line => rope = rope.line(line)
        :concat => rope = rope.concat(first)
        :from_byte => expect rope.byte_to_char(start) == char and rope.byte_to_line(start) == line
        :from_char => expect rope.char_to_byte(char) == start and rope.char_to_line(char) == line
        :from_line => expect rope.line_to_byte(line) <= start and rope.line_to_char(line) <= char
      }
    })

    expect 0 < work.steps <= 120_000 + 2000 * bits
    expect work.allocated <= 1500 * bits
    versions.push(rope)
  }
}

// With one line, a trim that looked for the next break would read all of the text.
test "the work in a trim doesn't depend on how much is dropped or kept" (
  style: Style,
  doublings: Doublings,
  is_appended: Bool,
  seed: u64,
) {
  var rope = Rope(sample(style, 130_000)), rng = random.new(seed)
  for _ in 0..doublings { rope = rope.concat(rope) }
  if is_appended { rope = rope.insert(rope.byte_count(), "é\n") }
  (size, bits) = (rope.byte_count(), u64(rope.byte_count()).bit_width())
  for limit in [1, rng.below(size), size - 1] {
    work = work_of(() => { expect rope.keep_newest(limit).byte_count() <= limit })
    expect 0 < work.steps <= 120_000 + 2000 * bits
    expect work.allocated <= 1500 * bits
  }

  expect work_of(() => { _ = rope.keep_newest(size) }).allocated == 0
}

// A part that's just too short for its block is the most that has to be copied. Those at the ends
// of a slice are only copied once something is joined there.
test "a call copies only a few KB, however often it's made from one version" {
  (width, most) = each((80, 18_000), (8, 34_000))
  kept = each(1, 35, 2100, 7400, 7600, 10_600, 10_800, 20_000)
  first = Rope(("x".repeat(width - 1) + "\n").repeat(4 * 64_000 / width))
  block = first.chunks().first()?.size else panic("there's some text")
  (start, end) = (block - kept, 2 * block + kept)
  middle = first.slice(start, end)
  for _ in 0..3 {
    expect work_of(() => { _ = first.slice(start, end) }).allocated <= 1000
    expect work_of(() => { _ = first.keep_newest(block + kept) }).allocated <= 1000
    expect work_of(() => { _ = first.delete(block + kept, 2 * block - kept) }).allocated <= most
    expect work_of(() => { _ = middle.concat(middle) }).allocated <= most
  }
}

test "joining two short slices copies neither" {
  rope = Rope(sample(:prose, 60_000))
  part = rope.slice(0, rope.line_to_byte(100))
  expect part.byte_count() > 2048
  expect work_of(() => { _ = part.concat(part) }).allocated <= 1000
}

test "a key and a backspace at the cursor allocate nothing, though the versions are kept" {
  var versions = List.filled(3, Rope(sample(:one_line, 130_000)).insert(1000, "a"))
  work = work_of(() => {
    versions[1] = versions[0].insert(1001, "b")
    versions[2] = versions[1].delete(1001, 1002)
  })

  expect work.allocated == 0
  expect versions[2] == versions[0] and versions[1] != versions[0]
}

test "scattered keys don't each cost a chunk" (seed: u64) {
  var rope = Rope(), rng = random.new(seed)
  for size in 0..1000 { rope = rope.insert(rng.below(size + 1), "x") }
  expect rope.chunks().count() <= 1000 / 16
}

test "a nearby match takes little work in either direction, however large the rope is" (
  style: Style,
  doublings: Doublings,
  options: Options,
  seed: u64,
) {
  var rope = Rope(sample(style, 130_000)), rng = random.new(seed)
  for _ in 0..doublings { rope = rope.concat(rope) }
  at = any_position(rope, edit rng)
  rope = rope.insert(at, " needle ")
  size = rope.byte_count()
  (before, after) = (rope.char_to_byte(max(0, rope.byte_to_char(at) - 20)), at + 8)
  work = work_of(() => {
    expect rope.find("needle", before, size, options) == at + 1
    expect rope.find_last("needle", 0, after, options) == at + 1
    expect rope.matches("needle", before, size, options).first() == at + 1
  })

  expect work.steps <= 300_000 and work.allocated <= 500
}

// Each of these would take the text's length times the pattern's, if a search went back over the
// text. In the last two, an occurrence at every other byte isn't a whole word.
test "a repetitive search takes work for the pattern plus the text, and copies no text" {
  (unit, pattern) = each(
    ("aa", "a".repeat(1000) + "b"),
    ("aa", "b" + "a".repeat(1000)),
    ("aa", "a".repeat(500) + "b" + "a".repeat(500)),
    ("a ", " a".repeat(500)),
    ("a ", "a ".repeat(500)),
  )
  rope = built(unit.repeat(20_000), each(Build.whole, :pieces))
  options = Options { ignore_case: each(false, true), whole_words: true }
  work = work_of(() => {
    expect rope.find(pattern, 0, 39_000, options) is none
    expect rope.find_last(pattern, 0, 39_000, options) is none
    expect rope.count_matches(pattern, 0, 39_000, options) == 0
  })

  expect work.steps <= 3 * 100 * (39_000 + pattern.size)
  expect work.allocated <= 3 * 10 * pattern.size
}

test "where matches are few, replace all shares the rest with the old version" {
  apart = each(20_000, 1_000_000)
  rope = Rope("{sample(each(Style.prose, :one_line), apart)}#".repeat(2_000_000 / apart))
  replacement = each("", "new")
  work = work_of(() => {
    expect rope.replace_all("#", replacement, 0, rope.byte_count()).1 == 2_000_000 / apart
  })

  expect work.allocated <= rope.byte_count() / 5
}
