// Limits on the work in a call, where the claims only say that its answer is right.
//
// Work is counted by the test runner and not by a clock, so it's the same on any machine.
import random
import runtime
import sim
import textrope { Rope }
import ../helpers { Style, sample }

data Work { steps: Int, allocated: Int }

fn steps_so_far() -> Int {
  runtime.read(:test_steps) else panic("a test counts its steps")
}

fn work_of<E>(call: fn() fails E) -> Work fails E {
  before = steps_so_far()
  allocated = sim.bytes_allocated(call)
  Work { steps: steps_so_far() - before, allocated }
}

type Call = insert | delete | replace | slice | line | concat | from_byte | from_char | from_line
type Calls = List<Call> where 1 <= it.size <= 12
type Doublings = Int where 0 <= it <= 42

fn any_position(rope: Rope, edit rng: random.Rng) -> Int {
  rope.char_to_byte(rng.below(rope.char_count() + 1))
}

// The limits are about twice what the calls take. Reading or copying a whole block breaks them.
test "the work in a call grows with the logarithm of the size" (
  style: Style,
  doublings: Doublings,
  calls: Calls,
  seed: u64,
) {
  var first = Rope(sample(style, 130_000)), rng = random.new(seed)
  for _ in 0..doublings { first = first.concat(first) }
  bits = u64(first.byte_count()).bit_width()

  // Every version is kept, so no call can save work by changing one in place.
  var versions: List<Rope> = [first]
  for call in calls {
    var rope = versions[rng.below(versions.size)]
    (a, b) = (any_position(rope, edit rng), any_position(rope, edit rng))
    (start, end) = (min(a, b), max(a, b))
    (char, line) = (rope.byte_to_char(start), rope.byte_to_line(start))
    work = work_of(() => {
      match call {
        :insert => rope = rope.insert(start, "é\n")
        :delete => rope = rope.delete(start, end)
        :replace => rope = rope.replace(start, end, "é\n")
        :slice => rope = rope.slice(start, end)
        :line => rope = rope.line(line)
        :concat => rope = rope.concat(first)
        :from_byte => expect rope.byte_to_char(start) == char and rope.byte_to_line(start) == line
        :from_char => expect rope.char_to_byte(char) == start and rope.char_to_line(char) == line
        :from_line => expect rope.line_to_byte(line) <= start and rope.line_to_char(line) <= char
      }
    })

    expect 0 < work.steps <= 120_000 + 2000 * bits
    expect work.allocated <= 1500 * bits
    versions.push(rope)
  }
}

test "a key and a backspace at the cursor allocate nothing, though the versions are kept" {
  var versions = List.filled(3, Rope(sample(:one_line, 130_000)).insert(1000, "a"))
  work = work_of(() => {
    versions[1] = versions[0].insert(1001, "b")
    versions[2] = versions[1].delete(1001, 1002)
  })

  expect work.allocated == 0
  expect versions[2] == versions[0] and versions[1] != versions[0]
}

test "scattered keys don't each cost a chunk" (seed: u64) {
  var rope = Rope(), rng = random.new(seed)
  for size in 0..1000 { rope = rope.insert(rng.below(size + 1), "x") }
  expect rope.chunks().count() <= 1000 / 16
}
