// Checks the bound on a rope's memory against what's really allocated, which the proof can't see.
import random
import textrope { Rope }
import ./checks { verify, with_held_memory }

fn verify_bound(what: Str, rope: Rope, held: Int) {
  size = rope.byte_count()
  verify(held <= 10 * size + 256 * 1024, "the memory for {what}, which is {held} bytes for {size}")
}

fn lines(width: Int, size: Int) -> Text {
  var text = ("x".repeat(width - 1) + "\n").repeat(size / width + 1)
  text.truncate(size)
  text
}

// The ways to leave some parts of a text.
type Way = delete | delete_backward | replace | append | prepend | pair_up | trim | replace_all

// Makes a text of lines of this width, and returns a part of each `period` of it, of these sizes.
fn leave_parts(width: Int, period: Int, sizes: [Int], way: Way) -> Rope {
  text = lines(width, period * sizes.size)
  var rope = Rope(text), left = Rope(), done = 0
  for n, size in sizes {
    (start, end) = (n * period, (n + 1) * period)
    match way {
      :delete => rope = rope.delete(done + size, done + period)
      :delete_backward => {
        last = text.size - start
        rope = rope.delete(last - period + size, last)
      }
      :replace => rope = rope.replace(done + size - 1, done + period, "x")
      :append => left = left.concat(rope.slice(start, start + size))
      :prepend => left = rope.slice(start, start + size).concat(left)
      :pair_up => left = left.concat(rope.slice(start, start + size).concat(left.keep_newest(1)))
      :trim => left = rope.slice(0, end).keep_newest(size).concat(left)
      :replace_all => {
        removed = text[start + size..end]
        rope = rope.replace_all(removed, "", done + size, done + period).0
      }
    }

    done += size
  }

  if way is :append | :prepend | :pair_up | :trim { left } else { rope }
}

// Lines of 8 bytes give a block its longest list of breaks, and those of 1 or 5,000 give it none.
fn leave_drawn_parts(seed: u64) {
  var rng = random.new(seed)
  width = [1, 8, 80, 1000, 5000][rng.below(5)]
  most = 1 + rng.below([2, 40, 100, 2100, 8000, 13_000][rng.below(6)])
  period = most + 1 + rng.below([200, 3000, 70_000, 70_000][rng.below(4)])
  least = if rng.below(2) == 0 { 1 } else { most }
  sizes = List.filled_by(min(10_000, 5_000_000 / period), _ => rng.between(least, most))
  way = Way.all[rng.below(Way.all.size)]

  (rope, held) = with_held_memory(() => leave_parts(width, period, sizes, way))
  verify_bound("seed {seed}", rope, held)
}

// The parts are on both sides of the least that's left in its block, which wastes the most.
fn leave_least_parts(width: Int, block: Int) {
  text = lines(width, block)
  for percent in 10..=20 {
    (rope, held) = with_held_memory(() => {
      var left = Rope()
      for _ in 0..2_000_000 / block {
        left = Rope(text).slice(0, block * percent / 100).concat(left)
      }

      left
    })

    verify_bound("{percent}% of blocks of {block}", rope, held)
  }
}

fn main() {
  for seed in 0..400 { leave_drawn_parts(u64(seed)) }

  // The allocator rounds 641 up by the most.
  for block in [641, 2048, 65_536] {
    for width in [8, 80] { leave_least_parts(width, block) }
  }
}
