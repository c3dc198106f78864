// Removes most of a text in several ways, and checks the memory that what's left keeps alive.
import tasks
import textrope { Rope }
import ./checks { Mismatch, verify, with_held_memory }

const line = "x".repeat(79) + "\n"

// Checks that a rope is copies of `unit`, and that it holds less than `limit` bytes.
fn verify_held<E: Copy>(
  what: Str,
  unit: Str,
  size: Int,
  limit: Int,
  make: concurrent fn() -> Rope fails E,
) fails E | Mismatch | tasks.StopReport {
  (rope, held) = with_held_memory(make)
  verify(rope.text() == unit.repeat(size / unit.size), "the text of {what}")
  verify(held < limit, "the memory of {what}, which is {held} bytes")
}

fn filter_by_deleting() -> Rope {
  var log = Rope()
  batch = line.repeat(800)
  for _ in 0..20_000 {
    size = log.byte_count()
    log = log.insert(size, batch).delete(size + line.size, size + batch.size).keep_newest(1_000_000)
  }

  log
}

fn filter_by_slicing(kept: Int) -> Rope {
  var log = Rope()
  batch = line.repeat(800)
  for _ in 0..20_000 {
    log = log.concat(Rope(batch).slice(0, kept * line.size)).keep_newest(1_000_000)
  }

  log
}

type Order = top_down | bottom_up | line_by_line

// Leaves the first of every `group` lines.
fn thin_out(group: Int, order: Order) -> Rope {
  var rope = Rope(line.repeat(2_000_000))
  (groups, removed) = (2_000_000 / group, (group - 1) * line.size)
  for n in 0..groups {
    start = line.size * (1 + if order is :bottom_up { (groups - 1 - n) * group } else { n })
    step = if order is :line_by_line { line.size } else { removed }
    for _ in 0..removed / step { rope = rope.delete(start, start + step) }
  }

  rope
}

fn collect_lines(is_newest_first: Bool) -> Rope {
  var found = Rope()
  text = line.repeat(1000)
  for _ in 0..1000 {
    rope = Rope(text)
    for n in 0..1000 by 100 {
      found = if is_newest_first { rope.line(n).concat(found) } else { found.concat(rope.line(n)) }
    }
  }

  found
}

fn row(letter: Char) -> Text { "{letter}".repeat(49) + "\n" }

fn remove_sections() -> Rope {
  runs = "abcdefghijklmnopqrst".chars.map(letter => row(letter).repeat(45))
  var rope = Rope((row('x').repeat(46) + runs.join("")).repeat(1000))
  for run in runs {
    (edited, count) = rope.replace_all(run, "", 0, rope.byte_count())
    verify(count == 1000, "the count of runs")
    rope = edited
  }

  rope
}

// Each line has a small block of its own, so it's the chunks' nodes that take the memory.
fn leave_first_bytes() -> Rope {
  var rope = Rope()
  for _ in 0..200_000 { rope = Rope(line).concat(rope) }
  for n in 0..200_000 { rope = rope.delete(n + 1, n + line.size) }
  rope
}

fn keep_versions_for_undo(count: Int, limit: Int) {
  first = Rope(line.repeat(1_000_000))
  (kept, held) = with_held_memory(() => {
    var versions: List<Rope> = [first]
    for n in 0..count {
      versions.push(versions[n].insert(versions[n].line_to_byte(n * 7919 % 900_000), "#"))
    }

    versions
  })

  verify(held < limit, "the memory of {count} versions, which is {held} bytes")
  verify(kept[0].text() == line.repeat(1_000_000), "the first version")
}

fn main() {
  verify_held("a filtered log", line, 1_000_000, 10_300_000, filter_by_deleting)
  for kept in [30, 60] {
    verify_held("slices of {kept} lines", line, 1_000_000, 10_300_000, () => {
      filter_by_slicing(kept)
    })
  }

  for order in Order.all {
    verify_held("one line in 500, {order}", line, 320_000, 3_500_000, () => thin_out(500, order))
  }

  verify_held("one line in 20", line, 8_000_000, 81_000_000, () => thin_out(20, :top_down))
  verify_held("lines, newest first", line, 800_000, 8_300_000, () => collect_lines(true))
  verify_held("lines, oldest first", line, 800_000, 1_000_000, () => collect_lines(false))
  verify_held("what replace all left", row('x'), 2_300_000, 23_300_000, remove_sections)
  verify_held("a byte of each line", "x", 200_000, 2_300_000, leave_first_bytes)
  keep_versions_for_undo(1000, 6_000_000)
  keep_versions_for_undo(10_000, 100_000_000)
}
