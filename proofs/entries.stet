// Lemmas about a node as a list of entries: what its text is, and where its children are in that.
part of node

pub proof fn text_is_in_entries(node: Node) {
  claim node.text() == text_in(node.entries())

  text_before_is_in_entries(node, node.size())
}

proof fn text_before_is_in_entries(node: Node, index: Int) {
  require 0 <= index <= node.size()
  claim node.text_before(index) == text_in(node.entries()[..index])

  if index > 0 { text_before_is_in_entries(node, index - 1) }
}

proof fn text_splits(entries: [Entry], at: Int) {
  require 0 <= at <= entries.size
  claim text_in(entries) == text_in(entries[..at]) + text_in(entries[at..])
}

proof fn text_of_few(entries: [Entry]) {
  claim if entries.size == 0 { text_in(entries).size == 0 }
  claim if entries.size == 1 { text_in(entries) == entries[0].text() }
  claim if entries.size == 2 { text_in(entries) == entries[0].text() + entries[1].text() }

  if entries.size == 2 {
    text_of_few(entries[..1])
    text_of_few(entries[1..])
  }
}

proof fn text_grows(entries: [Entry], from: Int, next: Int) {
  require 0 <= from <= next < entries.size
  claim text_in(entries[from..next + 1]) == text_in(entries[from..next]) + entries[next].text()
}

// The counts that the tree has for a child are those of its text.
pub proof fn entry_is_counted(entry: Entry, spot: Spot) {
  require entry.is_sound(spot)
  decreases (max(0, spot.height), max_children + 1)
  claim entry.size.is_all(entry.text()) and entry.size.bytes > 0

  if entry.child is :node(node) {
    run_is_counted(node, spot, 0, node.size())
    text_is_in_entries(node)
  }
}

proof fn run_is_counted(node: Node, spot: Spot, from: Int, to: Int) {
  require node.is_sound(spot), 0 <= from <= to <= node.size()
  decreases (max(0, spot.height), to)
  claim node.start(from).until(node.start(to)).is_all(text_in(node.entries()[from..to]))
  claim node.start(to).bytes - node.start(from).bytes >= to - from

  (entries, start) = (node.entries(), node.start(from))
  if from == to { return }

  last = entries[to - 1]
  run_is_counted(node, spot, from, to - 1)
  entry_is_counted(last, spot.child(to - 1, node.size()))
  counts_add_up(
    start.until(node.start(to - 1)),
    text_in(entries[from..to - 1]),
    last.size,
    last.text(),
    start.until(node.start(to)),
  )
}

pub proof fn node_is_counted(node: Node, spot: Spot) {
  require node.is_sound(spot)
  claim node.total().is_all(node.text()) and node.total().bytes > 0
  claim node.as_entry().is_sound(spot)

  entry_is_counted(node.as_entry(), spot)
}

proof fn start_is_position(node: Node, spot: Spot, index: Int) {
  require node.is_sound(spot), 0 <= index <= node.size()
  claim is_position(node.start(index), node.text())
  claim node.text()[..node.start(index).bytes] == text_in(node.entries()[..index])

  (entries, start) = (node.entries(), node.start(index))
  text_is_in_entries(node)
  text_splits(entries, index)
  run_is_counted(node, spot, 0, index)
  run_is_counted(node, spot, index, node.size())
  counts_add_up(
    start,
    text_in(entries[..index]),
    start.until(node.total()),
    text_in(entries[index..]),
    node.total(),
  )
}

// A child's text is in its parent's, at the start that the parent has for it.
pub proof fn child_is_part(node: Node, spot: Spot, index: Int) {
  spec entry = node.entry(index)
  spec below = spot.child(index, node.size())

  require node.is_sound(spot), 0 <= index < node.size()

  claim has_part(node.text(), node.start(index), entry.text())
  claim entry.size.is_all(entry.text()) and entry.size.bytes > 0 and entry.is_sound(below)
  claim match node.children {
    :chunks(chunks) => chunks[index].has_counts(entry.size)
    :nodes(nodes) => nodes[index].is_sound(below) and nodes[index].total() == entry.size
  }

  entry_is_counted(node.entries()[index], below)
  start_is_position(node, spot, index)
  start_is_position(node, spot, index + 1)
}

pub proof fn node_is_its_entries(node: Node, spot: Spot) {
  claim node.text() == text_in(node.entries())
  claim node.is_sound(spot)
    == (node.is_at(spot.height)
      and node.size() >= spot.min_size()
      and are_sound(node.entries(), spot))

  text_is_in_entries(node)
}

// Entries can be split anywhere but at a seam, which then goes with one of the two sides.
proof fn entries_split(entries: [Entry], spot: Spot, seam: Int, at: Int) {
  require are_mendable(entries, spot, seam), 0 < at < entries.size, at != seam
  claim are_mendable(entries[..at], spot.left(), if seam < at { seam } else { 0 })
  claim are_mendable(entries[at..], spot.right(), if seam < at { 0 } else { seam - at })
  claim text_in(entries) == text_in(entries[..at]) + text_in(entries[at..])
}

proof fn halves_are_sound(left: Node, right: Node, spot: Spot) {
  spec all = left.entries() + right.entries()

  require left.is_at(spot.height), right.is_at(spot.height), are_sound(all, spot)
  require left.size() >= spot.left().min_size(), right.size() >= spot.right().min_size()

  claim are_halves(left, right, text_in(all), spot)

  entries_split(all, spot, 0, left.size())
  node_is_its_entries(left, spot.left())
}

proof fn run_is_replaced(was: [Entry], spot: Spot, from: Int, to: Int, added: [Entry]) {
  spec now = was[..from] + added + was[to..]

  require 0 <= from < to <= was.size, are_sound_outside(was, spot, from, to), added.size > 0
  require every k in 0..added.size { added[k].is_sound(spot.child(from + k, now.size)) }

  claim are_sound(now, spot)
}

proof fn text_is_replaced(was: [Entry], from: Int, to: Int, added: [Entry]) {
  spec head = text_in(was[..from])
  spec tail = text_in(was[to..])

  require 0 <= from <= to <= was.size

  claim text_in(was) == head + text_in(was[from..to]) + tail
  claim text_in(was[..from] + added + was[to..]) == head + text_in(added) + tail
}

proof fn insert_keeps_order(was: Starts, now: Starts, size: Int, index: Int, added: Counts) {
  require was.is_ordered(size), 0 <= index <= size < max_children, added.is_valid()
  require every k in 0..=size + 1 {
    if k <= index { now.at(k) == was.at(k) } else { now.at(k).is_sum(was.at(k - 1), added) }
  }

  claim now.is_ordered(size + 1)
}
