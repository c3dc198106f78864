// Lemmas about mending the seam where two edges meet.
part of node

proof fn edges_meet(node: Node, spot: Spot, side: Side, added: Entry) {
  spec all = side.add(node.entries(), [added])

  require node.is_sound(spot), node.can_attach(side, added, spot.height - 1, spot)

  claim are_mendable(all, spot, if side is :front { 1 } else { node.size() })
  claim text_in(all) == side.add(node.text(), added.text())
  claim added.size.is_valid() and node.is_lowest() == (added.child is :chunk(_))

  node_is_its_entries(node, spot)
  if side is :back { seam_is_between(node.entries(), [added], spot) }
}

proof fn seam_is_between(left: [Entry], right: [Entry], spot: Spot) {
  require left.size > 0, are_sound(left, Spot { ..spot, is_last: true })
  require right.size > 0, are_sound(right, Spot { ..spot, is_first: true })
  claim are_mendable(left + right, spot, left.size)
  claim text_in(left + right) == text_in(left) + text_in(right)
}

// A seam between two children is also one among their own children.
proof fn seam_is_in_pair(node: Node, spot: Spot, seam: Int) {
  require node.has_seam(seam, spot), not node.is_lowest()
  claim node.has_seam_in_pair(seam - 1, node.child(seam - 1).size(), spot)
  claim node.text() == text_in(node.entries())

  (left, right, below) = (node.child(seam - 1), node.child(seam), spot.pair(seam - 1, node.size()))
  text_is_in_entries(node)
  unfold are_mendable(node.entries(), spot, seam)
  prove are_sound_outside(node.entries(), spot, seam - 1, seam + 1)
  prove node.entries()[seam - 1].is_sound(Spot { ..below, is_last: true })
  prove node.entries()[seam].is_sound(Spot { ..below, is_first: true })
  node_is_its_entries(left, Spot { ..below, is_last: true })
  node_is_its_entries(right, Spot { ..below, is_first: true })
  seam_is_between(left.entries(), right.entries(), below)
}

proof fn merger_has_entries(was: Node, now: Node, index: Int) {
  require was.is_ordered(), now.is_ordered(), now.is_lowest() == was.is_lowest()
  require 0 <= index < now.size() == was.size() - 1
  require every k in 0..=now.size() {
    now.start(k) == was.start(if k <= index { k } else { k + 1 })
  }

  require every k in 0..now.size() {
    k == index or now.children.get(k) == was.children.get(if k < index { k } else { k + 1 })
  }

  claim now.replaces_pair(was, index, [now.entry(index)])

  prove every k in 0..now.size() {
    k == index or now.entry(k) == was.entry(if k < index { k } else { k + 1 })
  }
}

proof fn shared_pair_has_entries(was: Node, now: Node, index: Int) {
  require was.is_ordered(), now.is_lowest() == was.is_lowest()
  require 0 <= index < was.size() - 1, now.size() == was.size()
  require every k in 0..=now.size() { k == index + 1 or now.start(k) == was.start(k) }
  require every k in 0..now.size() {
    index <= k <= index + 1 or now.children.get(k) == was.children.get(k)
  }

  require now.start(index).precedes(now.start(index + 1))
  require now.start(index + 1).precedes(now.start(index + 2))

  claim now.replaces_pair(was, index, [now.entry(index), now.entry(index + 1)])

  prove now.is_ordered()
}

proof fn pair_keeps_text(was: Node, now: Node, index: Int, added: [Entry]) {
  require now.replaces_pair(was, index, added)
  require text_in(added) == was.entry(index).text() + was.entry(index + 1).text()
  claim now.text() == was.text()

  text_is_in_entries(was)
  text_is_replaced(was.entries(), index, index + 2, added)
}

proof fn pair_is_replaced(was: Node, now: Node, spot: Spot, index: Int, added: [Entry]) {
  require was.is_at(spot.height), are_sound_outside(was.entries(), spot, index, index + 2)
  require now.replaces_pair(was, index, added), added.size > 0
  require every k in 0..added.size { added[k].is_sound(spot.child(index + k, now.size())) }
  require text_in(added) == was.entry(index).text() + was.entry(index + 1).text()
  claim now.is_mended(was, spot)

  pair_keeps_text(was, now, index, added)
  run_is_replaced(was.entries(), spot, index, index + 2, added)
}

proof fn pair_has_text(node: Node, index: Int) {
  require not node.is_lowest(), 0 <= index < node.size() - 1
  claim text_in(node.pair(index)) == node.entry(index).text() + node.entry(index + 1).text()

  text_is_in_entries(node.child(index))
}

proof fn merger_is_mended(was: Node, now: Node, spot: Spot, index: Int) {
  spec merged = now.child(index)

  require was.is_sound_around(index, spot), now.replaces_pair(was, index, [merged.as_entry()])
  require merged.holds(text_in(was.pair(index)), spot.pair(index, was.size()))

  claim now.is_mended(was, spot)

  pair_has_text(was, index)
  pair_is_replaced(was, now, spot, index, [merged.as_entry()])
}

proof fn shared_pair_is_mended(was: Node, now: Node, spot: Spot, index: Int) {
  spec left = now.child(index)
  spec right = now.child(index + 1)
  spec below = spot.pair(index, was.size())

  require was.is_sound_around(index, spot), not now.is_lowest(), now.size() == was.size()
  require every k in 0..=now.size() { k == index + 1 or now.start(k) == was.start(k) }
  require every k in 0..now.size() {
    index <= k <= index + 1 or now.children.get(k) == was.children.get(k)
  }

  require now.start(index + 1).is_sum(was.start(index), left.total())
  require have_same_total(left, right, was.child(index), was.child(index + 1))
  require are_halves(left, right, text_in(was.pair(index)), below)

  claim now.is_mended(was, spot)

  shared_pair_has_entries(was, now, index)
  prove now.entry(index) == left.as_entry() and now.entry(index + 1) == right.as_entry()

  pair_has_text(was, index)
  pair_is_replaced(was, now, spot, index, [left.as_entry(), right.as_entry()])
}

// A merged child that still has a seam in it can be paired with either of its neighbors.
proof fn seam_is_in_merger(was: Node, now: Node, spot: Spot, index: Int, seam: Int) {
  spec merged = now.child(index)

  require was.has_seam_in_pair(index, seam, spot),
    now.replaces_pair(was, index, [merged.as_entry()])
  require merged.is_at(spot.height - 1), merged.entries() == was.pair(index)

  claim now.text() == was.text()
  claim if index + 1 < now.size() {
    now.has_seam_in_pair(index, seam, spot)
      and (now.child(index + 1).size() >= min_children or spot.pair(index, now.size()).is_edge())
  }

  claim if index > 0 {
    now.has_seam_in_pair(index - 1, now.child(index - 1).size() + seam, spot)
      and (now.child(index - 1).size() >= min_children
        or spot.pair(index - 1, now.size()).is_edge())
  }

  pair_has_text(was, index)
  text_is_in_entries(merged)
  pair_keeps_text(was, now, index, [merged.as_entry()])

  unfold are_sound_outside(was.entries(), spot, index, index + 2)
  prove every k in 0..now.size() {
    k == index or now.entries()[k].is_sound(spot.child(k, now.size()))
  }

  prove now.entries()[index] == merged.as_entry()
  if index + 1 < now.size() { seam_is_shared(now, spot, index, seam, index + 1) }
  if index > 0 { seam_is_shared(now, spot, index, seam, index - 1) }
}

proof fn seam_is_shared(node: Node, spot: Spot, index: Int, seam: Int, next: Int) {
  spec neighbor = node.child(next)
  spec first = min(index, next)

  require node.is_at(spot.height), 0 <= index < node.size(), 0 <= next < node.size()
  require next == index - 1 or next == index + 1
  require are_sound_outside(node.entries(), spot, index, index + 1)
  require node.child(index).has_seam(seam, spot.child(index, node.size()))
  require node.entry(index).size == node.child(index).total()

  claim node.has_seam_in_pair(first, if next < index { neighbor.size() + seam } else { seam }, spot)
  claim neighbor.size() >= min_children or spot.pair(first, node.size()).is_edge()

  prove are_sound_outside(node.entries(), spot, first, first + 2)
  prove node.entries()[next].is_sound(spot.child(next, node.size()))
  prove neighbor.is_sound(spot.child(next, node.size()))
    and neighbor.total() == node.entry(next).size
  node_is_its_entries(neighbor, spot.child(next, node.size()))
  entries_join(
    node.child(first).entries(),
    node.child(first + 1).entries(),
    spot.pair(first, node.size()),
    if next < index { neighbor.size() + seam } else { seam },
  )
}

// This undoes `entries_split`.
proof fn entries_join(left: [Entry], right: [Entry], spot: Spot, seam: Int) {
  spec left_seam = if seam < left.size { seam } else { 0 }
  spec right_seam = if seam < left.size { 0 } else { seam - left.size }

  require left.size > 0, right.size > 0, seam != left.size
  require are_mendable(left, spot.left(), left_seam), are_mendable(right, spot.right(), right_seam)

  claim are_mendable(left + right, spot, seam)
}

proof fn middle_has_seam(all: [Entry], spot: Spot, seam: Int, from: Int, to: Int) {
  require are_mendable(all, spot, seam), 0 < from < seam < to < all.size
  claim are_mendable(all[from..to], spot.left().right(), seam - from)
}

proof fn middle_is_mended(all: [Entry], spot: Spot, seam: Int, from: Int, to: Int, middle: Node) {
  spec mended = all[..from] + middle.entries() + all[to..]

  require are_mendable(all, spot, seam), 0 < from < seam < to < all.size
  require middle.holds(text_in(all[from..to]), spot.left().right())

  claim are_sound(mended, spot) and text_in(mended) == text_in(all)

  node_is_its_entries(middle, spot.left().right())
  text_is_replaced(all, from, to, middle.entries())
  unfold are_mendable(all, spot, seam)
}

// The children of a needless root's one or two children would make a root themselves.
proof fn top_is_needless(node: Node, spot: Spot) {
  spec below = Spot.root(spot.height - 1)

  require node.is_sound(spot), spot == Spot.root(spot.height), node.is_needless()

  claim if node.size() == 1 { node.child(0).holds(node.text(), below) }
  claim if node.size() == 2 {
    node.is_sound_around(0, spot)
      and node.pair(0).size > 0
      and are_sound(node.pair(0), below)
      and text_in(node.pair(0)) == node.text()
  }

  text_is_in_entries(node)
  text_of_few(node.entries())
  child_is_part(node, spot, 0)
  if node.size() == 2 {
    child_is_part(node, spot, 1)
    pair_has_text(node, 0)
    entries_join(node.child(0).entries(), node.child(1).entries(), below, 0)
  }
}
