// Joins two trees, by attaching the lower one to an edge of the higher.
part of node

// Adds a subtree at one side of the node that's `depth` levels down on that edge. If this node has
// no room for the result, returns another that goes beside it. The subtree is taken out of an
// optional, since a closure would copy it, and its edge couldn't then be changed in place.
pub fn Node.attach(
  edit self,
  side: Side,
  depth: Int,
  counts: Counts,
  edit subtree: Child?,
  spot: ProofOnly<Spot>,
) -> Frozen<Node>? {
  spec added = Entry { child: (old subtree) else (old self).as_entry().child, size: counts }

  proved require @is_sound(spot) and 0 <= depth < spot.height and subtree is not none
  proved require @can_attach(side, added, spot.height - 1 - depth, spot)
  decreases depth
  claim @has_grown(result, side, side.add((old self).text(), added.text()), spot)
  claim never panics except ["deep recursion"]
  claim terminates

  if depth <= 0 {
    return @attach_here(side, counts, subtree.take() else panic("there's a subtree to add"), spot)
  }

  edge = if side is :front { 0 } else { @size() - 1 }
  below: ProofOnly<Spot> = proof_only(spot.child(edge, @size()))
  spec grown = side.add(@child(edge).text(), added.text())
  proof {
    entry_is_counted(added, Spot.root(spot.height - 1 - depth))
    child_is_part(self, spot, edge)
    edge_is_extended(self, spot, side, edge, added.text())
  }

  overflow =
    @nodes()[edge].edit_value(it => it.attach(side, depth - 1, counts, edit subtree, below))
  proof child_has_grown(old self, self, spot, edge, overflow, side, grown)
  @recount(edge)
  @add_or_overflow(side, try overflow, spot)
}

inline fn Node.add_or_overflow(
  edit self,
  side: Side,
  take node: Frozen<Node>,
  spot: ProofOnly<Spot>,
) -> Frozen<Node>? {
  spec all = side.add((old self).entries(), [(old node).as_entry()])

  proved require @can_grow_to(all, node, spot) and spot.half(side).is_edge()
  claim @has_grown(result, side, text_in(all), spot)
  claim never panics

  if @size() < max_children {
    @add(side, node.counts(), :node(node))
    proof node_is_its_entries(self, spot)
    return none
  }

  var beside = @empty_sibling()
  beside.add(side, node.counts(), :node(node))
  proof if side is :front {
    halves_are_sound(beside, self, spot)
  } else {
    halves_are_sound(self, beside, spot)
  }

  Frozen.of(beside)
}

inline fn Node.attach_here(
  edit self,
  side: Side,
  counts: Counts,
  take child: Child,
  spot: ProofOnly<Spot>,
) -> Frozen<Node>? {
  spec added = Entry { child: old child, size: counts }

  proved require @is_sound(spot) and @can_attach(side, added, spot.height - 1, spot)
  claim @has_grown(result, side, side.add((old self).text(), added.text()), spot)
  claim never panics except ["deep recursion"]
  claim terminates

  if @size() < max_children {
    @add_and_mend(side, counts, child, spot)
    return none
  }

  // Only the child at the seam moves, so a tree that grows at one end is left with full nodes.
  var beside = @empty_sibling()
  match side {
    :front => divide(edit beside, edit self, 1)
    :back => divide(edit self, edit beside, max_children - 1)
  }

  proof {
    node_is_its_entries(old self, spot)
    if side is :front {
      halves_are_sound(beside, self, spot)
    } else {
      halves_are_sound(self, beside, spot)
    }
  }

  beside.add_and_mend(side, counts, child, proof_only(spot.half(side)))
  Frozen.of(beside)
}

pub fn Node.add_and_mend(
  edit self,
  side: Side,
  counts: Counts,
  take child: Child,
  spot: ProofOnly<Spot>,
) {
  spec added = Entry { child: old child, size: counts }

  proved require @is_sound(spot)
    and @size() < max_children
    and @can_attach(side, added, spot.height - 1, spot)
  claim @holds(side.add((old self).text(), added.text()), spot) and @size() <= (old self).size() + 1
  claim never panics except ["deep recursion"]
  claim terminates

  proof edges_meet(self, spot, side, added)
  @add(side, counts, child)
  @mend(if side is :front { 1 } else { @size() - 1 }, spot)
}

// The claims are written in terms of these definitions, which are never compiled.

// Whether the node is on that edge of its tree, and `added` is all of another that isn't too large.
pub spec fn Node.can_attach(self, side: Side, added: Entry, height: Int, spot: Spot) -> Bool {
  spot.half(side).is_edge()
    and added.is_sound(Spot.root(height))
    and @total().bytes + added.size.bytes <= Int.max_value()
}
