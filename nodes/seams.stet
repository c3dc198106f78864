// Mends the seam where two edges meet, whose nodes may have too few children to be inside a tree.
//
// On each level, the two nodes at the seam are merged or share their children. At the bottom, the
// two chunks there are made lean. Merging also does away with a root that isn't needed.
part of node

// Mending a seam takes at most two of a node's children, so this many is enough to start with.
const roomy = min_children + 2

// Fills out the nodes that used to be on two edges, which now meet before the child at `seam`.
// This node may lose two children, so it has to be `roomy`, or else on an edge itself.
fn Node.mend(edit self, seam: Int, spot: ProofOnly<Spot>) {
  spec height = spot.height

  proved require @has_seam(seam, spot) and (@size() >= roomy or spot.is_edge())
  decreases (height, 2)
  claim @holds(text_in((old self).entries()), spot) and @total() == (old self).total()
  claim (old self).size() - 2 <= @size() <= (old self).size()
  claim never panics except ["deep recursion"]
  claim terminates

  if @children is :chunks(_) {
    proof seam_is_in_chunks(@entries(), spot, seam)
    return @make_lean(seam - 1, seam + 1, spot)
  }

  // The seam is moved inside one roomy child, which is then mended in the same way.
  proof seam_is_in_pair(self, spot, seam)
  inner = @nodes()[seam - 1].size()
  both = inner + @nodes()[seam].size()
  if both < roomy and @size() > 2 {
    // allow(deep-input): this recurses for each level, and a tree has at most `max_height` of them.
    @mend_thin(seam - 1, inner, both, spot)
  } else if both <= max_children {
    @merge(seam - 1, inner, spot)
  } else {
    kept = if 2 * inner <= both { max(inner + 1, roomy) } else { min(inner - 1, both - roomy) }
    @share(seam - 1, kept, inner, spot)
  }

  proof node_is_its_entries(self, spot)
}

// The children at `index` and after it have too few between them, so they get more from a neighbor.
fn Node.mend_thin(edit self, index: Int, inner: Int, both: Int, spot: ProofOnly<Spot>) {
  spec height = spot.height

  proved require @has_seam_in_pair(index, inner, spot) and @size() > 2
  proved require @pair(index).size == both < roomy
  decreases (height, 1)
  claim @is_mended(old self, spot) and (old self).size() - 2 <= @size() <= (old self).size()
  claim never panics except ["deep recursion"]
  claim terminates

  @merge(index, none, spot)
  proof seam_is_in_merger(old self, self, spot, index, inner)
  if index + 1 < @size() {
    if both + @nodes()[index + 1].size() <= max_children { return @merge(index, inner, spot) }
    return @share(index, roomy, inner, spot)
  }

  earlier = @nodes()[index - 1].size()
  if earlier + both <= max_children { return @merge(index - 1, earlier + inner, spot) }
  @share(index - 1, earlier + both - roomy, earlier + inner, spot)
}

// Makes one child node of the one at `index` and the next, and then mends any seam in it. That's
// done here since each edit of a Frozen moves the whole node twice.
inline fn Node.merge(edit self, index: Int, seam: Int?, spot: ProofOnly<Spot>) {
  spec height = spot.height
  spec pair = (old self).pair(index)

  proved require @is_sound_around(index, spot) and pair.size <= max_children
  proved require if seam is some(at) {
    @has_seam_in_pair(index, at, spot)
      and (pair.size >= roomy or spot.pair(index, @size()).is_edge())
  }

  decreases (height, 0)
  claim @replaces_pair(old self, index, [@child(index).as_entry()])
    and @size() == (old self).size() - 1
  claim @child(index).is_at(spot.height - 1)
  claim if seam is none { @child(index).entries() == pair } else { @is_mended(old self, spot) }
  claim never panics except ["deep recursion"]
  claim terminates

  below: ProofOnly<Spot> = proof_only(spot.pair(index, @size()))
  var right = @nodes().remove(index + 1).into_owned()
  @remove_start(index + 1)
  @nodes()[index].edit_value(left => absorb(edit left, edit right, seam, below))

  proof {
    merger_has_entries(old self, self, index)
    if seam is not none { merger_is_mended(old self, self, spot, index) }
  }
}

inline fn absorb(edit left: Node, edit right: Node, seam: Int?, spot: ProofOnly<Spot>) {
  spec height = spot.height
  spec all = (old left).entries() + (old right).entries()

  proved require are_siblings(left, right) and left.is_at(spot.height) and all.size <= max_children
  proved require if seam is some(at) {
    share_seam(left, right, at, spot) and (all.size >= roomy or spot.is_edge())
  }

  decreases (height, 3)
  claim left.is_at(spot.height) and left.total().is_sum((old left).total(), (old right).total())
  claim if seam is none { left.entries() == all } else { left.holds(text_in(all), spot) }
  claim never panics except ["deep recursion"]
  claim terminates

  divide(edit left, edit right, left.size() + right.size())
  if seam is some(at) { left.mend(at, spot) }
}

// Leaves the child at `index` with `kept` of its own and the next one's children, and mends the
// seam among those.
fn Node.share(edit self, index: Int, kept: Int, seam: Int, spot: ProofOnly<Spot>) {
  spec height = spot.height

  proved require @has_seam_in_pair(index, seam, spot) and can_share(@pair(index).size, kept, seam)
  decreases (height, 0)
  claim @is_mended(old self, spot) and @size() == (old self).size()
  claim never panics except ["deep recursion"]
  claim terminates

  below: ProofOnly<Spot> = proof_only(spot.pair(index, @size()))
  @nodes().edit_two(index, index + 1, (a, b) => {
    a.edit_value(left => b.edit_value(right => mend_pair(edit left, edit right, kept, seam, below)))
  })

  @starts.set(index + 1, @before(index).plus(@nodes()[index].counts()))
  proof shared_pair_is_mended(old self, self, spot, index)
}

inline fn mend_pair(
  edit left: Node,
  edit right: Node,
  kept: Int,
  seam: Int,
  spot: ProofOnly<Spot>,
) {
  spec height = spot.height
  spec all = (old left).entries() + (old right).entries()

  proved require share_seam(left, right, seam, spot) and can_share(all.size, kept, seam)
  decreases (height, 4)
  claim are_halves(left, right, text_in(all), spot)
  claim have_same_total(left, right, old left, old right)
  claim never panics except ["deep recursion"]
  claim terminates

  if left.size() + right.size() == 2 * max_children {
    return mend_between_full(edit left, edit right, spot)
  }

  divide(edit left, edit right, kept)
  proof {
    entries_split(all, spot, seam, kept)
    node_is_its_entries(right, spot.right())
  }

  if seam < kept {
    left.mend(seam, proof_only(spot.left()))
  } else {
    right.mend(seam - kept, proof_only(spot.right()))
  }
}

// Neither node has room for the seam, so a third holds it for a while.
fn mend_between_full(edit left: Node, edit right: Node, spot: ProofOnly<Spot>) {
  spec height = spot.height
  spec all = (old left).entries() + (old right).entries()

  proved require share_seam(left, right, max_children, spot)
  proved require left.size() == max_children and right.size() == max_children
  decreases (height, 3)
  claim are_halves(left, right, text_in(all), spot)
  claim have_same_total(left, right, old left, old right)
  claim never panics except ["deep recursion"]
  claim terminates

  var middle = left.empty_sibling()
  divide(edit left, edit middle, max_children - roomy / 2)
  divide(edit middle, edit right, roomy)
  spec (from, to) = (left.size(), left.size() + roomy)
  prove left.entries() == all[..from]
    and middle.entries() == all[from..to]
    and right.entries() == all[to..]

  proof middle_has_seam(all, spot, max_children, from, to)
  middle.mend(roomy / 2, proof_only(spot.left().right()))
  proof middle_is_mended(all, spot, max_children, from, to, middle)

  divide(edit left, edit middle, max_children)
  divide(edit middle, edit right, 0)
  proof halves_are_sound(left, right, spot)
}

// Whether the node's children are one node, or two that would fit in one.
pub fn Node.children_fit_in_one(self) -> Bool {
  claim result == @is_needless()

  match @children {
    :nodes([_]) => true
    :nodes([left, right]) => left.size() + right.size() <= max_children
    else => false
  }
}

// Makes one node of the one or two child nodes.
pub fn Node.merge_all(edit self, spot: ProofOnly<Spot>) -> Frozen<Node> {
  proved require @is_sound(spot) and spot == Spot.root(spot.height) and @is_needless()
  claim result.holds((old self).text(), Spot.root(spot.height - 1))
  claim never panics except ["deep recursion"]
  claim terminates

  proof top_is_needless(self, spot)
  if @size() > 1 { @merge(0, none, spot) }
  proof node_is_its_entries(@child(0), Spot.root(spot.height - 1))
  @nodes().remove(0)
}

// The claims are written in terms of these definitions, which are never compiled.

spec fn Node.has_seam(self, seam: Int, spot: Spot) -> Bool {
  @is_at(spot.height) and 0 < seam < @size() and are_mendable(@entries(), spot, seam)
}

// The children of the child at `index`, and then those of the next.
spec fn Node.pair(self, index: Int) -> [Entry] {
  @child(index).entries() + @child(index + 1).entries()
}

// The spot that those two children share.
spec fn Spot.pair(self, index: Int, size: Int) -> Spot { @child(index, size - 1) }

// Whether the entries are sound, apart from those in a range.
spec fn are_sound_outside(entries: [Entry], spot: Spot, from: Int, to: Int) -> Bool {
  opaque

  spot.height > 0 and every k in 0..entries.size {
    from <= k < to or entries[k].is_sound(spot.child(k, entries.size))
  }
}

// Whether the node would be sound if the child at `index` and the next were.
spec fn Node.is_sound_around(self, index: Int, spot: Spot) -> Bool {
  (left, right) = (@child(index), @child(index + 1))
  @is_at(spot.height)
    and 0 <= index < @size() - 1
    and are_sound_outside(@entries(), spot, index, index + 2)
    and are_siblings(left, right)
    and left.is_at(spot.height - 1)
    and @start(index + 1).is_sum(@start(index), left.total())
    and @start(index + 2).is_sum(@start(index + 1), right.total())
}

// Whether two neighbors' children would be sound if the seam among them were mended.
spec fn share_seam(left: Node, right: Node, seam: Int, spot: Spot) -> Bool {
  are_siblings(left, right)
    and left.is_at(spot.height)
    and 0 < seam < left.size() + right.size()
    and are_mendable(left.entries() + right.entries(), spot, seam)
}

spec fn Node.has_seam_in_pair(self, index: Int, seam: Int, spot: Spot) -> Bool {
  @is_sound_around(index, spot)
    and share_seam(@child(index), @child(index + 1), seam, spot.pair(index, @size()))
}

// Whether dividing `both` children at `kept` leaves the seam in a roomy node, and the other node
// full enough. Two full nodes are mended in another way.
spec fn can_share(both: Int, kept: Int, seam: Int) -> Bool {
  if both == 2 * max_children { return seam == max_children }
  min_children <= kept <= max_children
    and min_children <= both - kept <= max_children
    and ((seam < kept and kept >= roomy) or (seam > kept and both - kept >= roomy))
}

// Whether the node has the text that it had, and its children are now sound.
spec fn Node.is_mended(self, was: Node, spot: Spot) -> Bool {
  @is_at(spot.height)
    and are_sound(@entries(), spot)
    and @text() == was.text()
    and @total() == was.total()
}

// Whether one node could take the place of this one and all of its children.
pub spec fn Node.is_needless(self) -> Bool {
  not @is_lowest()
    and (@size() == 1 or (@size() == 2 and @child(0).size() + @child(1).size() <= max_children))
}
