// Lemmas about trees. Nothing here is compiled.
part of tree

// Each level above the first at least quadruples the size, so the height is logarithmic.
pub proof fn height_is_logarithmic(tree: Tree) {
  claim if tree.height > 0 { tree.counts.bytes >= 512 * 4.power(tree.height - 1) }

  if tree.body is :branch(children) {
    full_tree_is_large(children[0])
    full_tree_is_large(children[1])
    prove text_of(children.value)
      == children[0].text() + children[1].text() + text_of(children.value[2..])
  }
}

proof fn full_tree_is_large(tree: Tree) {
  require tree.is_full_enough()
  claim tree.counts.bytes >= 256 * 4.power(tree.height)
  decreases tree.height

  if tree.body is :branch(children) {
    prove every child in children.value {
      child.counts.bytes >= 256 * 4.power(tree.height - 1)
    } by {
      full_tree_is_large(child)
    }

    sizes_add_up(children.value, 256 * 4.power(tree.height - 1))
  }
}

proof fn sizes_add_up(trees: [Tree], least: Int) {
  require every tree in trees { tree.counts.bytes >= least }
  claim text_of(trees).size >= trees.size * least

  if trees.size > 0 { sizes_add_up(trees[..trees.size - 1], least) }
}

proof fn split_around(trees: [Tree], index: Int) {
  require 0 <= index < trees.size
  claim text_of(trees)
    == text_of(trees[..index]) + trees[index].text() + text_of(trees[index + 1..])
}

// An edit within one child is that same edit of all the children's text.
proof fn edit_in_child(was: [Tree], now: [Tree], index: Int, start: Int, end: Int, text: [u8]) {
  spec before = text_of(was[..index])

  require 0 <= index < was.size and now.size == was.size
  require now[..index] == was[..index] and now[index + 1..] == was[index + 1..]
  require before.size <= start <= end <= before.size + was[index].text().size
  require now[index].text()
    == was[index].text()[..start - before.size] + text + was[index].text()[end - before.size..]

  claim text_of(now) == text_of(was)[..start] + text + text_of(was)[end..]
  claim text_of(was) == before + was[index].text() + text_of(was[index + 1..])
  claim text_of(now) == before + now[index].text() + text_of(was[index + 1..])

  split_around(was, index)
  split_around(now, index)
}
