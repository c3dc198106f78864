import sim
import ./helpers { expect_sound_node }

// Returns a node whose levels have these sizes from the top down, and adds its text to `text`. The
// first and last node of each level may have other sizes, which are in `edge_sizes`.
fn build(
  sizes: [Int],
  edge_sizes: [Int],
  edit text: Text,
  sides: [Side] = [:front, :back],
) -> Node {
  size = if sides.is_empty() { sizes[0] } else { edge_sizes[0] }
  var node = Node {
    starts: Starts.new(),
    children: if sizes.size == 1 { :chunks([]) } else { :nodes([]) },
  }

  for index in 0..size {
    on_edges = sides.filter(side => index == if side is :front { 0 } else { size - 1 })
    if sizes.size == 1 {
      // Only a chunk on an edge may be too short to be lean.
      padding = if on_edges.is_empty() { min_lean } else { 0 }
      piece = "{text.size}é\n" + "a".repeat(padding + text.size % 7 * 15)
      node.add(:back, Counts.of(piece), :chunk(Chunk.of_short(piece)))
      text.add(piece)
    } else {
      child = build(sizes[1..], edge_sizes[1..], edit text, on_edges)
      node.add(:back, child.counts(), :node(Frozen.of(child)))
    }
  }

  node
}

fn text_of(node: Node) -> Text {
  match node.children {
    :chunks(chunks) =>
      List.filled_by(chunks.size, k => copy chunks[k].text(0, node.counts_of(k).bytes)).join("")
    :nodes(nodes) => nodes.map(child => text_of(child)).join("")
  }
}

test "a search finds the child that has each byte, character and break" {
  var text = ""
  node = build([0], [each(1, 5, 16)], edit text)
  unit = each(Unit.all)
  for position in 0..node.counts().get(unit) {
    index = node.find(unit, position)
    expect node.before(index).get(unit) <= position < node.before(index + 1).get(unit)
  }
}

test "a part of a node has that part of its text" (a: u16, b: u16) {
  var text = ""
  node = build([0, 4, 5], [3, 4, 5], edit text)
  start = text.first_bytes(min(a % text.size, b % text.size))
  end = text.first_bytes(max(a % text.size, b % text.size) + 2)
  part = node.part(Counts.of(start), Counts.of(end), proof_only(Spot.root(3)))
  expect text_of(part) == end[start.size..]
  expect_sound_node(part, 3)
}

type Inner = Int where min_children <= it <= max_children
type Edge = Int where 1 <= it <= max_children

fn expect_attaches(sizes: [Int; 2], tall: [Int; 3], short: [Int], side: Side) {
  var first = "", second = ""
  var node = build([0, sizes[0], sizes[1]], tall, edit first)
  added = build(sizes[2 - short.size..], short, edit second)
  var subtree: Child? = :node(Frozen.of(added))
  beside = node.attach(side, 2 - short.size, added.counts(), edit subtree, proof_only(Spot.root(3)))

  var root = Node.of(node.counts(), :node(Frozen.of(node)))
  if beside is some(other) { root.add(side, other.counts(), :node(other)) }
  expect text_of(root) == if side is :front { second + first } else { first + second }
  expect_sound_node(root, 4)
}

test "edges of any sizes are mended where they meet" (
  sizes: [Inner; 2],
  tall: [Edge; 3],
  short: [Edge; 2],
  side: Side,
  is_low: Bool,
) {
  added: List<Int> = if is_low { [short[0]] } else { [short[0], short[1]] }
  expect_attaches([sizes[0], sizes[1]], [tall[0], tall[1], tall[2]], added, side)
}

test "the thinnest and the fullest edges are mended" {
  expect_attaches(
    [each(4, 16), each(4, 16)],
    [each(2, 16), each(1, 2, 16), each(1, 16)],
    [each(2, 16), each(1, 16)],
    each(Side.all),
  )
}

test "a full node takes no more memory than its estimate" {
  var text = ""
  node = build([0], [max_children], edit text)
  expect 0 < sim.bytes_allocated(() => { _ = Frozen.of(copy node) }) <= node_memory
}
