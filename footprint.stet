// Estimates of the memory that blocks and nodes take, and the limits that follow from them.
//
// They're for 64-bit native builds. The bound on a rope's memory is proved over these numbers, and
// test/bound.stet checks it against what's really allocated.

import ./starts { max_children, min_children }

// The memory of each record's own fields, rounded up to a multiple of 16.
pub const block_header = 80
pub const guide_memory = 80
const node_header = 272

// A node lists chunks, which take this much each, or else nodes, which take less.
const child_memory = 16

// The memory of a node and of its list of children, when that's full.
pub const node_memory = node_header + max_children * child_memory

// The most memory that the allocator takes for this many bytes. It rounds small sizes up.
pub inline fn allocated(size: Int) -> Int { size + min(size, 1024) / 4 + 16 }

// A lean chunk takes at most this much memory for each byte of its text, counting its share of the
// nodes. A rope may take ten times its text, and the rest is for the nodes on its edges.
pub const max_bloat = 9

// The shares of the fewest children pay for their node, and leave one share for the node above.
pub const share_of_nodes = node_memory / (min_children - 1)

// A shorter chunk isn't lean, even in a block of its own. There it costs `chunk_overhead`, plus the
// 5/4 of its size that `allocated` adds, and this is where `max_bloat` times its size covers that.
pub const min_lean = (4 * chunk_overhead).ceil_div(4 * max_bloat - 5)
const chunk_overhead = block_header + allocated(0) + share_of_nodes
