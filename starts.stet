// The counts before each of a node's children, and then those of the whole node.

import masks
import ./counts { Counts, Unit }

// A search compares this many starts at once.
pub const max_children = 16

// A node has at least this many children, unless it's on one of the tree's edges.
pub const min_children = 4

// Each unit has an array of its own, so that a search compares all of them at once. The first of
// each is 0, and what's past the whole node's counts is ignored.
data Columns<N: Plain> {
  bytes: [N; max_children + 1],
  chars: [N; max_children + 1],
  breaks: [N; max_children + 1],
}

const zeros = [i32(0); max_children + 1]

// `narrow` is half as much to copy and to search. Once a count doesn't fit there, which takes a
// node of 2 GB, all of them are in `wide`.
pub type Starts { narrow: Columns<i32>, wide: Box<Columns<Int>>? = none }

pub inline fn Starts.new() -> Starts {
  claim result.at(0) == Counts {}

  Starts { narrow: Columns { bytes: zeros, chars: zeros, breaks: zeros } }
}

pub inline fn Starts.get(self, index: Int) -> Counts {
  proved require 0 <= index <= max_children
  claim result == @at(index)

  if @wide is some(wide) {
    return Counts { bytes: wide.bytes[index], chars: wide.chars[index], breaks: wide.breaks[index] }
  }

  Counts { bytes: @narrow.bytes[index], chars: @narrow.chars[index], breaks: @narrow.breaks[index] }
}

pub inline fn Starts.set(edit self, index: Int, counts: Counts) {
  proved require 0 <= index <= max_children and counts.is_valid()
  claim @at(index) == counts
  claim every k in 0..=max_children { k == index or @at(k) == (old self).at(k) }
  claim never panics

  if @wide is none and i32.of(counts.bytes) is some(bytes) {
    @narrow.bytes[index] = bytes
    @narrow.chars[index] = i32(counts.chars)
    @narrow.breaks[index] = i32(counts.breaks)
  } else {
    @set_wide(index, counts)
  }
}

fn Starts.set_wide(edit self, index: Int, counts: Counts) {
  proved require 0 <= index <= max_children
  claim @at(index) == counts
  claim every k in 0..=max_children { k == index or @at(k) == (old self).at(k) }
  claim never panics

  var wide = @wide.take() else Box.of(Columns {
    bytes: widened(@narrow.bytes),
    chars: widened(@narrow.chars),
    breaks: widened(@narrow.breaks),
  })

  wide.bytes[index] = counts.bytes
  wide.chars[index] = counts.chars
  wide.breaks[index] = counts.breaks
  @wide = wide
}

fn widened(column: [i32; max_children + 1]) -> [Int; max_children + 1] {
  claim every k in 0..=max_children { result[k] == column[k] }

  var wide = [0; max_children + 1]
  for k, count in column { wide[k] = count }
  wide
}

// Returns the index of the child that has a byte, character or break, which must be in the node.
pub inline fn Starts.find(self, unit: Unit, position: Int) -> Int {
  proved require position >= 0 and any k in 1..=max_children { position < @at(k).get(unit) }
  claim 0 <= result < max_children and position < @at(result + 1).get(unit)
  claim every k in 1..=result { @at(k).get(unit) <= position }
  claim never panics
  claim terminates

  if @wide is not none {
    var index = 0
    while @get(index + 1).get(unit) <= position {
      decreases max_children - index

      index += 1
    }

    return index
  }

  narrow = i32(position)
  later = match unit {
    :bytes => masks.bitmask_x16(k => @narrow.bytes[k + 1] > narrow)
    :chars => masks.bitmask_x16(k => @narrow.chars[k + 1] > narrow)
    :breaks => masks.bitmask_x16(k => @narrow.breaks[k + 1] > narrow)
  }

  later.trailing_zeros()
}

// Sets the starts from `to` on to those of `source` from `first` to `last`, plus `shift`.
pub inline fn Starts.copy_from(
  edit self,
  to: Int,
  source: Starts,
  first: Int,
  last: Int,
  shift: Counts,
) {
  proved require 0 <= first <= last + 1 and last <= max_children
  proved require 0 <= to and to + last - first <= max_children
  proved require every k in first..=last { source.at(k).can_add(shift) }
  claim @is_copy(old self, to, source, first, last, shift)
  claim never panics

  for k in first..=last { @set(to + k - first, source.get(k).plus(shift)) }
}

// Does the same within these starts.
pub inline fn Starts.move(edit self, to: Int, first: Int, last: Int, shift: Counts) {
  proved require 0 <= first <= last + 1 and last <= max_children
  proved require 0 <= to and to + last - first <= max_children
  proved require every k in first..=last { @at(k).can_add(shift) }
  claim @is_copy(old self, to, old self, first, last, shift)
  claim never panics

  if to <= first {
    for k in first..=last {
      invariant @is_copy(old self, to, old self, first, k - 1, shift)

      @set(to + k - first, @get(k).plus(shift))
    }
  } else {
    for k in reverse first..=last {
      invariant @is_copy(old self, to + k + 1 - first, old self, k + 1, last, shift)

      @set(to + k - first, @get(k).plus(shift))
    }
  }
}

// The claims are written in terms of these definitions, which are never compiled.

// A start, in whichever form it's kept.
pub spec fn Starts.at(self, index: Int) -> Counts {
  opaque

  if not 0 <= index <= max_children { return Counts {} }
  if @wide is some(wide) {
    return Counts { bytes: wide.bytes[index], chars: wide.chars[index], breaks: wide.breaks[index] }
  }

  Counts { bytes: @narrow.bytes[index], chars: @narrow.chars[index], breaks: @narrow.breaks[index] }
}

// Whether these are the starts that `copy_from` makes of `was`.
pub spec fn Starts.is_copy(
  self,
  was: Starts,
  to: Int,
  source: Starts,
  first: Int,
  last: Int,
  shift: Counts,
) -> Bool {
  every k in 0..=max_children {
    if to <= k <= to + last - first {
      @at(k).is_sum(source.at(k - to + first), shift)
    } else {
      @at(k) == was.at(k)
    }
  }
}

// Whether the starts of `size` children, and then the end of the last, go up from zero.
pub spec fn Starts.is_ordered(self, size: Int) -> Bool {
  opaque

  claim if result {
    0 <= size <= max_children and @at(0) == Counts {} and @at(size).is_valid()
  }

  claim if result {
    every k in 0..=size { @at(k).is_valid() and @at(k).precedes(@at(size)) }
  }

  0 <= size <= max_children and @at(0) == Counts {} and every j in 0..=size {
    every i in 0..=j { @at(i).precedes(@at(j)) }
  }
}
