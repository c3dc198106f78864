// The counts before each of a node's children, and then those of the whole node.

import masks
import ./counts { Counts, Unit }

// A search compares this many starts at once.
pub const max_children = 16

// Each unit has an array of its own, so that a search compares all of them at once. The first of
// each is 0, and what's past the whole node's counts is ignored.
data Columns<N: Plain> {
  bytes: [N; max_children + 1],
  chars: [N; max_children + 1],
  breaks: [N; max_children + 1],
}

const zeros = [i32(0); max_children + 1]

// `narrow` is half as much to copy and to search. Once a count doesn't fit there, which takes a
// node of 2 GB, all of them are in `wide`.
pub type Starts { narrow: Columns<i32>, wide: Box<Columns<Int>>? = none }

pub inline fn Starts.new() -> Starts {
  Starts { narrow: Columns { bytes: zeros, chars: zeros, breaks: zeros } }
}

pub inline fn Starts.get(self, index: Int) -> Counts {
  if @wide is some(wide) {
    return Counts { bytes: wide.bytes[index], chars: wide.chars[index], breaks: wide.breaks[index] }
  }

  Counts { bytes: @narrow.bytes[index], chars: @narrow.chars[index], breaks: @narrow.breaks[index] }
}

pub inline fn Starts.set(edit self, index: Int, counts: Counts) {
  if @wide is none and i32.of(counts.bytes) is some(bytes) {
    @narrow.bytes[index] = bytes
    @narrow.chars[index] = i32(counts.chars)
    @narrow.breaks[index] = i32(counts.breaks)
  } else {
    @set_wide(index, counts)
  }
}

fn Starts.set_wide(edit self, index: Int, counts: Counts) {
  var wide = @wide.take() else Box.of(Columns {
    bytes: widened(@narrow.bytes),
    chars: widened(@narrow.chars),
    breaks: widened(@narrow.breaks),
  })

  wide.bytes[index] = counts.bytes
  wide.chars[index] = counts.chars
  wide.breaks[index] = counts.breaks
  @wide = wide
}

fn widened(column: [i32; max_children + 1]) -> [Int; max_children + 1] {
  var wide = [0; max_children + 1]
  for k, count in column { wide[k] = count }
  wide
}

// Returns the index of the child that has a byte, character or break, which must be in the node.
pub inline fn Starts.find(self, unit: Unit, position: Int) -> Int {
  if @wide is not none {
    var index = 0
    while @get(index + 1).get(unit) <= position { index += 1 }
    return index
  }

  narrow = i32(position)
  later = match unit {
    :bytes => masks.bitmask_x16(k => @narrow.bytes[k + 1] > narrow)
    :chars => masks.bitmask_x16(k => @narrow.chars[k + 1] > narrow)
    :breaks => masks.bitmask_x16(k => @narrow.breaks[k + 1] > narrow)
  }

  later.trailing_zeros()
}

// Sets the starts from `to` on to those of `source` from `first` to `last`, plus `shift`.
pub inline fn Starts.copy_from(
  edit self,
  to: Int,
  source: Starts,
  first: Int,
  last: Int,
  shift: Counts,
) {
  for k in first..=last { @set(to + k - first, source.get(k).plus(shift)) }
}

// Does the same within these starts.
pub inline fn Starts.move(edit self, to: Int, first: Int, last: Int, shift: Counts) {
  if to <= first {
    for k in first..=last { @set(to + k - first, @get(k).plus(shift)) }
  } else {
    for k in reverse first..=last { @set(to + k - first, @get(k).plus(shift)) }
  }
}
