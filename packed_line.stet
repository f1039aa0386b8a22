// A line of moderate width, kept as a sorted list with two bytes for each occupied cell. On a large
// board most of a call's time goes on waiting for memory, so the list is searched by comparing all
// of it in vectors, and not by halves. line.stet says what the calls do.

import masks
import ./tags { Reach, Tag, TaggedCell, empty, max_tag, tag_bits }

// An entry is a cell's offset from the center, with its tag in the low bits.
type Entry = i16
type Offset = Int where -max_offset <= it <= max_offset

const max_offset = (1 << (15 - tag_bits)) - 1

// The furthest that an occupied cell can be from the center. That leaves two empty offsets at each
// end, so the outer one gives the right answers for all the cells beyond it.
pub const radius = max_offset - 2

// Each call reads the whole list, so past about this many cells a tree is faster.
pub const max_cells = 32 * block_size - 1

const block_size = 32
const unused: Entry = i16.max_value()

// The entries are followed by at least one that's unused, and make up a whole number of blocks.
pub type PackedLine { center: Int, entries: List<Entry> }

// The cells have to be in order, and within the radius. The line gets room for one more.
pub fn PackedLine.new(center: Int, cells: [TaggedCell]) -> PackedLine {
  var entries = List.filled((cells.size + 2).round_up(block_size), unused)
  for i, cell in cells { entries[i] = entry(cell.at - center, cell.tag) }
  PackedLine { center, entries }
}

inline fn entry(offset: Offset, tag: Tag) -> Entry { i16((offset << tag_bits) + tag) }

inline fn tag_of(entry: Entry) -> Tag { Int(entry) & max_tag }

inline fn PackedLine.offset_of(self, at: Int) -> Offset {
  if at.checked_sub(@center) is some(offset) and -max_offset <= offset <= max_offset {
    return offset
  }

  if at < @center { -max_offset } else { max_offset }
}

inline fn PackedLine.cell_of(self, entry: Entry) -> Int { @center + (entry >> tag_bits) }

// Returns how many entries are less than the limit, which is the index of the first that isn't.
simd fn rank(entries: [Entry], limit: Entry) -> Size {
  var count = 0, at = 0
  while at + block_size <= entries.size {
    block = entries[at..at + block_size]
    count += masks.bitmask_x32(k => block[k] < limit).count_ones()
    at += block_size
  }

  count
}

pub inline fn PackedLine.is_empty(self) -> Bool { @entries[0] == unused }

pub inline fn PackedLine.has_room(self, at: Int) -> Bool {
  @offset_of(at).abs() <= radius
    and (@entries.size <= max_cells or @entries[max_cells - 1] == unused)
}

pub fn PackedLine.cells(self) -> List<TaggedCell> {
  @entries[..rank(@entries, unused)].map(found => TaggedCell {
    at: @cell_of(found),
    tag: tag_of(found),
  })
}

pub inline fn PackedLine.tag_at(self, at: Int) -> Tag {
  offset = @offset_of(at)
  found = @entries[rank(@entries, entry(offset, empty))]
  if found >> tag_bits == offset and found != unused { tag_of(found) } else { empty }
}

pub inline fn PackedLine.nearest(self, at: Int, sign: Int) -> Int? {
  // No entry has the tag `empty`, so none of them equals this limit.
  index = rank(@entries, entry(min(@offset_of(at) + Int(sign > 0), max_offset), empty))
  found = try @entries.get(index - Int(sign < 0))
  if found == unused { none } else { @cell_of(found) }
}

pub inline fn PackedLine.count_between(self, low: Int, high: Int) -> Int {
  first = min(@offset_of(low) + 1, max_offset)
  rank(@entries, entry(@offset_of(high), empty)) - rank(@entries, entry(first, empty))
}

pub inline fn PackedLine.reach(self, at: Int, tag: Tag) -> Reach {
  offset = @offset_of(at)
  index = rank(@entries, entry(offset, empty))
  is_occupied = @entries[index] != unused and @entries[index] >> tag_bits == offset
  reach_around(@entries, index, index + Int(is_occupied), entry(offset, tag))
}

pub inline fn PackedLine.add(edit self, at: Int, tag: Tag) -> Reach {
  if @entries[@entries.size - 2] != unused {
    @entries.reserve_exact(block_size)
    @entries.grow_by(block_size, unused)
  }

  added = entry(@offset_of(at), tag)
  index = rank(@entries, added)
  reach = reach_around(@entries, index, index, added)
  @entries.copy_items(index, index + 1, @entries.size - index - 2)
  @entries[index] = added
  reach
}

pub inline fn PackedLine.remove(edit self, at: Int, tag: Tag) -> Reach {
  removed = entry(@offset_of(at), tag)
  index = rank(@entries, removed)
  reach = reach_around(@entries, index, index + 1, removed)
  @entries.copy_items(index + 1, index, @entries.size - index - 1)
  reach
}

const step = 1 << tag_bits  // How much greater the next cell's entry is, if it has the same tag.

// Counts the entries that lead up to `middle` just before index `end`, and those that follow on
// from it at index `start`.
inline fn reach_around(entries: [Entry], end: Int, start: Int, middle: Int) -> Reach {
  var before = 0, after = 0
  if end > 0 and entries[end - 1] == middle - step { before = stretch_before(entries[..end]) }
  if entries[start] == middle + step and entries[start] != unused {
    after = stretch_after(entries[start..])
  }

  Reach { before, after }
}

// Returns how many entries at the end are neighbors with one tag.
simd fn stretch_before(entries: [Entry]) -> Size {
  var first = entries.size - 1
  while first >= block_size {
    block = entries[first - block_size..=first]
    gaps = masks.bitmask_x32(k => block[k + 1] -% block[k] != step)
    if gaps != 0 { return entries.size - first + gaps.leading_zeros() }
    first -= block_size
  }

  while first > 0 and Int(entries[first]) - entries[first - 1] == step { first -= 1 }
  entries.size - first
}

// Returns how many entries at the start are neighbors with one tag.
simd fn stretch_after(entries: [Entry]) -> Size {
  var last = 0
  while last + block_size < entries.size {
    block = entries[last..=last + block_size]
    gaps = masks.bitmask_x32(k => block[k + 1] -% block[k] != step)
    if gaps != 0 { return last + 1 + gaps.trailing_zeros() }
    last += block_size
  }

  while Int(entries[last + 1]) - entries[last] == step { last += 1 }
  last + 1
}
