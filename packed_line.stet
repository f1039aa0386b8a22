// A line of moderate width, kept as a sorted list with two bytes for each occupied cell. The list
// is searched and shifted in vectors, since a binary search would wait for memory at each step, and
// mispredict half of its branches. line.stet says what the calls do.

import masks
import ./tags { Reach, Tag, TaggedCell, empty, max_tag, tag_bits }

// An entry is a cell's offset from the center, with its tag in the low bits.
type Entry = i16
type Offset = Int where -max_offset <= it <= max_offset

const max_offset = (1 << (15 - tag_bits)) - 1

// The furthest that an occupied cell can be from the center. That leaves two empty offsets at each
// end, so the outer one gives the right answers for all the cells beyond it.
pub const radius = max_offset - 2

// A write goes over the whole list, so past about this many cells a tree is faster.
pub const max_cells = 32 * block_size - 1

const block_size = 32  // These entries fill one line of the processor's cache.
const blocks_at_once = 4
const unused: Entry = i16.max_value()

// The entries are followed by at least one that's unused, and make up a whole number of blocks.
pub type PackedLine { center: Int, entries: List<Entry> }

// The cells have to be in order, and within the radius. The line gets room for one more.
pub fn PackedLine.new(center: Int, cells: [TaggedCell]) -> PackedLine {
  var entries = List.filled((cells.size + 2).round_up(block_size), unused)
  for i, cell in cells { entries[i] = entry(cell.at - center, cell.tag) }
  PackedLine { center, entries }
}

inline fn entry(offset: Offset, tag: Tag) -> Entry { i16((offset << tag_bits) + tag) }

inline fn tag_of(entry: Entry) -> Tag { Int(entry) & max_tag }

inline fn PackedLine.offset_of(self, at: Int) -> Offset {
  if at.checked_sub(@center) is some(offset) and -max_offset <= offset <= max_offset {
    return offset
  }

  if at < @center { -max_offset } else { max_offset }
}

inline fn PackedLine.cell_of(self, entry: Entry) -> Int { @center + (entry >> tag_bits) }

pub inline fn PackedLine.is_empty(self) -> Bool { @entries[0] == unused }

pub inline fn PackedLine.has_room(self, at: Int) -> Bool {
  @offset_of(at).abs() <= radius
    and (@entries.size <= max_cells or @entries[max_cells - 1] == unused)
}

// Tries to make room for a cell by moving the center, which costs about as much as a write. It
// leaves a line that has less than a block of cells, since that's cheap to build in any form.
pub simd fn PackedLine.recenter(edit self, at: Int) -> Bool {
  count = rank(@entries, unused)
  if not block_size <= count < max_cells { return false }
  low = min(@cell_of(@entries[0]), at)
  high = max(@cell_of(@entries[count - 1]), at)
  if i128(high) - low > 2 * radius { return false }
  center = low + (high - low) / 2

  // The distance may not fit in an entry, but each difference does.
  distance = i16.wrap((center - @center) * step)
  for i in 0..count { @entries[i] -%= distance }
  @center = center
  true
}

// This ignores the line's size, since going by it costs more than it saves.
pub inline fn PackedLine.prefetch(self) {
  for i in 0..blocks_at_once { @entries.prefetch(i * block_size) }
}

pub fn PackedLine.cells(self) -> List<TaggedCell> {
  @entries[..rank(@entries, unused)].map(found => TaggedCell {
    at: @cell_of(found),
    tag: tag_of(found),
  })
}

pub simd fn PackedLine.tag_at(self, at: Int) -> Tag {
  offset = @offset_of(at)
  found = @entries[rank(@entries, entry(offset, empty))]
  if found >> tag_bits == offset and found != unused { tag_of(found) } else { empty }
}

pub simd fn PackedLine.nearest(self, at: Int, sign: Int) -> Int? {
  // No entry has the tag `empty`, so none of them equals this limit.
  index = rank(@entries, entry(min(@offset_of(at) + Int(sign > 0), max_offset), empty))
  found = try @entries.get(index - Int(sign < 0))
  if found == unused { none } else { @cell_of(found) }
}

pub simd fn PackedLine.count_between(self, low: Int, high: Int) -> Int {
  first = min(@offset_of(low) + 1, max_offset)
  rank(@entries, entry(@offset_of(high), empty)) - rank(@entries, entry(first, empty))
}

pub simd fn PackedLine.reach(self, at: Int, tag: Tag) -> Reach {
  offset = @offset_of(at)
  index = rank(@entries, entry(offset, empty))
  is_occupied = @entries[index] != unused and @entries[index] >> tag_bits == offset
  reach_around(@entries, index, index + Int(is_occupied), entry(offset, tag))
}

pub simd fn PackedLine.add(edit self, at: Int, tag: Tag) -> Reach {
  if @entries[@entries.size - 2] != unused {
    @entries.reserve_exact(block_size)
    @entries.grow_by(block_size, unused)
  }

  added = entry(@offset_of(at), tag)
  index = rank(@entries, added)
  reach = reach_around(@entries, index, index, added)
  insert(edit @entries, added)
  reach
}

pub simd fn PackedLine.remove(edit self, at: Int, tag: Tag) -> Reach {
  removed = entry(@offset_of(at), tag)
  index = rank(@entries, removed)
  reach = reach_around(@entries, index, index + 1, removed)
  delete(edit @entries, removed)
  reach
}

// Returns how many entries are less than the limit, which is the index of the first that isn't.
// Most lines take one pass of the loop, whatever their size, so its branch is predicted.
inline fn rank(entries: [Entry], limit: Entry) -> Size {
  // The last block stands in for any that are past the end. It has an unused entry, so the first
  // set bit is never in a stand-in.
  last = entries.size - block_size
  var at = 0
  loop {
    low = reaching(entries, at, min(at + block_size, last), limit)
    high = reaching(entries, min(at + 2 * block_size, last), min(at + 3 * block_size, last), limit)
    if low | high != 0 {
      return at + low.trailing_zeros() + (high.trailing_zeros() & -Int(low == 0))
    }

    at += blocks_at_once * block_size
  }
}

// Returns a bit for each entry of two blocks, which is set if it isn't less than the limit.
inline fn reaching(entries: [Entry], first: Int, second: Int, limit: Entry) -> u64 {
  (low, high) = (entries[first..first + block_size], entries[second..second + block_size])
  u64(masks.bitmask_x32(k => low[k] >= limit))
    | (u64(masks.bitmask_x32(k => high[k] >= limit)) << 32)
}

// Each entry becomes itself, the new one or the one before it, whichever keeps the order.
inline fn insert(edit entries: [Entry], added: Entry) {
  var before = [i16.min_value(); block_size], at = 0
  while at + block_size <= entries.size {
    var block = [unused; block_size], shifted = [unused; block_size]
    for k in 0..block_size { block[k] = entries[at + k] }
    for k in 0..block_size {
      shifted[k] = if k == 0 { before[block_size - 1] } else { block[k - 1] }
    }

    for k in 0..block_size { entries[at + k] = max(shifted[k], min(block[k], added)) }
    before = block
    at += block_size
  }
}

inline fn delete(edit entries: [Entry], removed: Entry) {
  var after = [unused; block_size], at = entries.size - block_size
  while at >= 0 {
    var block = [unused; block_size], shifted = [unused; block_size]
    for k in 0..block_size { block[k] = entries[at + k] }
    for k in 0..block_size {
      shifted[k] = if k == block_size - 1 { after[0] } else { block[k + 1] }
    }

    for k in 0..block_size {
      entries[at + k] = if block[k] < removed { block[k] } else { shifted[k] }
    }

    after = block
    at -= block_size
  }
}

const step = 1 << tag_bits  // How much greater the next cell's entry is, if it has the same tag.

// Counts the entries that lead up to `middle` just before index `end`, and those that follow on
// from it at index `start`.
inline fn reach_around(entries: [Entry], end: Int, start: Int, middle: Int) -> Reach {
  var before = 0, after = 0
  if end > 0 and entries[end - 1] == middle - step { before = stretch_before(entries[..end]) }
  if entries[start] == middle + step and entries[start] != unused {
    after = stretch_after(entries[start..])
  }

  Reach { before, after }
}

// Returns how many entries at the end are neighbors with one tag. Two entries can be up to 65,535
// apart, so their difference is taken in 16 bits with no sign, here and below.
simd fn stretch_before(entries: [Entry]) -> Size {
  var first = entries.size - 1
  while first >= block_size {
    block = entries[first - block_size..=first]
    gaps = masks.bitmask_x32(k => block[k + 1] -% block[k] != step)
    if gaps != 0 { return entries.size - first + gaps.leading_zeros() }
    first -= block_size
  }

  while first > 0 and Int(entries[first]) - entries[first - 1] == step { first -= 1 }
  entries.size - first
}

// Returns how many entries at the start are neighbors with one tag.
simd fn stretch_after(entries: [Entry]) -> Size {
  var last = 0
  while last + block_size < entries.size {
    block = entries[last..=last + block_size]
    gaps = masks.bitmask_x32(k => block[k + 1] -% block[k] != step)
    if gaps != 0 { return last + 1 + gaps.trailing_zeros() }
    last += block_size
  }

  while Int(entries[last + 1]) - entries[last] == step { last += 1 }
  last + 1
}
