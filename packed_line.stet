// A line of moderate width, kept as a sorted list with two bytes for each occupied cell. The list
// is searched and shifted in vectors, since a binary search would wait for memory at each step, and
// mispredict half of its branches. line.stet says what the calls do.

part proofs/packed_line

import masks
import ./tags {
  Reach, Tag, TaggedCell, are_cells, count_in, empty, is_blank, is_int, is_nearest, is_reach,
  is_retagged, max_tag, tag_bits, reaches_back, reaches_on,
}

// An entry is a cell's offset from the center, with its tag in the low bits.
type Entry = i16
type Offset = Int where -max_offset <= it <= max_offset

const max_offset = (1 << (15 - tag_bits)) - 1

// The furthest that an occupied cell can be from the center. That leaves two empty offsets at each
// end, so the outer one gives the right answers for all the cells beyond it.
pub const radius = max_offset - 2

// A write goes over the whole list, so past about this many cells a tree is faster.
pub const max_cells = 32 * block_size - 1

const block_size = 32  // These entries fill one line of the processor's cache.
const blocks_at_once = 4
const unused: Entry = i16.max_value()

pub type PackedLine { center: Int, entries: List<Entry> }
  claim is_padded(@entries) and @entries.size <= max_cells + 1
  claim is_in_order(@entries) and are_valid(@entries)
  claim every found in @entries { found == unused or is_int(@center + offset_in(found)) }

// Whether the entries make up a whole number of blocks, and end with one that's unused.
spec fn is_padded(entries: [Entry]) -> Bool {
  entries.size >= block_size
    and entries.size % block_size == 0
    and entries[entries.size - 1] == unused
}

// Whether the entries are sorted, with the unused ones last and no cell twice.
spec fn is_in_order(entries: [Entry]) -> Bool {
  every i in 0..entries.size, j in i + 1..entries.size {
    entries[j] == unused or offset_in(entries[i]) < offset_in(entries[j])
  }
}

// Whether each entry that's used has a tag, and is within the radius.
spec fn are_valid(entries: [Entry]) -> Bool {
  every found in entries {
    found == unused or (-radius <= offset_in(found) <= radius and tag_of(found) != empty)
  }
}

spec fn offset_in(entry: Entry) -> Int { Int(entry) >> tag_bits }

pub spec fn PackedLine.tag(self, at: Int) -> Tag {
  claim result == empty or is_int(at)

  tag_among(@entries, at - @center)
}

// The tag of the entry that has an offset.
spec fn tag_among(entries: [Entry], offset: Int) -> Tag {
  opaque

  claim result == empty
    or any found in entries { found != unused and found == offset * step + result }
  claim if is_in_order(entries) {
    every found in entries {
      if found != unused and offset_in(found) == offset { result == tag_of(found) }
    }
  }

  index =
    entries.find_where(found => found != unused and offset_in(found) == offset) else return empty
  tag_of(entries[index])
}

pub spec fn PackedLine.covers(self, at: Int) -> Bool {
  -radius <= at - @center <= radius and @size() < max_cells
}

// How many cells are occupied.
pub spec fn PackedLine.size(self) -> Int { used_before(@entries, max_offset + 1) }

// Whether `recenter` can make room for a cell.
pub spec fn PackedLine.can_recenter(self, at: Int) -> Bool {
  block_size <= @size() < max_cells and every other: Int {
    @tag(other) == empty or -2 * radius <= other - at <= 2 * radius
  }
}

// The line gets room for one more cell. It's only ever built from a few, so that no pattern of
// writes can have a long line built again and again.
pub fn PackedLine.new(center: Int, cells: [TaggedCell]) -> PackedLine {
  proved require cells.size < block_size
  proved require every i in 0..cells.size, j in i + 1..cells.size { cells[i].at < cells[j].at }
  proved require every cell in cells { -radius <= cell.at - center <= radius and cell.tag != empty }
  claim are_cells(at => result.tag(at), cells)
  claim every at: Int { result.covers(at) == (-radius <= at - center <= radius) }

  var entries = List.filled((cells.size + 2).round_up(block_size), unused)
  for i, cell in cells { entries[i] = entry(cell.at - center, cell.tag) }

  PackedLine { center, entries }
}

inline fn entry(offset: Offset, tag: Tag) -> Entry { i16((offset << tag_bits) + tag) }

inline fn tag_of(entry: Entry) -> Tag { Int(entry) & max_tag }

inline fn PackedLine.offset_of(self, at: Int) -> Offset {
  claim result == min(max(at - @center, -max_offset), max_offset)

  if at.checked_sub(@center) is some(offset) and -max_offset <= offset <= max_offset {
    return offset
  }

  if at < @center { -max_offset } else { max_offset }
}

inline fn PackedLine.cell_of(self, entry: Entry) -> Int { @center + (entry >> tag_bits) }

pub inline fn PackedLine.is_empty(self) -> Bool {
  claim result == is_blank(at => @tag(at))

  prove @entries[0] == unused or @tag(@center + offset_in(@entries[0])) != empty
  @entries[0] == unused
}

pub inline fn PackedLine.has_room(self, at: Int) -> Bool {
  claim result == @covers(at)

  @offset_of(at).abs() <= radius
    and (@entries.size <= max_cells or @entries[max_cells - 1] == unused)
}

// Tries to make room for a cell by moving the center, which costs about as much as a write. It
// leaves a line that has less than a block of cells, since that's cheap to build in any form.
pub simd fn PackedLine.recenter(edit self, at: Int) -> Bool {
  claim every other: Int { @tag(other) == (old self).tag(other) }
  claim result == (old self).can_recenter(at)
  claim if result { @covers(at) } else { self == old self }

  count = rank(@entries, unused)
  if not block_size <= count < max_cells { return false }
  low = min(@cell_of(@entries[0]), at)
  high = max(@cell_of(@entries[count - 1]), at)
  prove @tag(@cell_of(@entries[0])) != empty and @tag(@cell_of(@entries[count - 1])) != empty
  if i128(high) - low > 2 * radius { return false }
  center = low + (high - low) / 2

  // The distance may not fit in an entry, but each difference does.
  distance = i16.wrap((center - @center) * step)
  for i in 0..count {
    invariant @entries.size == old @entries.size
    invariant every j in 0..@entries.size {
      @entries[j] == (old @entries)[j] - if j < i { (center - @center) * step } else { 0 }
    }

    @entries[i] -%= distance
  }

  proof tags_move(old @entries, @entries, center - @center)
  @center = center
  true
}

// This ignores the line's size, since going by it costs more than it saves.
pub inline fn PackedLine.prefetch(self) {
  for i in 0..blocks_at_once { @entries.prefetch(i * block_size) }
}

pub fn PackedLine.cells(self) -> List<TaggedCell> {
  claim are_cells(at => @tag(at), result) and result.size == @size()

  @entries[..rank(@entries, unused)].map(found => TaggedCell {
    at: @cell_of(found),
    tag: tag_of(found),
  })
}

pub simd fn PackedLine.tag_at(self, at: Int) -> Tag {
  claim result == @tag(at)

  offset = @offset_of(at)
  found = @entries[rank(@entries, entry(offset, empty))]
  if found >> tag_bits == offset and found != unused { tag_of(found) } else { empty }
}

pub simd fn PackedLine.nearest(self, at: Int, sign: Int) -> Int? {
  proved require sign == 1 or sign == -1
  claim is_nearest(other => @tag(other), at, sign, result)

  // No entry has the tag `empty`, so none of them equals this limit.
  index = rank(@entries, entry(min(@offset_of(at) + Int(sign > 0), max_offset), empty))
  found = try @entries.get(index - Int(sign < 0))
  if found == unused { none } else { @cell_of(found) }
}

pub simd fn PackedLine.count_between(self, low: Int, high: Int) -> Int {
  proved require low < high
  claim result == count_in(at => @tag(at), low + 1, high)

  proof ranks_count_cells(self, low + 1, high)
  first = min(@offset_of(low) + 1, max_offset)
  rank(@entries, entry(@offset_of(high), empty)) - rank(@entries, entry(first, empty))
}

pub simd fn PackedLine.reach(self, at: Int, tag: Tag) -> Reach {
  proved require tag != empty
  claim is_reach(other => @tag(other), at, tag, result)

  offset = @offset_of(at)
  index = rank(@entries, entry(offset, empty))
  is_occupied = @entries[index] != unused and @entries[index] >> tag_bits == offset
  reach_around(@entries, index, index + Int(is_occupied), entry(offset, tag))
}

pub simd fn PackedLine.add(edit self, at: Int, tag: Tag) -> Reach {
  proved require @covers(at), @tag(at) == empty, tag != empty
  claim is_retagged(other => (old self).tag(other), other => @tag(other), at, tag)
  claim is_reach(other => (old self).tag(other), at, tag, result)

  if @entries[@entries.size - 2] != unused {
    @entries.reserve_exact(block_size)
    @entries.grow_by(block_size, unused)
  }

  proof padding_has_no_tags(old @entries, @entries)
  added = entry(@offset_of(at), tag)
  index = rank(@entries, added)
  reach = reach_around(@entries, index, index, added)
  spec fewer = @entries
  insert(edit @entries, added)
  proof one_was_inserted(fewer, @entries, index, added)
  reach
}

pub simd fn PackedLine.remove(edit self, at: Int, tag: Tag) -> Reach {
  proved require @tag(at) == tag, tag != empty
  claim is_retagged(other => (old self).tag(other), other => @tag(other), at, empty)
  claim is_reach(other => (old self).tag(other), at, tag, result)

  removed = entry(@offset_of(at), tag)
  index = rank(@entries, removed)
  reach = reach_around(@entries, index, index + 1, removed)
  delete(edit @entries, removed)
  reach
}

// Returns how many entries are less than the limit, which is the index of the first that isn't.
// Most lines take one pass of the loop, whatever their size, so its branch is predicted.
inline fn rank(entries: [Entry], limit: Entry) -> Size {
  proved require is_padded(entries), is_in_order(entries)
  claim is_rank(entries, limit, result)

  // The last block stands in for any that are past the end. It has an unused entry, so the first
  // set bit is never in a stand-in.
  last = entries.size - block_size
  var at = 0
  loop {
    invariant 0 <= at <= last and at % block_size == 0
    invariant every i in 0..at { entries[i] < limit }

    low = reaching(entries, at, min(at + block_size, last), limit)
    high = reaching(entries, min(at + 2 * block_size, last), min(at + 3 * block_size, last), limit)
    prove every i in at..min(at + 64, entries.size) {
      has_bit(low, i - at) == (entries[i] >= limit)
    }

    prove every i in at + 64..min(at + 128, entries.size) {
      has_bit(high, i - at - 64) == (entries[i] >= limit)
    }

    prove entries[entries.size - 1] >= limit
    if low | high != 0 {
      index = at + first_set_bit_of(low, high)
      prove every i in at..min(index, entries.size) { entries[i] < limit }
      prove index < entries.size and entries[index] >= limit
      return index
    }

    at += blocks_at_once * block_size
  }
}

// Returns the first bit that's set in a mask of two words.
inline fn first_set_bit_of(low: u64, high: u64) -> Int {
  claim result == if low != 0 { masks.first_set_bit(low) } else { 64 + masks.first_set_bit(high) }

  low.trailing_zeros() + (high.trailing_zeros() & -Int(low == 0))
}

// Returns a bit for each entry of two blocks, which is set if it isn't less than the limit.
inline fn reaching(entries: [Entry], first: Int, second: Int, limit: Entry) -> u64 {
  proved require 0 <= first <= second <= entries.size - block_size
  claim every k in 0..64 {
    has_bit(result, k)
      == (entries[if k < block_size { first + k } else { second + k - block_size }] >= limit)
  }

  (low, high) = (entries[first..first + block_size], entries[second..second + block_size])
  u64(masks.bitmask_x32(k => low[k] >= limit))
    | (u64(masks.bitmask_x32(k => high[k] >= limit)) << 32)
}

// Each entry becomes itself, the new one or the one before it, whichever keeps the order.
inline fn insert(edit entries: [Entry], added: Entry) {
  proved require entries.size % block_size == 0
  claim entries.size == old entries.size
  claim every i in 0..entries.size { entries[i] == after_insert(old entries, added, i) }

  var before = [i16.min_value(); block_size], at = 0
  while at + block_size <= entries.size {
    invariant 0 <= at <= entries.size and at % block_size == 0
    invariant before[block_size - 1]
      == if at == 0 { i16.min_value() } else { (old entries)[at - 1] }

    // The blocks before this one are done, and the rest are untouched.
    invariant every i in 0..entries.size {
      entries[i] == if i < at { after_insert(old entries, added, i) } else { (old entries)[i] }
    }

    var block = [unused; block_size], shifted = [unused; block_size]
    for k in 0..block_size { block[k] = entries[at + k] }
    for k in 0..block_size {
      shifted[k] = if k == 0 { before[block_size - 1] } else { block[k - 1] }
    }

    for k in 0..block_size { entries[at + k] = max(shifted[k], min(block[k], added)) }
    before = block
    at += block_size
  }
}

inline fn delete(edit entries: [Entry], removed: Entry) {
  proved require entries.size % block_size == 0
  claim entries.size == old entries.size
  claim every i in 0..entries.size { entries[i] == after_delete(old entries, removed, i) }

  var after = [unused; block_size], at = entries.size - block_size
  while at >= 0 {
    invariant -block_size <= at <= entries.size - block_size and at % block_size == 0
    invariant after[0] == ((old entries).get(at + block_size) else unused)

    // The blocks after this one are done.
    invariant every i in at + block_size..entries.size {
      entries[i] == after_delete(old entries, removed, i)
    }

    var block = [unused; block_size], shifted = [unused; block_size]
    for k in 0..block_size { block[k] = entries[at + k] }
    for k in 0..block_size {
      shifted[k] = if k == block_size - 1 { after[0] } else { block[k + 1] }
    }

    for k in 0..block_size {
      entries[at + k] = if block[k] < removed { block[k] } else { shifted[k] }
    }

    after = block
    at -= block_size
  }
}

const step = 1 << tag_bits  // How much greater the next cell's entry is, if it has the same tag.

// Counts the entries that lead up to `middle` just before index `end`, and those that follow on
// from it at index `start`.
inline fn reach_around(entries: [Entry], end: Int, start: Int, middle: Entry) -> Reach {
  proved require is_padded(entries),
    is_in_order(entries),
    are_valid(entries),
    tag_of(middle) != empty
  proved require 0 <= end <= start < entries.size
  proved require every i, found in entries { (i < end) == (offset_in(found) < offset_in(middle)) }
  proved require every i, found in entries {
    (i >= start) == (found == unused or offset_in(found) > offset_in(middle))
  }

  claim is_reach(offset => tag_among(entries, offset), offset_in(middle), tag_of(middle), result)

  var before = 0, after = 0
  if end > 0 and entries[end - 1] == Int(middle) - step { before = stretch_before(entries[..end]) }
  if entries[start] == Int(middle) + step and entries[start] != unused {
    after = stretch_after(entries[start..])
  }

  proof stretch_reaches_back(entries, end, middle, before)
  proof stretch_reaches_on(entries, start, middle, after)
  Reach { before, after }
}

// Returns how many entries at the end are neighbors with one tag. Two entries can be up to 65,535
// apart, so their difference is taken in 16 bits with no sign, here and below.
simd fn stretch_before(entries: [Entry]) -> Size {
  proved require entries.size > 0, is_in_order(entries)
  claim 1 <= result <= entries.size and are_neighbors(entries, entries.size - result, entries.size)
  claim result == entries.size or not follows(entries, entries.size - result)

  var first = entries.size - 1
  while first >= block_size {
    invariant 0 <= first < entries.size and are_neighbors(entries, first, entries.size)

    block = entries[first - block_size..=first]
    gaps = masks.bitmask_x32(k => block[k + 1] -% block[k] != step)
    if gaps != 0 { return entries.size - first + gaps.leading_zeros() }
    first -= block_size
  }

  while first > 0 and Int(entries[first]) - entries[first - 1] == step { first -= 1 }

  entries.size - first
}

// Returns how many entries at the start are neighbors with one tag.
simd fn stretch_after(entries: [Entry]) -> Size {
  proved require is_in_order(entries), are_valid(entries)
  proved require entries.size > 0, entries[0] != unused, entries[entries.size - 1] == unused
  claim 1 <= result < entries.size and are_neighbors(entries, 0, result)
  claim not follows(entries, result)

  var last = 0
  while last + block_size < entries.size {
    invariant are_neighbors(entries, 0, last + 1)

    block = entries[last..=last + block_size]
    gaps = masks.bitmask_x32(k => block[k + 1] -% block[k] != step)
    if gaps != 0 { return last + 1 + gaps.trailing_zeros() }
    last += block_size
  }

  while Int(entries[last + 1]) - entries[last] == step { last += 1 }

  last + 1
}
