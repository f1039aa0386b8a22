// A line whose cells are all close together, kept as a word for each tag with a bit for each cell.
// Every call takes a few instructions. line.stet says what the calls do.

part proofs/bit_line

import masks
import ./tags {
  Reach, Tag, TaggedCell, are_cells, count_in, empty, is_beyond, is_blank, is_int, is_nearest,
  is_reach, is_retagged, max_tag,
}

// The furthest that an occupied cell can be from the center. That leaves two empty cells at each
// end of a word, so the outer one gives the right answers for all the cells beyond it.
pub const radius = center_bit - 3

type Bit = Int where 0 <= it <= last_bit

const center_bit = 16
const last_bit = 31

// The first word is for the tag 1.
pub type BitLine { center: Int, words: [u32; max_tag] = [0; max_tag] }
  // No cell has two tags.
  claim every i in 0..max_tag, bit in 0..32 {
    if has_bit32(@words[i], bit) { tag_in(@words, bit) == i + 1 }
  }
  // Each occupied cell is on the board, and within the radius.
  claim every bit in 0..32 {
    if tag_in(@words, bit) != empty {
      -radius <= bit - center_bit <= radius and is_int(@center + bit - center_bit)
    }
  }

pub spec fn BitLine.tag(self, at: Int) -> Tag {
  claim result == empty or is_int(at)

  tag_in(@words, at - @center + center_bit)
}

// The tag whose word has a bit set.
spec fn tag_in(words: [u32; max_tag], bit: Int) -> Tag {
  opaque

  claim result == empty or has_bit32(words[result - 1], bit)
  claim if result == empty {
    every i in 0..max_tag { not has_bit32(words[i], bit) }
  }

  for i in 0..max_tag {
    if has_bit32(words[i], bit) { return i + 1 }
  }

  empty
}

pub spec fn BitLine.covers(self, at: Int) -> Bool { -radius <= at - @center <= radius }

pub fn BitLine.new(center: Int) -> BitLine {
  claim is_blank(at => result.tag(at))
  claim every at: Int { result.covers(at) == (-radius <= at - center <= radius) }

  BitLine { center }
}

inline fn BitLine.bit_of(self, at: Int) -> Bit {
  claim result == min(max(at - @center + center_bit, 0), last_bit)

  if at.checked_sub(@center) is some(offset) and -center_bit <= offset < center_bit {
    return center_bit + offset
  }

  if at < @center { 0 } else { last_bit }
}

inline fn BitLine.cell_of(self, bit: Int) -> Int { @center + (bit - center_bit) }

inline fn BitLine.occupied(self) -> u32 {
  claim every bit in 0..32 { has_bit32(result, bit) == (tag_in(@words, bit) != empty) }

  var bits: u32 = 0
  for word in @words { bits |= word }
  bits
}

inline fn bits_below(bit: Bit) -> u32 { (u32(1) << bit) - 1 }

inline fn bits_above(bit: Bit) -> u32 { ~u32(1) <<% bit }

pub inline fn BitLine.is_empty(self) -> Bool {
  claim result == is_blank(at => @tag(at))

  @occupied() == 0
}

pub inline fn BitLine.has_room(self, at: Int) -> Bool {
  claim result == @covers(at)

  at.checked_sub(@center) is some(offset) and -radius <= offset <= radius
}

pub fn BitLine.cells(self) -> List<TaggedCell> {
  claim are_cells(at => @tag(at), result) and result.size <= last_bit

  var rest = u64(@occupied()), cells = List<TaggedCell>()
  cells.reserve(rest.count_ones())
  spec var next = 0
  while rest != 0 {
    invariant cells.size <= next <= last_bit
    invariant every bit in 0..64 {
      has_bit(rest, bit) == (bit >= next and tag_in(@words, bit) != empty)
    }

    invariant are_cells(
      at => if at < @center + next - center_bit { @tag(at) } else { empty },
      cells,
    )

    at = @cell_of(masks.first_set_bit(rest))
    spec next = masks.first_set_bit(rest) + 1
    rest = masks.clear_first_set_bit(rest)
    cells.push(TaggedCell { at, tag: @tag_at(at) })
  }

  cells
}

pub inline fn BitLine.tag_at(self, at: Int) -> Tag {
  claim result == @tag(at)

  bit = @bit_of(at)
  var tag = 0
  for i, word in @words { tag += Int((word >> bit) & 1) * (i + 1) }
  tag
}

pub inline fn BitLine.nearest(self, at: Int, sign: Int) -> Int? {
  claim is_nearest(other => @tag(other), at, sign, result)

  bit = @bit_of(at)
  beyond = @occupied() & (if sign > 0 { bits_above(bit) } else { bits_below(bit) })
  prove every other in 0..32 {
    has_bit32(beyond, other) == (tag_in(@words, other) != empty and is_beyond(bit, other, sign))
  } by {
    masks_keep_bits(@occupied(), bit)
  }

  proof ends_of_bits(beyond)
  if beyond == 0 { return none }
  @cell_of(if sign > 0 { beyond.trailing_zeros() } else { last_bit - beyond.leading_zeros() })
}

pub inline fn BitLine.count_between(self, low: Int, high: Int) -> Int {
  proved require low < high
  claim result == count_in(at => @tag(at), low + 1, high)

  proof {
    ones_are_cells(self, low + 1, high)
    ones_between(@occupied(), @bit_of(low), @bit_of(high))
    one_more_bit(@occupied(), last_bit)
  }

  (@occupied() & bits_above(@bit_of(low)) & bits_below(@bit_of(high))).count_ones()
}

pub inline fn BitLine.reach(self, at: Int, tag: Tag) -> Reach {
  proved require tag != empty
  claim is_reach(other => @tag(other), at, tag, result)

  reach_in(@words[tag - 1], @bit_of(at))
}

// Gives an empty cell a tag, or takes that tag away again.
pub inline fn BitLine.toggle(edit self, at: Int, tag: Tag) -> Reach {
  proved require @covers(at), tag != empty, @tag(at) == empty or @tag(at) == tag
  claim is_retagged(
    other => (old self).tag(other),
    other => @tag(other),
    at,
    if (old self).tag(at) == empty { tag } else { empty },
  )
  claim is_reach(other => (old self).tag(other), at, tag, result)
  claim every other: Int { @covers(other) == (old self).covers(other) }

  bit: Bit = at - @center + center_bit
  word = @words[tag - 1]
  @words[tag - 1] = word ^ (u32(1) << bit)
  reach_in(word, bit)
}

inline fn reach_in(word: u32, bit: Bit) -> Reach {
  proved require not has_bit32(word, 0), not has_bit32(word, last_bit)
  claim every other in 0..32 {
    if bit - result.before <= other < bit or bit < other <= bit + result.after {
      has_bit32(word, other)
    }
  }

  claim result.before <= bit and bit + result.after <= last_bit
  claim not has_bit32(word, bit - result.before - 1) and not has_bit32(word, bit + result.after + 1)

  // This moves the cell to bit 0, and the ones before it to the top of the word.
  gaps = (~word).rotate_right(bit)
  Reach { before: gaps.leading_zeros(), after: (gaps >> 1).trailing_zeros() }
}
