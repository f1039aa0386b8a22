// A line whose cells are all close together, kept as a word for each tag with a bit for each cell.
// Every call takes a few instructions. line.stet says what the calls do.

import ./tags { Reach, Tag, TaggedCell, max_tag }

// The furthest that an occupied cell can be from the center. That leaves two empty cells at each
// end of a word, so the outer one gives the right answers for all the cells beyond it.
pub const radius = center_bit - 3

type Bit = Int where 0 <= it <= last_bit

const center_bit = 16
const last_bit = 31

// The first word is for the tag 1.
pub type BitLine { center: Int, words: [u32; max_tag] = [0; max_tag] }

pub fn BitLine.new(center: Int) -> BitLine { BitLine { center } }

inline fn BitLine.bit_of(self, at: Int) -> Bit {
  if at.checked_sub(@center) is some(offset) and -center_bit <= offset < center_bit {
    return center_bit + offset
  }

  if at < @center { 0 } else { last_bit }
}

inline fn BitLine.cell_of(self, bit: Int) -> Int { @center + (bit - center_bit) }

inline fn BitLine.occupied(self) -> u32 {
  var bits: u32 = 0
  for word in @words { bits |= word }
  bits
}

inline fn bits_below(bit: Bit) -> u32 { (u32(1) << bit) - 1 }

inline fn bits_above(bit: Bit) -> u32 { ~u32(1) <<% bit }

pub inline fn BitLine.is_empty(self) -> Bool { @occupied() == 0 }

pub inline fn BitLine.has_room(self, at: Int) -> Bool {
  at.checked_sub(@center) is some(offset) and -radius <= offset <= radius
}

pub fn BitLine.cells(self) -> List<TaggedCell> {
  var rest = @occupied()
  List.filled_by(rest.count_ones(), _ => {
    at = @cell_of(rest.trailing_zeros())
    rest &= rest - 1
    TaggedCell { at, tag: @tag_at(at) }
  })
}

pub inline fn BitLine.tag_at(self, at: Int) -> Tag {
  bit = @bit_of(at)
  var tag = 0
  for i, word in @words { tag += Int((word >> bit) & 1) * (i + 1) }
  tag
}

pub inline fn BitLine.nearest(self, at: Int, sign: Int) -> Int? {
  bit = @bit_of(at)
  beyond = @occupied() & (if sign > 0 { bits_above(bit) } else { bits_below(bit) })
  if beyond == 0 { return none }
  @cell_of(if sign > 0 { beyond.trailing_zeros() } else { last_bit - beyond.leading_zeros() })
}

pub inline fn BitLine.count_between(self, low: Int, high: Int) -> Int {
  (@occupied() & bits_above(@bit_of(low)) & bits_below(@bit_of(high))).count_ones()
}

pub inline fn BitLine.reach(self, at: Int, tag: Tag) -> Reach {
  reach_in(@words[tag - 1], @bit_of(at))
}

// Gives an empty cell a tag, or takes that tag away again. There has to be room for the cell.
pub inline fn BitLine.toggle(edit self, at: Int, tag: Tag) -> Reach {
  bit: Bit = at - @center + center_bit
  word = @words[tag - 1]
  @words[tag - 1] = word ^ (u32(1) << bit)
  reach_in(word, bit)
}

inline fn reach_in(word: u32, bit: Bit) -> Reach {
  // This moves the cell to bit 0, and the ones before it to the top of the word.
  gaps = (~word).rotate_right(bit)
  Reach { before: gaps.leading_zeros(), after: (gaps >> 1).trailing_zeros() }
}
