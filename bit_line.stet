// A line whose cells are all close together, kept as a few words with a bit for each cell. Every
// call takes a few instructions. line.stet says what the calls do.

import ./tags { Reach, Tag, TaggedCell, tag_bits }

// The furthest that an occupied cell can be from the center. That leaves two empty cells at each
// end of a word, so the outer one gives the right answers for all the cells beyond it.
pub const radius = 29

type Bit = Int where 0 <= it < 64

const center_bit = 32

// Each plane has one bit of every cell's tag.
pub type BitLine { center: Int, planes: [u64; tag_bits] = [0; tag_bits] }

pub fn BitLine.new(center: Int) -> BitLine { BitLine { center } }

inline fn BitLine.bit_of(self, at: Int) -> Bit {
  if at.checked_sub(@center) is some(offset) and -center_bit <= offset < center_bit {
    return center_bit + offset
  }

  if at < @center { 0 } else { 63 }
}

inline fn BitLine.cell_of(self, bit: Int) -> Int { @center + (bit - center_bit) }

inline fn BitLine.occupied(self) -> u64 { @planes[0] | @planes[1] | @planes[2] }

inline fn bits_below(bit: Bit) -> u64 { (u64(1) << bit) - 1 }

inline fn bits_above(bit: Bit) -> u64 { ~u64(1) <<% bit }

pub inline fn BitLine.is_empty(self) -> Bool { @occupied() == 0 }

pub inline fn BitLine.has_room(self, at: Int) -> Bool {
  center_bit - radius <= @bit_of(at) <= center_bit + radius
}

pub fn BitLine.cells(self) -> List<TaggedCell> {
  var cells = List<TaggedCell>(), rest = @occupied()
  while rest != 0 {
    at = @cell_of(rest.trailing_zeros())
    cells.push(TaggedCell { at, tag: @tag_at(at) })
    rest &= rest - 1
  }

  cells
}

pub inline fn BitLine.tag_at(self, at: Int) -> Tag {
  bit = @bit_of(at)
  var tag: u64 = 0
  for i in 0..tag_bits { tag |= ((@planes[i] >> bit) & 1) << i }
  Int(tag)
}

pub inline fn BitLine.nearest(self, at: Int, sign: Int) -> Int? {
  bit = @bit_of(at)
  candidates = @occupied() & (if sign > 0 { bits_above(bit) } else { bits_below(bit) })
  if candidates == 0 { return none }
  @cell_of(if sign > 0 { candidates.trailing_zeros() } else { 63 - candidates.leading_zeros() })
}

pub inline fn BitLine.count_between(self, low: Int, high: Int) -> Int {
  (@occupied() & bits_above(@bit_of(low)) & bits_below(@bit_of(high))).count_ones()
}

pub inline fn BitLine.reach(self, at: Int, tag: Tag) -> Reach {
  var others: u64 = 0  // The cells that don't have the tag.
  for i in 0..tag_bits { others |= @planes[i] ^ (0 -% u64((tag >> i) & 1)) }

  // This moves the cell to bit 0, and the ones before it to the top of the word.
  around = others.rotate_right(@bit_of(at))
  Reach { before: around.leading_zeros(), after: (around >> 1).trailing_zeros() }
}

// Gives an empty cell a tag, or takes that tag away again. There has to be room for the cell.
pub inline fn BitLine.toggle(edit self, at: Int, tag: Tag) -> Reach {
  reach = @reach(at, tag)
  bit = @bit_of(at)
  for i in 0..tag_bits { @planes[i] ^= u64((tag >> i) & 1) << bit }
  reach
}
