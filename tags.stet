// What a line knows about the values in its cells.

// A small number that stands for a value.
pub type Tag = Int where 0 <= it < 1 << tag_bits

pub const tag_bits = 3
pub const empty: Tag = 0  // The tag of a cell that isn't occupied.
pub const max_tag: Tag = (1 << tag_bits) - 1

pub data TaggedCell { at: Int, tag: Tag }

// How many cells in a row have some tag, just before a cell and just after it.
pub data Reach { before: Size, after: Size }

pub const lone = Reach { before: 0, after: 0 }
