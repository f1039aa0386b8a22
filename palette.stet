// Gives a board's values their tags, so that a line can find a run without comparing values.
//
// Most games have only a few values. The first few that a board sees are *listed*, and each has a
// tag of its own. All the rest share two tags, which say where their runs start.

import ./tags { Tag }

const max_listed = 5
pub const starts_run: Tag = 6     // An unlisted value that isn't equal to the one before it.
pub const continues_run: Tag = 7  // An unlisted value that is.

// A value is never taken off the list, and it's listed at its first placement or never. So equal
// values on a board are either all listed or all unlisted.
pub type Palette<T: Equal + Copy + Owned> { listed: List<T> = [] } where listed.size <= max_listed

pub fn Palette.new() -> Palette<T> { Palette {} }

// Returns none if the value isn't listed.
pub inline fn Palette.tag_of(self, value: T) -> Tag? {
  // This doesn't stop at a match, since the processor couldn't predict where that would be.
  var tag = 0
  for i in 0..max_listed {
    if i < @listed.size {
      tag = if @listed[i] == value { i + 1 } else { tag }
    }
  }

  if tag == 0 { none } else { tag }
}

// The same, but lists the value if there's room.
pub fn Palette.admit(edit self, value: T) -> Tag? {
  if @tag_of(value) is some(tag) { return tag }

  // A value such as NaN could never be found again.
  if @listed.size == max_listed or value != value { return none }
  @listed.push(value)
  @listed.size
}
