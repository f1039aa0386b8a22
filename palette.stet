// Gives a board's values their tags, so that a line can find a run without comparing values.
//
// Most games have only a few values. The first few that a board sees are *listed*, and each has a
// tag of its own. All the rest share two tags, which say where their runs start.

import ./equality { are_equal, filled, is_equal }
import ./tags { Tag }

const max_listed = 5
pub const starts_run: Tag = 6     // An unlisted value that isn't equal to the one before it.
pub const continues_run: Tag = 7  // An unlisted value that is.

// A value is never taken off the list, and it's listed at its first placement or never.
pub type Palette<T: Equal + Copy + Owned> { listed: List<T> = [] } where listed.size <= max_listed
  claim every i in 0..@listed.size, j in 0..@listed.size {
    is_equal(filled(@listed[i]), filled(@listed[j])) == (i == j)
  }

// A value's own tag, or none if it's unlisted.
pub spec fn Palette.listing(self, value: T) -> Tag? {
  opaque

  claim if result is some(tag) {
    1 <= tag <= @listed.size and is_equal(@listed[tag - 1], value)
  } else {
    every other in @listed { not is_equal(filled(other), filled(value)) }
  }

  claim every i in 0..@listed.size {
    is_equal(filled(@listed[i]), filled(value)) == (result == i + 1)
  }

  index = @listed.find_where(other => is_equal(filled(other), filled(value))) else return none
  index + 1
}

// Whether a value is listed already, or never will be.
pub spec fn Palette.is_settled(self, value: T) -> Bool {
  @listing(value) is not none or @listed.size == max_listed or not is_equal(value, value)
}

// Whether each value that was settled in an earlier palette still has the same listing.
pub spec fn Palette.extends(self, earlier: Palette<T>) -> Bool {
  opaque

  every value: T {
    if earlier.is_settled(value) {
      @is_settled(value) and @listing(value) == earlier.listing(value)
    }
  }
}

// Equal values are all listed or all unlisted, and a tag is only for values that are equal.
pub proof fn tags_follow_values<T: Equal + Copy + Owned>(palette: Palette<T>, value: T) {
  claim if palette.listing(value) is some(tag) { 0 < tag < starts_run }
  claim every other: T {
    not is_equal(filled(other), filled(value)) or palette.listing(other) == palette.listing(value)
  }

  claim every other: T {
    palette.listing(value) is none
      or palette.listing(other) != palette.listing(value)
      or is_equal(filled(other), filled(value))
  }
}

pub fn Palette.new() -> Palette<T> { Palette {} }

// Returns none if the value isn't listed.
pub inline fn Palette.tag_of(self, value: T) -> Tag? {
  claim result == @listing(value)

  // This doesn't stop at a match, since the processor couldn't predict where that would be.
  var tag = 0
  for i in 0..max_listed {
    invariant tag == if @listing(value) is some(own) and own <= i { own } else { 0 }

    if i < @listed.size {
      tag = if are_equal(@listed[i], value) { i + 1 } else { tag }
    }
  }

  if tag == 0 { none } else { tag }
}

// The same, but lists the value if there's room.
pub fn Palette.admit(edit self, value: T) -> Tag? {
  claim result == @listing(value) and @is_settled(value) and @extends(old self)

  if @tag_of(value) is some(tag) { return tag }

  // A value such as NaN could never be found again.
  if @listed.size == max_listed or not are_equal(value, value) { return none }
  @listed.push(value)
  @listed.size
}
