// One straight line of cells, which are numbered by any Int. Each occupied cell has a tag, and a
// line knows nothing else about the board's values.

import ./bit_line { BitLine }
import ./packed_line { PackedLine }
import ./tags {
  Reach, Tag, TaggedCell, are_cells, count_in, empty, is_blank, is_int, is_nearest, is_reach,
  is_retagged,
}
import ./tree_line { TreeLine }

// A line starts in the first form. When a cell doesn't fit, it takes the first form that has room.
// So that one far cell can't keep rebuilding a long line, a packed line moves its center if it can,
// and a tree only goes back once it's empty.
pub type Line = bits(BitLine) | packed(PackedLine) | tree(Box<TreeLine>)

// A cell's tag, which is what the claims are about.
pub spec fn Line.tag(self, at: Int) -> Tag {
  claim result == empty or is_int(at)

  match self {
    :bits(line) => line.tag(at)
    :packed(line) => line.tag(at)
    :tree(line) => line.tag(at)
  }
}

pub fn Line.new() -> Line {
  claim is_blank(at => result.tag(at))

  :bits(BitLine.new(0))
}

pub inline fn Line.is_empty(self) -> Bool {
  claim result == is_blank(at => @tag(at))

  match self {
    :bits(line) => line.is_empty()
    :packed(line) => line.is_empty()
    :tree(line) => line.is_empty()
  }
}

pub inline fn Line.is_tree(self) -> Bool { self is :tree(_) }

// Starts to load the line into the processor's cache.
pub inline fn Line.prefetch(self) {
  if self is :packed(line) { line.prefetch() }
}

// Lists the occupied cells in order.
pub fn Line.cells(self) -> List<TaggedCell> {
  claim are_cells(at => @tag(at), result)
  claim if self is :bits(_) { result.size < 32 }
  claim if self is :packed(line) { result.size == line.size() }

  match self {
    :bits(line) => line.cells()
    :packed(line) => line.cells()
    :tree(line) => line.cells()
  }
}

pub inline fn Line.tag_at(self, at: Int) -> Tag {
  claim result == @tag(at)

  match self {
    :bits(line) => line.tag_at(at)
    :packed(line) => line.tag_at(at)
    :tree(line) => line.tag_at(at)
  }
}

// Returns the nearest occupied cell after this one, or before it if the sign is negative.
pub inline fn Line.nearest(self, at: Int, sign: Int) -> Int? {
  proved require sign == 1 or sign == -1
  claim is_nearest(other => @tag(other), at, sign, result)

  match self {
    :bits(line) => line.nearest(at, sign)
    :packed(line) => line.nearest(at, sign)
    :tree(line) => line.nearest(at, sign)
  }
}

// Counts the occupied cells strictly between two others.
pub inline fn Line.count_between(self, low: Int, high: Int) -> Int {
  require low < high
  claim result == count_in(at => @tag(at), low + 1, high)

  match self {
    :bits(line) => line.count_between(low, high)
    :packed(line) => line.count_between(low, high)
    :tree(line) => line.count_between(low, high)
  }
}

// The cell's own tag makes no difference to the answer.
pub inline fn Line.reach(self, at: Int, tag: Tag) -> Reach {
  proved require tag != empty
  claim is_reach(other => @tag(other), at, tag, result)

  match self {
    :bits(line) => line.reach(at, tag)
    :packed(line) => line.reach(at, tag)
    :tree(line) => line.reach(at, tag)
  }
}

// Gives an empty cell a tag, and returns that tag's reach.
pub inline fn Line.add(edit self, at: Int, tag: Tag) -> Reach {
  proved require @tag(at) == empty, tag != empty
  claim is_retagged(other => (old self).tag(other), other => @tag(other), at, tag)
  claim is_reach(other => (old self).tag(other), at, tag, result)

  if edit self is :bits(line) and line.has_room(at) { return line.toggle(at, tag) }
  @add_to_any(at, tag)
}

fn Line.add_to_any(edit self, at: Int, tag: Tag) -> Reach {
  proved require @tag(at) == empty, tag != empty
  claim is_retagged(other => (old self).tag(other), other => @tag(other), at, tag)
  claim is_reach(other => (old self).tag(other), at, tag, result)

  if not @has_room(at) { @make_room(at) }
  match edit self {
    :bits(line) => line.toggle(at, tag)
    :packed(line) => line.add(at, tag)
    :tree(line) => line.add(at, tag)
  }
}

// Empties a cell that has the tag, and returns that tag's reach.
pub inline fn Line.remove(edit self, at: Int, tag: Tag) -> Reach {
  proved require @tag(at) == tag, tag != empty
  claim is_retagged(other => (old self).tag(other), other => @tag(other), at, empty)
  claim is_reach(other => (old self).tag(other), at, tag, result)

  match edit self {
    :bits(line) => line.toggle(at, tag)
    :packed(line) => line.remove(at, tag)
    :tree(line) => {
      reach = line.remove(at, tag)
      if line.is_empty() { self = Line.new() }
      reach
    }
  }
}

inline fn Line.has_room(self, at: Int) -> Bool {
  match self {
    :bits(line) => line.has_room(at)
    :packed(line) => line.has_room(at)
    :tree(_) => true
  }
}

fn Line.make_room(edit self, at: Int) {
  proved require not @has_room(at)
  claim @has_room(at) and every other: Int { @tag(other) == (old self).tag(other) }

  if edit self is :packed(line) and line.recenter(at) { return }
  @rebuild(at)
}

// Builds the line again, centered on its cells and the new one.
fn Line.rebuild(edit self, at: Int) {
  proved require self is :bits(_) or (self is :packed(line) and not line.can_recenter(at))
  claim @has_room(at) and every other: Int { @tag(other) == (old self).tag(other) }

  cells = @cells()
  low = min(cells.first()?.at else at, at)
  high = max(cells.last()?.at else at, at)
  center = Int((i128(low) + high) >> 1)
  radius = i128(high) - center
  if radius <= bit_line.radius {
    var line = BitLine.new(center)
    for i, cell in cells {
      invariant are_cells(other => line.tag(other), cells[..i])

      _ = line.toggle(cell.at, cell.tag)
    }

    self = :bits(line)
  } else if radius <= packed_line.radius and cells.size < packed_line.max_cells {
    self = :packed(PackedLine.new(center, cells))
  } else {
    var line = TreeLine.new()
    for i, cell in cells {
      invariant are_cells(other => line.tag(other), cells[..i])

      _ = line.add(cell.at, cell.tag)
    }

    self = :tree(Box.of(line))
  }
}
