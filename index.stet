// The board's cells again, kept along the lines of each axis, with tags in place of their values.

import ./geometry { Axis, Direction, Point, ahead, along, line_number, moved, point_on }
import ./line_table { LineTable }
import ./palette { continues_run, starts_run }
import ./tags { Reach, Tag, empty }

pub type Index { tables: [LineTable; 4] }

pub fn Index.new() -> Index {
  Index { tables: [LineTable(), LineTable(), LineTable(), LineTable()] }
}

pub spec fn Index.cell_count(self, axis: Axis) -> Int { @tables[Int(axis)].cell_count() }

pub fn Index.tag_at(self, point: Point, axis: Axis) -> Tag {
  @tables[Int(axis)].get(line_number(point, axis))?.tag_at(along(point, axis)) else empty
}

pub fn Index.first_from(self, start: Point, direction: Direction) -> Point? {
  axis = direction.axis
  number = line_number(start, axis)
  line = try @tables[Int(axis)].get(number)
  point_on(axis, number, try line.nearest(along(start, axis), direction.sign))
}

// The two cells have to be in line on the axis.
pub fn Index.count_between(self, a: Point, b: Point, axis: Axis) -> Int {
  if a == b { return 0 }
  line = @tables[Int(axis)].get(line_number(a, axis)) else return 0
  line.count_between(min(along(a, axis), along(b, axis)), max(along(a, axis), along(b, axis)))
}

// Returns how far a cell's run goes on each side of it, or none if the cell is empty.
pub fn Index.reach_of_cell(self, point: Point, axis: Axis) -> Reach? {
  tag = @tag_at(point, axis)
  if tag == empty { return none }
  reach = @reach(point, axis, if tag == starts_run { continues_run } else { tag })
  before = if tag == starts_run { 0 } else { reach.before + Int(tag == continues_run) }
  Reach { ..reach, before }
}

// Returns how far a cell's run would go if it had the tag, whatever it has now.
pub fn Index.reach(self, point: Point, axis: Axis, tag: Tag) -> Reach {
  line = @tables[Int(axis)].get(line_number(point, axis)) else return Reach { before: 0, after: 0 }
  line.reach(along(point, axis), tag)
}

// Gives an empty cell a tag on one axis, and returns that tag's reach.
pub fn Index.add(edit self, point: Point, axis: Axis, tag: Tag) -> Reach {
  @tables[Int(axis)].add(line_number(point, axis), along(point, axis), tag)
}

// Takes a cell's tag away on one axis, and returns that tag's reach.
pub fn Index.remove(edit self, point: Point, axis: Axis, tag: Tag) -> Reach {
  @tables[Int(axis)].remove(line_number(point, axis), along(point, axis), tag)
}

// The rest of this file does those last three jobs for a value that has no tag of its own.

pub fn Index.reach_of_unlisted<T: Equal + Copy>(
  self,
  point: Point,
  axis: Axis,
  value: T,
  cells: Map<Point, T>,
) -> Reach {
  var before = 0, after = 0
  if moved(point, axis, -1) is some(previous) and cells.get(previous) == value {
    before = 1 + @reach(point, axis, continues_run).before
  }

  if moved(point, axis, 1) is some(next) and cells.get(next) == value {
    after = 1 + @reach(next, axis, continues_run).after
  }

  Reach { before, after }
}

// The value has to be in `cells` already.
pub fn Index.add_unlisted<T: Equal + Copy>(
  edit self,
  point: Point,
  axis: Axis,
  cells: Map<Point, T>,
) -> Reach {
  reach = @reach_of_unlisted(point, axis, cells[point], cells)
  _ = @add(point, axis, if reach.before > 0 { continues_run } else { starts_run })
  if reach.after > 0 {
    @retag(ahead(point, axis, 1), axis, starts_run, continues_run)
  }

  reach
}

pub fn Index.remove_unlisted(edit self, point: Point, axis: Axis) -> Reach {
  reach = @reach_of_cell(point, axis) else panic("the cell is occupied")
  if reach.after > 0 {
    @retag(ahead(point, axis, 1), axis, continues_run, starts_run)
  }

  _ = @remove(point, axis, if reach.before > 0 { continues_run } else { starts_run })
  reach
}

fn Index.retag(edit self, point: Point, axis: Axis, from: Tag, to: Tag) {
  _ = @remove(point, axis, from)
  _ = @add(point, axis, to)
}
