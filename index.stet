// The board's cells again, kept along the lines of each axis, with tags in place of their values.

import ./geometry { Axis, Direction, Point, ahead, along, line_number, moved, point_on }
import ./line_table { LineTable }
import ./palette { continues_run, starts_run }
import ./tags { Reach, Tag, empty, lone }

pub type Index { tables: [LineTable; 4] }

pub type Reaches = [Reach; 4]  // One for each axis.

pub fn Index.new() -> Index {
  Index { tables: [LineTable(), LineTable(), LineTable(), LineTable()] }
}

pub spec fn Index.cell_count(self, axis: Axis) -> Int { @tables[Int(axis)].cell_count() }

// Starts to load the four lines through a cell, so that the waits for memory overlap.
pub inline fn Index.prefetch(self, point: Point) {
  @tables[0].prefetch(line_number(point, :row))
  @tables[1].prefetch(line_number(point, :column))
  @tables[2].prefetch(line_number(point, :diagonal))
  @tables[3].prefetch(line_number(point, :anti_diagonal))
}

pub fn Index.tag_at(self, point: Point, axis: Axis) -> Tag {
  @tables[Int(axis)].get(line_number(point, axis))?.tag_at(along(point, axis)) else empty
}

pub fn Index.first_from(self, start: Point, direction: Direction) -> Point? {
  axis = direction.axis
  number = line_number(start, axis)
  line = try @tables[Int(axis)].get(number)
  point_on(axis, number, try line.nearest(along(start, axis), direction.sign))
}

// The two cells have to be in line on the axis.
pub fn Index.count_between(self, a: Point, b: Point, axis: Axis) -> Int {
  if a == b { return 0 }
  line = @tables[Int(axis)].get(line_number(a, axis)) else return 0
  line.count_between(min(along(a, axis), along(b, axis)), max(along(a, axis), along(b, axis)))
}

// Returns how far a cell's run goes on each side of it, or none if the cell is empty.
pub fn Index.reach_of_cell<T>(self, point: Point, axis: Axis, cells: Map<Point, T>) -> Reach? {
  if @is_plainly_lone(point, axis, cells) {
    return if cells.has(point) { lone } else { none }
  }

  @look_up_reach(point, axis)
}

fn Index.look_up_reach(self, point: Point, axis: Axis) -> Reach? {
  tag = @tag_at(point, axis)
  if tag == empty { return none }
  reach = @reach(point, axis, if tag == starts_run { continues_run } else { tag })
  before = if tag == starts_run { 0 } else { reach.before + Int(tag == continues_run) }
  Reach { ..reach, before }
}

// The same on every axis, for a cell that's occupied.
pub fn Index.reaches_of_cell<T>(self, point: Point, cells: Map<Point, T>) -> Reaches {
  on_each_axis(axis => @reach_of_cell(point, axis, cells) else panic("the cell is occupied"))
}

// Returns how far a cell's runs would go if it had the tag, whatever it has now.
pub inline fn Index.reaches<T>(self, point: Point, tag: Tag, cells: Map<Point, T>) -> Reaches {
  on_each_axis(axis => if @is_plainly_lone(point, axis, cells) {
    lone
  } else {
    @reach(point, axis, tag)
  })
}

// Most cells of a far-flung board have no neighbors, and its Map says so sooner than its lines can.
// On a line that's quick to read, this doesn't look, and returns false.
inline fn Index.is_plainly_lone<T>(self, point: Point, axis: Axis, cells: Map<Point, T>) -> Bool {
  not @tables[Int(axis)].is_quick(line_number(point, axis)) and not has_neighbor(point, axis, cells)
}

fn has_neighbor<T>(point: Point, axis: Axis, cells: Map<Point, T>) -> Bool {
  [-1, 1].any(sign => moved(point, axis, sign) is some(next) and cells.has(next))
}

// Gives an empty cell a tag, and returns how far its runs go.
pub inline fn Index.add(edit self, point: Point, tag: Tag) -> Reaches {
  on_each_axis(axis => @add_on(point, axis, tag))
}

// Empties a cell, and returns how far its runs went. The tag is none if its value is unlisted.
pub inline fn Index.remove(edit self, point: Point, tag: Tag?) -> Reaches {
  listed = tag else return @remove_unlisted(point)
  on_each_axis(axis => @remove_on(point, axis, listed))
}

// This gives each axis its own copy of the code, in which the axis is a constant.
inline fn on_each_axis(f: fn(Axis) -> Reach) -> Reaches {
  [f(:row), f(:column), f(:diagonal), f(:anti_diagonal)]
}

inline fn Index.reach(self, point: Point, axis: Axis, tag: Tag) -> Reach {
  line = @tables[Int(axis)].get(line_number(point, axis)) else return lone
  line.reach(along(point, axis), tag)
}

inline fn Index.add_on(edit self, point: Point, axis: Axis, tag: Tag) -> Reach {
  @tables[Int(axis)].add(line_number(point, axis), along(point, axis), tag)
}

inline fn Index.remove_on(edit self, point: Point, axis: Axis, tag: Tag) -> Reach {
  @tables[Int(axis)].remove(line_number(point, axis), along(point, axis), tag)
}

// The rest of this file does the same jobs for a value that has no tag of its own.

pub fn Index.reaches_of_unlisted<T: Equal + Copy>(
  self,
  point: Point,
  value: T,
  cells: Map<Point, T>,
) -> Reaches {
  on_each_axis(axis => {
    var before = 0, after = 0
    if moved(point, axis, -1) is some(previous) and cells.get(previous) == value {
      before = 1 + @reach(point, axis, continues_run).before
    }

    if moved(point, axis, 1) is some(next) and cells.get(next) == value {
      after = 1 + @reach(next, axis, continues_run).after
    }

    Reach { before, after }
  })
}

// The value has to be in `cells` already.
pub fn Index.add_unlisted<T: Equal + Copy>(
  edit self,
  point: Point,
  cells: Map<Point, T>,
) -> Reaches {
  reaches = @reaches_of_unlisted(point, cells[point], cells)
  for axis in Axis.all {
    reach = reaches[Int(axis)]
    _ = @add_on(point, axis, if reach.before > 0 { continues_run } else { starts_run })
    if reach.after > 0 {
      @retag(ahead(point, axis, 1), axis, starts_run, continues_run)
    }
  }

  reaches
}

fn Index.remove_unlisted(edit self, point: Point) -> Reaches {
  reaches = on_each_axis(axis => @look_up_reach(point, axis) else panic("the cell is occupied"))
  for axis in Axis.all {
    reach = reaches[Int(axis)]
    if reach.after > 0 {
      @retag(ahead(point, axis, 1), axis, continues_run, starts_run)
    }

    _ = @remove_on(point, axis, if reach.before > 0 { continues_run } else { starts_run })
  }

  reaches
}

fn Index.retag(edit self, point: Point, axis: Axis, from: Tag, to: Tag) {
  _ = @remove_on(point, axis, from)
  _ = @add_on(point, axis, to)
}
