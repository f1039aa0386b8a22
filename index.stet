// The board's cells again, kept along the lines of each axis, with tags in place of their values.

part proofs/index

import ./equality { are_equal, is_equal }
import ./geometry {
  Axis, Direction, Point, ahead, along, cell_at, cell_on, in_line, line_number, moved, point_on,
  places_follow_steps,
}
import ./line_table { LineTable }
import ./palette { continues_run, starts_run }
import ./tags {
  Reach, Tag, count_in, empty, is_int, is_nearest, is_reach, lone, run_length, reaches_back,
  reaches_on,
}

pub type Index { tables: [LineTable; 4] }

pub type Reaches = [Reach; 4]  // One for each axis.

// The tag at a place on one of an axis's lines, which is what the claims are about.
pub spec fn Index.tag(self, axis: Axis, number: i128, at: Int) -> Tag {
  claim result == empty or is_int(at)

  @tables[Int(axis)].tag(number, at)
}

// The same, on the line through a cell.
pub spec fn Index.tag_by(self, point: Point, axis: Axis, at: Int) -> Tag {
  @tag(axis, line_number(point, axis), at)
}

pub fn Index.new() -> Index {
  claim every axis: Axis, number: i128, at: Int { result.tag(axis, number, at) == empty }

  Index { tables: [LineTable(), LineTable(), LineTable(), LineTable()] }
}

// Starts to load the four lines through a cell, so that the waits for memory overlap.
pub inline fn Index.prefetch(self, point: Point) {
  @tables[0].prefetch(line_number(point, :row))
  @tables[1].prefetch(line_number(point, :column))
  @tables[2].prefetch(line_number(point, :diagonal))
  @tables[3].prefetch(line_number(point, :anti_diagonal))
}

fn Index.tag_at(self, point: Point, axis: Axis) -> Tag {
  claim result == @tag_by(point, axis, along(point, axis))

  @tables[Int(axis)].get(line_number(point, axis))?.tag_at(along(point, axis)) else empty
}

pub fn Index.first_from(self, start: Point, direction: Direction) -> Point? {
  proved require @is_on_board()
  spec way = direction.axis
  claim if result is some(found) { line_number(found, way) == line_number(start, way) }
  claim is_nearest(
    at => @tag_by(start, way, at),
    along(start, way),
    direction.sign,
    if result is some(found) { along(found, way) } else { none },
  )

  axis = direction.axis
  number = line_number(start, axis)
  line = try @tables[Int(axis)].get(number)
  point_on(axis, number, try line.nearest(along(start, axis), direction.sign))
}

pub fn Index.count_between(self, a: Point, b: Point, axis: Axis) -> Int {
  proved require in_line(a, b, axis)
  spec low = min(along(a, axis), along(b, axis))
  spec high = max(along(a, axis), along(b, axis))
  claim result == count_in(at => @tag_by(a, axis, at), low + 1, high)

  if a == b { return 0 }
  line = @tables[Int(axis)].get(line_number(a, axis)) else return 0
  line.count_between(min(along(a, axis), along(b, axis)), max(along(a, axis), along(b, axis)))
}

// Returns how far a cell's run goes on each side of it, or none if the cell is empty.
pub fn Index.reach_of_cell<T>(self, point: Point, axis: Axis, cells: Map<Point, T>) -> Reach? {
  proved require @has_cells(cells)
  claim (result is none) == not cells.has(point)
  claim if result is some(reach) { @is_own_reach(point, axis, reach) }

  proof neighbors_are_indexed(self, cells, point, axis)
  if @is_plainly_lone(point, axis, cells) {
    return if cells.has(point) { lone } else { none }
  }

  @look_up_reach(point, axis)
}

fn Index.look_up_reach(self, point: Point, axis: Axis) -> Reach? {
  claim (result is none) == (@tag_by(point, axis, along(point, axis)) == empty)
  claim if result is some(reach) { @is_own_reach(point, axis, reach) }

  tag = @tag_at(point, axis)
  if tag == empty { return none }
  reach = @reach(point, axis, if tag == starts_run { continues_run } else { tag })
  before = if tag == starts_run { 0 } else { run_length(reach.before + Int(tag == continues_run)) }
  Reach { ..reach, before }
}

// The same on every axis, for a cell that's occupied.
pub fn Index.reaches_of_cell<T>(self, point: Point, cells: Map<Point, T>) -> Reaches {
  proved require @has_cells(cells), cells.has(point)
  claim every axis: Axis { @is_own_reach(point, axis, result[Int(axis)]) }

  on_each_axis(axis => @reach_of_cell(point, axis, cells) else never)
}

// Returns how far a cell's runs would go if it had the tag, whatever it has now.
pub inline fn Index.reaches<T>(self, point: Point, tag: Tag, cells: Map<Point, T>) -> Reaches {
  proved require @has_cells(cells), tag != empty
  claim every axis: Axis { @is_reach(point, axis, tag, result[Int(axis)]) }

  on_each_axis(axis => {
    proof neighbors_are_indexed(self, cells, point, axis)
    if @is_plainly_lone(point, axis, cells) { lone } else { @reach(point, axis, tag) }
  })
}

// Most cells of a far-flung board have no neighbors, and its Map says so sooner than its lines can.
// On a line that's quick to read, this doesn't look, and returns false.
inline fn Index.is_plainly_lone<T>(self, point: Point, axis: Axis, cells: Map<Point, T>) -> Bool {
  not @tables[Int(axis)].is_quick(line_number(point, axis)) and not has_neighbor(point, axis, cells)
}

fn has_neighbor<T>(point: Point, axis: Axis, cells: Map<Point, T>) -> Bool {
  claim result
    == (is_occupied(cells, cell_at(point, axis, -1)) or is_occupied(cells, cell_at(point, axis, 1)))

  [-1, 1].any(sign => moved(point, axis, sign) is some(next) and cells.has(next))
}

// Gives an empty cell a tag, and returns how far its runs go.
pub inline fn Index.add(edit self, point: Point, tag: Tag) -> Reaches {
  proved require tag != empty,
    every axis: Axis { @tag_by(point, axis, along(point, axis)) == empty }
  claim every axis: Axis { (old self).is_reach(point, axis, tag, result[Int(axis)]) }
  claim every axis: Axis, number: i128, at: Int {
    @tag(axis, number, at)
      == if is_place_of(point, axis, number, at) { tag } else { (old self).tag(axis, number, at) }
  }

  on_each_axis(axis => @add_on(point, axis, tag))
}

// Empties a cell, and returns how far its runs went. The tag is none if its value is unlisted.
pub inline fn Index.remove(edit self, point: Point, tag: Tag?) -> Reaches {
  proved require @is_on_board()
  proved require every axis: Axis {
    own = @tag_by(point, axis, along(point, axis))
    if tag is some(listed) { own == listed and empty < own < starts_run } else { own >= starts_run }
  }

  claim every axis: Axis { (old self).is_own_reach(point, axis, result[Int(axis)]) }
  claim every axis: Axis, number: i128, at: Int {
    @tag(axis, number, at) == (old self).tag_without(point, tag is none, axis, number, at)
  }

  listed = tag else return @remove_unlisted(point)
  on_each_axis(axis => @remove_on(point, axis, listed))
}

// This gives each axis its own copy of the code, in which the axis is a constant.
inline fn on_each_axis(f: fn(Axis) -> Reach) -> Reaches {
  [f(:row), f(:column), f(:diagonal), f(:anti_diagonal)]
}

inline fn Index.reach(self, point: Point, axis: Axis, tag: Tag) -> Reach {
  proved require tag != empty
  claim @is_reach(point, axis, tag, result)

  line = @tables[Int(axis)].get(line_number(point, axis)) else return lone
  line.reach(along(point, axis), tag)
}

inline fn Index.add_on(edit self, point: Point, axis: Axis, tag: Tag) -> Reach {
  proved require @tag_by(point, axis, along(point, axis)) == empty, tag != empty
  claim (old self).is_reach(point, axis, tag, result)
    and is_retagged(old self, self, point, axis, tag)

  @tables[Int(axis)].add(line_number(point, axis), along(point, axis), tag)
}

inline fn Index.remove_on(edit self, point: Point, axis: Axis, tag: Tag) -> Reach {
  proved require @tag_by(point, axis, along(point, axis)) == tag, tag != empty
  claim (old self).is_reach(point, axis, tag, result)
    and is_retagged(old self, self, point, axis, empty)

  @tables[Int(axis)].remove(line_number(point, axis), along(point, axis), tag)
}

// The rest of this file does the same jobs for a value that has no tag of its own.

pub fn Index.reaches_of_unlisted<T: Equal + Copy>(
  self,
  point: Point,
  value: T,
  cells: Map<Point, T>,
) -> Reaches {
  claim every axis: Axis {
    @is_unlisted_reach(point, axis, value, cells, result[Int(axis)])
  }

  on_each_axis(axis => @reach_of_unlisted(point, axis, value, cells))
}

inline fn Index.reach_of_unlisted<T: Equal + Copy>(
  self,
  point: Point,
  axis: Axis,
  value: T,
  cells: Map<Point, T>,
) -> Reach {
  claim @is_unlisted_reach(point, axis, value, cells, result)

  var before = 0, after = 0
  if moved(point, axis, -1) is some(previous) and are_equal(cells.get(previous), value) {
    before = run_length(1 + @reach(point, axis, continues_run).before)
  }

  if moved(point, axis, 1) is some(next) and are_equal(cells.get(next), value) {
    after = run_length(1 + @reach(next, axis, continues_run).after)
  }

  Reach { before, after }
}

// The value has to be in `cells` already.
pub fn Index.add_unlisted<T: Equal + Copy>(
  edit self,
  point: Point,
  cells: Map<Point, T>,
) -> Reaches {
  proved require cells.has(point),
    every axis: Axis {
      @tag_by(point, axis, along(point, axis)) == empty
        and (not holds(cells, cell_at(point, axis, 1), cells[point])
          or @tag_by(point, axis, along(point, axis) + 1) == starts_run)
    }

  claim every axis: Axis {
    (old self).is_unlisted_reach(point, axis, cells[point], cells, result[Int(axis)])
  }

  claim every axis: Axis, number: i128, at: Int {
    @tag(axis, number, at) == (old self).tag_with(point, result[Int(axis)], axis, number, at)
  }

  reaches = @reaches_of_unlisted(point, cells[point], cells)
  for done, axis in Axis.all {
    invariant every way: Axis, number: i128, at: Int {
      @tag(way, number, at)
        == if Int(way) < done {
          (old self).tag_with(point, reaches[Int(way)], way, number, at)
        } else {
          (old self).tag(way, number, at)
        }
    }

    reach = reaches[Int(axis)]
    _ = @add_on(point, axis, if reach.before > 0 { continues_run } else { starts_run })
    if reach.after > 0 {
      @retag(ahead(point, axis, 1), axis, starts_run, continues_run)
    }
  }

  reaches
}

fn Index.remove_unlisted(edit self, point: Point) -> Reaches {
  proved require @is_on_board()
  proved require every axis: Axis { @tag_by(point, axis, along(point, axis)) >= starts_run }
  claim every axis: Axis { (old self).is_own_reach(point, axis, result[Int(axis)]) }
  claim every axis: Axis, number: i128, at: Int {
    @tag(axis, number, at) == (old self).tag_without(point, true, axis, number, at)
  }

  reaches = on_each_axis(axis => @look_up_reach(point, axis) else never)
  for done, axis in Axis.all {
    invariant every way: Axis, number: i128, at: Int {
      @tag(way, number, at)
        == if Int(way) < done {
          (old self).tag_without(point, true, way, number, at)
        } else {
          (old self).tag(way, number, at)
        }
    }

    reach = reaches[Int(axis)]
    if reach.after > 0 {
      prove (old self).tag_by(point, axis, along(point, axis) + 1) == continues_run
      proof places_follow_steps(point, axis, 1)
      @retag(ahead(point, axis, 1), axis, continues_run, starts_run)
    }

    _ = @remove_on(point, axis, if reach.before > 0 { continues_run } else { starts_run })
  }

  reaches
}

fn Index.retag(edit self, point: Point, axis: Axis, from: Tag, to: Tag) {
  proved require @tag_by(point, axis, along(point, axis)) == from, from != empty, to != empty
  claim is_retagged(old self, self, point, axis, to)

  _ = @remove_on(point, axis, from)
  _ = @add_on(point, axis, to)
}
