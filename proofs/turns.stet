// Why a turn's writes do what its steps say.

part of lineboard

// What a cell holds on a board that has some writes laid over it.
spec fn held_with<T: Copy>(cells: Map<Point, T>, writes: Writes<T>, point: Point) -> T? {
  if writes.has(point) { writes[point] } else { cells.get(point) }
}

spec fn are_writes_of<T: Copy>(
  cells: Map<Point, T>,
  writes: Writes<T>,
  steps: [Step<T>],
  done: Int,
) -> Bool {
  require 0 <= done <= steps.size

  (every point: Point { writes.has(point) == is_named(steps[..done], point) })
    and every point: Point {
      identical(held_with(cells, writes, point), held_after(cells, steps, done, point))
    }
}
