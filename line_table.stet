// The lines of one axis, by their numbers.
//
// A board's lines usually have nearby numbers, so a number's low bits pick a slot, and there's
// nothing to hash or search. A line whose slot is taken goes in a Map.

import ./line { Line }
import ./tags { Reach, Tag }

const min_slots = 8
const max_slots = 1 << 16

// A slot with an empty line is free, whatever its number.
type Slot { number: Int, line: Line }

// No number is in both places, and no line in `overflow` is empty.
pub type LineTable { slots: List<Slot> = [], overflow: Map<i128, Line> = Map() }

pub fn LineTable.new() -> LineTable { LineTable {} }

// Returns the index of the slot that has a line, if one does.
inline fn LineTable.find_slot(self, number: i128) -> Int? {
  small = try Int.of(number)
  index = small & (@slots.size - 1)
  if (try @slots.get(index)).number == small { index } else { none }
}

// Returns none only if the line is empty.
pub inline fn LineTable.get(self, number: i128) -> read Line? {
  if @find_slot(number) is some(index) { @slots[index].line } else { @get_overflow(number) }
}

fn LineTable.get_overflow(self, number: i128) -> read Line? { @overflow.get(number) }

// Whether a line can be read with only a cache miss or two.
pub inline fn LineTable.is_quick(self, number: i128) -> Bool {
  @find_slot(number) is some(index) and not @slots[index].line.is_tree()
}

pub inline fn LineTable.prefetch(self, number: i128) {
  if @find_slot(number) is some(index) { @slots[index].line.prefetch() }
}

// Gives an empty cell a tag, and returns that tag's reach.
pub inline fn LineTable.add(edit self, number: i128, at: Int, tag: Tag) -> Reach {
  index = @find_slot(number) else return @add_without_slot(number, at, tag)
  @slots[index].line.add(at, tag)
}

fn LineTable.add_without_slot(edit self, number: i128, at: Int, tag: Tag) -> Reach {
  if @slots.size < max_slots and @slots.size <= 16 * @overflow.size { @grow() }
  @line_for(number).add(at, tag)
}

// Empties a cell that has the tag, and returns that tag's reach.
pub inline fn LineTable.remove(edit self, number: i128, at: Int, tag: Tag) -> Reach {
  index = @find_slot(number) else return @remove_overflow(number, at, tag)
  @slots[index].line.remove(at, tag)
}

fn LineTable.remove_overflow(edit self, number: i128, at: Int, tag: Tag) -> Reach {
  edit line = @overflow[number]
  reach = line.remove(at, tag)
  if line.is_empty() { _ = @overflow.swap_remove(number) }
  reach
}

// Returns a line, and first makes an empty one if it's missing. The table has to have slots.
fn LineTable.line_for(edit self, number: i128) -> edit Line {
  if Int.of(number) is some(small) {
    index = small & (@slots.size - 1)
    if @slots[index].number == small { return @slots[index].line }
    if @slots[index].line.is_empty() and not @overflow.has(number) {
      @slots[index] = Slot { number: small, line: Line.new() }
      return @slots[index].line
    }
  }

  @overflow.get_or_insert(number, Line.new())
}

// Doubles the slots, and gives each line another chance at one.
fn LineTable.grow(edit self) {
  size = max(2 * @slots.size, min_slots)
  slots = replace(edit @slots, List.filled_by(size, number => Slot { number, line: Line.new() }))
  overflow = replace(edit @overflow, Map())
  for slot in take slots {
    if not slot.line.is_empty() { @line_for(slot.number) = take slot.line }
  }

  for (number, line) in take overflow.into_list() { @line_for(number) = line }
}

pub spec fn LineTable.cell_count(self) -> Int {
  @slots.sum(slot => slot.line.cells().size) + @overflow.values().sum(line => line.cells().size)
}
