// The lines of one axis, by their numbers.
//
// A board's lines usually have nearby numbers, so a number's low bits pick a slot, and there's
// nothing to hash or search. A line whose slot is taken goes in a Map.

import ./line { Line }
import ./tags { Reach, Tag, empty, is_blank, is_int, is_reach }

const min_slots = 8
const max_slots = 1 << 16

// A slot with an empty line is free, whatever its number.
type Slot { number: Int, line: Line }

pub type LineTable { slots: List<Slot> = [], overflow: Map<i128, Line> = Map() }
  claim @slots.is_empty() or @slots.size.is_power_of_two()
  claim every index, slot in @slots { slot.number & (@slots.size - 1) == index }
  // No line is in both places, and none that's empty is kept in the Map.
  claim every slot in @slots { not @overflow.has(slot.number) }
  claim every _, line in @overflow { not is_blank(at => line.tag(at)) }

// The tag of a cell on one of the lines, which is what the claims are about.
pub spec fn LineTable.tag(self, number: i128, at: Int) -> Tag {
  claim result == empty or is_int(at)

  if @find_slot(number) is some(index) { return @slots[index].line.tag(at) }
  if @overflow.get(number) is some(line) { line.tag(at) } else { empty }
}

// Whether `after` is `before` with one cell's tag changed.
pub spec fn is_retagged(
  before: LineTable,
  after: LineTable,
  number: i128,
  at: Int,
  tag: Tag,
) -> Bool {
  every line: i128, other: Int {
    after.tag(line, other)
      == if line == number and other == at { tag } else { before.tag(line, other) }
  }
}

pub fn LineTable.new() -> LineTable {
  claim every number: i128, at: Int { result.tag(number, at) == empty }

  LineTable {}
}

// Returns the index of the slot that has a line, if one does.
inline fn LineTable.find_slot(self, number: i128) -> Int? {
  small = try Int.of(number)
  index = small & (@slots.size - 1)
  if (try @slots.get(index)).number == small { index } else { none }
}

// Returns none only if the line is empty.
pub inline fn LineTable.get(self, number: i128) -> read Line? {
  if @find_slot(number) is some(index) { @slots[index].line } else { @get_overflow(number) }
}

fn LineTable.get_overflow(self, number: i128) -> read Line? { @overflow.get(number) }

// Whether a line can be read with only a cache miss or two.
pub inline fn LineTable.is_quick(self, number: i128) -> Bool {
  @find_slot(number) is some(index) and not @slots[index].line.is_tree()
}

pub inline fn LineTable.prefetch(self, number: i128) {
  if @find_slot(number) is some(index) { @slots[index].line.prefetch() }
}

// Gives an empty cell a tag, and returns that tag's reach.
pub inline fn LineTable.add(edit self, number: i128, at: Int, tag: Tag) -> Reach {
  proved require @tag(number, at) == empty, tag != empty
  claim is_retagged(old self, self, number, at, tag)
  claim is_reach(other => (old self).tag(number, other), at, tag, result)

  index = @find_slot(number) else return @add_without_slot(number, at, tag)
  @slots[index].line.add(at, tag)
}

fn LineTable.add_without_slot(edit self, number: i128, at: Int, tag: Tag) -> Reach {
  proved require @tag(number, at) == empty, tag != empty
  claim is_retagged(old self, self, number, at, tag)
  claim is_reach(other => (old self).tag(number, other), at, tag, result)

  if @slots.size < max_slots and @slots.size <= 16 * @overflow.size { @grow() }
  if @take_slot(number) is some(index) { return @slots[index].line.add(at, tag) }
  @overflow.get_or_insert(number, Line.new()).add(at, tag)
}

// Empties a cell that has the tag, and returns that tag's reach.
pub inline fn LineTable.remove(edit self, number: i128, at: Int, tag: Tag) -> Reach {
  proved require @tag(number, at) == tag, tag != empty
  claim is_retagged(old self, self, number, at, empty)
  claim is_reach(other => (old self).tag(number, other), at, tag, result)

  index = @find_slot(number) else return @remove_overflow(number, at, tag)
  @slots[index].line.remove(at, tag)
}

fn LineTable.remove_overflow(edit self, number: i128, at: Int, tag: Tag) -> Reach {
  proved require @find_slot(number) is none, @tag(number, at) == tag, tag != empty
  claim is_retagged(old self, self, number, at, empty)
  claim is_reach(other => (old self).tag(number, other), at, tag, result)

  edit line = @overflow[number]
  reach = line.remove(at, tag)
  if line.is_empty() { _ = @overflow.swap_remove(number) }
  reach
}

// Returns the index of a line's slot, and first gives it one if it's a new line and that slot is
// free.
fn LineTable.take_slot(edit self, number: i128) -> Int? {
  proved require not @slots.is_empty()
  claim @slots.size == old @slots.size
  claim result == @find_slot(number)
  claim every line: i128, at: Int { @tag(line, at) == (old self).tag(line, at) }

  small = try Int.of(number)
  index = small & (@slots.size - 1)
  if @slots[index].number == small { return index }
  if not @slots[index].line.is_empty() or @overflow.has(number) { return none }
  @slots[index] = Slot { number: small, line: Line.new() }
  index
}

fn LineTable.put(edit self, number: i128, take line: Line) {
  proved require not @slots.is_empty(), not is_blank(at => line.tag(at))
  claim @slots.size == old @slots.size
  claim every other: i128, at: Int {
    @tag(other, at) == if other == number { (old line).tag(at) } else { (old self).tag(other, at) }
  }

  if @take_slot(number) is some(index) {
    @slots[index].line = line
  } else {
    @overflow[number] = line
  }
}

// Doubles the slots, and gives each line another chance at one.
fn LineTable.grow(edit self) {
  claim not @slots.is_empty()
  claim every number: i128, at: Int { @tag(number, at) == (old self).tag(number, at) }

  size = max(2 * @slots.size, min_slots)
  proof doubles_a_power(@slots.size)
  slots = replace(edit @slots, List.filled_by(size, number => Slot { number, line: Line.new() }))
  overflow = replace(edit @overflow, Map()).into_list()
  spec spilled = overflow
  for i, slot in take slots {
    invariant every number: i128, at: Int {
      @tag(number, at)
        == if (old self).find_slot(number) is some(index) and index < i {
          (old self).tag(number, at)
        } else {
          empty
        }
    }

    if not slot.line.is_empty() { @put(slot.number, take slot.line) }
  }

  for i, (number, line) in take overflow {
    invariant every other: i128, at: Int {
      @tag(other, at) == (old self).tag(other, at)
        or (@tag(other, at) == empty and any j in i..spilled.size { spilled[j].0 == other })
    }

    @put(number, line)
  }
}

proof fn doubles_a_power(size: Size) {
  require size == 0 or size.is_power_of_two()

  spec doubled = max(2 * size, min_slots)
  claim doubled.is_power_of_two()
  claim every index in 0..doubled { index & (doubled - 1) == index }
}
