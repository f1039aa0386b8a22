import random
import ./tags { empty }

fn LineTable.tag_at(self, number: i128, at: Int) -> Tag { @get(number)?.tag_at(at) else empty }

test "lines with nearby numbers nearly all get slots" {
  first = each(0, -150, Int.max_value() - 299)
  var table = LineTable.new(), numbers = List.filled_by(300, i => first + i), rng = random.new(1)
  rng.shuffle(edit numbers)
  for number in numbers { _ = table.add(number, number, 1) }
  expect table.slots.size == 512 and table.overflow.is_empty()
  for number in numbers { expect table.tag_at(number, number) == 1 }
}

test "lines that all want one slot are kept apart, and the slots stop growing" {
  set_time_limit(120s)
  var table = LineTable.new()
  for i in 0..5000 { _ = table.add(i << 20, i, 1) }
  expect table.slots.size == max_slots
  for i in 0..5000 {
    expect table.tag_at(i << 20, i) == 1 and table.tag_at(i << 20, i + 1) == empty
    _ = table.remove(i << 20, i, 1)
  }

  expect table.overflow.is_empty()
}

test "a piece that travels across lines leaves nothing behind" {
  var table = LineTable.new()
  for number in 0..1000 {
    _ = table.add(number, 0, 1)
    _ = table.remove(number, 0, 1)
  }

  expect table.slots.size == min_slots and table.overflow.is_empty()
}

// Numbers with the same `low` want the same slot, and some of them don't fit in an Int.
type Cell { low: Int where 0 <= it <= 2, high: Int where -3 <= it <= 3, at: Int where 0 <= it <= 1 }

fn Cell.number(self) -> i128 { (i128(@high) << 62) + @low }

test "any mix of adds and removes agrees with a plain set" (toggled: List<Cell>) {
  var table = LineTable.new(), model = Set<Cell>()
  for cell in toggled {
    if model.has(cell) {
      model.swap_remove(cell)
      _ = table.remove(cell.number(), cell.at, 1)
    } else {
      model.add(cell)
      _ = table.add(cell.number(), cell.at, 1)
    }

    for other in toggled {
      expect table.tag_at(other.number(), other.at) == Int(model.has(other))
    }
  }
}
