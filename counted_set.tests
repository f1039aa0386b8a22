import random

// Checks a node's summary and its balance, and returns its height. Balance is what makes every call
// take O(log n) time.
fn checked_height(node: Node, min_width: Int, max_width: Int) -> Int {
  expect min_width <= node.width() <= max_width
  match node.body {
    :leaf(keys) => {
      expect node.size == keys.size and (keys.is_empty() or node.first == keys[0])
      1
    }
    :branch(children) => {
      expect children.size >= 2 and node.first == children[0].first
      expect node.size == children.sum(child => child.size)
      heights = children.map(child => checked_height(child, max_width / 4, max_width))
      expect heights.all(height => height == heights[0])
      heights[0] + 1
    }
  }
}

fn CountedSet.checked_height(self) -> Int { checked_height(@root, 0, @max_width) }

fn expect_same_answers(set: CountedSet, model: [i128], key: i128) {
  expect set.after(key) == model.filter(other => other > key).min()
  expect set.before(key) == model.filter(other => other < key).max()
  expect set.count_below(key) == model.count(other => other < key)
}

test "a set of any numbers agrees with a plain list" (keys: List<i128>, probe: i128) {
  var set = CountedSet.new(8), model = List<i128>()
  for key in keys {
    expect set.add(key) == not model.has(key)
    model.push_unique(key)
  }

  for key in keys + [probe, i128.min_value(), i128.max_value()] {
    expect_same_answers(set, model, key)
  }
}

type Order = ascending | descending | shuffled

fn even_numbers(count: Int, order: Order) -> List<i128> {
  var keys = List.filled_by(count, i => i128(2 * i)), rng = random.new(1)
  match order {
    :ascending => {}
    :descending => keys.reverse()
    :shuffled => rng.shuffle(edit keys)
  }

  keys
}

test "a deep tree stays balanced and right as it grows" {
  keys = even_numbers(400, each(Order.all))
  var set = CountedSet.new(8)
  for key in keys {
    expect set.add(key) and not set.add(key)
    expect set.checked_height() <= 4
  }

  expect set.checked_height() >= 3
  for key in -1..=800 { expect_same_answers(set, keys, key) }
}

test "a deep tree stays balanced and right as it shrinks to nothing" {
  var set = CountedSet.new(8), model = even_numbers(200, each(Order.all))
  for key in model { _ = set.add(key) }
  for key in even_numbers(200, each(Order.all)) {
    expect set.remove(key) and not set.remove(key) and not set.remove(key + 1)
    model.retain(other => other != key)
    expect set.checked_height() <= 4
    for probe in [key - 1, key, key + 1, 199] { expect_same_answers(set, model, probe) }
  }

  expect set.checked_height() == 1 and set.root.size == 0
}

// A step covers a range of keys, so that a few steps make a deep tree.
type Step = add(u8, u8) | remove(u8, u8)

test "any mix of adds and removes agrees with a plain list" (steps: List<Step>) {
  var set = CountedSet.new(8), model = Set<i128>()
  for step in steps {
    match step {
      :add(low, high) => for key in low..=high {
        expect set.add(key) == not model.has(key)
        model.add(key)
      }
      :remove(low, high) => for key in low..=high {
        expect set.remove(key) == model.has(key)
        model.swap_remove(key)
      }
    }

    expect set.checked_height() <= 4
  }

  for key in -1..=256 by 3 { expect_same_answers(set, model.keys(), key) }
}
