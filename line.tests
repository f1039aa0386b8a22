import random
import ./tags { empty, max_tag }

// The tag of each occupied cell.
type Model = Map<Int, Tag>

fn walked_reach(model: Model, at: Int, tag: Tag, sign: Int) -> Size {
  var steps = 0
  while at.checked_add((steps + 1) * sign) is some(next) and model.get(next) == tag { steps += 1 }
  steps
}

fn walked(model: Model, at: Int, tag: Tag) -> Reach {
  Reach { before: walked_reach(model, at, tag, -1), after: walked_reach(model, at, tag, 1) }
}

// Empties a cell if it's occupied, and otherwise gives it the tag.
fn toggle(edit line: Line, edit model: Model, at: Int, tag: Tag) {
  if model.swap_remove(at) is some(previous) {
    expect line.remove(at, previous) == walked(model, at, previous)
  } else {
    model[at] = tag
    expect line.add(at, tag) == walked(model, at, tag)
  }
}

fn expect_same_answers(line: Line, model: Model, probes: [Int]) {
  cells = model.keys().sorted()
  expect line.cells() == cells.map(at => TaggedCell { at, tag: model[at] })
  expect line.is_empty() == model.is_empty()
  for at in probes {
    expect line.tag_at(at) == (model.get(at) else empty)
    expect line.nearest(at, 1) == cells.first_where(other => other > at)
    expect line.nearest(at, -1) == cells.last_where(other => other < at)
    for tag in 1..=max_tag { expect line.reach(at, tag) == walked(model, at, tag) }
    for high in probes.filter(other => other > at) {
      expect line.count_between(at, high) == cells.count(other => at < other < high)
    }
  }
}

// Returns the cells that are within three steps of the given ones, and the two ends of the line.
fn around(cells: [Int]) -> List<Int> {
  near = cells.flat_map(at => [-3, -2, -1, 0, 1, 2, 3].filter_map(step => at.checked_add(step)))
  near + [Int.min_value(), Int.max_value()]
}

const radii = [bit_line.radius, packed_line.radius]

test "a line is right when it's about as wide as a form allows" {
  radius = each(radii)
  span = 2 * radius + each(-2..=2)
  low = each(-radius, Int.min_value(), Int.max_value() - span)
  var line = Line.new(), model = Model(), cells = [low, low + 1, low + span - 1, low + span]
  if each(false, true) { cells.reverse() }
  for at in cells.repeat(2) {
    toggle(edit line, edit model, at, max_tag)
    expect_same_answers(line, model, around([low, low + span]))
  }
}

test "a line keeps its form while its cells travel together" {
  radius = each(radii)
  var line = Line.new(), model = Model()
  for at in [0, 2 * radius - 2] { toggle(edit line, edit model, at, 1) }
  form = line.form()
  for step in 0..100 {
    for at in [step, step + 2 * radius - 2] {
      for moved in [at, at + 1] { toggle(edit line, edit model, moved, 1) }
    }

    expect line.form() == form
  }

  expect_same_answers(line, model, around(model.keys()))
}

test "a crowded line stays packed while a cell goes from one end to the other" {
  span = 2 * packed_line.radius + 1
  low = each(0, Int.min_value(), Int.max_value() - span)
  var line = Line.new(), model = Model()
  for at in 1..each(31, 32, 200) { toggle(edit line, edit model, low + at, 1 + at % 2) }
  toggle(edit line, edit model, low + span - 1, max_tag)
  for at in [low, low, low + span, low + span, low] {
    toggle(edit line, edit model, at, max_tag)
    expect line.form() == "packed"
    expect_same_answers(line, model, around([low, low + span]))
  }

  toggle(edit line, edit model, low + span, max_tag)
  expect line.form() == "tree"
}

test "a crowd can move as far as a packed line is wide" {
  sign = each(1, -1)
  var line = Line.new(), model = Model()
  for at in [0, 2 * packed_line.radius] { toggle(edit line, edit model, at * sign, 1) }
  for at in 1..=40 {
    toggle(edit line, edit model, (2 * packed_line.radius - at) * sign, 2)
  }

  toggle(edit line, edit model, 0, 1)
  far = (4 * packed_line.radius - 40) * sign
  toggle(edit line, edit model, far, 3)
  expect line.form() == "packed"
  expect_same_answers(line, model, around([0, 2 * packed_line.radius * sign, far]))
}

test "a tree that's emptied starts again as bits" {
  var line = Line.new(), model = Model()
  for at in [0, 1 << 40, 0] { toggle(edit line, edit model, at, 1) }
  expect line.form() == "tree"
  toggle(edit line, edit model, 1 << 40, 1)
  expect line.form() == "bits" and line.is_empty()
}

fn Line.form(self) -> Str {
  match self {
    :bits(_) => "bits"
    :packed(_) => "packed"
    :tree(_) => "tree"
  }
}

test "any mix of adds and removes agrees with a plain map" (seed: u32, length: u8, is_far: Bool) {
  var line = Line.new(), model = Model(), rng = random.new(seed), tag: Tag = 1
  if is_far { toggle(edit line, edit model, 1 << 40, 1) }
  for _ in 0..150 {
    if rng.below(40) == 0 { tag = 1 + rng.below(max_tag) }
    toggle(edit line, edit model, rng.below(Int(length) + 1), tag)
  }

  expect_same_answers(line, model, around([0, rng.below(Int(length) + 1), length]))
}

test "a run of any length is measured, until the line has too many cells to pack" {
  set_time_limit(120s)
  sign = each(1, -1)
  var line = Line.new()
  for i in 0..=packed_line.max_cells {
    expect line.form() != "tree"
    expect line.add(i * sign, 2) == Reach { before: max(i * sign, 0), after: max(-i * sign, 0) }
    middle = line.reach(i / 3 * sign, 2)
    expect middle.before + 1 + middle.after == i + 1
  }

  expect line.form() == "tree" and line.cells().size == packed_line.max_cells + 1
}
