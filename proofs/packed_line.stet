// The definitions and lemmas that packed_line's proofs use.

part of packed_line

// Whether the entries before an index are less than the limit, and the rest aren't.
spec fn is_rank(entries: [Entry], limit: Int, index: Int) -> Bool {
  0 <= index < entries.size and every i, found in entries { (i < index) == (found < limit) }
}

// How many of the used entries are before an offset.
spec fn used_before(entries: [Entry], offset: Int) -> Int {
  opaque

  require is_padded(entries), is_in_order(entries)
  claim is_rank(entries, min(offset * step, Int(unused)), result)

  entries.find_where(found => found >= min(offset * step, Int(unused))) else entries.size
}

// Subtracting two ranks is the same as stepping through the cells.
proof fn ranks_count_cells(line: PackedLine, low: Int, high: Int) {
  require low <= high
  decreases high - low
  claim count_in(at => line.tag(at), low, high)
    == used_before(line.entries, high - line.center) - used_before(line.entries, low - line.center)

  if low < high { ranks_count_cells(line, low, high - 1) }
}

proof fn tags_move(before: [Entry], after: [Entry], distance: Int) {
  require is_in_order(before), are_valid(before), after.size == before.size
  require every i, found in before {
    if found == unused {
      after[i] == unused
    } else {
      after[i] == found - distance * step and -radius <= offset_in(after[i]) <= radius
    }
  }

  claim is_in_order(after) and are_valid(after)
  claim every offset: i128 {
    tag_among(after, offset) == tag_among(before, offset + distance)
  }
}

proof fn padding_has_no_tags(shorter: [Entry], longer: [Entry]) {
  require is_in_order(shorter), are_valid(shorter), longer.size >= shorter.size
  require every i, found in longer { found == (shorter.get(i) else unused) }
  claim is_in_order(longer) and are_valid(longer)
  claim every offset: i128 { tag_among(longer, offset) == tag_among(shorter, offset) }
}

// What `insert` leaves at an index.
spec fn after_insert(entries: [Entry], added: Entry, i: Int) -> Entry {
  require 0 <= i < entries.size

  if i == 0 { min(entries[i], added) } else { max(entries[i - 1], min(entries[i], added)) }
}

// What `delete` leaves at an index.
spec fn after_delete(entries: [Entry], removed: Entry, i: Int) -> Entry {
  require 0 <= i < entries.size

  if entries[i] < removed { entries[i] } else { entries.get(i + 1) else unused }
}

proof fn one_was_inserted(fewer: [Entry], more: [Entry], index: Int, added: Entry) {
  require is_padded(fewer), is_in_order(fewer), are_valid(fewer), fewer[fewer.size - 2] == unused
  require is_rank(fewer, added, index), tag_among(fewer, offset_in(added)) == empty
  require -radius <= offset_in(added) <= radius, tag_of(added) != empty
  require more.size == fewer.size,
    every i in 0..more.size { more[i] == after_insert(fewer, added, i) }
  claim is_padded(more) and is_in_order(more) and are_valid(more)
  claim every found in more { found == added or fewer.has(found) }
  claim every offset: i128 {
    tag_among(more, offset)
      == if offset == offset_in(added) { tag_of(added) } else { tag_among(fewer, offset) }
  }

  prove more[index] == added
}

// Whether an entry is for the next cell after the one before it, and has the same tag.
spec fn follows(entries: [Entry], i: Int) -> Bool {
  0 < i < entries.size and entries[i] - entries[i - 1] == step
}

// Whether the entries in `from..to` are neighbors with one tag.
spec fn are_neighbors(entries: [Entry], from: Int, to: Int) -> Bool {
  every i in from + 1..to { follows(entries, i) }
}

proof fn stretch_reaches_back(entries: [Entry], end: Int, middle: Entry, length: Int) {
  require is_in_order(entries),
    are_valid(entries),
    tag_of(middle) != empty,
    0 <= length <= end <= entries.size
  require every i, found in entries { (i < end) == (offset_in(found) < offset_in(middle)) }
  require (length > 0) == (end > 0 and entries[end - 1] == middle - step)
  require are_neighbors(entries, end - length, end),
    length == 0 or not follows(entries, end - length)
  claim reaches_back(
    offset => tag_among(entries, offset),
    offset_in(middle),
    tag_of(middle),
    length,
  )

  prove every offset in offset_in(middle) - length..offset_in(middle) {
    tag_among(entries, offset) == tag_of(middle)
  } by {
    prove entries[end + offset - offset_in(middle)] == offset * step + tag_of(middle)
  }
}

proof fn stretch_reaches_on(entries: [Entry], start: Int, middle: Entry, length: Int) {
  require is_in_order(entries),
    are_valid(entries),
    tag_of(middle) != empty,
    0 <= start <= start + length < entries.size
  require every i, found in entries {
    (i >= start) == (found == unused or offset_in(found) > offset_in(middle))
  }

  require (length > 0) == (entries[start] == middle + step and entries[start] != unused)
  require are_neighbors(entries, start, start + length),
    length == 0 or not follows(entries, start + length)
  claim reaches_on(offset => tag_among(entries, offset), offset_in(middle), tag_of(middle), length)

  prove every offset in offset_in(middle) + 1..offset_in(middle) + length + 1 {
    tag_among(entries, offset) == tag_of(middle)
  } by {
    prove entries[start + offset - offset_in(middle) - 1] == offset * step + tag_of(middle)
  }
}
