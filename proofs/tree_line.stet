// The definitions and lemmas that tree_line's proofs use.

part of tree_line

// Subtracting two counts of keys is the same as stepping through the cells.
proof fn keys_count_cells(line: TreeLine, low: Int, high: Int) {
  require low <= high
  decreases high - low

  spec keys = line.keys.members()
  claim count_in(at => line.tag(at), low, high)
    == keys.count(key => key < high << tag_bits) - keys.count(key => key < low << tag_bits)

  if low < high {
    keys_count_cells(line, low, high - 1)
    spec tag = line.tag(high - 1)
    spec start = (high - 1) << tag_bits
    one_more_below(keys, start, high << tag_bits, start + tag)
  }
}

// If a range can hold only one of the keys, counting up to its end adds just that one.
proof fn one_more_below(keys: [i128], low: Int, high: Int, only: Int) {
  require is_ascending(keys), low <= only < high
  require every key in keys { key < low or key >= high or key == only }
  claim keys.count(key => key < high)
    == keys.count(key => key < low) + Int(keys.any(key => key == only))
}

// Two neighbors with one tag are in a stretch that goes on until the next end.
proof fn stretch_goes_on(line: TreeLine, first: Int, last: Int) {
  require first < last, line.tag(first) != empty, line.tag(first + 1) == line.tag(first)
  require every at in first + 1..last { not is_end(line.keys.members(), at) }
  decreases last - first
  claim every at in first..last + 1 { line.tag(at) == line.tag(first) }

  if first + 1 < last { stretch_goes_on(line, first, last - 1) }
}

proof fn stretch_goes_back(line: TreeLine, first: Int, last: Int) {
  require first < last, line.tag(last) != empty, line.tag(last - 1) == line.tag(last)
  require every at in first + 1..last { not is_end(line.keys.members(), at) }
  decreases last - first
  claim every at in first..last + 1 { line.tag(at) == line.tag(last) }

  if first + 1 < last { stretch_goes_back(line, first + 1, last) }
}

// Whether `other` starts or stops being an end, when a cell with these links comes or goes.
spec fn is_relinked(at: Int, is_linked_back: Bool, is_linked_on: Bool, other: Int) -> Bool {
  (other == at - 1 and is_linked_back)
    or (other == at + 1 and is_linked_on)
    or (other == at and is_linked_back != is_linked_on)
}

// How the tags and the ends differ, if `more` is `fewer` with one cell's key added.
proof fn one_more_key(more: [i128], fewer: [i128], at: Int, tag: Tag) {
  require is_int(at), tag != empty
  require (are_keys(fewer) and tag_among(fewer, at) == empty)
    or (are_keys(more) and tag_among(more, at) == tag and not fewer.has(key(at, tag)))
  require every other: i128 {
    more.has(other) == (other == key(at, tag) or fewer.has(other))
  }

  claim tag_among(fewer, at) == empty and tag_among(more, at) == tag
  claim every other: i128 {
    other == at or tag_among(more, other) == tag_among(fewer, other)
  }

  claim are_keys(more) and are_keys(fewer)
  claim every other: i128 {
    is_end(more, other)
      == (is_end(fewer, other)
        != is_relinked(at, tag_among(fewer, at - 1) == tag, tag_among(fewer, at + 1) == tag, other))
  }

  prove more.has(key(at, tag))
  prove every other in fewer { more.has(other) }
}
