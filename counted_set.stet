// An ordered set of numbers that can count its members in a range without visiting them. Every call
// takes O(log n) time.
//
// It's a B+ tree whose nodes know their sizes. The library's SortedSet has no such totals, so it
// takes linear time to count a range.

part proofs/counted_set

// A node's width is how many keys or children it has. Tests lower the limit to get deep trees.
type Width = Int where it >= 8

pub type CountedSet { root: Node, max_width: Width }
  claim is_ascending(keys_of(@root))
  claim @root.body is :leaf(_) or @root.width() >= 2

// `first` is the least key in the node, and `size` is how many it has, at any depth. Only the root
// can be empty, and then `first` means nothing.
type Node { first: i128, size: Size, body: Body }
  claim match @body {
    :leaf(keys) => @size == keys.size and (keys.is_empty() or @first == keys[0])
    :branch(children) => are_children(children)
      and @first == children[0].first
      and @size == children.sum(child => child.size)
  }

type Body = leaf(List<i128>) | branch(List<Node>)

// The members in ascending order, which is what the claims are about.
pub spec fn CountedSet.members(self) -> [i128] {
  claim is_ascending(result)

  keys_of(@root)
}

pub spec fn is_ascending(keys: [i128]) -> Bool {
  every i in 0..keys.size, j in i + 1..keys.size { keys[i] < keys[j] }
}

// Whether `found` is the least of the keys that are greater than `key`, or none if none is.
pub spec fn is_next(keys: [i128], key: i128, found: i128?) -> Bool {
  match found {
    some(next) => keys.has(next)
      and next > key
      and every other in keys { other <= key or other >= next }
    none => every other in keys { other <= key }
  }
}

// Whether `found` is the greatest of the keys that are less than `key`, or none if none is.
pub spec fn is_previous(keys: [i128], key: i128, found: i128?) -> Bool {
  match found {
    some(previous) => keys.has(previous)
      and previous < key
      and every other in keys { other >= key or other <= previous }
    none => every other in keys { other >= key }
  }
}

pub fn CountedSet.new(max_width: Width = 64) -> CountedSet {
  claim result.members().is_empty()

  CountedSet { root: leaf_of([]), max_width }
}

pub fn CountedSet.size(self) -> Size {
  claim result == @members().size

  proof summary_is_right(@root)
  @root.size
}

// Returns the least member that's greater than the key.
pub fn CountedSet.after(self, key: i128) -> i128? {
  claim is_next(@members(), key, result)

  @root.after(key)
}

// Returns the greatest member that's less than the key.
pub fn CountedSet.before(self, key: i128) -> i128? {
  claim is_previous(@members(), key, result)

  @root.before(key)
}

// Returns how many members are less than the key.
pub fn CountedSet.count_below(self, key: i128) -> Int {
  claim result == @members().count(other => other < key)

  @root.count_below(key)
}

// Returns false if the key was already a member.
pub fn CountedSet.add(edit self, key: i128) -> Bool {
  claim result == not (old self).members().has(key)
  claim every other: i128 {
    @members().has(other) == (other == key or (old self).members().has(other))
  }

  if not @root.add(key, @max_width) { return false }
  if @root.width() > @max_width {
    var halves: List<Node> = [replace(edit @root, leaf_of([]))]
    split_if_wide(edit halves, 0, @max_width)
    @root = branch_of(halves)
  }

  true
}

// Returns false if the key wasn't a member.
pub fn CountedSet.remove(edit self, key: i128) -> Bool {
  claim result == (old self).members().has(key)
  claim every other: i128 {
    @members().has(other) == (other != key and (old self).members().has(other))
  }

  if not @root.remove(key, @max_width) { return false }
  if edit @root.body is :branch(children) and children.size == 1 { @root = children.remove(0) }
  true
}

fn leaf_of(take keys: List<i128>) -> Node {
  Node { first: keys.first() else 0, size: keys.size, body: :leaf(keys) }
}

fn branch_of(take children: List<Node>) -> Node {
  proved require are_children(children), is_countable(children)

  Node { first: children[0].first, size: total_size(children), body: :branch(children) }
}

fn total_size(nodes: [Node]) -> Int {
  proved require is_countable(nodes)
  claim result == nodes.sum(node => node.size)

  var total = 0
  for node in nodes { total += node.size }

  total
}

fn Node.width(self) -> Int {
  match @body {
    :leaf(keys) => keys.size
    :branch(children) => children.size
  }
}

// Returns the index of the child that has the key, or that should get it.
fn child_for(children: [Node], key: i128) -> Int {
  proved require are_children(children), is_ascending(keys_in(children))
  claim 0 <= result < children.size
  claim every other in keys_in(children[..result]) { other < key }
  claim every other in keys_in(children[result + 1..]) { other > key }
  claim result == 0 or children[result].first <= key

  at = max(children.partition_point(child => child.first <= key) - 1, 0)
  proof child_is_in_order(children, at)
  at
}

fn Node.after(self, key: i128) -> i128? {
  proved require is_ascending(keys_of(self))
  claim is_next(keys_of(self), key, result)

  match @body {
    :leaf(keys) => keys.get(keys.partition_point(other => other <= key))
    :branch(children) => {
      at = child_for(children, key)
      proof child_is_in_order(children, at)
      children[at].after(key) else children.get(at + 1)?.first
    }
  }
}

fn Node.before(self, key: i128) -> i128? {
  proved require is_ascending(keys_of(self))
  claim is_previous(keys_of(self), key, result)

  match @body {
    :leaf(keys) => keys.get(keys.partition_point(other => other < key) - 1)
    :branch(children) => {
      proof child_is_in_order(children, 0)
      if key <= @first { return none }
      at = child_for(children, key - 1)
      proof child_is_in_order(children, at)
      children[at].before(key)
    }
  }
}

fn Node.count_below(self, key: i128) -> Int {
  proved require is_ascending(keys_of(self))
  claim result == keys_of(self).count(other => other < key)

  match @body {
    :leaf(keys) => keys.partition_point(other => other < key)
    :branch(children) => {
      at = child_for(children, key)
      proof total_is_right(children[..at])
      prove keys_in(children[..at]).count(other => other < key) == keys_in(children[..at]).size
      total_size(children[..at]) + children[at].count_below(key)
    }
  }
}

// This can leave the node too wide, which its parent mends.
fn Node.add(edit self, key: i128, max_width: Width) -> Bool {
  proved require is_ascending(keys_of(self))
  claim result == not keys_of(old self).has(key)
  claim if result { is_with(keys_of(self), keys_of(old self), key) } else { self == old self }
  claim @width() >= (old self).width()
  claim height_of(self) == height_of(old self)

  match edit @body {
    :leaf(keys) => {
      at = keys.partition_point(other => other < key)
      if keys.get(at) == key { return false }
      keys.insert(at, key)
      @first = keys[0]
    }
    :branch(children) => {
      at = child_for(children, key)
      spec before = children
      if not children[at].add(key, max_width) { return false }
      proof child_gained(children, before, at, key)
      split_if_wide(edit children, at, max_width)
      proof total_is_right(before)
      @first = children[0].first
    }
  }

  @size = one_more(@size)
  true
}

// This can leave the node too narrow, which its parent mends.
fn Node.remove(edit self, key: i128, max_width: Width) -> Bool {
  proved require is_ascending(keys_of(self)), @body is :leaf(_) or @width() >= 2
  claim result == keys_of(old self).has(key)
  claim if result { is_with(keys_of(old self), keys_of(self), key) } else { self == old self }
  claim @width() >= (old self).width() - 1
  claim height_of(self) == height_of(old self)

  match edit @body {
    :leaf(keys) => {
      at = keys.partition_point(other => other < key)
      if keys.get(at) != key { return false }
      _ = keys.remove(at)
      if keys.first() is some(least) { @first = least }
    }
    :branch(children) => {
      at = child_for(children, key)
      spec before = children
      if not children[at].remove(key, max_width) { return false }
      proof child_gained(before, children, at, key)
      merge_if_narrow(edit children, at, max_width)
      proof total_is_right(before)
      @first = children[0].first
    }
  }

  @size -= 1
  true
}

fn split_if_wide(edit nodes: List<Node>, at: Int, max_width: Width) {
  proved require are_children(nodes), 0 <= at < nodes.size
  claim are_children(nodes) and keys_in(nodes) == keys_in(old nodes)
  claim height_of(nodes[0]) == height_of((old nodes)[0])
  claim nodes.size == old nodes.size + Int((old nodes)[at].width() > max_width)

  if nodes[at].width() <= max_width { return }
  upper = nodes[at].split_off_half()
  nodes.insert(at + 1, upper)
}

// A node is merged at a quarter of the limit and not at half, so that adding and removing one key
// doesn't split and merge it each time.
fn merge_if_narrow(edit nodes: List<Node>, at: Int, max_width: Width) {
  proved require nodes.size >= 2, 0 <= at < nodes.size, is_countable(nodes), are_level(nodes)
  proved require every i, node in nodes {
    node.width() >= if i == at { 1 } else { 2 }
  }

  claim are_children(nodes) and keys_in(nodes) == keys_in(old nodes)
  claim height_of(nodes[0]) == height_of((old nodes)[0])
  claim nodes.size >= old nodes.size - 1

  if nodes[at].width() >= max_width / 4 { return }
  lower = max(at - 1, 0)
  upper = nodes.remove(lower + 1)
  nodes[lower].append(upper)
  proof keys_around(nodes, lower)
  split_if_wide(edit nodes, lower, max_width)
}

// Moves the upper half of a node's keys or children to a new node.
fn Node.split_off_half(edit self) -> Node {
  proved require @width() >= 4
  claim keys_of(self) + keys_of(result) == keys_of(old self)
  claim @width() >= 2 and result.width() >= 2
  claim height_of(self) == height_of(old self) and height_of(result) == height_of(self)

  upper = match edit @body {
    :leaf(keys) => leaf_of(keys.split_off(keys.size / 2))
    :branch(children) => branch_of(children.split_off(children.size / 2))
  }

  @size -= upper.size
  upper
}

// Takes over the keys or children of the next sibling.
fn Node.append(edit self, take upper: Node) {
  proved require @width() >= 1, @size + upper.size <= max_size, height_of(upper) == height_of(self)
  claim height_of(self) == height_of(old self)
  claim keys_of(self) == keys_of(old self) + keys_of(old upper)
  claim @width() == (old self).width() + (old upper).width()

  @size += upper.size
  match edit @body {
    :leaf(keys) => {
      :leaf(more) = take upper.body else never
      keys.append(more)
    }
    :branch(children) => {
      :branch(more) = take upper.body else never
      children.append(more)
    }
  }
}

// This is apart from its caller, so that proved.stet can allow its panic and no other.
inline fn one_more(size: Size) -> Size { size + 1 }
