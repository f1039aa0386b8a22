// An ordered set of numbers that can count its members in a range without visiting them. Every call
// takes O(log n) time.
//
// It's a B+ tree whose nodes know their sizes. The library's SortedSet has no such totals, so it
// takes linear time to count a range.

// A node's width is how many keys or children it has. Tests lower the limit to get deep trees.
type Width = Int where it >= 8

pub type CountedSet { root: Node, max_width: Width }

// `first` is the least key in the node, and `size` is how many it has, at any depth. Only the root
// can be empty, and then `first` means nothing.
type Node { first: i128, size: Size, body: Body }

type Body = leaf(List<i128>) | branch(List<Node>)

pub fn CountedSet.new(max_width: Width = 64) -> CountedSet {
  CountedSet { root: leaf_of([]), max_width }
}

// Returns the least member that's greater than the key.
pub fn CountedSet.after(self, key: i128) -> i128? { @root.after(key) }

// Returns the greatest member that's less than the key.
pub fn CountedSet.before(self, key: i128) -> i128? { @root.before(key) }

// Returns how many members are less than the key.
pub fn CountedSet.count_below(self, key: i128) -> Int { @root.count_below(key) }

// Returns false if the key was already a member.
pub fn CountedSet.add(edit self, key: i128) -> Bool {
  if not @root.add(key, @max_width) { return false }
  if @root.width() > @max_width {
    var halves: List<Node> = [replace(edit @root, leaf_of([]))]
    split_if_wide(edit halves, 0, @max_width)
    @root = branch_of(halves)
  }

  true
}

// Returns false if the key wasn't a member.
pub fn CountedSet.remove(edit self, key: i128) -> Bool {
  if not @root.remove(key, @max_width) { return false }
  if edit @root.body is :branch(children) and children.size == 1 { @root = children.remove(0) }
  true
}

fn leaf_of(take keys: List<i128>) -> Node {
  Node { first: keys.first() else 0, size: keys.size, body: :leaf(keys) }
}

fn branch_of(take children: List<Node>) -> Node {
  Node { first: children[0].first, size: total_size(children), body: :branch(children) }
}

fn total_size(nodes: [Node]) -> Int { nodes.sum(node => node.size) }

fn Node.width(self) -> Int {
  match @body {
    :leaf(keys) => keys.size
    :branch(children) => children.size
  }
}

// Returns the index of the child that has the key, or that should get it.
fn child_for(children: [Node], key: i128) -> Int {
  max(children.partition_point(child => child.first <= key) - 1, 0)
}

fn Node.after(self, key: i128) -> i128? {
  match @body {
    :leaf(keys) => keys.get(keys.partition_point(other => other <= key))
    :branch(children) => {
      at = child_for(children, key)
      children[at].after(key) else children.get(at + 1)?.first
    }
  }
}

fn Node.before(self, key: i128) -> i128? {
  match @body {
    :leaf(keys) => keys.get(keys.partition_point(other => other < key) - 1)
    :branch(children) => {
      if key <= @first { return none }
      children[child_for(children, key - 1)].before(key)
    }
  }
}

fn Node.count_below(self, key: i128) -> Int {
  match @body {
    :leaf(keys) => keys.partition_point(other => other < key)
    :branch(children) => {
      at = child_for(children, key)
      total_size(children[..at]) + children[at].count_below(key)
    }
  }
}

// This can leave the node too wide, which its parent mends.
fn Node.add(edit self, key: i128, max_width: Width) -> Bool {
  match edit @body {
    :leaf(keys) => {
      at = keys.partition_point(other => other < key)
      if keys.get(at) == key { return false }
      keys.insert(at, key)
      @first = keys[0]
    }
    :branch(children) => {
      at = child_for(children, key)
      if not children[at].add(key, max_width) { return false }
      split_if_wide(edit children, at, max_width)
      @first = children[0].first
    }
  }

  @size += 1
  true
}

// This can leave the node too narrow, which its parent mends.
fn Node.remove(edit self, key: i128, max_width: Width) -> Bool {
  match edit @body {
    :leaf(keys) => {
      at = keys.partition_point(other => other < key)
      if keys.get(at) != key { return false }
      _ = keys.remove(at)
      if keys.first() is some(least) { @first = least }
    }
    :branch(children) => {
      at = child_for(children, key)
      if not children[at].remove(key, max_width) { return false }
      merge_if_narrow(edit children, at, max_width)
      @first = children[0].first
    }
  }

  @size -= 1
  true
}

fn split_if_wide(edit nodes: List<Node>, at: Int, max_width: Width) {
  if nodes[at].width() <= max_width { return }
  upper = nodes[at].split_off_half()
  nodes.insert(at + 1, upper)
}

// A node is merged at a quarter of the limit and not at half, so that adding and removing one key
// doesn't split and merge it each time.
fn merge_if_narrow(edit nodes: List<Node>, at: Int, max_width: Width) {
  if nodes[at].width() >= max_width / 4 { return }
  lower = max(at - 1, 0)
  upper = nodes.remove(lower + 1)
  nodes[lower].append(upper)
  split_if_wide(edit nodes, lower, max_width)
}

// Moves the upper half of a node's keys or children to a new node.
fn Node.split_off_half(edit self) -> Node {
  upper = match edit @body {
    :leaf(keys) => leaf_of(keys.split_off(keys.size / 2))
    :branch(children) => branch_of(children.split_off(children.size / 2))
  }

  @size -= upper.size
  upper
}

// Takes over the keys or children of the next sibling.
fn Node.append(edit self, take upper: Node) {
  @size += upper.size
  match edit @body {
    :leaf(keys) => {
      :leaf(more) = take upper.body else panic("a leaf's siblings are leaves")
      keys.append(more)
    }
    :branch(children) => {
      :branch(more) = take upper.body else panic("a branch's siblings are branches")
      children.append(more)
    }
  }
}
