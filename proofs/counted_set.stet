// The definitions and lemmas that counted_set's proofs use.

part of counted_set

spec fn keys_of(node: Node) -> [i128] {
  match node.body {
    :leaf(keys) => keys
    :branch(children) => children.flat_map(child => keys_of(child))
  }
}

spec fn keys_in(nodes: [Node]) -> [i128] { nodes.flat_map(node => keys_of(node)) }

// How many levels are below a node.
spec fn height_of(node: Node) -> Int {
  claim result >= 0 and (result == 0) == (node.body is :leaf(_))

  match node.body {
    :leaf(_) => 0
    :branch(children) => if children.is_empty() { 1 } else { 1 + height_of(children[0]) }
  }
}

spec fn are_level(nodes: [Node]) -> Bool {
  every node in nodes { height_of(node) == height_of(nodes[0]) }
}

// Whether these can be a branch's children. Each is wide enough to lose a key and not be empty.
spec fn are_children(nodes: [Node]) -> Bool {
  nodes.size >= 1 and are_level(nodes) and every node in nodes { node.width() >= 2 }
}

const max_size = 1 << 56  // The greatest Size.

spec fn is_countable(nodes: [Node]) -> Bool { nodes.sum(node => node.size) <= max_size }

// Whether `more` is `fewer` with the key added, and both are in order.
spec fn is_with(more: [i128], fewer: [i128], key: i128) -> Bool {
  is_ascending(more)
    and is_ascending(fewer)
    and more.size == fewer.size + 1
    and not fewer.has(key)
    and every other: i128 { more.has(other) == (other == key or fewer.has(other)) }
}

// A node's `size` and `first` are right about its keys.
proof fn summary_is_right(node: Node) {
  claim node.size == keys_of(node).size
  claim if node.width() > 0 { keys_of(node).size > 0 and keys_of(node)[0] == node.first }

  if node.body is :branch(children) {
    prove every child in children { child.size == keys_of(child).size } by {
      summary_is_right(child)
    }

    sizes_add_up(children)
    summary_is_right(children[0])
    keys_around(children, 0)
  }
}

proof fn sizes_add_up(nodes: [Node]) {
  require every node in nodes { node.size == keys_of(node).size }
  claim nodes.sum(node => node.size) == keys_in(nodes).size
}

proof fn total_is_right(nodes: [Node]) {
  claim nodes.sum(node => node.size) == keys_in(nodes).size

  prove every node in nodes { node.size == keys_of(node).size } by { summary_is_right(node) }

  sizes_add_up(nodes)
}

proof fn keys_around(nodes: [Node], at: Int) {
  require 0 <= at < nodes.size
  claim keys_in(nodes) == keys_in(nodes[..at]) + keys_of(nodes[at]) + keys_in(nodes[at + 1..])
}

// A child's keys are in order, and lie between those of the children on each side.
proof fn child_is_in_order(children: [Node], at: Int) {
  require are_children(children), is_ascending(keys_in(children)), 0 <= at < children.size

  spec child = children[at]
  spec earlier = keys_in(children[..at])
  spec later = keys_in(children[at + 1..])
  claim keys_in(children) == earlier + keys_of(child) + later
  claim is_ascending(keys_of(child)) and keys_of(child).has(child.first)
  claim every key in earlier { key < child.first }
  claim every key in keys_of(child) { key >= child.first }
  claim if at + 1 < children.size {
    later.has(children[at + 1].first)
      and (every key in keys_of(child) { key < children[at + 1].first })
      and every key in later { key >= children[at + 1].first }
  } else {
    later.is_empty()
  }

  summary_is_right(child)
  if at + 1 < children.size { summary_is_right(children[at + 1]) }
}

proof fn with_in_middle(earlier: [i128], more: [i128], fewer: [i128], later: [i128], key: i128) {
  require is_with(more, fewer, key)
  require is_ascending(earlier + fewer + later) or is_ascending(earlier + more + later)
  require every other in earlier { other < key }, every other in later { other > key }
  claim is_with(earlier + more + later, earlier + fewer + later, key)
}

// If one child has an extra key in the right place, so does the whole list of children.
proof fn child_gained(more: [Node], fewer: [Node], at: Int, key: i128) {
  require 0 <= at < fewer.size, more.size == fewer.size
  require more[..at] == fewer[..at], more[at + 1..] == fewer[at + 1..]
  require is_with(keys_of(more[at]), keys_of(fewer[at]), key)
  require is_ascending(keys_in(fewer)) or is_ascending(keys_in(more))
  require every other in keys_in(fewer[..at]) { other < key }
  require every other in keys_in(fewer[at + 1..]) { other > key }
  claim is_with(keys_in(more), keys_in(fewer), key)

  keys_around(more, at)
  with_in_middle(
    keys_in(fewer[..at]),
    keys_of(more[at]),
    keys_of(fewer[at]),
    keys_in(fewer[at + 1..]),
    key,
  )
}

// A tree of n keys has no more than log2(n) levels below its root.
pub proof fn is_shallow(set: CountedSet) {
  claim set.root.body is :leaf(_) or 2 << height_of(set.root) <= set.members().size

  if set.root.body is :branch(_) { doubles_at_each_level(set.root) }
  summary_is_right(set.root)
}

proof fn doubles_at_each_level(node: Node) {
  require node.width() >= 2
  claim 2 << height_of(node) <= node.size

  if node.body is :branch(children) {
    doubles_at_each_level(children[0])
    doubles_at_each_level(children[1])
  }
}
