// The words of SPEC.md, for the caller's own nodes and values. The claims about a Plan are stated
// in these terms, which call nothing that the package does. A labeling is a list with a value for
// each node, in the nodes' order.

import ../hierarchy { Node }

pub spec fn position_of<V>(nodes: [Node<V>], name: Text) -> Int? {
  nodes.find_where(node => node.name == name)
}

pub spec fn parent_of<V>(nodes: [Node<V>], at: Int) -> Int? {
  position_of(nodes, try (try nodes.get(at)).parent)
}

pub spec fn existing_of<V>(node: Node<V>) -> V? {
  if node.existing is :declared(value) | :pinned(value) { value } else { none }
}

pub spec fn declares_today<V: Equal>(node: Node<V>, value: V) -> Bool { existing_of(node) == value }

pub spec fn accepts<V: Equal>(node: Node<V>, value: V) -> Bool {
  if node.accepts is some(accepted) { accepted.has(value) }
}

// A node may be given a value that it accepts, unless it's pinned to another.
pub spec fn may_have<V: Equal>(node: Node<V>, value: V) -> Bool {
  accepts(node, value) and if node.existing is :pinned(pin) { value == pin }
}

pub spec fn mentions<V: Equal>(node: Node<V>, value: V) -> Bool {
  (node.accepts is some(accepted) and accepted.has(value)) or declares_today(node, value)
}

pub spec fn is_in_play<V: Equal>(nodes: [Node<V>], other_values: [V], value: V) -> Bool {
  other_values.has(value) or any node in nodes { mentions(node, value) }
}

pub spec fn is_valid<V: Equal>(nodes: [Node<V>], other_values: [V], labels: [V]) -> Bool {
  labels.size == nodes.size and every at, label in labels {
    may_have(nodes[at], label) and is_in_play(nodes, other_values, label)
  }
}

// The value of the node's parent, or none at the top.
pub spec fn inherited_at<V>(nodes: [Node<V>], labels: [V], at: Int) -> V? {
  labels.get(try parent_of(nodes, at))
}

// A labeling has a declaration at each top, at each pin, and wherever the value changes.
pub spec fn is_declared<V: Equal>(nodes: [Node<V>], labels: [V], at: Int) -> Bool {
  (nodes.get(at) is some(node) and node.existing is :pinned(_))
    or inherited_at(nodes, labels, at) != labels.get(at)
}

pub spec fn declared_at<V: Equal>(nodes: [Node<V>], labels: [V], at: Int) -> V? {
  if is_declared(nodes, labels, at) { labels.get(at) } else { none }
}

pub spec fn cost_at<V: Equal>(
  nodes: [Node<V>],
  cost: fn(V, V) -> Int,
  labels: [V],
  at: Int,
) -> Int {
  from = inherited_at(nodes, labels, at) else return 0
  to = labels.get(at) else return 0
  if from == to { 0 } else { cost(from, to) }
}

// This is 1 if the node has a declaration that the labeling removes or changes.
pub spec fn removal_at<V: Equal>(nodes: [Node<V>], labels: [V], at: Int) -> Int {
  node = nodes.get(at) else return 0
  existing = existing_of(node)
  Int(existing is not none and existing != declared_at(nodes, labels, at))
}

// This is 1 if the labeling gives the node a declaration that's new or changed.
pub spec fn addition_at<V: Equal>(nodes: [Node<V>], labels: [V], at: Int) -> Int {
  node = nodes.get(at) else return 0
  declared = declared_at(nodes, labels, at)
  Int(declared is not none and declared != existing_of(node))
}

pub spec fn total_cost<V: Equal>(nodes: [Node<V>], cost: fn(V, V) -> Int, labels: [V]) -> Int {
  range_list(0, nodes.size).sum(at => cost_at(nodes, cost, labels, at))
}

pub spec fn removals<V: Equal>(nodes: [Node<V>], labels: [V]) -> Int {
  range_list(0, nodes.size).sum(at => removal_at(nodes, labels, at))
}

pub spec fn additions<V: Equal>(nodes: [Node<V>], labels: [V]) -> Int {
  range_list(0, nodes.size).sum(at => addition_at(nodes, labels, at))
}
