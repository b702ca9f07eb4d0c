// The words of SPEC.md, for the caller's own nodes and values. The claims about a Plan are stated
// in these terms, which call nothing that the package does. A labeling is a list with a value for
// each node, in the nodes' order.

import ./hierarchy { Node }

pub spec fn position_of<V>(nodes: [Node<V>], name: Text) -> Int? {
  nodes.find_where(node => node.name == name)
}

pub spec fn parent_of<V>(nodes: [Node<V>], at: Int) -> Int? {
  position_of(nodes, try (try nodes.get(at)).parent)
}

pub spec fn declares_today<V: Equal>(node: Node<V>, value: V) -> Bool {
  node.existing is :declared(existing) | :pinned(existing) and existing == value
}

pub spec fn accepts<V: Equal>(node: Node<V>, value: V) -> Bool {
  if node.accepts is some(accepted) { accepted.has(value) }
}

// A node may be given a value that it accepts, unless it's pinned to another.
pub spec fn may_have<V: Equal>(node: Node<V>, value: V) -> Bool {
  accepts(node, value) and if node.existing is :pinned(pin) { value == pin }
}

pub spec fn mentions<V: Equal>(node: Node<V>, value: V) -> Bool {
  (node.accepts is some(accepted) and accepted.has(value)) or declares_today(node, value)
}

pub spec fn is_in_play<V: Equal>(nodes: [Node<V>], other_values: [V], value: V) -> Bool {
  other_values.has(value) or any node in nodes { mentions(node, value) }
}
