// Places the cheapest set of declarations on a hierarchy, so that every leaf inherits a value that
// it accepts. Describe each node with `group` or `leaf`, and pass the list to `plan`.

pub module

import ./hierarchy
import ./sankoff

pub type Node<V> = hierarchy.Node<V>
pub type Existing<V> = hierarchy.Existing<V>
pub type Problem = hierarchy.Problem

pub data Declaration<V> { node: Text, value: V }

// The lists are in the order of the nodes. A declaration that changes its value is in both `remove`
// and `add`, so apply the removals first.
pub data Plan<V> {
  cost: Int,
  keep: List<Declaration<V>> = [],
  remove: List<Declaration<V>> = [],
  add: List<Declaration<V>> = [],
}

// A node that may have any value. One with no parent is at the top.
pub fn group<V>(
  take name: Text,
  take parent: Text? = none,
  take existing: Existing<V> = :nothing,
) -> Node<V> {
  Node { name, parent, accepts: none, existing }
}

// A node that has to end up with one of the values in `accepts`.
pub fn leaf<V>(
  take name: Text,
  take parent: Text?,
  take accepts: List<V>,
  take existing: Existing<V> = :nothing,
) -> Node<V> {
  Node { name, parent, accepts, existing }
}

// Plans for the fewest overrides: every change of value between a parent and a child costs 1.
pub fn plan<V: Key + Copy + Owned>(nodes: [Node<V>]) -> Plan<V> fails Problem {
  plan_with_costs(nodes, (_, _) => 1)
}

// Plans for the lowest total of `cost(parent's value, child's value)`, which is called once for
// each ordered pair of different values, and mustn't be negative. A group may be given any value
// that some node accepts or declares, or one of `other_values`.
pub fn plan_with_costs<V: Key + Copy + Owned>(
  nodes: [Node<V>],
  cost: fn(V, V) -> Int,
  other_values: [V] = [],
) -> Plan<V> fails Problem {
  hierarchy.Numbering { tree, ids, values } = hierarchy.number(nodes, cost, other_values)
  placement = sankoff.best_placement(tree, sankoff.score_subtrees(tree))

  var found = Plan<V> { cost: Int.of(placement.score.cost) else fail :cost_too_large }
  for position, node in nodes {
    id = ids[position]
    found.add_edits(node, placement.declared[id].map(value => values[value]))
  }

  found
}

// Records what it takes to get from the node's existing declaration to the one that's wanted.
fn Plan.add_edits<V: Key + Copy + Owned>(edit self, node: Node<V>, wanted: V?) {
  if node.existing.value() is some(existing) {
    declaration = Declaration<V> { node: node.name, value: existing }
    if wanted == existing { return @keep.push(declaration) }
    @remove.push(declaration)
  }

  if wanted is some(value) { @add.push(Declaration { node: node.name, value }) }
}
