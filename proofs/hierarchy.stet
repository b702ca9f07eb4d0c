// What it means for a Numbering to be a true copy of the caller's hierarchy.

part of hierarchy

pub spec fn is_faithful<V: Equal>(
  nodes: [Node<V>],
  cost: fn(V, V) -> Int,
  other_values: [V],
  numbering: Numbering<V>,
) -> Bool {
  is_copy(nodes, numbering)
    and are_in_play(nodes, other_values, numbering.values)
    and has_costs(numbering.tree.costs, numbering.values, cost)
}

// The names are distinct, and each node has a number that comes after its parent's.
pub spec fn is_outline<V>(nodes: [Node<V>], shape: Outline) -> Bool {
  nodes.all_distinct(node => node.name)
    and are_inverses(shape.ids, shape.order, nodes.size)
    and shape.parent_ids.size == nodes.size
    and every at, node in nodes {
      if parent_of(nodes, at) is some(parent) {
        shape.parent_ids[at] == shape.ids[parent] and shape.ids[parent] < shape.ids[at]
      } else {
        node.parent is none and shape.parent_ids[at] is none
      }
    }
}

// The numbering has the same nodes, with the same parents, allowed values and declarations.
pub spec fn is_copy<V: Equal>(nodes: [Node<V>], numbering: Numbering<V>) -> Bool {
  is_outline(nodes, numbering.outline)
    and numbering.ids == numbering.outline.ids
    and numbering.tree.nodes.size == nodes.size
    and numbering.values.all_distinct(value => value)
    and numbering.values.size == numbering.tree.value_count
    and every at, node in nodes {
      numbered_node = numbering.tree.nodes[numbering.ids[at]]
      is_copy_of_node(node, numbered_node, numbering.values)
        and numbered_node.parent == numbering.outline.parent_ids[at]
    }
}

pub spec fn are_inverses(ids: [Size], order: [Size], size: Int) -> Bool {
  ids.size == size
    and order.size == size
    and (every at, id in ids { id < size and order[id] == at })
    and (every id, at in order { at < size and ids[at] == id })
}

pub spec fn is_copy_of_node<V: Equal>(
  node: Node<V>,
  numbered_node: numbered.Node,
  values: [V],
) -> Bool {
  numbered_node.is_pinned == (node.existing is :pinned(_))
    and (if numbered_node.existing is some(id) {
      id < values.size and declares_today(node, values[id])
    } else {
      node.existing is :nothing
    })
    and numbered_node.allowed.all_distinct(id => id)
    and (every id in numbered_node.allowed { id < values.size })
    and (every id, value in values { numbered_node.allowed.has(id) == may_have(node, value) })
}

spec fn listed<V: Key>(values: Set<V>) -> [V] { values.items().map(item => item.key) }

// The problem is one of those that don't depend on the costs, and is true.
spec fn is_true_of_nodes<V: Equal>(nodes: [Node<V>], other_values: [V], problem: Problem) -> Bool {
  problems.is_malformed(nodes, problem)
    or (problem is :no_values
      and not nodes.is_empty()
      and problems.has_no_values(nodes, other_values))
}

spec fn is_true_of_node<V: Equal>(node: Node<V>, has_no_values: Bool, problem: Problem) -> Bool {
  problems.is_true_of_leaf(node, problem) or (problem is :no_values and has_no_values)
}

pub spec fn are_in_play<V: Equal>(nodes: [Node<V>], other_values: [V], values: [V]) -> Bool {
  every value: V { values.has(value) == is_in_play(nodes, other_values, value) }
}

pub spec fn has_costs<V>(costs: Costs, values: [V], cost: fn(V, V) -> Int) -> Bool {
  match costs {
    :one_per_change => every from in values {
      every to in values { cost(from, to) == 1 }
    }
    :listed(rows) => lists_costs(rows, values, cost)
  }
}

spec fn lists_costs<V>(costs: [List<Cost>], values: [V], cost: fn(V, V) -> Int) -> Bool {
  costs.size == values.size and every from, row in costs {
    row.size == values.size and every to, amount in row {
      if from != to { amount == cost(values[from], values[to]) }
    }
  }
}

// No position is there twice, and each comes after its parent.
spec fn is_top_down(order: [Size], parents: [Size?]) -> Bool {
  order.all_distinct(at => at) and every rank, at in order {
    at < parents.size
      and if parents[at] is some(parent) {
        any earlier in 0..rank { order[earlier] == parent }
      }
  }
}

// Each node on the path is the parent of the one before, and the last one's parent is on it too.
proof fn path_is_a_cycle<V>(nodes: [Node<V>], path: [Size], back_to: Size) {
  require path.has(back_to), path.size <= 1 << 48
  require every step, at in path { parent_of(nodes, at) == (path.get(step + 1) else back_to) }
  claim is_own_ancestor(nodes, back_to)

  if path.find(back_to) is some(first) {
    prove every steps in 0..path.size - first {
      ancestor(nodes, back_to, steps) == path[first + steps]
    }

    prove ancestor(nodes, back_to, path.size - first) == back_to
  }
}

proof fn ancestors_come_first<V>(nodes: [Node<V>], ids: [Size], at: Int, steps: Int) {
  require puts_parents_first(nodes, ids), 0 <= at < nodes.size, steps >= 0
  claim if ancestor(nodes, at, steps) is some(above) {
    0 <= above < nodes.size and ids[above] + steps <= ids[at]
  }

  decreases steps

  if steps > 0 { ancestors_come_first(nodes, ids, at, steps - 1) }
}

spec fn puts_parents_first<V>(nodes: [Node<V>], ids: [Size]) -> Bool {
  ids.size == nodes.size and every at, id in ids {
    if parent_of(nodes, at) is some(parent) { ids[parent] < id }
  }
}

proof fn has_no_cycle<V>(nodes: [Node<V>], ids: [Size]) {
  require puts_parents_first(nodes, ids)
  claim every at in 0..nodes.size { not is_own_ancestor(nodes, at) }

  prove every at in 0..nodes.size {
    every steps: Int {
      if steps > 0 { ancestor(nodes, at, steps) != at }
    }
  } by {
    ancestors_come_first(nodes, ids, at, steps)
  }
}

pub proof fn outlined_is_hierarchy<V>(nodes: [Node<V>], shape: Outline) {
  require is_outline(nodes, shape)
  claim problems.is_hierarchy(nodes)

  has_no_cycle(nodes, shape.ids)
}

pub proof fn numbered_is_well_formed<V: Equal>(
  nodes: [Node<V>],
  cost: fn(V, V) -> Int,
  other_values: [V],
  numbering: Numbering<V>,
) {
  require is_faithful(nodes, cost, other_values, numbering)
  claim problems.is_well_formed(nodes, cost, other_values)

  outlined_is_hierarchy(nodes, numbering.outline)
}
