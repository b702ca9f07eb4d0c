// What it means for a Numbering to be a true copy of the caller's hierarchy.

part of hierarchy

pub spec fn is_faithful<V: Equal>(
  nodes: [Node<V>],
  cost: fn(V, V) -> Int,
  other_values: [V],
  numbering: Numbering<V>,
) -> Bool {
  is_copy(nodes, numbering)
    and are_in_play(nodes, other_values, numbering.values)
    and has_costs(numbering.tree.costs, numbering.values, cost)
}

// The numbering has the same nodes, with the same parents, allowed values and declarations.
pub spec fn is_copy<V: Equal>(nodes: [Node<V>], numbering: Numbering<V>) -> Bool {
  nodes.all_distinct(node => node.name)
    and numbering.tree.nodes.size == nodes.size
    and are_inverses(numbering.ids, numbering.order, nodes.size)
    and numbering.values.all_distinct(value => value)
    and every at, node in nodes {
      numbered_node = numbering.tree.nodes[numbering.ids[at]]
      is_copy_of_node(node, numbered_node, numbering.values)
        and if parent_of(nodes, at) is some(parent) {
          numbered_node.parent == numbering.ids[parent]
        } else {
          node.parent is none and numbered_node.parent is none
        }
    }
}

pub spec fn are_inverses(ids: [Size], order: [Size], size: Int) -> Bool {
  ids.size == size
    and order.size == size
    and (every at, id in ids { id < size and order[id] == at })
    and (every id, at in order { at < size and ids[at] == id })
}

pub spec fn is_copy_of_node<V: Equal>(
  node: Node<V>,
  numbered_node: numbered.Node,
  values: [V],
) -> Bool {
  numbered_node.is_pinned == (node.existing is :pinned(_))
    and (if numbered_node.existing is some(id) {
      id < values.size and declares_today(node, values[id])
    } else {
      node.existing is :nothing
    })
    and numbered_node.allowed.all_distinct(id => id)
    and (every id in numbered_node.allowed { id < values.size })
    and (every id, value in values { numbered_node.allowed.has(id) == may_have(node, value) })
}

pub spec fn are_in_play<V: Equal>(nodes: [Node<V>], other_values: [V], values: [V]) -> Bool {
  every value: V { values.has(value) == is_in_play(nodes, other_values, value) }
}

pub spec fn has_costs<V>(costs: [List<Cost>], values: [V], cost: fn(V, V) -> Int) -> Bool {
  costs.size == values.size and every from, row in costs {
    row.size == values.size and every to, amount in row {
      if from != to { amount == cost(values[from], values[to]) }
    }
  }
}

// No position is there twice, and each comes after its parent.
spec fn is_top_down(order: [Size], parents: [Size?]) -> Bool {
  order.all_distinct(at => at) and every rank, at in order {
    at < parents.size
      and if parents[at] is some(parent) {
        any earlier in 0..rank { order[earlier] == parent }
      }
  }
}
