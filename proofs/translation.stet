// Carries facts between a labeling of the caller's nodes and the same one in the search's numbers.
// None of this is compiled.

import ./optimum { Total, own_at }
import ../hierarchy { Node, Numbering, are_in_play, are_inverses, has_costs, is_copy, is_faithful }
import ../tree { ValueId }
import ../promises/labeling
import ../promises/placement

// The labels and the numbered values are the same labeling.
pub spec fn agree<V: Equal>(numbering: Numbering<V>, labels: [V], values: [ValueId]) -> Bool {
  labels.size == numbering.ids.size
    and values.size == numbering.ids.size
    and every at, id in numbering.ids {
      values.get(id) is some(value) and numbering.values.get(value) == labels[at]
    }
}

pub spec fn labels_for<V: Equal>(numbering: Numbering<V>, values: [ValueId]) -> [V] {
  require every id in numbering.ids { id < values.size and values[id] < numbering.values.size }

  numbering.ids.map(id => numbering.values[values[id]])
}

pub spec fn values_for<V: Equal>(numbering: Numbering<V>, labels: [V]) -> [ValueId] {
  require every at in numbering.outline.order { at < labels.size }

  numbering.outline.order.map(at => numbering.values.find(labels[at]) else 0)
}

pub spec fn score_of<V: Equal>(nodes: [Node<V>], cost: fn(V, V) -> Int, labels: [V]) -> Total {
  Total {
    cost: labeling.total_cost(nodes, cost, labels),
    removed: labeling.removals(nodes, labels),
    added: labeling.additions(nodes, labels),
  }
}

pub spec fn label_for<V>(numbering: Numbering<V>, value: ValueId?) -> V? {
  numbering.values.get(try value)
}

pub proof fn labels_are_valid<V: Equal>(
  nodes: [Node<V>],
  other_values: [V],
  numbering: Numbering<V>,
  values: [ValueId],
) {
  require is_copy(nodes, numbering), are_in_play(nodes, other_values, numbering.values)
  require values.size == nodes.size, placement.is_allowed(numbering.tree, values)
  claim every id in numbering.ids { id < values.size and values[id] < numbering.values.size }
  claim agree(numbering, labels_for(numbering, values), values)
  claim labeling.is_valid(nodes, other_values, labels_for(numbering, values))
}

pub proof fn node_agrees<V: Equal>(
  nodes: [Node<V>],
  numbering: Numbering<V>,
  labels: [V],
  values: [ValueId],
  at: Int,
) {
  require is_copy(nodes, numbering), agree(numbering, labels, values), 0 <= at < nodes.size

  spec id = numbering.ids[at]
  spec inherited = placement.inherited_at(numbering.tree, values, id)
  claim labeling.inherited_at(nodes, labels, at) == label_for(numbering, inherited)
  claim (labeling.inherited_at(nodes, labels, at) is none) == (inherited is none)
  claim labeling.is_declared(nodes, labels, at)
    == numbering.tree.nodes[id].declares(inherited, values[id])
}

pub proof fn values_are_allowed<V: Equal>(
  nodes: [Node<V>],
  other_values: [V],
  numbering: Numbering<V>,
  labels: [V],
) {
  require is_copy(nodes, numbering), are_in_play(nodes, other_values, numbering.values)
  require labeling.is_valid(nodes, other_values, labels)
  claim agree(numbering, labels, values_for(numbering, labels))
  claim placement.is_allowed(numbering.tree, values_for(numbering, labels))
}

proof fn counted_once(items: [Int], item: Int) {
  require items.all_distinct(it => it)
  claim items.count_of(item) == Int(items.has(item))
  decreases items.size

  if items.size > 0 { counted_once(items[..items.size - 1], item) }
}

// A sum over the nodes is the same in either order.
proof fn renumbered_sum(
  ids: [Size],
  order: [Size],
  by_position: fn(Int) -> Int,
  by_id: fn(Int) -> Int,
) {
  require are_inverses(ids, order, ids.size), every at, id in ids { by_position(at) == by_id(id) }
  claim range_list(0, ids.size).sum(by_position) == range_list(0, ids.size).sum(by_id)

  numbers = ids.map(id => Int(id))
  prove every id in numbers + range_list(0, ids.size) {
    numbers.count_of(id) == range_list(0, ids.size).count_of(id)
  } by {
    counted_once(numbers, id)
    prove numbers[order[id]] == id and range_list(0, ids.size)[id] == id
  }

  permutation_sum(numbers, range_list(0, ids.size), by_id)
}

pub proof fn scores_agree<V: Equal>(
  nodes: [Node<V>],
  cost: fn(V, V) -> Int,
  numbering: Numbering<V>,
  labels: [V],
  values: [ValueId],
) {
  spec tree = numbering.tree

  require is_copy(nodes, numbering), has_costs(tree.costs, numbering.values, cost)
  require agree(numbering, labels, values)

  claim score_of(nodes, cost, labels)
    == optimum.plus(optimum.optimum(tree), optimum.lost(tree, values, nodes.size))

  renumbered_sum(
    numbering.ids,
    numbering.outline.order,
    at => labeling.cost_at(nodes, cost, labels, at),
    id => own_at(tree, values, id).cost,
  )
  renumbered_sum(
    numbering.ids,
    numbering.outline.order,
    at => labeling.removal_at(nodes, labels, at),
    id => own_at(tree, values, id).removed,
  )
  renumbered_sum(
    numbering.ids,
    numbering.outline.order,
    at => labeling.addition_at(nodes, labels, at),
    id => own_at(tree, values, id).added,
  )
  optimum.paid_is_a_sum(tree, values, nodes.size)
  optimum.losses_add_up(tree, values, nodes.size)
}

pub proof fn no_labeling_beats_the_optimum<V: Equal>(
  nodes: [Node<V>],
  cost: fn(V, V) -> Int,
  other_values: [V],
  numbering: Numbering<V>,
  labels: [V],
) {
  require is_faithful(nodes, cost, other_values, numbering),
    labeling.is_valid(nodes, other_values, labels)
  claim optimum.at_most(optimum.optimum(numbering.tree), score_of(nodes, cost, labels))

  values = values_for(numbering, labels)
  scores_agree(nodes, cost, numbering, labels, values)
  optimum.losses_only_grow(numbering.tree, values, 0, nodes.size)
}
