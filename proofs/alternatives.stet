// Why a Choice's alternatives are exactly what the equally cheap labelings do at its node.

part of overrides

// The list has the first `count` entries of a node's row, apart from the chosen one. There are two
// entries for each slot, with the inherited one first.
spec fn lists_row<V: Equal>(
  chosen: ValueId,
  chosen_is_declared: Bool,
  allowed: [ValueId],
  row: [ties.Ways],
  values: [V],
  list: [Alternative<V>],
  count: Int,
) -> Bool {
  row.size == allowed.size
    and (every value in allowed { value < values.size })
    and list.all_distinct(it => (it.value, it.is_declared))
    and (every it in list {
      any slot, value in allowed {
        2 * slot + Int(it.is_declared) < count
          and it.value == values[value]
          and row[slot].extra(it.is_declared) == it.extra_removals
          and (value != chosen or it.is_declared != chosen_is_declared)
      }
    })
    and every slot, value in allowed {
      every is_declared: Bool {
        if 2 * slot + Int(is_declared) < count
            and row[slot].extra(is_declared) is some(extra_removals)
            and (value != chosen or is_declared != chosen_is_declared) {
          list.has(Alternative { value: values[value], is_declared, extra_removals })
        }
      }
    }
}

spec fn lists_ties_at<V: Equal>(
  numbering: hierarchy.Numbering<V>,
  chosen: [ValueId],
  tied: ties.Ties,
  at: Int,
  choice: Choice<V>,
) -> Bool {
  opaque
  id = numbering.ids.get(at) else return false
  node = numbering.tree.nodes.get(id) else return false
  row = tied.get(id) else return false
  value = chosen.get(id) else return false
  numbering.values.get(value) == choice.value
    and lists_row(
      value,
      choice.is_declared,
      node.allowed,
      row,
      numbering.values,
      choice.alternatives,
      2 * row.size,
    )
}

proof fn rival_is_offered<V: Equal>(
  nodes: [Node<V>],
  cost: fn(V, V) -> Int,
  other_values: [V],
  numbering: hierarchy.Numbering<V>,
  chosen: [ValueId],
  tied: ties.Ties,
  found: Plan<V>,
  rival: [V],
  at: Int,
) {
  require hierarchy.is_faithful(nodes, cost, other_values, numbering), is_optimum(numbering, found)
  require every id in 0..nodes.size { ties.follows_parent(numbering.tree, tied, id) }
  require 0 <= at < nodes.size,
    found.choices.size == nodes.size,
    lists_ties_at(numbering, chosen, tied, at, found.choices[at])
  require plan_promises.is_as_cheap(nodes, cost, other_values, found, rival)
  claim plan_promises.offers(nodes, found, at, rival)

  translation.values_are_allowed(nodes, other_values, numbering, rival)
  values = translation.values_for(numbering, rival)
  id = numbering.ids[at]
  translation.scores_agree(nodes, cost, numbering, rival, values)
  translation.node_agrees(nodes, numbering, rival, values, at)
  ties.lossless_is_listed(numbering.tree, tied, values, id, nodes.size)
  unfold lists_ties_at(numbering, chosen, tied, at, found.choices[at])
  if numbering.tree.nodes[id].allowed.find(values[id]) is some(slot) {
    prove tied[id][slot].has(
      labeling.is_declared(nodes, rival, at),
      labeling.removals(nodes, rival) - found.remove.size,
    )
  }
}

// Completes the example that makes a tie real, and puts it in the caller's terms.
proof fn example_is_a_rival<V: Equal>(
  nodes: [Node<V>],
  cost: fn(V, V) -> Int,
  other_values: [V],
  numbering: hierarchy.Numbering<V>,
  found: Plan<V>,
  at: Int,
  it: Alternative<V>,
  value: ValueId,
  start: [ValueId],
) {
  spec tree = numbering.tree

  require hierarchy.is_faithful(nodes, cost, other_values, numbering), is_optimum(numbering, found)
  require 0 <= at < nodes.size, numbering.values.get(value) == it.value
  require ties.is_example(tree, start, numbering.ids[at], value, it.is_declared, it.extra_removals)

  claim plan_promises.is_real(nodes, cost, other_values, found, at, it)

  completion.completing_loses_nothing(tree, start, it.extra_removals, nodes.size)
  values = completion.completed(tree, start, nodes.size)
  rival = translation.labels_for(numbering, values)
  translation.scores_agree(nodes, cost, numbering, rival, values)

  // This is the labeling that `is_real` asks for.
  prove plan_promises.is_as_cheap(nodes, cost, other_values, found, rival)
    and plan_promises.does(nodes, rival, at, it.value, it.is_declared)
}

proof fn alternative_is_real<V: Equal>(
  nodes: [Node<V>],
  cost: fn(V, V) -> Int,
  other_values: [V],
  numbering: hierarchy.Numbering<V>,
  found: Plan<V>,
  at: Int,
  it: Alternative<V>,
  value: ValueId,
) {
  spec tree = numbering.tree

  require hierarchy.is_faithful(nodes, cost, other_values, numbering), is_optimum(numbering, found)
  require 0 <= at < nodes.size, numbering.values.get(value) == it.value
  require ties.is_real(tree, numbering.ids[at], value, it.is_declared, it.extra_removals)

  claim plan_promises.is_real(nodes, cost, other_values, found, at, it)

  prove every start: List<ValueId> {
    if ties.is_example(tree, start, numbering.ids[at], value, it.is_declared, it.extra_removals) {
      plan_promises.is_real(nodes, cost, other_values, found, at, it)
    }
  } by {
    example_is_a_rival(nodes, cost, other_values, numbering, found, at, it, value, start)
  }
}

proof fn choice_is_true<V: Equal>(
  nodes: [Node<V>],
  cost: fn(V, V) -> Int,
  other_values: [V],
  numbering: hierarchy.Numbering<V>,
  chosen: [ValueId],
  tied: ties.Ties,
  found: Plan<V>,
  at: Int,
  choice: Choice<V>,
) {
  require hierarchy.is_faithful(nodes, cost, other_values, numbering), is_optimum(numbering, found)
  require every id, row in tied { ties.is_real_row(numbering.tree, id, row) }
  require lists_ties_at(numbering, chosen, tied, at, choice)
  claim plan_promises.has_no_repeats(choice)
  claim every it in choice.alternatives {
    plan_promises.is_real(nodes, cost, other_values, found, at, it)
  }

  id = numbering.ids[at]
  prove every it in choice.alternatives {
    every slot, value in numbering.tree.nodes[id].allowed {
      if it.value == numbering.values[value]
          and tied[id][slot].extra(it.is_declared) == it.extra_removals {
        plan_promises.is_real(nodes, cost, other_values, found, at, it)
      }
    }
  } by {
    alternative_is_real(nodes, cost, other_values, numbering, found, at, it, value)
  }
}

proof fn alternatives_are_right<V: Equal>(
  nodes: [Node<V>],
  cost: fn(V, V) -> Int,
  other_values: [V],
  numbering: hierarchy.Numbering<V>,
  chosen: [ValueId],
  tied: ties.Ties,
  found: Plan<V>,
) {
  require hierarchy.is_faithful(nodes, cost, other_values, numbering), is_optimum(numbering, found)
  require every id in 0..nodes.size { ties.follows_parent(numbering.tree, tied, id) }
  require every id, row in tied { ties.is_real_row(numbering.tree, id, row) }
  require found.choices.size == nodes.size,
    every at, choice in found.choices { lists_ties_at(numbering, chosen, tied, at, choice) }
  claim plan_promises.misses_no_tie(nodes, cost, other_values, found)
  claim plan_promises.lists_only_ties(nodes, cost, other_values, found)

  prove every rival: List<V> {
    every at in 0..nodes.size {
      if plan_promises.is_as_cheap(nodes, cost, other_values, found, rival) {
        plan_promises.offers(nodes, found, at, rival)
      }
    }
  } by {
    rival_is_offered(nodes, cost, other_values, numbering, chosen, tied, found, rival, at)
  }

  prove every at, choice in found.choices {
    plan_promises.has_no_repeats(choice) and every it in choice.alternatives {
      plan_promises.is_real(nodes, cost, other_values, found, at, it)
    }
  } by {
    choice_is_true(nodes, cost, other_values, numbering, chosen, tied, found, at, choice)
  }
}
