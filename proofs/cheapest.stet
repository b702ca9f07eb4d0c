// Why no labeling of the caller's nodes is better than the Plan's.

part of overrides

proof fn listing_sizes<V: Equal>(nodes: [Node<V>], labels: [V], count: Int) {
  require 0 <= count <= nodes.size
  claim listing(nodes, labels, :remove, count).size
    == range_list(0, count).sum(at => labeling.removal_at(nodes, labels, at))
  claim listing(nodes, labels, :add, count).size
    == range_list(0, count).sum(at => labeling.addition_at(nodes, labels, at))
  decreases count

  if count > 0 { listing_sizes(nodes, labels, count - 1) }
}

// The plan's cost and the sizes of its lists are the optimum of Sankoff's recurrence.
spec fn is_optimum<V>(numbering: hierarchy.Numbering<V>, found: Plan<V>) -> Bool {
  optimum.optimum(numbering.tree)
    == optimum.Total { cost: found.cost, removed: found.remove.size, added: found.add.size }
}

proof fn chosen_is_optimum<V: Equal>(
  nodes: [Node<V>],
  cost: fn(V, V) -> Int,
  numbering: hierarchy.Numbering<V>,
  chosen: [ValueId],
  labels: [V],
  found: Plan<V>,
) {
  spec tree = numbering.tree

  require hierarchy.is_copy(nodes, numbering),
    hierarchy.has_costs(tree.costs, numbering.values, cost)
  require translation.agree(numbering, labels, chosen), describes(nodes, labels, found, nodes.size)
  require optimum.lost(tree, chosen, nodes.size) == optimum.Total {},
    found.cost == optimum.optimum(tree).cost

  claim is_optimum(numbering, found) and found.cost == labeling.total_cost(nodes, cost, labels)

  translation.scores_agree(nodes, cost, numbering, labels, chosen)
  listing_sizes(nodes, labels, nodes.size)
}

proof fn optimum_is_best<V: Equal>(
  nodes: [Node<V>],
  cost: fn(V, V) -> Int,
  other_values: [V],
  numbering: hierarchy.Numbering<V>,
  found: Plan<V>,
) {
  require hierarchy.is_faithful(nodes, cost, other_values, numbering), is_optimum(numbering, found)
  claim plan_promises.is_cheapest(nodes, cost, other_values, found)
  claim plan_promises.disturbs_fewest(nodes, cost, other_values, found)

  prove every rival: List<V> {
    if labeling.is_valid(nodes, other_values, rival) {
      optimum.at_most(optimum.optimum(numbering.tree), translation.score_of(nodes, cost, rival))
    }
  } by {
    translation.no_labeling_beats_the_optimum(nodes, cost, other_values, numbering, rival)
  }
}

proof fn cost_refusal_is_true<V: Equal>(
  nodes: [Node<V>],
  cost: fn(V, V) -> Int,
  other_values: [V],
  numbering: hierarchy.Numbering<V>,
) {
  require hierarchy.is_faithful(nodes, cost, other_values, numbering)
  claim if optimum.optimum(numbering.tree).cost > Int.max_value() {
    problems.is_true(nodes, cost, other_values, :cost_too_large)
  }

  prove every rival: List<V> {
    if labeling.is_valid(nodes, other_values, rival) {
      labeling.total_cost(nodes, cost, rival) >= optimum.optimum(numbering.tree).cost
    }
  } by {
    translation.no_labeling_beats_the_optimum(nodes, cost, other_values, numbering, rival)
  }
}

// Puts the three parts of the proof together, for `plan` and `plan_with_costs`.
proof fn promises_are_kept<V: Equal>(
  nodes: [Node<V>],
  cost: fn(V, V) -> Int,
  other_values: [V],
  numbering: hierarchy.Numbering<V>,
  answer: search.Answer,
  found: Plan<V>,
) {
  spec chosen = answer.chosen.values

  require hierarchy.is_faithful(nodes, cost, other_values, numbering)
  require search.is_right(numbering.tree, answer), found.cost == answer.cost
  require is_written(nodes, numbering, chosen, answer.tied, found, nodes.size)

  claim plan_promises.are_kept(nodes, cost, other_values, found)
  claim problems.is_well_formed(nodes, cost, other_values)

  hierarchy.numbered_is_well_formed(nodes, cost, other_values, numbering)
  labels = translation.labels_for(numbering, chosen)
  edits_are_right(nodes, other_values, numbering, labels, found)
  chosen_is_optimum(nodes, cost, numbering, chosen, labels, found)
  optimum_is_best(nodes, cost, other_values, numbering, found)
  alternatives_are_right(nodes, cost, other_values, numbering, chosen, answer.tied, found)
}
