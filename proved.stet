// The package's laws. This file is only here for its proofs, and the package's users can't import
// it.

import ./hierarchy { Node }
import ./overrides { Plan, Step }
import ./search
import ./ties { Ties }
import ./tree { NodeId, Placement, Tree }
import ./promises/placement { additions, has_no_repeats, is_valid, removals, total_cost }
import ./promises/plan_promises
import ./proofs/optimum

// A claim on a generic function is only proved for the types and the closures that it's given. A
// table can stand for any cost function, so these two calls have the claims of `plan_with_costs`
// proved for all of them.
pub fn plan_ints(
  nodes: [Node<Int>],
  costs: Map<(Int, Int), Int>,
  other_values: [Int],
) -> Plan<Int> {
  claim terminates
  claim never panics

  overrides.plan_with_costs(nodes, (from, to) => cost_in(costs, from, to), other_values)
}

pub fn plan_texts(
  nodes: [Node<Text>],
  costs: Map<(Text, Text), Int>,
  other_values: [Text],
) -> Plan<Text> {
  claim terminates
  claim never panics

  overrides.plan_with_costs(nodes, (from, to) => cost_in(costs, from, to), other_values)
}

fn cost_in<V: Key + Copy>(costs: Map<(V, V), Int>, from: V, to: V) -> Int {
  costs.get((from, to)) else 0
}

pub fn plan_fewest_ints(nodes: [Node<Int>]) -> Plan<Int> { overrides.plan(nodes) }
pub fn plan_fewest_texts(nodes: [Node<Text>]) -> Plan<Text> { overrides.plan(nodes) }

pub fn roll_out_ints(
  nodes: [Node<Int>],
  plan: Plan<Int>,
  limit: Int?,
  until_last: [Text],
) -> List<List<Step<Int>>> {
  overrides.rollout(nodes, plan, limit, until_last)
}

pub fn roll_out_texts(
  nodes: [Node<Text>],
  plan: Plan<Text>,
  limit: Int?,
  until_last: [Text],
) -> List<List<Step<Text>>> {
  overrides.rollout(nodes, plan, limit, until_last)
}

// A choice is called forced exactly when every cheapest labeling makes it.
pub proof fn forced_means_no_other_way(
  nodes: [Node<Int>],
  cost: fn(Int, Int) -> Int,
  other_values: [Int],
  plan: Plan<Int>,
  at: Int,
) {
  require plan_promises.are_kept(nodes, cost, other_values, plan), 0 <= at < plan.choices.size

  spec choice = plan.choices[at]
  claim choice.is_forced() == every rival: List<Int> {
    if plan_promises.is_as_cheap(nodes, cost, other_values, plan, rival) {
      plan_promises.does(nodes, rival, at, choice.value, choice.is_declared)
    }
  }

  claim choice.is_value_forced() == every rival: List<Int> {
    if plan_promises.is_as_cheap(nodes, cost, other_values, plan, rival) {
      rival.get(at) == choice.value
    }
  }

  prove if choice.alternatives.size > 0 {
    plan_promises.is_real(nodes, cost, other_values, plan, at, choice.alternatives[0])
  }
}

// The rest are about `search.run`, and say more than the claims of `plan` in two ways. The search
// sees only numbers, so they hold whatever the type of the values. And where removals aren't being
// compared, they cover rivals that repeat what a node would inherit.

// The chosen placement is valid. No other costs less, and no equally cheap one disturbs less.
pub fn no_rival_is_better(tree: Tree, rival: Placement) -> Placement {
  proved require is_valid(tree, rival)
  spec is_as_cheap = total_cost(tree, rival.values) == total_cost(tree, result.values)

  claim is_valid(tree, result) and has_no_repeats(tree, result)
  claim total_cost(tree, result.values) <= total_cost(tree, rival.values)
  claim if is_as_cheap and has_no_repeats(tree, rival) {
    removals(tree, result) <= removals(tree, rival)
  }

  claim if is_as_cheap
      and has_no_repeats(tree, rival)
      and removals(tree, result) == removals(tree, rival) {
    additions(tree, result) <= additions(tree, rival)
  }

  chosen = search.run(tree).chosen
  proof optimum.score_is_optimum_plus_losses(tree, chosen)
  proof optimum.score_is_optimum_plus_losses(tree, rival)
  proof optimum.losses_only_grow(tree, rival.values, 0, tree.nodes.size)
  chosen
}

// Whatever an equally cheap placement does at a node is among the ties, with no more extra removals
// than that placement needs. So if they have only the chosen entry there, the choice is forced.
pub fn no_tie_is_missed(tree: Tree, rival: Placement, id: NodeId) -> (Placement, Ties) {
  proved require is_valid(tree, rival), id < tree.nodes.size
  spec is_as_cheap = total_cost(tree, rival.values) == total_cost(tree, result.0.values)
  spec extra = removals(tree, rival) - removals(tree, result.0)

  claim if is_as_cheap {
    ties.is_listed(
      tree,
      result.1,
      rival.values,
      id,
      optimum.lost(tree, rival.values, tree.nodes.size).removed,
    )
  }

  claim if is_as_cheap and has_no_repeats(tree, rival) {
    ties.is_listed(tree, result.1, rival.values, id, extra)
  }

  search.Answer { chosen, tied, .. } = search.run(tree)
  proof optimum.score_is_optimum_plus_losses(tree, chosen)
  proof optimum.score_is_optimum_plus_losses(tree, rival)
  proof if total_cost(tree, rival.values) == total_cost(tree, chosen.values) {
    ties.lossless_is_listed(tree, tied, rival.values, id, tree.nodes.size)
  }

  (chosen, tied)
}
