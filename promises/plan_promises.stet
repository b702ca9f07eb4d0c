// What a Plan promises its caller, by the numbers of the rules in NOTES.md. `plan` and
// `plan_with_costs` claim them.

import ./labeling {
  accepts, additions, declares_today, existing_of, is_declared, is_valid, parent_of, removals,
  total_cost,
}
import ../hierarchy { Node }
import ../overrides { Alternative, Choice, Declaration, Plan }

pub spec fn are_kept<V: Equal>(
  nodes: [Node<V>],
  cost: fn(V, V) -> Int,
  other_values: [V],
  plan: Plan<V>,
) -> Bool {
  satisfies_every_leaf(nodes, plan)
    and leaves_pins_alone(nodes, plan)
    and keeps_or_removes_each(nodes, plan)
    and adds_only_where_free(nodes, plan)
    and has_true_choices(nodes, plan)
    and has_true_cost(nodes, cost, other_values, plan)
    and is_cheapest(nodes, cost, other_values, plan)
    and disturbs_fewest(nodes, cost, other_values, plan)
    and misses_no_tie(nodes, cost, other_values, plan)
    and lists_only_ties(nodes, cost, other_values, plan)
}

// What the node declares once the caller has applied `remove` and then `add`.
pub spec fn declared_after<V: Equal>(node: Node<V>, plan: Plan<V>) -> V? {
  if plan.add.first_where(it => it.node == node.name) is some(added) { return added.value }
  if plan.remove.any(it => it.node == node.name) { none } else { existing_of(node) }
}

// What the node then has, if it or one of its nearest `steps` ancestors declares anything.
pub spec fn value_after<V: Equal>(nodes: [Node<V>], plan: Plan<V>, at: Int, steps: Int) -> V? {
  decreases max(steps, 0)

  if declared_after(try nodes.get(at), plan) is some(value) { return value }
  if steps > 0 {
    value_after(nodes, plan, try parent_of(nodes, at), steps - 1)
  } else {
    none
  }
}

// Rule 1. Once the plan is applied, every node has a value that it accepts.
pub spec fn satisfies_every_leaf<V: Equal>(nodes: [Node<V>], plan: Plan<V>) -> Bool {
  every at, node in nodes {
    value_after(nodes, plan, at, nodes.size) is some(value) and accepts(node, value)
  }
}

// Rule 2. No edit touches a pinned node.
pub spec fn leaves_pins_alone<V>(nodes: [Node<V>], plan: Plan<V>) -> Bool {
  every node in nodes {
    if node.existing is :pinned(_) {
      plan.remove.all(it => it.node != node.name) and plan.add.all(it => it.node != node.name)
    }
  }
}

// Rule 6. Each existing declaration is once in either `keep` or `remove`, and nothing else is.
pub spec fn keeps_or_removes_each<V: Equal>(nodes: [Node<V>], plan: Plan<V>) -> Bool {
  every declaration: Declaration<V> {
    exists = any node in nodes {
      node.name == declaration.node and declares_today(node, declaration.value)
    }

    plan.keep.count_of(declaration) + plan.remove.count_of(declaration) == Int(exists)
  }
}

// An addition is to a node of the hierarchy, which keeps nothing and gets no other addition.
pub spec fn adds_only_where_free<V>(nodes: [Node<V>], plan: Plan<V>) -> Bool {
  plan.add.all_distinct(it => it.node) and every added in plan.add {
    nodes.any(node => node.name == added.node) and plan.keep.all(it => it.node != added.node)
  }
}

pub spec fn labels_of<V>(plan: Plan<V>) -> [V] { plan.choices.map(choice => choice.value) }

// The choices say what applying the plan does at each node, which is to declare a value just where
// the labeling needs one.
pub spec fn has_true_choices<V: Equal>(nodes: [Node<V>], plan: Plan<V>) -> Bool {
  plan.choices.size == nodes.size and every at, choice in plan.choices {
    choice.node == nodes[at].name
      and value_after(nodes, plan, at, nodes.size) == choice.value
      and choice.is_declared == (declared_after(nodes[at], plan) is not none)
      and choice.is_declared == is_declared(nodes, labels_of(plan), at)
  }
}

// Rule 3. The plan's own labeling is valid, and its cost is the one that's reported.
pub spec fn has_true_cost<V: Equal>(
  nodes: [Node<V>],
  cost: fn(V, V) -> Int,
  other_values: [V],
  plan: Plan<V>,
) -> Bool {
  is_valid(nodes, other_values, labels_of(plan))
    and plan.cost == total_cost(nodes, cost, labels_of(plan))
}

// Rule 3. No valid labeling costs less.
pub spec fn is_cheapest<V: Equal>(
  nodes: [Node<V>],
  cost: fn(V, V) -> Int,
  other_values: [V],
  plan: Plan<V>,
) -> Bool {
  every rival: List<V> {
    if is_valid(nodes, other_values, rival) { plan.cost <= total_cost(nodes, cost, rival) }
  }
}

pub spec fn is_as_cheap<V: Equal>(
  nodes: [Node<V>],
  cost: fn(V, V) -> Int,
  other_values: [V],
  plan: Plan<V>,
  rival: [V],
) -> Bool {
  is_valid(nodes, other_values, rival) and total_cost(nodes, cost, rival) == plan.cost
}

// Rule 4. No equally cheap labeling removes fewer declarations, or removes as few and adds fewer.
pub spec fn disturbs_fewest<V: Equal>(
  nodes: [Node<V>],
  cost: fn(V, V) -> Int,
  other_values: [V],
  plan: Plan<V>,
) -> Bool {
  every rival: List<V> {
    if is_as_cheap(nodes, cost, other_values, plan, rival) {
      plan.remove.size < removals(nodes, rival)
        or (plan.remove.size == removals(nodes, rival) and plan.add.size <= additions(nodes, rival))
    }
  }
}

// Rule 5. Whatever an equally cheap labeling does at a node, the plan offers it there.
pub spec fn misses_no_tie<V: Equal>(
  nodes: [Node<V>],
  cost: fn(V, V) -> Int,
  other_values: [V],
  plan: Plan<V>,
) -> Bool {
  every rival: List<V> {
    every at in 0..nodes.size {
      if is_as_cheap(nodes, cost, other_values, plan, rival) { offers(nodes, plan, at, rival) }
    }
  }
}

// The rival does what the plan does at this node, or else takes an alternative, and then removes at
// least as many more declarations as that says.
pub spec fn offers<V: Equal>(nodes: [Node<V>], plan: Plan<V>, at: Int, rival: [V]) -> Bool {
  choice = plan.choices.get(at) else return false
  does(nodes, rival, at, choice.value, choice.is_declared) or any it in choice.alternatives {
    does(nodes, rival, at, it.value, it.is_declared)
      and removals(nodes, rival) >= plan.remove.size + it.extra_removals
  }
}

pub spec fn does<V: Equal>(
  nodes: [Node<V>],
  labels: [V],
  at: Int,
  value: V,
  declares: Bool,
) -> Bool {
  labels.get(at) == value and is_declared(nodes, labels, at) == declares
}

// Rule 5. Each alternative is real, and differs from the choice and from the others.
pub spec fn lists_only_ties<V: Equal>(
  nodes: [Node<V>],
  cost: fn(V, V) -> Int,
  other_values: [V],
  plan: Plan<V>,
) -> Bool {
  every at, choice in plan.choices {
    has_no_repeats(choice)
      and every it in choice.alternatives { is_real(nodes, cost, other_values, plan, at, it) }
  }
}

// An equally cheap labeling takes the alternative, with exactly the extra removals that it says.
pub spec fn is_real<V: Equal>(
  nodes: [Node<V>],
  cost: fn(V, V) -> Int,
  other_values: [V],
  plan: Plan<V>,
  at: Int,
  it: Alternative<V>,
) -> Bool {
  any rival: List<V> {
    is_as_cheap(nodes, cost, other_values, plan, rival)
      and does(nodes, rival, at, it.value, it.is_declared)
      and removals(nodes, rival) == plan.remove.size + it.extra_removals
  }
}

pub spec fn has_no_repeats<V: Equal>(choice: Choice<V>) -> Bool {
  choice.alternatives.all_distinct(it => (it.value, it.is_declared))
    and every it in choice.alternatives {
      it.value != choice.value or it.is_declared != choice.is_declared
    }
}
