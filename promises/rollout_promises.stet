// What a rollout promises its caller, by the numbers of the rules in NOTES.md. `rollout` claims
// them. A state of the hierarchy is a list of what each node declares, in the nodes' order.

import ./labeling { accepts, existing_of, parent_of }
import ./problems
import ../hierarchy { Node }
import ../overrides { Declaration, LeafChange, Plan, Refusal, Step }

pub spec fn are_kept<V: Equal>(
  nodes: [Node<V>],
  plan: Plan<V>,
  limit: Int?,
  waves: [List<Step<V>>],
) -> Bool {
  is_safe_at_every_stop(nodes, plan, waves)
    and ends_as_planned(nodes, plan, waves)
    and has_exact_steps(nodes, plan, waves)
    and lists_exact_leaves(nodes, plan, waves)
    and lists_leaves_at_nearest(nodes, plan, waves)
    and keeps_to_limit(limit, waves)
    and has_no_fault(nodes, plan)
}

pub spec fn value_listed<V>(declarations: [Declaration<V>], name: Text) -> V? {
  (try declarations.first_where(it => it.node == name)).value
}

pub spec fn start_of<V>(plan: Plan<V>, node: Node<V>) -> V? {
  value_listed(plan.remove, node.name) else value_listed(plan.keep, node.name)
}

pub spec fn end_of<V>(plan: Plan<V>, node: Node<V>) -> V? {
  value_listed(plan.add, node.name) else value_listed(plan.keep, node.name)
}

pub spec fn state_now<V>(nodes: [Node<V>]) -> [V?] { nodes.map(node => existing_of(node)) }

pub spec fn state_at_end<V>(nodes: [Node<V>], plan: Plan<V>) -> [V?] {
  nodes.map(node => end_of(plan, node))
}

// What the node has, if it or one of its nearest `steps` ancestors declares anything.
pub spec fn value_within<V>(nodes: [Node<V>], state: [V?], at: Int, steps: Int) -> V? {
  decreases max(steps, 0)

  if (try state.get(at)) is some(value) { return value }
  if steps > 0 {
    value_within(nodes, state, try parent_of(nodes, at), steps - 1)
  } else {
    none
  }
}

pub spec fn value_in<V>(nodes: [Node<V>], state: [V?], at: Int) -> V? {
  value_within(nodes, state, at, nodes.size)
}

pub spec fn value_now<V>(nodes: [Node<V>], at: Int) -> V? { value_in(nodes, state_now(nodes), at) }

pub spec fn value_at_end<V>(nodes: [Node<V>], plan: Plan<V>, at: Int) -> V? {
  value_in(nodes, state_at_end(nodes, plan), at)
}

// The state comes of applying the waves before `current`, and any part of that one.
pub spec fn is_stop<V: Equal>(
  nodes: [Node<V>],
  waves: [List<Step<V>>],
  current: Int,
  state: [V?],
) -> Bool {
  0 <= current <= waves.size and state.size == nodes.size and every at, node in nodes {
    is_unchanged = state[at] == existing_of(node) and every n in 0..current {
      every step in waves[n] { step.node != node.name }
    }

    is_unchanged or any n, wave in waves {
      n <= current and any step in wave { step.node == node.name and state[at] == step.to }
    }
  }
}

// Rule 9.
pub spec fn is_safe_at_every_stop<V: Equal>(
  nodes: [Node<V>],
  plan: Plan<V>,
  waves: [List<Step<V>>],
) -> Bool {
  every current: Int {
    every state: List<V?> {
      every at in 0..nodes.size {
        if is_stop(nodes, waves, current, state) { is_unharmed(nodes, plan, state, at) }
      }
    }
  }
}

pub spec fn is_unharmed<V: Equal>(nodes: [Node<V>], plan: Plan<V>, state: [V?], at: Int) -> Bool {
  node = nodes.get(at) else return false
  value = value_in(nodes, state, at)
  (node.accepts is none or value == value_now(nodes, at) or value == value_at_end(nodes, plan, at))
    and if node.existing is :pinned(pin) { state.get(at) == some(some(pin)) }
}

// Rule 10. `has_no_fault` adds that every leaf accepts its value in that state.
pub spec fn ends_as_planned<V: Equal>(
  nodes: [Node<V>],
  plan: Plan<V>,
  waves: [List<Step<V>>],
) -> Bool {
  every state: List<V?> {
    is_stop(nodes, waves, waves.size, state) == (state == state_at_end(nodes, plan))
  }
}

// Rule 11. Each step is one that's needed, and no node has two. By rule 10, none is missing.
pub spec fn has_exact_steps<V: Equal>(
  nodes: [Node<V>],
  plan: Plan<V>,
  waves: [List<Step<V>>],
) -> Bool {
  every n, wave in waves {
    wave.all_distinct(step => step.node) and every step in wave {
      step.from != step.to
        and (any node in nodes {
          node.name == step.node
            and step.from == existing_of(node)
            and step.to == end_of(plan, node)
        })
        and every earlier in 0..n {
          every other in waves[earlier] { other.node != step.node }
        }
    }
  }
}

// Rule 11. Each listed change is real, and each leaf whose value changes is listed.
pub spec fn lists_exact_leaves<V: Equal>(
  nodes: [Node<V>],
  plan: Plan<V>,
  waves: [List<Step<V>>],
) -> Bool {
  (every wave in waves {
    every step in wave {
      every change in step.leaves { is_made_by(nodes, waves, step, change) }
    }
  })
    and every at, node in nodes {
      if node.accepts is not none and value_now(nodes, at) != value_at_end(nodes, plan, at) {
        any wave in waves {
          any step in wave {
            any change in step.leaves { change.leaf == node.name }
          }
        }
      }
    }
}

// Wherever the rollout stops, the leaf has its new value if the step has landed, or else its old.
pub spec fn is_made_by<V: Equal>(
  nodes: [Node<V>],
  waves: [List<Step<V>>],
  step: Step<V>,
  change: LeafChange<V>,
) -> Bool {
  at = labeling.position_of(nodes, change.leaf) else return false
  step_at = labeling.position_of(nodes, step.node) else return false
  nodes[at].accepts is not none and change.from != some(change.to) and every current: Int {
    every state: List<V?> {
      if is_stop(nodes, waves, current, state) {
        value_in(nodes, state, at)
          == if state[step_at] == step.to { some(change.to) } else { change.from }
      }
    }
  }
}

// Rule 12. Which step lists a leaf depends only on the nodes and the plan. By rule 11, so does all
// else about the steps, except for their waves.
pub spec fn lists_leaves_at_nearest<V: Equal>(
  nodes: [Node<V>],
  plan: Plan<V>,
  waves: [List<Step<V>>],
) -> Bool {
  every wave in waves {
    every step in wave {
      every change in step.leaves {
        labeling.position_of(nodes, change.leaf) is some(at)
          and nearest_to_declare(nodes, plan, at, nodes.size) == step.node
      }
    }
  }
}

// The first of the node and its nearest `steps` ancestors to declare anything, now or at the end.
pub spec fn nearest_to_declare<V>(nodes: [Node<V>], plan: Plan<V>, at: Int, steps: Int) -> Text? {
  decreases max(steps, 0)

  node = try nodes.get(at)
  if existing_of(node) is not none or end_of(plan, node) is not none { return node.name }
  if steps > 0 {
    nearest_to_declare(nodes, plan, try parent_of(nodes, at), steps - 1)
  } else {
    none
  }
}

// Rule 12, as far as the sizes of the waves go.
pub spec fn keeps_to_limit<V>(limit: Int?, waves: [List<Step<V>>]) -> Bool {
  waves.all(wave => not wave.is_empty())
    and if limit is some(most) { most >= 1 and waves.all(wave => wave.size <= most) }
}

// Rule 13. There was no reason to refuse.
pub spec fn has_no_fault<V: Equal>(nodes: [Node<V>], plan: Plan<V>) -> Bool {
  problems.is_hierarchy(nodes) and every at, node in nodes {
    not is_unexpected(plan, node)
      and not has_pin_in_the_way(plan, node)
      and if node.accepts is some(accepted) {
        value_at_end(nodes, plan, at) is some(value) and accepted.has(value)
      }
  }
}

pub spec fn is_unexpected<V: Equal>(plan: Plan<V>, node: Node<V>) -> Bool {
  existing_of(node) != start_of(plan, node) and existing_of(node) != end_of(plan, node)
}

pub spec fn has_pin_in_the_way<V: Equal>(plan: Plan<V>, node: Node<V>) -> Bool {
  node.existing is :pinned(pin) and end_of(plan, node) != some(pin)
}

// Rule 13.
pub spec fn is_true_refusal<V: Equal>(
  nodes: [Node<V>],
  plan: Plan<V>,
  limit: Int?,
  refusal: Refusal,
) -> Bool {
  match refusal {
    :limit_too_low(most) => limit == most and most < 1
    :unexpected_declaration(name) => any node in nodes {
      node.name == name and is_unexpected(plan, node)
    }
    :changes_pin(name) => any node in nodes { node.name == name and has_pin_in_the_way(plan, node) }
    :ends_without_value(name) => any at, node in nodes {
      node.name == name and node.accepts is not none and value_at_end(nodes, plan, at) is none
    }
    :ends_unaccepted(name) => any at, node in nodes {
      node.name == name
        and value_at_end(nodes, plan, at) is some(value)
        and not accepts(node, value)
    }
  }
}
