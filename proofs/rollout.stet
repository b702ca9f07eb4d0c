// Carries what's proved of the waves on a numbered tree over to the caller's nodes and values.

part of overrides

// The tree has the caller's nodes, and says truly what the plan does to each.
spec fn has_true_tree<V: Equal>(nodes: [Node<V>], transition: Transition<V>) -> Bool {
  Transition { outline, targets, tree, .. } = transition
  hierarchy.is_outline(nodes, outline)
    and tree.nodes.size == nodes.size
    and targets.size == nodes.size
    and every at, node in nodes {
      waves.Node { parent, is_leaf, change } = tree.nodes[outline.ids[at]]
      parent == outline.parent_ids[at]
        and is_leaf == (node.accepts is not none)
        and change.declares_now == (labeling.existing_of(node) is not none)
        and change.declares_at_end == (targets[at] is not none)
        and change.is_step == (labeling.existing_of(node) != targets[at])
    }
}

spec fn has_true_sources<V>(transition: Transition<V>) -> Bool {
  transition.sources.size == transition.tree.nodes.size
    and waves.are_sources(transition.tree, transition.sources)
}

spec fn value_at_source<V>(state: [V?], outline: hierarchy.Outline, source: Size?) -> V? {
  try state.get(try outline.order.get(try source))
}

spec fn values_at_sources<V: Equal>(
  nodes: [Node<V>],
  transition: Transition<V>,
  sources: waves.Sources,
) -> waves.Values<V> {
  waves.Values<V> {
    now: value_at_source(rollout_promises.state_now(nodes), transition.outline, sources.now),
    at_end: value_at_source(transition.targets, transition.outline, sources.at_end),
  }
}

spec fn all_values<V: Equal>(nodes: [Node<V>], transition: Transition<V>) -> [waves.Values<V>] {
  transition.sources.map(own => values_at_sources(nodes, transition, own))
}

// The node's sources hold the values that it finds, now and at the end, by looking `steps` nodes
// up.
spec fn inherits_from_sources<V: Equal>(
  nodes: [Node<V>],
  transition: Transition<V>,
  at: Int,
  steps: Int,
) -> Bool {
  Transition { outline, targets, sources, .. } = transition
  id = outline.ids.get(at) else return false
  own = sources.get(id) else return false
  state = rollout_promises.state_now(nodes)
  from = rollout_promises.value_within(nodes, state, at, steps)
  to = rollout_promises.value_within(nodes, targets, at, steps)
  from == value_at_source(state, outline, own.now)
    and to == value_at_source(targets, outline, own.at_end)
    and (from is none) == (own.now is none)
    and (to is none) == (own.at_end is none)
}

// The transition is true of the nodes, and its sources give each node the values that it has.
spec fn is_transition<V: Equal>(nodes: [Node<V>], transition: Transition<V>) -> Bool {
  has_true_tree(nodes, transition)
    and has_true_sources(transition)
    and waves.are_values(transition.tree, all_values(nodes, transition))
    and every at in 0..nodes.size { inherits_from_sources(nodes, transition, at, nodes.size) }
}

proof fn sources_hold_the_values<V: Equal>(
  nodes: [Node<V>],
  transition: Transition<V>,
  at: Int,
  steps: Int,
) {
  require has_true_tree(nodes, transition), has_true_sources(transition)
  require 0 <= at < nodes.size, transition.outline.ids[at] <= steps
  claim inherits_from_sources(nodes, transition, at, steps)
  decreases steps

  if labeling.parent_of(nodes, at) is some(parent) {
    sources_hold_the_values(nodes, transition, parent, steps - 1)
  }
}

proof fn transition_is_true<V: Equal>(nodes: [Node<V>], transition: Transition<V>) {
  require has_true_tree(nodes, transition), has_true_sources(transition)
  claim is_transition(nodes, transition)

  prove every at in 0..nodes.size { inherits_from_sources(nodes, transition, at, nodes.size) } by {
    sources_hold_the_values(nodes, transition, at, nodes.size)
  }
}

spec fn ends_well<V: Equal>(nodes: [Node<V>], targets: [V?], at: Int) -> Bool {
  if nodes.get(at)?.accepts is some(accepted) {
    rollout_promises.value_in(nodes, targets, at) is some(value) and accepted.has(value)
  }
}

// The refusal names a leaf that ends without a value that it accepts, and says truly how.
spec fn is_bad_end<V: Equal>(nodes: [Node<V>], targets: [V?], refusal: Refusal) -> Bool {
  any at, node in nodes {
    value = rollout_promises.value_in(nodes, targets, at)
    node.accepts is some(accepted)
      and if value is some(last) {
        not accepted.has(last) and refusal == :ends_unaccepted(node.name)
      } else {
        refusal == :ends_without_value(node.name)
      }
  }
}

// The targets are the plan's end, and no node's declaration is a reason to refuse it.
spec fn fits_plan<V: Equal>(nodes: [Node<V>], plan: Plan<V>, targets: [V?]) -> Bool {
  targets == rollout_promises.state_at_end(nodes, plan) and every node in nodes {
    not rollout_promises.is_unexpected(plan, node)
      and not rollout_promises.has_pin_in_the_way(plan, node)
  }
}

// The position of the node whose step takes this one from its present source to its final one.
spec fn switch_for<V>(transition: Transition<V>, at: Int) -> Int? {
  Transition { outline, sources, .. } = transition
  outline.order.get(waves.nearer(try sources.get(try outline.ids.get(at))))
}

spec fn is_change_at<V: Equal>(
  nodes: [Node<V>],
  targets: [V?],
  at: Int,
  change: LeafChange<V>,
) -> Bool {
  nodes.get(at) is some(node)
    and node.accepts is not none
    and change.leaf == node.name
    and change.from == rollout_promises.value_now(nodes, at)
    and some(change.to) == rollout_promises.value_in(nodes, targets, at)
    and change.from != some(change.to)
}

// The first `count` nodes end well, and are listed at their switches just if their values
// change.
spec fn lists_changes<V: Equal>(
  nodes: [Node<V>],
  transition: Transition<V>,
  changes: [List<LeafChange<V>>],
  count: Int,
) -> Bool {
  targets = transition.targets
  changes.size == nodes.size
    and (every at in 0..count { ends_well(nodes, targets, at) })
    and (every step_at, listed in changes {
      every change in listed {
        any at in 0..count {
          is_change_at(nodes, targets, at, change) and switch_for(transition, at) == step_at
        }
      }
    })
    and every at, node in nodes {
      if at < count
          and node.accepts is not none
          and rollout_promises.value_now(nodes, at)
            != rollout_promises.value_in(nodes, targets, at) {
        switch_for(transition, at) is some(step_at)
          and changes.get(step_at) is some(listed)
          and any change in listed { change.leaf == node.name }
      }
    }
}

// All that `rollout` works out on the way to its answer.
spec data Work<V> {
  transition: Transition<V>,
  changes: List<List<LeafChange<V>>>,
  schedule: List<Size?>,
  most: Int,
  parts: List<List<Size>>,
  steps: List<List<Step<V>>>,
}

// The schedule, by the caller's positions.
spec fn wave_at<V>(work: Work<V>) -> [Size?] {
  work.transition.outline.ids.map(id => work.schedule.get(id) else none)
}

// The schedule harms no leaf, and the steps are those that it gives, cut to the limit.
spec fn has_safe_steps<V: Equal>(nodes: [Node<V>], work: Work<V>) -> Bool {
  is_transition(nodes, work.transition)
    and waves.keeps_values(work.transition.tree, all_values(nodes, work.transition), work.schedule)
    and waves.is_grouping(wave_at(work), work.most, work.parts)
    and are_steps_for(nodes, work.transition.targets, work.parts, work.changes, work.steps)
}

// Each position in the parts has become the step for its node.
spec fn are_steps_for<V: Equal>(
  nodes: [Node<V>],
  targets: [V?],
  parts: [List<Size>],
  changes: [List<LeafChange<V>>],
  steps: [List<Step<V>>],
) -> Bool {
  changes.size == targets.size == nodes.size
    and steps.size == parts.size
    and every n, wave in steps {
      wave.size == parts[n].size and every slot, step in wave {
        at = parts[n][slot]
        at < nodes.size
          and step.node == nodes[at].name
          and step.from == labeling.existing_of(nodes[at])
          and step.to == targets[at]
          and step.leaves == changes[at]
      }
    }
}

spec fn has_true_changes<V: Equal>(nodes: [Node<V>], work: Work<V>) -> Bool {
  lists_changes(nodes, work.transition, work.changes, nodes.size)
}

spec fn landed_in<V: Equal>(nodes: [Node<V>], work: Work<V>, state: [V?]) -> [Bool] {
  work.transition.outline.order.map(
    at => state.get(at) != rollout_promises.state_now(nodes).get(at)
  )
}

// Each node declares what it does now or what it will at the end.
spec fn is_between<V: Equal>(nodes: [Node<V>], targets: [V?], state: [V?]) -> Bool {
  state.size == nodes.size == targets.size and every at, node in nodes {
    state[at] == labeling.existing_of(node) or state[at] == targets[at]
  }
}

// The wave, before any was cut, that a part came from. Past the last part, it's past every wave.
spec fn whole_wave<V>(work: Work<V>, current: Int) -> Int {
  part = work.parts.get(current) else return 1 << 60
  waves.wave_of(wave_at(work), part.first() else 0)
}

proof fn node_is_at_stop<V: Equal>(
  nodes: [Node<V>],
  work: Work<V>,
  current: Int,
  state: [V?],
  at: Int,
) {
  require has_safe_steps(nodes, work), rollout_promises.is_stop(nodes, work.steps, current, state)
  require 0 <= at < nodes.size
  claim state[at] == labeling.existing_of(nodes[at]) or state[at] == work.transition.targets[at]
  claim if wave_at(work)[at] is some(wave) {
    if state[at] == labeling.existing_of(nodes[at]) {
      wave >= whole_wave(work, current)
    } else {
      wave <= whole_wave(work, current)
    }
  }

  if work.parts.find_where(part => part.has(at)) is some(n)
      and work.parts[n].find(at) is some(slot) {
    prove work.steps[n][slot].node == nodes[at].name
  }
}

proof fn values_agree<V: Equal>(nodes: [Node<V>], work: Work<V>, state: [V?], at: Int, steps: Int) {
  require is_transition(nodes, work.transition)
  require is_between(nodes, work.transition.targets, state), 0 <= at < nodes.size
  require work.transition.outline.ids[at] <= steps
  claim rollout_promises.value_within(nodes, state, at, steps) == waves.value_after(
    work.transition.tree,
    all_values(nodes, work.transition),
    landed_in(nodes, work, state),
    work.transition.outline.ids[at],
  )

  decreases steps

  if labeling.parent_of(nodes, at) is some(parent) {
    values_agree(nodes, work, state, parent, steps - 1)
  }
}

proof fn stop_is_safe<V: Equal>(
  nodes: [Node<V>],
  work: Work<V>,
  current: Int,
  state: [V?],
  at: Int,
) {
  require has_safe_steps(nodes, work), rollout_promises.is_stop(nodes, work.steps, current, state)
  require 0 <= at < nodes.size

  spec landed = landed_in(nodes, work, state)
  claim is_between(nodes, work.transition.targets, state)
  claim if nodes[at].accepts is not none {
    rollout_promises.value_in(nodes, state, at)
      == if landed.get(waves.switch_of(work.transition.tree, work.transition.outline.ids[at]))
          == true {
            rollout_promises.value_in(nodes, work.transition.targets, at)
          } else {
            rollout_promises.value_now(nodes, at)
          }
  }

  prove every other, slot in work.schedule {
    if slot is some(wave) {
      if landed[other] {
        wave <= whole_wave(work, current)
      } else {
        wave >= whole_wave(work, current)
      }
    }
  } by {
    node_is_at_stop(nodes, work, current, state, work.transition.outline.order[other])
  }

  prove waves.is_stop(work.schedule, whole_wave(work, current), landed)
  values_agree(nodes, work, state, at, nodes.size)
}

// A node has a step just if it needs one.
proof fn needed_step_exists<V: Equal>(nodes: [Node<V>], work: Work<V>, at: Int) {
  require has_safe_steps(nodes, work), 0 <= at < nodes.size
  require labeling.existing_of(nodes[at]) != work.transition.targets[at]
  claim any wave in work.steps {
    any step in wave {
      step.node == nodes[at].name
        and step.to == work.transition.targets[at]
        and step.leaves == work.changes[at]
    }
  }
}

proof fn steps_are_exact<V: Equal>(nodes: [Node<V>], plan: Plan<V>, work: Work<V>) {
  require has_safe_steps(nodes, work),
    work.transition.targets == rollout_promises.state_at_end(nodes, plan)
  claim rollout_promises.has_exact_steps(nodes, plan, work.steps)
}

proof fn last_stop_is_the_end<V: Equal>(nodes: [Node<V>], work: Work<V>, state: [V?]) {
  require has_safe_steps(nodes, work)
  claim rollout_promises.is_stop(nodes, work.steps, work.steps.size, state)
    == (state == work.transition.targets)
}

proof fn switch_makes_the_change<V: Equal>(nodes: [Node<V>], work: Work<V>, at: Int, step_at: Int) {
  require has_safe_steps(nodes, work), has_true_changes(nodes, work), 0 <= at < nodes.size
  require switch_for(work.transition, at) == step_at, nodes[at].accepts is not none

  spec from = rollout_promises.value_now(nodes, at)
  spec to = rollout_promises.value_in(nodes, work.transition.targets, at)

  require from != to

  claim 0 <= step_at < nodes.size
    and labeling.existing_of(nodes[step_at]) != work.transition.targets[step_at]
  claim every current: Int {
    every state: List<V?> {
      if rollout_promises.is_stop(nodes, work.steps, current, state) {
        rollout_promises.value_in(nodes, state, at)
          == if state[step_at] == work.transition.targets[step_at] { to } else { from }
      }
    }
  } by {
    stop_is_safe(nodes, work, current, state, at)
  }

  waves.nearer_source_is_switch(
    work.transition.tree,
    work.transition.sources,
    work.transition.outline.ids[at],
  )
}

proof fn leaves_are_exact<V: Equal>(nodes: [Node<V>], plan: Plan<V>, work: Work<V>) {
  require has_safe_steps(nodes, work), has_true_changes(nodes, work)
  require work.transition.targets == rollout_promises.state_at_end(nodes, plan)
  claim rollout_promises.lists_exact_leaves(nodes, plan, work.steps)

  prove every n, wave in work.steps {
    every slot, step in wave {
      every change in step.leaves { rollout_promises.is_made_by(nodes, work.steps, step, change) }
    }
  } by {
    if labeling.position_of(nodes, change.leaf) is some(at) {
      switch_makes_the_change(nodes, work, at, work.parts[n][slot])
    }
  }

  prove every at, node in nodes {
    if node.accepts is not none
        and rollout_promises.value_now(nodes, at)
          != rollout_promises.value_at_end(nodes, plan, at) {
      any wave in work.steps {
        any step in wave {
          any change in step.leaves { change.leaf == node.name }
        }
      }
    }
  } by {
    if switch_for(work.transition, at) is some(step_at) {
      switch_makes_the_change(nodes, work, at, step_at)
      needed_step_exists(nodes, work, step_at)
    }
  }
}

proof fn switch_is_nearest<V: Equal>(
  nodes: [Node<V>],
  plan: Plan<V>,
  work: Work<V>,
  at: Int,
  steps: Int,
) {
  require has_true_tree(nodes, work.transition)
  require work.transition.targets == rollout_promises.state_at_end(nodes, plan)
  require 0 <= at < nodes.size, work.transition.outline.ids[at] <= steps
  claim if work.transition.outline.order.get(
    waves.switch_of(work.transition.tree, work.transition.outline.ids[at])
  ) is some(step_at) {
    rollout_promises.nearest_to_declare(nodes, plan, at, steps) == nodes[step_at].name
  }

  decreases steps

  if labeling.parent_of(nodes, at) is some(parent) {
    switch_is_nearest(nodes, plan, work, parent, steps - 1)
  }
}

proof fn leaves_are_at_nearest<V: Equal>(nodes: [Node<V>], plan: Plan<V>, work: Work<V>) {
  require has_safe_steps(nodes, work), has_true_changes(nodes, work)
  require work.transition.targets == rollout_promises.state_at_end(nodes, plan)
  claim rollout_promises.lists_leaves_at_nearest(nodes, plan, work.steps)

  prove every n, wave in work.steps {
    every slot, step in wave {
      every change in step.leaves {
        labeling.position_of(nodes, change.leaf) is some(at)
          and rollout_promises.nearest_to_declare(nodes, plan, at, nodes.size)
            == nodes[work.parts[n][slot]].name
      }
    }
  } by {
    if labeling.position_of(nodes, change.leaf) is some(at) {
      waves.nearer_source_is_switch(
        work.transition.tree,
        work.transition.sources,
        work.transition.outline.ids[at],
      )
      switch_is_nearest(nodes, plan, work, at, nodes.size)
    }
  }
}

proof fn rollout_promises_are_kept<V: Equal>(
  nodes: [Node<V>],
  plan: Plan<V>,
  limit: Int?,
  work: Work<V>,
) {
  require has_safe_steps(nodes, work), has_true_changes(nodes, work)
  require fits_plan(nodes, plan, work.transition.targets)
  require work.most >= 1, limit is none or limit == work.most
  claim rollout_promises.are_kept(nodes, plan, limit, work.steps)

  prove every current: Int {
    every state: List<V?> {
      every at in 0..nodes.size {
        if rollout_promises.is_stop(nodes, work.steps, current, state) {
          rollout_promises.is_unharmed(nodes, plan, state, at)
        }
      }
    }
  } by {
    stop_is_safe(nodes, work, current, state, at)
  }

  prove every state: List<V?> {
    rollout_promises.is_stop(nodes, work.steps, work.steps.size, state)
      == (state == work.transition.targets)
  } by {
    last_stop_is_the_end(nodes, work, state)
  }

  steps_are_exact(nodes, plan, work)
  leaves_are_exact(nodes, plan, work)
  leaves_are_at_nearest(nodes, plan, work)
  hierarchy.outlined_is_hierarchy(nodes, work.transition.outline)
}
