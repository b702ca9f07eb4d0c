// Turns a plan into waves of steps that are safe to apply to a live hierarchy.

part of overrides

// The node declares `from` now, and `to` once the step has landed. That changes the value of just
// these `leaves`, which are in the order of the nodes.
pub data Step<V> { node: Text, from: V?, to: V?, leaves: List<LeafChange<V>> }

pub data LeafChange<V> { leaf: Text, from: V?, to: V }

// Why a hierarchy that's sound in itself gets no rollout. A Text is the name of a node.
pub type Refusal =
  | limit_too_low(Int)
  | unexpected_declaration(Text)
  | changes_pin(Text)
  | ends_without_value(Text)
  | ends_unaccepted(Text)

Refusal is Shown {
  fn text(self) -> Text {
    match self {
      :limit_too_low(limit) => "a wave is limited to {limit} steps, which is less than 1"
      :unexpected_declaration(name) =>
        "what \"{name}\" declares is neither what the plan started from nor what it ends with"
      :changes_pin(name) => "the plan changes or removes the pinned declaration of \"{name}\""
      :ends_without_value(name) => "\"{name}\" would end with no value"
      :ends_unaccepted(name) => "\"{name}\" would end with a value that it doesn't accept"
    }
  }
}

// Returns what's left to do to bring `nodes`, as they are now, to the plan's end. A wave's steps
// may land in any order, and the next wave starts once they all have. Wherever that stops, each
// leaf has the value that it has now or its final one. No wave has more than `limit` steps.
//
// The steps of the nodes named in `until_last` go together in a wave of their own at the end. In a
// branch where that would harm a leaf, the steps that depend on them follow them.
pub fn rollout<V: Key + Copy + Owned>(
  nodes: [Node<V>],
  plan: Plan<V>,
  limit: Int? = none,
  until_last: [Text] = [],
) -> List<List<Step<V>>> fails Problem | Refusal {
  claim terminates
  claim never panics
  claim if succeeds { rollout_promises.are_kept(nodes, plan, limit, result) }
  claim if fails Problem(problem) { problems.is_malformed(nodes, problem) }
  claim if fails Refusal(refusal) {
    rollout_promises.is_true_refusal(nodes, plan, limit, refusal)
  }

  most = limit else Int.max_value()
  if most < 1 { fail Refusal.limit_too_low(most) }

  transition = checked_transition(nodes, plan)
  changes = checked_leaf_changes(nodes, transition)
  schedule = choose_schedule(nodes, transition, until_last)
  parts = waves.group(transition.outline.ids.map(id => schedule[id]), most)

  // Without this step, it takes a long search to prove that `write_steps` doesn't panic.
  prove parts.all(part => part.all(at => at < nodes.size))

  // Taking the targets out frees the rest of the transition, before the steps need the memory.
  spec whole = transition
  Transition { targets, .. } = take transition
  steps = write_steps(nodes, targets, parts, changes)
  proof rollout_promises_are_kept(nodes, plan, limit, Work<V> {
    transition: whole,
    changes,
    schedule,
    most,
    parts,
    steps,
  })

  steps
}

// What a plan does to the hierarchy as it is now. `targets` has what each node declares at the end,
// by the caller's positions. `tree` and `sources` are by the numbers that `outline` gives.
type Transition<V> {
  outline: hierarchy.Outline,
  targets: List<V?>,
  tree: waves.Tree,
  sources: List<waves.Sources>,
}

// Refuses a malformed hierarchy, and then a declaration that doesn't fit the plan.
fn checked_transition<V: Key + Copy + Owned>(nodes: [Node<V>], plan: Plan<V>) -> Transition<V>
    fails Problem | Refusal {
  claim terminates
  claim never panics
  claim if succeeds {
    is_transition(nodes, result) and fits_plan(nodes, plan, result.targets)
  }

  claim if fails Problem(problem) { problems.is_malformed(nodes, problem) }
  claim if fails Refusal(refusal) {
    refusal is not :limit_too_low(_)
      and rollout_promises.is_true_refusal(nodes, plan, none, refusal)
  }

  outline = hierarchy.outline(nodes)
  for at in outline.order { hierarchy.check_leaf(nodes[at]) }

  targets = checked_targets(nodes, plan)
  tree = waves.Tree {
    nodes: outline.order.map(at => waves.Node {
      parent: outline.parent_ids[at],
      is_leaf: nodes[at].accepts is not none,
      change: change_to(nodes[at], targets[at]),
    }),
  }

  sources = waves.find_sources(tree)
  transition = Transition { outline, targets, tree, sources }
  proof transition_is_true(nodes, transition)
  transition
}

// What each node declares at the plan's end. A node that isn't there yet is refused unless it's
// where the plan started, and unpinned. The plan starts and ends with nothing on a node that it
// doesn't know.
fn checked_targets<V: Key + Copy + Owned>(nodes: [Node<V>], plan: Plan<V>) -> List<V?>
    fails Refusal {
  claim if succeeds { fits_plan(nodes, plan, result) }
  claim if fails refusal {
    refusal is not :limit_too_low(_)
      and rollout_promises.is_true_refusal(nodes, plan, none, refusal)
  }

  kept = by_node(plan.keep)
  removed = by_node(plan.remove)
  added = by_node(plan.add)
  nodes.map(node => {
    existing = node.existing.value()
    start = removed.get(node.name) else kept.get(node.name)
    target = added.get(node.name) else kept.get(node.name)
    if existing != target {
      if existing != start { fail Refusal.unexpected_declaration(node.name) }
      if node.existing is :pinned(_) { fail Refusal.changes_pin(node.name) }
    }

    target
  })
}

fn by_node<V: Equal + Copy + Owned>(declarations: [Declaration<V>]) -> Map<Str, V> {
  claim every name: Text {
    result.get(name) == rollout_promises.value_listed(declarations, name)
  }

  var values = Map<Str, V>()
  for at, it in declarations {
    invariant every name: Text {
      values.get(name) == rollout_promises.value_listed(declarations[..at], name)
    }

    _ = values.get_or_insert(it.node, it.value)
  }

  values
}

fn change_to<V: Equal>(node: Node<V>, target: V?) -> waves.Change {
  existing = node.existing.value() else return if target is none { :nothing } else { :add }
  wanted = target else return :remove
  if wanted == existing { :keep } else { :replace }
}

// The values that a node gets from these sources. V isn't Copy here, since a long value may be
// inherited by any number of nodes.
fn values_from<V: Equal>(
  nodes: [Node<V>],
  transition: Transition<V>,
  sources: waves.Sources,
) -> waves.Values<V> {
  claim result == values_at_sources(nodes, transition, sources)

  order = transition.outline.order
  waves.Values<V> {
    now: if sources.now is some(id) { nodes[order[id]].existing.value() } else { none },
    at_end: if sources.at_end is some(id) { transition.targets[order[id]] } else { none },
  }
}

// Lists, for each node, the leaves whose value its step changes, and refuses the first leaf that
// would end without a value that it accepts. Checking that in a pass of its own is slower.
fn checked_leaf_changes<V: Key + Copy + Owned>(
  nodes: [Node<V>],
  transition: Transition<V>,
) -> List<List<LeafChange<V>>> fails Refusal {
  spec is_sound = is_transition(nodes, transition)
  claim if succeeds and is_sound { lists_changes(nodes, transition, result, nodes.size) }
  claim if fails refusal and is_sound { is_bad_end(nodes, transition.targets, refusal) }

  hierarchy.Outline { ids, order, .. } = transition.outline
  var changes = List.filled(nodes.size, List<LeafChange<V>>())
  for at, node in nodes {
    invariant if is_sound { lists_changes(nodes, transition, changes, at) }

    accepted = node.accepts else continue
    sources = transition.sources[ids[at]]
    waves.Values { now, at_end } = values_from(nodes, transition, sources)
    to = at_end else fail :ends_without_value(node.name)
    if not accepted.has(to) { fail :ends_unaccepted(node.name) }
    if now == at_end { continue }

    // The leaf changes when the step at the nearer source lands, which has the higher number.
    nearer = max(sources.now else 0, sources.at_end else 0)
    changes[order[nearer]].push(LeafChange { leaf: node.name, from: now, to })
  }

  changes
}

// Returns the wave of each node's step, by the node's number.
fn choose_schedule<V: Equal>(
  nodes: [Node<V>],
  transition: Transition<V>,
  until_last: [Text],
) -> List<Size?> {
  spec is_sound = is_transition(nodes, transition)
  spec values = all_values(nodes, transition)
  claim if is_sound { waves.keeps_values(transition.tree, values, result) }

  Transition { outline, tree, sources, .. } = transition
  if until_last.is_empty() {
    earliest = waves.earliest(tree)
    proof if is_sound { waves.safe_waves_keep_values(tree, values, earliest) }
    return earliest
  }

  names = Set.of(until_last)
  is_listed = outline.order.map(at => names.has(nodes[at].name))
  waves.put_off(tree, sources.map(own => values_from(nodes, transition, own)), is_listed)
}

// `parts` has the positions of the nodes in each wave.
fn write_steps<V: Key + Copy + Owned>(
  nodes: [Node<V>],
  targets: [V?],
  parts: [List<Size>],
  changes: [List<LeafChange<V>>],
) -> List<List<Step<V>>> {
  require targets.size == changes.size == nodes.size
  claim are_steps_for(nodes, targets, parts, changes, result)

  parts.map(part => {
    part.map(at => Step<V> {
      node: nodes[at].name,
      from: nodes[at].existing.value(),
      to: targets[at],
      leaves: changes[at],
    })
  })
}
