// Places the cheapest set of declarations on a hierarchy, so that every leaf inherits a value that
// it accepts. Describe each node with `group` or `leaf`, and pass the list to `plan`. Then
// `rollout`, in rollout.stet, gives a safe order for the plan's edits.

pub module

part rollout, proofs/edits, proofs/cheapest, proofs/alternatives, proofs/rollout

import ./hierarchy
import ./search
import ./ties
import ./tree as numbered { ValueId }
import ./waves
import ./promises/labeling
import ./promises/placement
import ./promises/plan_promises
import ./promises/problems
import ./promises/rollout_promises
import ./proofs/completion
import ./proofs/optimum
import ./proofs/translation

pub type Node<V> = hierarchy.Node<V>
pub type Existing<V> = hierarchy.Existing<V>
pub type Problem = hierarchy.Problem

pub data Declaration<V> { node: Text, value: V }

// The lists are in the order of the nodes. A declaration that changes its value is in both `remove`
// and `add`. Use `rollout` to apply them to a live hierarchy.
pub data Plan<V> {
  cost: Int,
  keep: List<Declaration<V>> = [],
  remove: List<Declaration<V>> = [],
  add: List<Declaration<V>> = [],
  choices: List<Choice<V>> = [],
}

// What the plan does at one node, and all else that an equally cheap placement does there.
pub data Choice<V> { node: Text, value: V, is_declared: Bool, alternatives: List<Alternative<V>> }

// Taking an alternative may need changes at other nodes, and may rule out their alternatives.
// `extra_removals` is the fewest existing declarations that it disturbs beyond the plan's number.
pub data Alternative<V> { value: V, is_declared: Bool, extra_removals: Size }

// Every cheapest placement gives the node this value, in this way.
pub fn Choice.is_forced(self) -> Bool { @alternatives.is_empty() }

// Every cheapest placement gives the node this value, whether it's declared here or inherited.
pub fn Choice.is_value_forced<V: Equal>(self) -> Bool {
  @alternatives.all(other => other.value == @value)
}

// A node that may have any value. One with no parent is at the top.
pub fn group<V>(
  take name: Text,
  take parent: Text? = none,
  take existing: Existing<V> = :nothing,
) -> Node<V> {
  claim result.name == old name and result.parent == old parent
  claim result.accepts is none and identical(result.existing, old existing)

  Node { name, parent, accepts: none, existing }
}

// A node that has to end up with one of the values in `accepts`.
pub fn leaf<V>(
  take name: Text,
  take parent: Text?,
  take accepts: List<V>,
  take existing: Existing<V> = :nothing,
) -> Node<V> {
  claim result.name == old name and result.parent == old parent
  claim identical(result.accepts, some(old accepts)) and identical(result.existing, old existing)

  Node { name, parent, accepts, existing }
}

// Plans for the fewest overrides: every change of value between a parent and a child costs 1.
pub fn plan<V: Key + Copy + Owned>(nodes: [Node<V>]) -> Plan<V> fails Problem {
  claim terminates
  claim never panics
  claim if succeeds { plan_promises.are_kept(nodes, one_per_change, [], result) }
  claim if succeeds { problems.is_well_formed(nodes, one_per_change, []) }
  claim if fails problem { problems.is_true(nodes, one_per_change, [], problem) }

  numbering = hierarchy.number(nodes, [])
  answer = search.run(numbering.tree)
  proof cost_refusal_is_true(nodes, one_per_change, [], numbering)
  found = write_plan(nodes, numbering, answer)
  proof promises_are_kept(nodes, one_per_change, [], numbering, answer, found)
  found
}

spec fn one_per_change<V>(_from: V, _to: V) -> Int { 1 }

// Plans for the lowest total of `cost(parent's value, child's value)`, which is called once for
// each ordered pair of different values, and mustn't be negative. A group may be given any value
// that some node accepts or declares, or one of `other_values`.
pub fn plan_with_costs<V: Key + Copy + Owned>(
  nodes: [Node<V>],
  cost: fn(V, V) -> Int,
  other_values: [V] = [],
) -> Plan<V> fails Problem {
  claim never panics  // Unless `cost` does.
  claim if succeeds { plan_promises.are_kept(nodes, cost, other_values, result) }
  claim if succeeds { problems.is_well_formed(nodes, cost, other_values) }
  claim if fails problem { problems.is_true(nodes, cost, other_values, problem) }

  var numbering = hierarchy.number(nodes, other_values)
  numbering.set_costs(cost)
  answer = search.run(numbering.tree)
  proof cost_refusal_is_true(nodes, cost, other_values, numbering)
  found = write_plan(nodes, numbering, answer)
  proof promises_are_kept(nodes, cost, other_values, numbering, answer, found)
  found
}

// Puts the search's answer in the caller's names and values.
fn write_plan<V: Key + Copy + Owned>(
  nodes: [Node<V>],
  numbering: hierarchy.Numbering<V>,
  answer: search.Answer,
) -> Plan<V> fails Problem {
  spec is_sound = is_sound_answer(nodes, numbering, answer.chosen, answer.tied)
  claim if fails problem { problem is :cost_too_large and Int.of(answer.cost) is none }
  claim if succeeds { result.cost == answer.cost }
  claim if succeeds and is_sound {
    is_written(nodes, numbering, answer.chosen.values, answer.tied, result, nodes.size)
  }

  hierarchy.Numbering { tree, ids, values, .. } = numbering
  search.Answer { chosen, tied, .. } = answer
  cost = Int.of(answer.cost) else fail :cost_too_large
  var found = Plan<V> { cost }
  for position, node in nodes {
    invariant if is_sound {
      is_written(nodes, numbering, chosen.values, tied, found, position)
    }

    id = ids[position]
    value = chosen.values[id]
    is_declared = chosen.declared[id] is not none
    found.add_edits(node, chosen.declared[id].map(declared => values[declared]))
    found.choices.push(Choice {
      node: node.name,
      value: values[value],
      is_declared,
      alternatives: alternatives_to(value, is_declared, tree.nodes[id].allowed, tied[id], values),
    })
  }

  found
}

// Records what it takes to get from the node's existing declaration to the one that's wanted.
fn Plan.add_edits<V: Key + Copy + Owned>(edit self, node: Node<V>, wanted: V?) {
  if node.existing.value() is some(existing) {
    declaration = Declaration<V> { node: node.name, value: existing }
    if wanted == existing { return @keep.push(declaration) }
    @remove.push(declaration)
  }

  if wanted is some(value) { @add.push(Declaration { node: node.name, value }) }
}

// Lists all of a node's ties but the one that was chosen.
fn alternatives_to<V: Equal + Copy + Owned>(
  chosen: ValueId,
  chosen_is_declared: Bool,
  allowed: [ValueId],
  row: [ties.Ways],
  values: [V],
) -> List<Alternative<V>> {
  require row.size == allowed.size, allowed.all(value => value < values.size)
  spec is_sound = allowed.all_distinct(value => value) and values.all_distinct(value => value)
  claim never panics
  claim if is_sound {
    lists_row(chosen, chosen_is_declared, allowed, row, values, result, 2 * row.size)
  }

  var found = List<Alternative<V>>()
  for slot, value in allowed {
    for way, is_declared in [false, true] {
      invariant if is_sound {
        lists_row(chosen, chosen_is_declared, allowed, row, values, found, 2 * slot + way)
      }

      extra_removals = row[slot].extra(is_declared) else continue
      if value == chosen and is_declared == chosen_is_declared { continue }
      found.push(Alternative { value: values[value], is_declared, extra_removals })
    }
  }

  found
}
