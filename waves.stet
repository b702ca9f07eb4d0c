// Orders the steps of a rollout, on a numbered tree. The usual order doesn't depend on the values,
// but only on which nodes declare one now and at the end.

part deferral, proofs/waves, proofs/deferral

import ./tree as numbered { NodeId }

// What a rollout does to one node's declaration.
pub table Change | declares_now: Bool | declares_at_end: Bool | is_step: Bool {
  nothing        | false              | false                 | false
  keep           | true               | true                  | false
  add            | false              | true                  | true
  remove         | true               | false                 | true
  replace        | true               | true                  | true
}

pub data Node { parent: NodeId?, is_leaf: Bool, change: Change }

pub data Tree { nodes: List<Node> }
  where every id, node in nodes {
    if node.parent is some(parent) { parent < id }
  }

// The nearest node at or above a node that declares a value, now and at the end.
pub data Sources { now: NodeId? = none, at_end: NodeId? = none }

pub fn find_sources(tree: Tree) -> List<Sources> {
  claim never panics
  claim result.size == tree.nodes.size and are_sources(tree, result)

  var found = List<Sources>()
  for id, node in tree.nodes {
    var sources = if node.parent is some(parent) { found[parent] } else { Sources {} }
    if node.change.declares_now { sources.now = id }
    if node.change.declares_at_end { sources.at_end = id }
    found.push(sources)
  }

  found
}

// What the nodes under one node need of it.
// - `has_heir` says that it's a leaf, or that it's above one with nothing declared in between, now
//   or at the end. An heir goes from its old source to its new one when this node's step lands.
// - `hold` is the number of waves for which some leaf still relies on the node's present source.
type Needs { has_heir: Bool, hold: Size = 0 }

// An addition with an heir has to land before anything changes between it and the heir's present
// source, or at that source.
fn needs_from_below(tree: Tree, not_before: [Size]) -> List<Needs> {
  proved require not_before.size == tree.nodes.size, leaves_room(tree, not_before)
  claim never panics
  claim are_needs(tree, not_before, result, 0)

  var needs = tree.nodes.map(node => Needs { has_heir: node.is_leaf })
  for id, node in reverse tree.nodes {
    invariant are_needs(tree, not_before, needs, id)

    parent = node.parent else continue
    if node.change.declares_now { continue }

    Needs { has_heir, hold } = needs[id]
    if has_heir and node.change is :nothing { needs[parent].has_heir = true }
    wait = if has_heir and node.change is :add { max(hold, not_before[id]) + 1 } else { hold }
    needs[parent].hold = max(needs[parent].hold, wait)
  }

  needs
}

// Returns the earliest safe wave for each node's step, counted from 0, or none if it has no step.
pub fn earliest(tree: Tree) -> List<Size?> {
  claim never panics
  claim is_safe(tree, result) and are_before(result, most_waves(tree))

  earliest_from(tree, List.filled(tree.nodes.size, 0))
}

// The same, with no step before the wave that `not_before` gives for its node. A removal with an
// heir has to wait until the node would inherit from its final source.
fn earliest_from(tree: Tree, not_before: [Size]) -> List<Size?> {
  proved require not_before.size == tree.nodes.size, leaves_room(tree, not_before)
  claim never panics
  claim is_safe(tree, result) and are_before(result, latest(not_before) + most_waves(tree))

  needs = needs_from_below(tree, not_before)
  var waves = List<Size?>()
  var final_source_from = List<Size>()  // From this wave on, a node is sure of its final source.
  for id, node in tree.nodes {
    // These facts about each node and its parent are all that the proof of safety needs.
    invariant waves.size == id and meets_needs(tree, not_before, needs, waves, final_source_from)
    invariant every wave in final_source_from { wave <= latest(not_before) + tree.nodes.size + id }

    Needs { has_heir, hold } = needs[id]
    above = if node.parent is some(parent) { final_source_from[parent] } else { 0 }
    first = max(hold, not_before[id])
    wave = if has_heir and node.change is :remove { max(first, above) } else { first }
    waves.push(if node.change.is_step { wave } else { none })
    final_source_from.push(match node.change {
      :nothing => above
      :keep => 0
      :add | :replace => wave + 1
      :remove => max(above, wave + 1)
    })
  }

  proof meeting_needs_is_safe(tree, not_before, needs, waves, final_source_from)
  waves
}

// Lists the positions in each wave, in order, given the wave for each position. A wave that's over
// the limit is cut into full waves and a last one with the rest.
pub fn group(wave_at: [Size?], limit: Int) -> List<List<Size>> {
  require limit >= 1
  claim terminates
  claim never panics
  claim is_grouping(wave_at, limit, result)

  var parts = List<List<Size>>()
  whole = gather(wave_at)
  for number, wave in whole {
    invariant is_grouped_before(wave_at, limit, parts, number, 0)

    var start = 0
    while start < wave.size {
      decreases wave.size - start
      invariant is_grouped_before(wave_at, limit, parts, number, wave.get(start) else wave_at.size)

      end = start + min(limit, wave.size - start)
      parts.push(wave[start..end])
      start = end
    }
  }

  parts
}

fn gather(wave_at: [Size?]) -> List<List<Size>> {
  claim never panics
  claim is_gathered(wave_at, result, wave_at.size)

  var waves = List<List<Size>>()
  for at, slot in wave_at {
    wave = slot else continue
    waves.grow_to(wave + 1, [])
    waves[wave].push(at)
  }

  waves
}
