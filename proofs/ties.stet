// Why no tie is missed, and why each one is real.

part of ties

// Among the first `count` values that the node allows, the row has each that's cheapest when the
// parent has `inherited`, with no more extra removals than it takes by way of that parent.
spec fn is_marked(
  tree: Tree,
  id: Int,
  row: [Ways],
  inherited: ValueId?,
  extra_above: Int,
  count: Int,
) -> Bool {
  node = tree.nodes.get(id) else return false
  row.size == node.allowed.size and every slot in 0..row.size {
    if slot < count { is_marked_at(tree, id, row, inherited, extra_above, slot) }
  }
}

spec fn is_marked_at(
  tree: Tree,
  id: Int,
  row: [Ways],
  inherited: ValueId?,
  extra_above: Int,
  slot: Int,
) -> Bool {
  node = tree.nodes.get(id) else return false
  value = node.allowed.get(slot) else return false
  ways = row.get(slot) else return false
  gap = optimum.minus(
    optimum.subtree(tree, id, inherited, value),
    optimum.best(tree, id, inherited),
  )
  if gap.cost == 0 {
    ways.has(node.is_pinned or inherited != value, extra_above + gap.removed)
  }
}

spec fn keeps_marks(before: [Ways], after: [Ways]) -> Bool {
  before.size == after.size and every slot, ways in before {
    (if ways.declared is some(extra) { after[slot].has(true, extra) })
      and (if ways.inherited is some(extra) { after[slot].has(false, extra) })
  }
}

// If none of the first `count` nodes loses any cost, they're listed all the way down from the top.
pub proof fn lossless_is_listed(tree: Tree, ties: Ties, values: [ValueId], id: Int, count: Int) {
  require is_allowed(tree, values), 0 <= id < count <= values.size
  require optimum.lost(tree, values, count).cost == 0
  require every at in 0..tree.nodes.size { follows_parent(tree, ties, at) }
  claim is_listed(tree, ties, values, id, optimum.lost(tree, values, count).removed)
  decreases id

  optimum.losses_only_grow(tree, values, 0, id)
  optimum.losses_only_grow(tree, values, id + 1, count)
  optimum.no_loss_is_negative(tree, values, id)
  if tree.nodes[id].parent is some(parent) { lossless_is_listed(tree, ties, values, parent, id) }
}

// Some start of a cheapest placement stops just before the node, and gives its parent `inherited`.
spec fn is_reached(tree: Tree, id: Int, inherited: ValueId?, extra: Int) -> Bool {
  opaque
  any values: List<ValueId> { reaches(tree, values, id, inherited, extra) }
}

spec fn reaches(tree: Tree, values: [ValueId], id: Int, inherited: ValueId?, extra: Int) -> Bool {
  values.size == id
    and is_start(tree, values, extra)
    and inherited_at(tree, values, id) == inherited
}

proof fn top_is_reached(tree: Tree, id: Int) {
  require 0 <= id < tree.nodes.size, tree.nodes[id].parent is none
  claim is_reached(tree, id, none, 0)

  completion.completing_loses_nothing(tree, [], 0, id)
}

proof fn real_parent_reaches(
  tree: Tree,
  id: Int,
  parent: Int,
  value: ValueId,
  is_declared: Bool,
  extra: Int,
) {
  require 0 <= id < tree.nodes.size, tree.nodes[id].parent is some(above) and above == parent
  require is_real(tree, parent, value, is_declared, extra)
  claim is_reached(tree, id, value, extra)

  prove every values: List<ValueId> {
    if is_example(tree, values, parent, value, is_declared, extra) {
      is_reached(tree, id, value, extra)
    }
  } by {
    completion.completing_loses_nothing(tree, values, extra, id)
  }
}

proof fn cheapest_is_real(
  tree: Tree,
  id: Int,
  inherited: ValueId?,
  extra_above: Int,
  value: ValueId,
) {
  spec gap =
    optimum.minus(optimum.subtree(tree, id, inherited, value), optimum.best(tree, id, inherited))

  require 0 <= id < tree.nodes.size, is_reached(tree, id, inherited, extra_above)
  require tree.nodes[id].allowed.has(value), gap.cost == 0

  spec is_declared = tree.nodes[id].is_pinned or inherited != value
  claim is_real(tree, id, value, is_declared, extra_above + gap.removed)

  prove every values: List<ValueId> {
    if reaches(tree, values, id, inherited, extra_above) {
      is_real(tree, id, value, is_declared, extra_above + gap.removed)
    }
  } by {
    completion.one_more(tree, values, extra_above, value)
  }
}

proof fn real_extra_is_small(tree: Tree, id: Int, value: ValueId, is_declared: Bool, extra: Int) {
  require is_real(tree, id, value, is_declared, extra)
  claim 0 <= extra <= tree.nodes.size

  prove every values: List<ValueId> {
    if is_example(tree, values, id, value, is_declared, extra) { 0 <= extra <= tree.nodes.size }
  } by {
    optimum.losses_only_grow(tree, values, 0, values.size)
    bounds.lost_removals_are_few(tree, values, values.size)
  }
}
