// Why no tie is missed.

part of ties

// Among the first `count` values that the node allows, the row has each that's cheapest when the
// parent has `inherited`, with no more extra removals than it takes by way of that parent.
spec fn is_marked(
  tree: Tree,
  id: Int,
  row: [Ways],
  inherited: ValueId?,
  extra_above: Int,
  count: Int,
) -> Bool {
  node = tree.nodes.get(id) else return false
  best = optimum.best(tree, id, inherited)
  row.size == node.allowed.size and every slot, value in node.allowed {
    if slot < count and optimum.subtree(tree, id, inherited, value).cost == best.cost {
      row[slot].has(
        node.is_pinned or inherited != value,
        extra_above + optimum.subtree(tree, id, inherited, value).removed - best.removed,
      )
    }
  }
}

spec fn keeps_marks(before: [Ways], after: [Ways]) -> Bool {
  before.size == after.size and every slot, ways in before {
    (if ways.declared is some(extra) { after[slot].has(true, extra) })
      and (if ways.inherited is some(extra) { after[slot].has(false, extra) })
  }
}

// If none of the first `count` nodes loses any cost, they're listed all the way down from the top.
pub proof fn lossless_is_listed(tree: Tree, ties: Ties, values: [ValueId], id: Int, count: Int) {
  require is_allowed(tree, values), 0 <= id < count <= values.size
  require optimum.lost(tree, values, count).cost == 0
  require every at in 0..tree.nodes.size { follows_parent(tree, ties, at) }
  claim is_listed(tree, ties, values, id, optimum.lost(tree, values, count).removed)
  decreases id

  optimum.losses_only_grow(tree, values, 0, id)
  optimum.losses_only_grow(tree, values, id + 1, count)
  optimum.no_loss_is_negative(tree, values, id)
  if tree.nodes[id].parent is some(parent) { lossless_is_listed(tree, ties, values, parent, id) }
}
