// Why no tie is missed.

part of ties

// Among the first `count` values that the node allows, the row has each that's cheapest when the
// parent has `inherited`.
spec fn is_marked(tree: Tree, id: Int, row: [Ways], inherited: ValueId?, count: Int) -> Bool {
  node = tree.nodes.get(id) else return false
  row.size == node.allowed.size and every slot, value in node.allowed {
    if slot < count
        and optimum.subtree(tree, id, inherited, value).cost
          == optimum.best(tree, id, inherited).cost {
      row[slot].has(node.is_pinned or inherited != value)
    }
  }
}

spec fn keeps_marks(before: [Ways], after: [Ways]) -> Bool {
  before.size == after.size and every slot, ways in before {
    (not ways.has(true) or after[slot].has(true))
      and (not ways.has(false) or after[slot].has(false))
  }
}

// A placement in which no node loses any cost is listed all the way down from the top.
pub proof fn lossless_is_listed(tree: Tree, ties: Ties, placement: Placement, id: Int) {
  require is_valid(tree, placement), 0 <= id < tree.nodes.size
  require optimum.lost(tree, placement.values, tree.nodes.size).cost == 0
  require every at in 0..tree.nodes.size { follows_parent(tree, ties, at) }
  claim is_listed(tree, ties, placement, id)
  decreases id

  optimum.losses_only_grow(tree, placement, 0, id)
  optimum.losses_only_grow(tree, placement, id + 1, tree.nodes.size)
  optimum.no_loss_is_negative(tree, placement, id)
  if tree.nodes[id].parent is some(parent) { lossless_is_listed(tree, ties, placement, parent) }
}
