// Values for the first few nodes can always be completed with no further loss, by giving each later
// node its best one. That's how the proofs show that a cheapest placement exists. None of this is
// compiled.

import ./optimum { Total, at_most, best, best_among, loss, lost, minus, plus, subtree }
import ../tree { Tree, ValueId }
import ../promises/placement { inherited_at, is_allowed }

// The first few values of a cheapest placement, which so far has `extra` more removals than it
// must.
pub spec fn is_start(tree: Tree, values: [ValueId], extra: Int) -> Bool {
  values.size <= tree.nodes.size
    and is_allowed(tree, values)
    and lost(tree, values, values.size).cost == 0
    and lost(tree, values, values.size).removed == extra
}

// The value that `best_among` scores.
spec fn best_value(tree: Tree, id: Int, inherited: ValueId?, count: Int) -> ValueId {
  require 0 <= id < tree.nodes.size, 1 <= count <= tree.nodes[id].allowed.size
  claim tree.nodes[id].allowed.has(result)
  claim subtree(tree, id, inherited, result) == best_among(tree, id, inherited, count)
  decreases count

  last = tree.nodes[id].allowed[count - 1]
  if count == 1 { return last }
  if at_most(best_among(tree, id, inherited, count - 1), subtree(tree, id, inherited, last)) {
    best_value(tree, id, inherited, count - 1)
  } else {
    last
  }
}

// Adds best values until there are `count`.
pub spec fn completed(tree: Tree, values: [ValueId], count: Int) -> [ValueId] {
  require values.size <= count <= tree.nodes.size
  claim result.size == count
  decreases count

  if count == values.size { return values }
  id = count - 1
  earlier = completed(tree, values, id)
  earlier + [best_value(tree, id, inherited_at(tree, earlier, id), tree.nodes[id].allowed.size)]
}

// A start can go on with any value that's cheapest under its parent's.
pub proof fn one_more(tree: Tree, values: [ValueId], extra: Int, next: ValueId) {
  spec id = values.size
  spec inherited = inherited_at(tree, values, id)
  spec gap = minus(subtree(tree, id, inherited, next), best(tree, id, inherited))

  require is_start(tree, values, extra), id < tree.nodes.size
  require tree.nodes[id].allowed.has(next), gap.cost == 0

  claim is_start(tree, values + [next], extra + gap.removed)
  claim inherited_at(tree, values + [next], id) == inherited
}

pub proof fn completing_loses_nothing(tree: Tree, values: [ValueId], extra: Int, count: Int) {
  require is_start(tree, values, extra), values.size <= count <= tree.nodes.size
  claim is_start(tree, completed(tree, values, count), extra)
  claim every id in 0..values.size { completed(tree, values, count)[id] == values[id] }
  decreases count

  if count > values.size {
    id = count - 1
    earlier = completed(tree, values, id)
    completing_loses_nothing(tree, values, extra, id)
    next = best_value(tree, id, inherited_at(tree, earlier, id), tree.nodes[id].allowed.size)
    one_more(tree, earlier, extra, next)
  }
}
