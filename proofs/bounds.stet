// Why no score overflows. Each node adds at most one change, one removal and one addition, and a
// subtree has no more nodes than the tree. None of this is compiled.

import ./optimum { Total, best, best_among, children, paid }
import ../tree { Tree, ValueId }
import ../promises/placement

// The total is no more than `count` nodes could run up.
pub spec fn is_within(total: Total, count: Int) -> Bool {
  0 <= total.cost <= count * Int.max_value()
    and 0 <= total.removed <= count
    and 0 <= total.added <= count
}

// The number of nodes in the subtrees that `optimum.children` adds up.
spec fn size_below(tree: Tree, parent: Int, from: Int) -> Int {
  claim result >= 0
  decreases max(tree.nodes.size - from, 0)

  node = tree.nodes.get(from) else return 0
  later = size_below(tree, parent, from + 1)
  if node.parent is some(above) and above == parent {
    1 + size_below(tree, from, from + 1) + later
  } else {
    later
  }
}

// The number of nodes in the subtrees that `optimum.ahead` adds up.
spec fn size_ahead(tree: Tree, count: Int, from: Int) -> Int {
  claim result >= 0
  decreases max(tree.nodes.size - from, 0)

  node = tree.nodes.get(from) else return 0
  later = size_ahead(tree, count, from + 1)
  if node.parent is some(parent) and parent >= count { return later }
  1 + size_below(tree, from, from + 1) + later
}

proof fn children_come_ahead(tree: Tree, id: Int, from: Int) {
  require 0 <= id, 0 <= from <= tree.nodes.size
  claim size_ahead(tree, id + 1, from) == size_ahead(tree, id, from) + size_below(tree, id, from)
  decreases tree.nodes.size - from

  if from < tree.nodes.size { children_come_ahead(tree, id, from + 1) }
}

proof fn all_are_ahead(tree: Tree, count: Int) {
  require 0 <= count <= tree.nodes.size
  claim size_ahead(tree, count, count) == tree.nodes.size - count
  decreases tree.nodes.size - count

  if count < tree.nodes.size {
    all_are_ahead(tree, count + 1)
    children_come_ahead(tree, count, count + 1)
  }
}

proof fn subtrees_are_small(tree: Tree, id: Int, from: Int) {
  require 0 <= id < from <= tree.nodes.size
  claim size_below(tree, id, from) <= size_below(tree, id, id + 1) < tree.nodes.size
  decreases from

  all_are_ahead(tree, id + 1)
  children_come_ahead(tree, id, id + 1)
  if from > id + 1 { subtrees_are_small(tree, id, from - 1) }
}

proof fn children_within_their_size(tree: Tree, parent: Int, value: ValueId?, from: Int) {
  require 0 <= from <= tree.nodes.size
  claim is_within(children(tree, parent, value, from), size_below(tree, parent, from))
  decreases (tree.nodes.size - from, 1, 0)

  if from < tree.nodes.size {
    children_within_their_size(tree, parent, value, from + 1)
    best_within_its_size(tree, from, value, tree.nodes[from].allowed.size)
  }
}

proof fn best_within_its_size(tree: Tree, id: Int, inherited: ValueId?, count: Int) {
  require 0 <= id < tree.nodes.size, count >= 1
  claim is_within(best_among(tree, id, inherited, count), 1 + size_below(tree, id, id + 1))
  decreases (tree.nodes.size - id, 0, count)

  children_within_their_size(tree, id, tree.nodes[id].allowed.get(count - 1), id + 1)
  if count > 1 { best_within_its_size(tree, id, inherited, count - 1) }
}

pub proof fn children_are_within(tree: Tree, id: Int, value: ValueId?, from: Int) {
  require 0 <= id < from <= tree.nodes.size
  claim is_within(children(tree, id, value, from), tree.nodes.size - 1)

  children_within_their_size(tree, id, value, from)
  subtrees_are_small(tree, id, from)
}

pub proof fn best_is_within(tree: Tree, id: Int, inherited: ValueId?) {
  require 0 <= id < tree.nodes.size
  claim is_within(best(tree, id, inherited), tree.nodes.size)

  best_within_its_size(tree, id, inherited, tree.nodes[id].allowed.size)
  subtrees_are_small(tree, id, id + 1)
}

proof fn paid_is_within(tree: Tree, values: [ValueId], count: Int) {
  require count >= 0
  claim is_within(paid(tree, values, count), count)
  decreases count

  if count > 0 { paid_is_within(tree, values, count - 1) }
}

proof fn ahead_is_within(tree: Tree, values: [ValueId], count: Int, from: Int) {
  require 0 <= from <= tree.nodes.size
  claim is_within(optimum.ahead(tree, values, count, from), size_ahead(tree, count, from))
  decreases tree.nodes.size - from

  if from < tree.nodes.size {
    ahead_is_within(tree, values, count, from + 1)
    best_within_its_size(
      tree,
      from,
      placement.inherited_at(tree, values, from),
      tree.nodes[from].allowed.size,
    )
  }
}

pub proof fn lost_removals_are_few(tree: Tree, values: [ValueId], count: Int) {
  require 0 <= count <= tree.nodes.size
  claim optimum.lost(tree, values, count).removed <= tree.nodes.size

  optimum.losses_add_up(tree, values, count)
  paid_is_within(tree, values, count)
  ahead_is_within(tree, values, count, count)
  ahead_is_within(tree, [], 0, 0)
  all_are_ahead(tree, count)
}
