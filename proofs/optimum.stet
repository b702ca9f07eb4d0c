// Why Sankoff's method is right. This defines its recurrence, and proves that any placement's score
// is the optimum plus what each node loses by its value, given its parent's. No such loss is
// negative, so a placement is best exactly when they're all zero. None of this is compiled.

import ../tree { NodeId, Placement, Score, Tree, ValueId }
import ../promises/placement {
  additions, change_cost, declared_at, existing_at, has_no_repeats, inherited_at, is_allowed,
  is_lost, is_valid, removals, total_cost,
}

// A Score whose numbers have no limit.
pub spec data Total { cost: Int = 0, removed: Int = 0, added: Int = 0 }

pub spec fn exact(score: Score) -> Total {
  Total { cost: score.cost, removed: score.removed, added: score.added }
}

pub spec fn plus(a: Total, b: Total) -> Total {
  Total { cost: a.cost + b.cost, removed: a.removed + b.removed, added: a.added + b.added }
}

pub spec fn minus(a: Total, b: Total) -> Total {
  Total { cost: a.cost - b.cost, removed: a.removed - b.removed, added: a.added - b.added }
}

pub spec fn at_most(a: Total, b: Total) -> Bool {
  a.cost < b.cost
    or (a.cost == b.cost
      and (a.removed < b.removed or (a.removed == b.removed and a.added <= b.added)))
}

// One node's own part of the score.
pub spec fn own(tree: Tree, id: Int, inherited: ValueId?, value: ValueId?) -> Total {
  declares = inherited != value or (tree.nodes.get(id) is some(node) and node.is_pinned)
  existing = existing_at(tree, id)
  Total {
    cost: change_cost(tree, inherited, value),
    removed: if existing is none or (declares and existing == value) { 0 } else { 1 },
    added: if declares and existing != value { 1 } else { 0 },
  }
}

// The best score of a node and everything under it, when the node has `value`.
pub spec fn subtree(tree: Tree, id: Int, inherited: ValueId?, value: ValueId?) -> Total {
  decreases (max(tree.nodes.size - id, 0), 0, 0)

  if not 0 <= id < tree.nodes.size { return Total {} }
  plus(own(tree, id, inherited, value), children(tree, id, value, id + 1))
}

// The best `subtree` among the first `count` values that the node allows.
pub spec fn best_among(tree: Tree, id: Int, inherited: ValueId?, count: Int) -> Total {
  decreases (max(tree.nodes.size - id, 0), 1, max(count, 0))

  node = tree.nodes.get(id) else return Total {}
  last = subtree(tree, id, inherited, node.allowed.get(count - 1))
  if count <= 1 { return last }
  earlier = best_among(tree, id, inherited, count - 1)
  if at_most(earlier, last) { earlier } else { last }
}

pub spec fn best(tree: Tree, id: Int, inherited: ValueId?) -> Total {
  decreases (max(tree.nodes.size - id, 0), 2, 0)

  node = tree.nodes.get(id) else return Total {}
  best_among(tree, id, inherited, node.allowed.size)
}

// The sum of `best` over a node's children, leaving out those that are numbered before `from`.
pub spec fn children(tree: Tree, parent: Int, value: ValueId?, from: Int) -> Total {
  decreases (max(tree.nodes.size - from, 0), 3, 0)

  node = tree.nodes.get(from) else return Total {}
  later = children(tree, parent, value, from + 1)
  if node.parent is some(above) and above == parent {
    plus(best(tree, from, value), later)
  } else {
    later
  }
}

// What a node loses by its value, against the best that it could do under its parent's.
pub spec fn loss(tree: Tree, values: [ValueId], id: Int) -> Total {
  inherited = inherited_at(tree, values, id)
  minus(subtree(tree, id, inherited, values.get(id)), best(tree, id, inherited))
}

// The sums of `own` and of `loss` over the first `count` nodes.
pub spec fn paid(tree: Tree, values: [ValueId], count: Int) -> Total {
  if count <= 0 { return Total {} }
  id = count - 1
  plus(paid(tree, values, id), own(tree, id, inherited_at(tree, values, id), values.get(id)))
}

pub spec fn lost(tree: Tree, values: [ValueId], count: Int) -> Total {
  if count <= 0 {
    Total {}
  } else {
    plus(lost(tree, values, count - 1), loss(tree, values, count - 1))
  }
}

// The best that the subtrees can do which hang from the first `count` nodes, or from nothing,
// leaving out those whose tops are numbered before `from`.
pub spec fn ahead(tree: Tree, values: [ValueId], count: Int, from: Int) -> Total {
  decreases max(tree.nodes.size - from, 0)

  node = tree.nodes.get(from) else return Total {}
  later = ahead(tree, values, count, from + 1)
  if node.parent is some(parent) and parent >= count { return later }
  plus(best(tree, from, inherited_at(tree, values, from)), later)
}

pub spec fn optimum(tree: Tree) -> Total { ahead(tree, [], 0, 0) }

pub proof fn best_is_lowest(tree: Tree, id: Int, inherited: ValueId?, count: Int, slot: Int) {
  require 0 <= id < tree.nodes.size, 0 <= slot < count <= tree.nodes[id].allowed.size
  claim at_most(
    best_among(tree, id, inherited, count),
    subtree(tree, id, inherited, tree.nodes[id].allowed[slot]),
  )
  decreases count

  if slot < count - 1 { best_is_lowest(tree, id, inherited, count - 1, slot) }
}

// When every change costs 1, a node does best with its parent's value or with its own best change.
pub proof fn same_or_changed(tree: Tree, id: Int, inherited: ValueId, count: Int) {
  spec same = subtree(tree, id, inherited, inherited)
  spec changed = plus(best_among(tree, id, none, count), Total { cost: 1 })
  spec is_allowed_here = any slot in 0..count { tree.nodes[id].allowed[slot] == inherited }

  require tree.costs is :one_per_change
  require 0 <= id < tree.nodes.size, 1 <= count <= tree.nodes[id].allowed.size

  claim best_among(tree, id, inherited, count)
    == if is_allowed_here and at_most(same, changed) { same } else { changed }

  decreases count

  if count > 1 { same_or_changed(tree, id, inherited, count - 1) }
}

pub proof fn no_loss_is_negative(tree: Tree, values: [ValueId], id: Int) {
  require is_allowed(tree, values), 0 <= id < values.size
  claim at_most(Total {}, loss(tree, values, id))

  allowed = tree.nodes[id].allowed
  if allowed.find(values[id]) is some(slot) {
    best_is_lowest(tree, id, inherited_at(tree, values, id), allowed.size, slot)
  }
}

pub proof fn losses_only_grow(tree: Tree, values: [ValueId], from: Int, to: Int) {
  require is_allowed(tree, values), 0 <= from <= to <= values.size
  claim at_most(lost(tree, values, from), lost(tree, values, to))
  decreases to

  if from < to {
    losses_only_grow(tree, values, from, to - 1)
    no_loss_is_negative(tree, values, to - 1)
  }
}

// Fixing one more node's value brings its children into `ahead`.
proof fn children_come_ahead(tree: Tree, values: [ValueId], id: Int, from: Int) {
  require 0 <= id, 0 <= from <= tree.nodes.size
  claim ahead(tree, values, id + 1, from)
    == plus(ahead(tree, values, id, from), children(tree, id, values.get(id), from))
  decreases tree.nodes.size - from

  if from < tree.nodes.size { children_come_ahead(tree, values, id, from + 1) }
}

proof fn tops_inherit_nothing(tree: Tree, values: [ValueId], from: Int) {
  require 0 <= from <= tree.nodes.size
  claim ahead(tree, values, 0, from) == ahead(tree, [], 0, from)
  decreases tree.nodes.size - from

  if from < tree.nodes.size { tops_inherit_nothing(tree, values, from + 1) }
}

pub proof fn losses_add_up(tree: Tree, values: [ValueId], count: Int) {
  require 0 <= count <= tree.nodes.size
  claim plus(paid(tree, values, count), ahead(tree, values, count, count))
    == plus(optimum(tree), lost(tree, values, count))
  decreases count

  if count == 0 {
    tops_inherit_nothing(tree, values, 0)
  } else {
    losses_add_up(tree, values, count - 1)
    children_come_ahead(tree, values, count - 1, count)
  }
}

pub spec fn own_at(tree: Tree, values: [ValueId], id: Int) -> Total {
  own(tree, id, inherited_at(tree, values, id), values.get(id))
}

pub proof fn paid_is_a_sum(tree: Tree, values: [ValueId], count: Int) {
  require 0 <= count
  claim paid(tree, values, count) == Total {
    cost: range_list(0, count).sum(id => own_at(tree, values, id).cost),
    removed: range_list(0, count).sum(id => own_at(tree, values, id).removed),
    added: range_list(0, count).sum(id => own_at(tree, values, id).added),
  }

  decreases count

  if count > 0 { paid_is_a_sum(tree, values, count - 1) }
}

proof fn paid_cost(tree: Tree, values: [ValueId], count: Int) {
  require 0 <= count <= tree.nodes.size
  claim paid(tree, values, count).cost == range_list(0, count)
    .sum(id => change_cost(tree, inherited_at(tree, values, id), values.get(id)))
  decreases count

  if count > 0 { paid_cost(tree, values, count - 1) }
}

proof fn paid_edits(tree: Tree, placement: Placement, count: Int) {
  require is_valid(tree, placement), has_no_repeats(tree, placement), 0 <= count <= tree.nodes.size
  claim paid(tree, placement.values, count).removed
    == range_list(0, count).count(id => is_lost(existing_at(tree, id), declared_at(placement, id)))
  claim paid(tree, placement.values, count).added
    == range_list(0, count).count(id => is_lost(declared_at(placement, id), existing_at(tree, id)))
  decreases count

  if count > 0 { paid_edits(tree, placement, count - 1) }
}

pub proof fn score_is_optimum_plus_losses(tree: Tree, placement: Placement) {
  require is_valid(tree, placement)

  spec total = plus(optimum(tree), lost(tree, placement.values, tree.nodes.size))
  claim total_cost(tree, placement.values) == total.cost
  claim if has_no_repeats(tree, placement) {
    removals(tree, placement) == total.removed and additions(tree, placement) == total.added
  }

  losses_add_up(tree, placement.values, tree.nodes.size)
  paid_cost(tree, placement.values, tree.nodes.size)
  if has_no_repeats(tree, placement) { paid_edits(tree, placement, tree.nodes.size) }
}

pub proof fn nothing_is_lost(tree: Tree, values: [ValueId], count: Int) {
  require 0 <= count, every id in 0..count { loss(tree, values, id) == Total {} }
  claim lost(tree, values, count) == Total {}
  decreases count

  if count > 0 { nothing_is_lost(tree, values, count - 1) }
}
