// Sankoff's method. One pass up the tree works out the best that each subtree can do for each value
// of its top, and one pass down picks the values.

import ./tree { NodeId, Placement, Score, Tree, ValueId }
import ./promises/placement { has_no_repeats, is_allowed, is_valid, total_cost }
import ./proofs/bounds
import ./proofs/optimum { Total, exact }

// `below[id][slot]` is the best score of everything under a node, given that the node has the value
// `allowed[slot]`. Most nodes are leaves that allow only a few values, so most rows are short.
pub type Below = List<List<Score>>

// A node's value, and the score of that node together with everything under it.
pub data Pick { value: ValueId, score: Score }

// The row counts the node's children that are numbered `from` or later.
pub spec fn is_row(tree: Tree, id: Int, row: [Score], from: Int) -> Bool {
  tree.nodes.get(id) is some(node) and row.size == node.allowed.size and every slot, score in row {
    exact(score) == optimum.children(tree, id, node.allowed[slot], from)
  }
}

pub spec fn is_scored(tree: Tree, below: Below) -> Bool {
  below.size == tree.nodes.size and every id, row in below { is_row(tree, id, row, id + 1) }
}

pub fn score_subtrees(tree: Tree) -> Below {
  claim never panics
  claim is_scored(tree, result)

  var below = tree.nodes.map(node => List.filled(node.allowed.size, Score {}))
  for id in reverse 0..tree.nodes.size {
    invariant every at, row in below { is_row(tree, at, row, max(id, at + 1)) }

    parent = tree.nodes[id].parent else continue
    shortcut = if tree.costs is :one_per_change {
      some(best_by_inherited(tree, id, below[id]))
    } else {
      none
    }

    for slot, inherited in tree.nodes[parent].allowed {
      invariant every at, value in tree.nodes[parent].allowed {
        exact(below[parent][at])
          == optimum.children(tree, parent, value, if at < slot { id } else { id + 1 })
      }

      best =
        shortcut.map(bests => bests[inherited]) else best_pick(tree, id, below[id], inherited).score
      proof bounds.children_are_within(tree, parent, inherited, id)
      below[parent][slot] = below[parent][slot].plus(best)
    }
  }

  below
}

// Returns the best value for a node whose parent has `inherited`, and the earliest if several tie.
// `row` is the node's row of Below.
pub fn best_pick(tree: Tree, id: NodeId, row: [Score], inherited: ValueId?) -> Pick {
  proved require is_row(tree, id, row, id + 1)
  proved require if inherited is some(value) { value < tree.value_count }
  claim never panics
  claim tree.nodes[id].allowed.has(result.value)
  claim exact(result.score) == optimum.best(tree, id, inherited)
  claim exact(result.score) == optimum.subtree(tree, id, inherited, result.value)

  allowed = tree.nodes[id].allowed
  proof bounds.children_are_within(tree, id, allowed[0], id + 1)
  var best = Pick {
    value: allowed[0],
    score: tree.score_at(id, inherited, allowed[0]).plus(row[0]),
  }

  for slot in 1..allowed.size {
    invariant exact(best.score) == optimum.best_among(tree, id, inherited, slot)

    score = tree.score_at(id, inherited, allowed[slot]).plus(row[slot])
    if score.beats(best.score) { best = Pick { value: allowed[slot], score } }
  }

  best
}

// When every change costs 1, the best value to change to is the same whatever the parent has. It's
// the one that the node would take at the top, where it also has to declare it, but pays nothing.
pub fn best_change(tree: Tree, id: NodeId, row: [Score]) -> Score {
  proved require tree.costs is :one_per_change, is_row(tree, id, row, id + 1)
  claim never panics
  claim exact(result) == optimum.plus(optimum.best(tree, id, none), Total { cost: 1 })

  best_pick(tree, id, row, none).score.plus(Score { cost: 1 })
}

// So under each value there are just two options to compare: that change, and having the same value
// as the parent. The result is indexed by the parent's value.
pub fn best_by_inherited(tree: Tree, id: NodeId, row: [Score]) -> List<Score> {
  proved require tree.costs is :one_per_change, is_row(tree, id, row, id + 1)
  claim never panics
  claim result.size == tree.value_count
  claim every inherited, score in result { exact(score) == optimum.best(tree, id, inherited) }

  changed = best_change(tree, id, row)
  var bests = List.filled(tree.value_count, changed)
  for slot, value in tree.nodes[id].allowed {
    invariant bests.size == tree.value_count and every inherited, score in bests {
      if any earlier in 0..slot { tree.nodes[id].allowed[earlier] == inherited } {
        exact(score) == optimum.best(tree, id, inherited)
      } else {
        score == changed
      }
    }

    proof bounds.children_are_within(tree, id, value, id + 1)
    proof optimum.same_or_changed(tree, id, value, row.size)
    unchanged = tree.score_at(id, value, value).plus(row[slot])
    if unchanged.beats(changed) { bests[value] = unchanged }
  }

  prove every inherited, score in bests { exact(score) == optimum.best(tree, id, inherited) } by {
    optimum.same_or_changed(tree, id, inherited, row.size)
  }

  bests
}

pub fn best_placement(tree: Tree, below: Below) -> Placement {
  proved require is_scored(tree, below)
  claim never panics
  claim is_valid(tree, result) and has_no_repeats(tree, result)
  claim every id in 0..tree.nodes.size { optimum.loss(tree, result.values, id) == Total {} }

  var declared = List<ValueId?>(), values = List<ValueId>()
  for id, node in tree.nodes {
    inherited = node.parent.map(parent => values[parent])
    value = best_pick(tree, id, below[id], inherited).value
    declared.push(if node.declares(inherited, value) { value } else { none })
    values.push(value)
  }

  Placement { declared, values }
}

pub fn score_values(tree: Tree, values: [ValueId]) -> Score {
  proved require values.size == tree.nodes.size, is_allowed(tree, values)
  claim never panics
  claim result.cost == total_cost(tree, values)

  var score = Score {}
  for id, node in tree.nodes {
    score = score.plus(tree.score_at(id, node.parent.map(parent => values[parent]), values[id]))
  }

  score
}
