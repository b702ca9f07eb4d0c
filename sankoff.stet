// Sankoff's method. One pass up the tree works out the best that each subtree can do for each value
// of its top, and one pass down picks the values.

import ./placement { Placement, has_no_repeats, inherited_at, is_valid, total_cost }
import ./tree { NodeId, Score, Tree, ValueId }

// `below[id][slot]` is the best score of everything under a node, given that the node has the value
// `allowed[slot]`. Most nodes are leaves that allow only a few values, so most rows are short.
pub type Below = List<List<Score>>

// A node's value, and the score of that node together with everything under it.
pub data Pick { value: ValueId, score: Score }

pub fn score_subtrees(tree: Tree) -> Below {
  var below = tree.nodes.map(node => List.filled(node.allowed.size, Score {}))
  for id in reverse 0..tree.nodes.size {
    parent = tree.nodes[id].parent else continue
    for slot, inherited in tree.nodes[parent].allowed {
      best = best_pick(tree, id, below[id], inherited)
      below[parent][slot] = below[parent][slot].plus(best.score)
    }
  }

  below
}

// Returns the best value for a node whose parent has `inherited`, and the earliest if several tie.
// `row` is the node's row of Below.
pub fn best_pick(tree: Tree, id: NodeId, row: [Score], inherited: ValueId?) -> Pick {
  claim tree.nodes[id].allowed.has(result.value)

  allowed = tree.nodes[id].allowed
  var best = Pick {
    value: allowed[0],
    score: tree.score_at(id, inherited, allowed[0]).plus(row[0]),
  }

  for slot in 1..allowed.size {
    score = tree.score_at(id, inherited, allowed[slot]).plus(row[slot])
    if score.beats(best.score) { best = Pick { value: allowed[slot], score } }
  }

  best
}

pub fn best_placement(tree: Tree, below: Below) -> Placement {
  claim is_valid(tree, result) and has_no_repeats(tree, result)

  var declared = List<ValueId?>(), values = List<ValueId>()
  for id, node in tree.nodes {
    inherited = node.parent.map(parent => values[parent])
    value = best_pick(tree, id, below[id], inherited).value
    declared.push(if node.declares(inherited, value) { value } else { none })
    values.push(value)
  }

  Placement { declared, values }
}

pub fn score_values(tree: Tree, values: [ValueId]) -> Score {
  claim result.cost == total_cost(tree, values)

  var score = Score {}
  for id, node in tree.nodes {
    score = score.plus(tree.score_at(id, node.parent.map(parent => values[parent]), values[id]))
  }

  score
}
