// Sankoff's method. One pass up the tree works out the best that each subtree can do for each value
// of its top, and one pass down picks the values.

import ./tree { NodeId, Score, Tree, ValueId }

// `below[id][slot]` is the best score of everything under a node, given that the node has the value
// `allowed[slot]`. Most nodes are leaves that allow only a few values, so most rows are short.
pub type Below = List<List<Score>>

// A node's value, and the score of that node together with everything under it.
pub data Pick { value: ValueId, score: Score }

// What each node declares, what value that gives it, and the score of the whole.
pub data Placement { declared: List<ValueId?>, values: List<ValueId>, score: Score }

pub fn score_subtrees(tree: Tree) -> Below {
  var below = tree.nodes.map(node => List.filled(node.allowed.size, Score {}))
  for id in reverse 0..tree.nodes.size {
    parent = tree.nodes[id].parent else continue
    for slot, inherited in tree.nodes[parent].allowed {
      best = best_pick(tree, id, below[id], inherited)
      below[parent][slot] = below[parent][slot].plus(best.score)
    }
  }

  below
}

// Returns the best value for a node whose parent has `inherited`, and the earliest if several tie.
// `row` is the node's row of Below.
pub fn best_pick(tree: Tree, id: NodeId, row: [Score], inherited: ValueId?) -> Pick {
  allowed = tree.nodes[id].allowed
  var best = Pick {
    value: allowed[0],
    score: tree.score_at(id, inherited, allowed[0]).plus(row[0]),
  }

  for slot in 1..allowed.size {
    score = tree.score_at(id, inherited, allowed[slot]).plus(row[slot])
    if score.beats(best.score) { best = Pick { value: allowed[slot], score } }
  }

  best
}

pub fn best_placement(tree: Tree, below: Below) -> Placement {
  var declared = List<ValueId?>(), values = List<ValueId>(), score = Score {}
  for id, node in tree.nodes {
    inherited = node.parent.map(parent => values[parent])
    value = best_pick(tree, id, below[id], inherited).value
    declared.push(if node.declares(inherited, value) { value } else { none })
    values.push(value)
    score = score.plus(tree.score_at(id, inherited, value))
  }

  Placement { declared, values, score }
}
