// Finds all that each node does in the cheapest placements, without listing those, since there can
// be exponentially many. A placement is cheapest exactly when each node's value is a cheapest one
// given its parent's, so one more pass down the tree finds them.

import ./sankoff { Below }
import ./tree { NodeId, Score, Tree, ValueId }

// The two ways for a node to have one value. Each is none if no cheapest placement does that.
// Otherwise it's the fewest removals that one which does needs beyond the best placement's.
pub data Ways { inherited: Size? = none, declared: Size? = none }

// `ties[id][slot]` is about the node's value `allowed[slot]`.
pub type Ties = List<List<Ways>>

pub fn find_ties(tree: Tree, below: Below) -> Ties {
  proved require sankoff.is_scored(tree, below)

  var ties: Ties = []
  for id, node in tree.nodes {
    var row = List.filled(node.allowed.size, Ways {})
    if node.parent is some(parent) {
      for slot, inherited in tree.nodes[parent].allowed {
        extra = ties[parent][slot].fewest_extra() else continue
        mark_cheapest(tree, id, below[id], inherited, extra, edit row)
      }
    } else {
      mark_cheapest(tree, id, below[id], none, 0, edit row)
    }

    ties.push(row)
  }

  ties
}

// Marks the node's cheapest values, given that its parent has `inherited` at the price of
// `extra_above` more removals.
fn mark_cheapest(
  tree: Tree,
  id: NodeId,
  scores: [Score],
  inherited: ValueId?,
  extra_above: Size,
  edit row: [Ways],
) {
  proved require sankoff.is_row(tree, id, scores, id + 1)

  node = tree.nodes[id]
  best = sankoff.best_pick(tree, id, scores, inherited).score
  for slot, value in node.allowed {
    score = tree.score_at(id, inherited, value).plus(scores[slot])
    if score.cost == best.cost {
      row[slot].mark(node.declares(inherited, value), extra_above + score.removed - best.removed)
    }
  }
}

pub fn Ways.extra(self, is_declared: Bool) -> Size? {
  if is_declared { @declared } else { @inherited }
}

fn Ways.mark(edit self, is_declared: Bool, extra: Size) {
  edit way = if is_declared { @declared } else { @inherited }
  way = lesser(way, extra)
}

fn Ways.fewest_extra(self) -> Size? { lesser(@inherited, @declared) }

fn lesser(a: Size?, b: Size?) -> Size? {
  if a is some(first) and b is some(second) { min(first, second) } else { a else b }
}
