// Runs the whole search on a numbered tree. The passes have conditions that their caller has to
// prove. Here that's done once, where in generic code every importer would have to do it again.

import ./optimum { Total }
import ./placement { Placement, has_no_repeats, is_valid }
import ./sankoff
import ./ties { Ties }
import ./tree { Tree }

pub data Answer { chosen: Placement, tied: Ties, cost: i128 }

pub fn run(tree: Tree) -> Answer {
  claim never panics
  claim is_valid(tree, result.chosen) and has_no_repeats(tree, result.chosen)
  claim optimum.lost(tree, result.chosen.values, tree.nodes.size) == Total {}
  claim result.cost == optimum.optimum(tree).cost and result.cost >= 0
  claim result.tied.size == tree.nodes.size and every id, row in result.tied {
    ties.follows_parent(tree, result.tied, id) and ties.is_real_row(tree, id, row)
  }

  below = sankoff.score_subtrees(tree)
  chosen = sankoff.best_placement(tree, below)
  tied = ties.find_ties(tree, below)
  cost = sankoff.score_values(tree, chosen.values).cost
  proof optimum.nothing_is_lost(tree, chosen.values, tree.nodes.size)
  proof optimum.score_is_optimum_plus_losses(tree, chosen)
  Answer { chosen, tied, cost }
}
