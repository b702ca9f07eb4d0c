// Runs the whole search on a numbered tree. The passes have conditions that their caller has to
// prove. Here that's done once, where in generic code every importer would have to do it again.

import ./sankoff
import ./ties { Ties }
import ./tree { Placement, Tree }
import ./promises/placement { has_no_repeats, is_valid }
import ./proofs/optimum { Total }

pub data Answer { chosen: Placement, tied: Ties, cost: i128 }

pub spec fn is_right(tree: Tree, answer: Answer) -> Bool {
  is_valid(tree, answer.chosen)
    and has_no_repeats(tree, answer.chosen)
    and optimum.lost(tree, answer.chosen.values, tree.nodes.size) == Total {}
    and answer.cost == optimum.optimum(tree).cost
    and answer.cost >= 0
    and answer.tied.size == tree.nodes.size
    and every id, row in answer.tied {
      ties.follows_parent(tree, answer.tied, id) and ties.is_real_row(tree, id, row)
    }
}

pub fn run(tree: Tree) -> Answer {
  claim never panics
  claim is_right(tree, result)

  below = sankoff.score_subtrees(tree)
  chosen = sankoff.best_placement(tree, below)
  tied = ties.find_ties(tree, below)
  cost = sankoff.score_values(tree, chosen.values).cost
  proof optimum.nothing_is_lost(tree, chosen.values, tree.nodes.size)
  proof optimum.score_is_optimum_plus_losses(tree, chosen)
  Answer { chosen, tied, cost }
}
