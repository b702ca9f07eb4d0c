// The package's laws, for every tree and every rival placement. This file is only here for its
// proofs, and the package's users can't import it.

import ./optimum
import ./placement { Placement, additions, has_no_repeats, is_valid, removals, total_cost }
import ./sankoff
import ./ties { Ties }
import ./tree { NodeId, Tree }

pub fn no_rival_is_better(tree: Tree, rival: Placement) -> Placement {
  proved require is_valid(tree, rival)
  spec is_as_cheap = total_cost(tree, rival.values) == total_cost(tree, result.values)

  claim total_cost(tree, result.values) <= total_cost(tree, rival.values)
  claim if is_as_cheap and has_no_repeats(tree, rival) {
    removals(tree, result) <= removals(tree, rival)
  }

  claim if is_as_cheap
      and has_no_repeats(tree, rival)
      and removals(tree, result) == removals(tree, rival) {
    additions(tree, result) <= additions(tree, rival)
  }

  chosen = sankoff.best_placement(tree, sankoff.score_subtrees(tree))
  proof optimum.nothing_is_lost(tree, chosen.values, tree.nodes.size)
  proof optimum.score_is_optimum_plus_losses(tree, chosen)
  proof optimum.score_is_optimum_plus_losses(tree, rival)
  proof optimum.losses_only_grow(tree, rival.values, 0, tree.nodes.size)
  chosen
}

// Whatever an equally cheap placement does at a node is among the ties, with no more extra removals
// than that placement needs. So if they have only the chosen entry there, the choice is forced.
pub fn no_tie_is_missed(tree: Tree, rival: Placement, id: NodeId) -> (Placement, Ties) {
  proved require is_valid(tree, rival), id < tree.nodes.size
  spec is_as_cheap = total_cost(tree, rival.values) == total_cost(tree, result.0.values)
  spec extra = removals(tree, rival) - removals(tree, result.0)

  claim if is_as_cheap {
    ties.is_listed(
      tree,
      result.1,
      rival.values,
      id,
      optimum.lost(tree, rival.values, tree.nodes.size).removed,
    )
  }

  claim if is_as_cheap and has_no_repeats(tree, rival) {
    ties.is_listed(tree, result.1, rival.values, id, extra)
  }

  below = sankoff.score_subtrees(tree)
  chosen = sankoff.best_placement(tree, below)
  tied = ties.find_ties(tree, below)
  proof optimum.nothing_is_lost(tree, chosen.values, tree.nodes.size)
  proof optimum.score_is_optimum_plus_losses(tree, chosen)
  proof optimum.score_is_optimum_plus_losses(tree, rival)
  proof if total_cost(tree, rival.values) == total_cost(tree, chosen.values) {
    ties.lossless_is_listed(tree, tied, rival.values, id, tree.nodes.size)
  }

  (chosen, tied)
}
