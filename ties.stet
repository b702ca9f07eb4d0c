// Finds all that each node does in the cheapest placements, without listing those, since there can
// be exponentially many. A placement is cheapest exactly when each node's value is a cheapest one
// given its parent's, so one more pass down the tree finds them.

part proofs/ties, proofs/shortcut

import ./sankoff { Below }
import ./tree { NodeId, Score, Tree, ValueId }
import ./promises/placement { inherited_at, is_allowed }
import ./proofs/bounds
import ./proofs/completion { completed, is_start }
import ./proofs/optimum

// The two ways for a node to have one value. Each is none if no cheapest placement does that.
// Otherwise it's the fewest removals that one which does needs beyond the best placement's.
pub data Ways { inherited: Size? = none, declared: Size? = none }

// `ties[id][slot]` is about the node's value `allowed[slot]`.
pub type Ties = List<List<Ways>>

// The ties include what these values do at this node, with at most `limit` extra removals.
pub spec fn is_listed(tree: Tree, ties: Ties, values: [ValueId], id: Int, limit: Int) -> Bool {
  node = tree.nodes.get(id) else return false
  row = ties.get(id) else return false
  value = values.get(id) else return false
  is_declared = node.is_pinned or inherited_at(tree, values, id) != value
  every slot, allowed in node.allowed {
    if allowed == value { row.get(slot) is some(ways) and ways.has(is_declared, limit) }
  }
}

pub spec fn Ways.has(self, is_declared: Bool, limit: Int) -> Bool {
  (if is_declared { @declared } else { @inherited }) is some(extra) and extra <= limit
}

// Some cheapest placement does this at the node, with exactly `extra` more removals than the best.
// It's enough to give the values as far as that node, since the rest can be completed.
pub spec fn is_real(tree: Tree, id: Int, value: ValueId, is_declared: Bool, extra: Int) -> Bool {
  opaque
  any values: List<ValueId> { is_example(tree, values, id, value, is_declared, extra) }
}

pub spec fn is_example(
  tree: Tree,
  values: [ValueId],
  id: Int,
  value: ValueId,
  is_declared: Bool,
  extra: Int,
) -> Bool {
  tree.nodes.get(id) is some(node)
    and values.size == id + 1
    and is_start(tree, values, extra)
    and values[id] == value
    and is_declared == (node.is_pinned or inherited_at(tree, values, id) != value)
}

pub spec fn is_real_row(tree: Tree, id: Int, row: [Ways]) -> Bool {
  tree.nodes.get(id) is some(node) and row.size == node.allowed.size and every slot, ways in row {
    (if ways.declared is some(extra) { is_real(tree, id, node.allowed[slot], true, extra) })
      and (if ways.inherited is some(extra) { is_real(tree, id, node.allowed[slot], false, extra) })
  }
}

// The node's row is marked for each value that its parent's row has.
pub spec fn follows_parent(tree: Tree, ties: Ties, id: Int) -> Bool {
  node = tree.nodes.get(id) else return false
  row = ties.get(id) else return false
  parent = node.parent else return is_marked(tree, id, row, none, 0, row.size)
  above = ties.get(parent) else return false
  every slot, ways in above {
    if ways.fewest_extra() is some(extra) {
      is_marked(tree, id, row, tree.nodes[parent].allowed.get(slot), extra, row.size)
    }
  }
}

pub fn find_ties(tree: Tree, below: Below) -> Ties {
  proved require sankoff.is_scored(tree, below)
  claim never panics
  claim every id in 0..tree.nodes.size { follows_parent(tree, result, id) }
  claim result.size == tree.nodes.size and every id, row in result { is_real_row(tree, id, row) }

  var ties: Ties = []
  for id, node in tree.nodes {
    invariant every at, row in ties { is_real_row(tree, at, row) }

    var row = List.filled(node.allowed.size, Ways {})
    if node.parent is some(parent) and tree.costs is :one_per_change {
      extras = extras_by_value(tree, parent, ties[parent])
      proof parent_values_are_reached(tree, id, parent, ties[parent], extras)
      mark_same_or_changed(tree, id, below[id], extras, edit row)
      proof marked_under_each_slot(tree, id, parent, ties[parent], extras, row)
    } else if node.parent is some(parent) {
      for slot, inherited in tree.nodes[parent].allowed {
        invariant every at in 0..slot {
          if ties[parent][at].fewest_extra() is some(fewest) {
            is_marked(tree, id, row, tree.nodes[parent].allowed[at], fewest, row.size)
          }
        }

        extra = ties[parent][slot].fewest_extra() else continue
        proof real_parent_reaches(
          tree,
          id,
          parent,
          inherited,
          ties[parent][slot].declared == extra,
          extra,
        )
        mark_cheapest(tree, id, below[id], inherited, extra, edit row)
      }
    } else {
      proof top_is_reached(tree, id)
      mark_cheapest(tree, id, below[id], none, 0, edit row)
    }

    ties.push(row)
  }

  ties
}

// Marks the node's cheapest values, given that its parent has `inherited` at the price of
// `extra_above` more removals.
fn mark_cheapest(
  tree: Tree,
  id: NodeId,
  scores: [Score],
  inherited: ValueId?,
  extra_above: Size,
  edit row: [Ways],
) {
  proved require sankoff.is_row(tree, id, scores, id + 1), row.size == scores.size
  proved require is_reached(tree, id, inherited, extra_above), is_real_row(tree, id, row)
  proved require if inherited is some(value) { value < tree.value_count }
  claim never panics
  claim is_marked(tree, id, row, inherited, extra_above, row.size)
  claim is_real_row(tree, id, row)
  claim keeps_marks(old row, row)

  best = sankoff.best_pick(tree, id, scores, inherited).score
  for slot in 0..row.size {
    // The cheapest values so far are marked, and no earlier mark is lost or made worse.
    invariant is_marked(tree, id, row, inherited, extra_above, slot) and keeps_marks(old row, row)

    mark_if_cheapest(tree, id, scores, inherited, extra_above, best, slot, edit row)
  }
}

// Does that for one of the node's values. `best` is the node's best score under `inherited`.
fn mark_if_cheapest(
  tree: Tree,
  id: NodeId,
  scores: [Score],
  inherited: ValueId?,
  extra_above: Size,
  best: Score,
  slot: Size,
  edit row: [Ways],
) {
  proved require sankoff.is_row(tree, id, scores, id + 1), slot < row.size, row.size == scores.size
  proved require is_reached(tree, id, inherited, extra_above), is_real_row(tree, id, row)
  proved require if inherited is some(value) { value < tree.value_count }
  proved require optimum.exact(best) == optimum.best(tree, id, inherited)
  claim never panics
  claim is_marked_at(tree, id, row, inherited, extra_above, slot)
  claim is_real_row(tree, id, row)
  claim keeps_marks(old row, row)

  node = tree.nodes[id]
  value = node.allowed[slot]
  proof bounds.children_are_within(tree, id, value, id + 1)
  score = tree.score_at(id, inherited, value).plus(scores[slot])
  if score.cost == best.cost {
    spec extra = extra_above + score.removed - best.removed
    proof cheapest_is_real(tree, id, inherited, extra_above, value)
    proof real_extra_is_small(tree, id, value, node.declares(inherited, value), extra)
    row[slot].mark(node.declares(inherited, value), extra_above + score.removed - best.removed)
  }
}

// For each value, the fewest extra removals with which the node has it in a cheapest placement.
fn extras_by_value(tree: Tree, id: NodeId, row: [Ways]) -> List<Size?> {
  proved require id < tree.nodes.size, row.size == tree.nodes[id].allowed.size
  claim never panics
  claim result.size == tree.value_count
    and are_extras(tree.nodes[id].allowed, row, result, row.size)

  var extras = List<Size?>.filled(tree.value_count, none)
  for slot, value in tree.nodes[id].allowed {
    extras[value] = lesser(extras[value], row[slot].fewest_extra())
  }

  extras
}

// Marks what `mark_cheapest` would under all of the parent's values, when every change costs 1.
// The values that are worth changing to are the same under each, so they're marked only once.
fn mark_same_or_changed(
  tree: Tree,
  id: NodeId,
  scores: [Score],
  extras_above: [Size?],
  edit row: [Ways],
) {
  proved require tree.costs is :one_per_change
  proved require sankoff.is_row(tree, id, scores, id + 1), row.size == scores.size
  proved require are_reached(tree, id, extras_above), is_real_row(tree, id, row)
  claim never panics
  claim is_marked_under_all(tree, id, row, extras_above)
  claim is_real_row(tree, id, row)

  bests = sankoff.best_by_inherited(tree, id, scores)
  for slot, value in tree.nodes[id].allowed {
    // The values so far are marked for when the parent has the same one.
    invariant is_real_row(tree, id, row) and has_same_marked(tree, id, row, extras_above, slot)

    extra = extras_above[value] else continue
    mark_if_cheapest(tree, id, scores, value, extra, bests[value], slot, edit row)
  }

  changed = sankoff.best_change(tree, id, scores)
  proof bounds.best_is_within(tree, id, none)
  start = best_to_change_from(bests, changed, extras_above)
  if start is some((inherited, extra)) {
    mark_cheapest(tree, id, scores, inherited, extra, edit row)
  }

  proof one_change_covers_all(tree, id, row, bests, changed, extras_above, start)
}

// Of the parent's values under which a change is cheapest, returns the one that then leads to the
// fewest removals, with its own extra removals.
fn best_to_change_from(bests: [Score], changed: Score, extras: [Size?]) -> (ValueId, Size)? {
  proved require extras.size == bests.size, has_small_counts(bests, changed)
  claim never panics
  claim is_best_start(bests, changed, extras, result, bests.size)

  var found: (ValueId, Size)? = none, fewest = 0
  for value, best in bests {
    invariant if found is some((from, above)) {
      fewest == above + changed.removed - bests[from].removed
    }

    extra = extras[value] else continue
    if best.cost != changed.cost { continue }
    removals = extra + changed.removed - best.removed
    if found is none or removals < fewest {
      found = (value, extra)
      fewest = removals
    }
  }

  found
}

pub fn Ways.extra(self, is_declared: Bool) -> Size? {
  if is_declared { @declared } else { @inherited }
}

fn Ways.mark(edit self, is_declared: Bool, extra: Size) {
  edit way = if is_declared { @declared } else { @inherited }
  way = lesser(way, extra)
}

fn Ways.fewest_extra(self) -> Size? { lesser(@inherited, @declared) }

fn lesser(a: Size?, b: Size?) -> Size? {
  if a is some(first) and b is some(second) { min(first, second) } else { a else b }
}
