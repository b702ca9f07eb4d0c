// Why `mark_same_or_changed` finds the same ties as trying each of the parent's values in turn.

part of ties

// `extras` has the fewest extra removals for each value in the first `count` slots, and no others.
spec fn are_extras(allowed: [ValueId], row: [Ways], extras: [Size?], count: Int) -> Bool {
  count <= row.size
    and row.size == allowed.size
    and (every slot in 0..count {
      if row[slot].fewest_extra() is some(fewest) {
        extras.get(allowed[slot]) is some(some(extra)) and extra <= fewest
      }
    })
    and every value, extra in extras {
      if extra is not none {
        any slot in 0..count { allowed[slot] == value and row[slot].fewest_extra() == extra }
      }
    }
}

spec fn are_reached(tree: Tree, id: Int, extras: [Size?]) -> Bool {
  extras.size == tree.value_count and every inherited, found in extras {
    if found is some(extra) { is_reached(tree, id, inherited, extra) }
  }
}

spec fn is_marked_under_all(tree: Tree, id: Int, row: [Ways], extras: [Size?]) -> Bool {
  every inherited, found in extras {
    if found is some(extra) { is_marked(tree, id, row, inherited, extra, row.size) }
  }
}

// Each of the node's first `count` values is marked for when the parent has the same one.
spec fn has_same_marked(tree: Tree, id: Int, row: [Ways], extras: [Size?], count: Int) -> Bool {
  tree.nodes.get(id) is some(node) and every slot, value in node.allowed {
    if slot < count and extras.get(value) is some(some(extra)) {
      is_marked_at(tree, id, row, value, extra, slot)
    }
  }
}

spec fn has_small_counts(bests: [Score], changed: Score) -> Bool {
  0 <= changed.removed <= Size.largest()
    and every best in bests { 0 <= best.removed <= Size.largest() }
}

// Among the first `count` values, `start` is one under which a change is cheapest if there's any,
// and none leads to fewer removals.
spec fn is_best_start(
  bests: [Score],
  changed: Score,
  extras: [Size?],
  start: (ValueId, Size)?,
  count: Int,
) -> Bool {
  count <= bests.size
    and bests.size == extras.size
    and (if start is some((from, above)) {
      from < count and extras[from] == above and bests[from].cost == changed.cost
    })
    and every value in 0..count {
      if extras[value] is some(extra) and bests[value].cost == changed.cost {
        start is some((from, above)) and above - bests[from].removed <= extra - bests[value].removed
      }
    }
}

spec fn are_bests(tree: Tree, id: Int, bests: [Score], changed: Score) -> Bool {
  optimum.exact(changed) == optimum.plus(optimum.best(tree, id, none), optimum.Total { cost: 1 })
    and every inherited, best in bests { optimum.exact(best) == optimum.best(tree, id, inherited) }
}

proof fn parent_values_are_reached(
  tree: Tree,
  id: Int,
  parent: Int,
  above: [Ways],
  extras: [Size?],
) {
  require 0 <= id < tree.nodes.size, tree.nodes[id].parent is some(it) and it == parent
  require is_real_row(tree, parent, above), extras.size == tree.value_count
  require are_extras(tree.nodes[parent].allowed, above, extras, above.size)
  claim are_reached(tree, id, extras)

  prove every slot, value in tree.nodes[parent].allowed {
    if above[slot].fewest_extra() is some(extra) { is_reached(tree, id, value, extra) }
  } by {
    if above[slot].fewest_extra() is some(fewest) {
      real_parent_reaches(tree, id, parent, value, above[slot].declared == fewest, fewest)
    }
  }
}

proof fn marked_under_each_slot(
  tree: Tree,
  id: Int,
  parent: Int,
  above: [Ways],
  extras: [Size?],
  row: [Ways],
) {
  require 0 <= parent < tree.nodes.size
  require are_extras(tree.nodes[parent].allowed, above, extras, above.size)
  require is_marked_under_all(tree, id, row, extras)
  claim every slot, ways in above {
    if ways.fewest_extra() is some(extra) {
      is_marked(tree, id, row, tree.nodes[parent].allowed.get(slot), extra, row.size)
    }
  }
}

// A change that's cheapest under any of the parent's values is cheapest under the start too, and
// takes no more removals from there.
proof fn one_change_covers_all(
  tree: Tree,
  id: Int,
  row: [Ways],
  bests: [Score],
  changed: Score,
  extras: [Size?],
  start: (ValueId, Size)?,
) {
  require tree.costs is :one_per_change,
    0 <= id < tree.nodes.size,
    row.size == tree.nodes[id].allowed.size
  require bests.size == tree.value_count, are_bests(tree, id, bests, changed)
  require is_best_start(bests, changed, extras, start, bests.size)
  require has_same_marked(tree, id, row, extras, row.size)
  require if start is some((from, above)) { is_marked(tree, id, row, from, above, row.size) }
  claim is_marked_under_all(tree, id, row, extras)

  prove every inherited, found in extras {
    every slot in 0..row.size {
      if found is some(extra) { is_marked_at(tree, id, row, inherited, extra, slot) }
    }
  } by {
    optimum.same_or_changed(tree, id, inherited, row.size)
    optimum.best_is_lowest(tree, id, none, row.size, slot)
    if start is some((from, _)) { optimum.best_is_lowest(tree, id, from, row.size, slot) }
  }
}
