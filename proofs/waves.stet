// Why the waves are safe, and what their sources and grouping are, on a numbered tree.

part of waves

// Each of the first `found.size` nodes is its own source, or has its parent's.
pub spec fn are_sources(tree: Tree, found: [Sources]) -> Bool {
  found.size <= tree.nodes.size and every id, sources in found {
    node = tree.nodes[id]
    above = if node.parent is some(parent) { found[parent] } else { Sources {} }
    sources.now == (if node.change.declares_now { some(id) } else { above.now })
      and sources.at_end == (if node.change.declares_at_end { some(id) } else { above.at_end })
      and (if sources.now is some(source) {
        source <= id and tree.nodes[source].change.declares_now
      })
      and if sources.at_end is some(source) {
        source <= id and tree.nodes[source].change.declares_at_end
      }
  }
}

// The steps that have landed are those of the waves before `current`, and any part of that one.
pub spec fn is_stop(waves: [Size?], current: Int, landed: [Bool]) -> Bool {
  landed.size == waves.size and every id, slot in waves {
    if slot is some(wave) {
      if landed[id] { wave <= current } else { wave >= current }
    }
  }
}

// No step has landed from the node up to its present source.
pub spec fn is_untouched(tree: Tree, landed: [Bool], id: Int) -> Bool {
  decreases max(id, 0)

  node = tree.nodes.get(id) else return false
  if node.change.is_step and landed.get(id) == true { return false }
  node.change.declares_now or if node.parent is some(parent) { is_untouched(tree, landed, parent) }
}

// Every step has landed from the node up to its final source.
pub spec fn is_finished(tree: Tree, landed: [Bool], id: Int) -> Bool {
  decreases max(id, 0)

  node = tree.nodes.get(id) else return false
  if node.change.is_step and landed.get(id) != true { return false }
  node.change.declares_at_end
    or if node.parent is some(parent) { is_finished(tree, landed, parent) }
}

spec fn has_each_step(tree: Tree, waves: [Size?]) -> Bool {
  waves.size == tree.nodes.size
    and every id, slot in waves { (slot is not none) == tree.nodes[id].change.is_step }
}

// Each step has a wave, and wherever the waves stop, each leaf has its present or its final source.
pub spec fn is_safe(tree: Tree, waves: [Size?]) -> Bool {
  has_each_step(tree, waves) and every current: Int {
    every landed: List<Bool> {
      every id, node in tree.nodes {
        if is_stop(waves, current, landed) and node.is_leaf {
          is_untouched(tree, landed, id) or is_finished(tree, landed, id)
        }
      }
    }
  }
}

// The nearer of a node's two sources, or -1 if it has neither.
pub spec fn nearer(sources: Sources) -> Int { max(sources.now else -1, sources.at_end else -1) }

// The nearest node at or above this one that declares a value, now or at the end, or else -1.
pub spec fn switch_of(tree: Tree, id: Int) -> Int {
  decreases max(id, 0)

  node = tree.nodes.get(id) else return -1
  if node.change is not :nothing { return id }
  if node.parent is some(parent) { switch_of(tree, parent) } else { -1 }
}

pub proof fn nearer_source_is_switch(tree: Tree, found: [Sources], id: Int) {
  require found.size == tree.nodes.size, are_sources(tree, found), 0 <= id < found.size
  claim switch_of(tree, id) == nearer(found[id])
  claim if tree.nodes.get(switch_of(tree, id)) is some(node) {
    node.change.is_step or found[id].now == found[id].at_end
  }

  decreases id

  if tree.nodes[id].parent is some(parent) { nearer_source_is_switch(tree, found, parent) }
}

spec fn latest(not_before: [Size]) -> Int { not_before.max() else 0 }

// A node adds at most one wave to what the steps above it wait, and one to what those below it do.
spec fn most_waves(tree: Tree) -> Int { 2 * tree.nodes.size }

// However long the steps wait for each other, each wave's number fits in a Size.
spec fn leaves_room(tree: Tree, not_before: [Size]) -> Bool {
  latest(not_before) + most_waves(tree) <= Size.largest()
}

spec fn are_before(waves: [Size?], count: Int) -> Bool {
  every slot in waves {
    if slot is some(wave) { wave < count }
  }
}

// The nodes from `first` on have passed their needs to their parents.
spec fn are_needs(tree: Tree, not_before: [Size], needs: [Needs], first: Int) -> Bool {
  not_before.size == needs.size == tree.nodes.size and every id, node in tree.nodes {
    own = needs[id]
    (if node.is_leaf { own.has_heir })
      and own.hold <= latest(not_before) + tree.nodes.size - max(id + 1, first)
      and if id >= first and node.parent is some(parent) and not node.change.declares_now {
        needs[parent].hold >= own.hold
          and (if own.has_heir and node.change is :add {
            needs[parent].hold > max(own.hold, not_before[id])
          })
          and if own.has_heir and node.change is :nothing { needs[parent].has_heir }
      }
  }
}

// The first `waves.size` nodes wait as long as they have to, and none is said to have its final
// source too early.
spec fn meets_needs(
  tree: Tree,
  not_before: [Size],
  needs: [Needs],
  waves: [Size?],
  final_source_from: [Size],
) -> Bool {
  not_before.size == needs.size
    and final_source_from.size == waves.size <= needs.size == tree.nodes.size
    and every id, slot in waves {
      node = tree.nodes[id]
      above = if node.parent is some(parent) { final_source_from[parent] } else { 0 }
      (slot is not none) == node.change.is_step
        and (node.change.declares_at_end or final_source_from[id] >= above)
        and if slot is some(wave) {
          needs[id].hold <= wave < final_source_from[id]
            and (node.change is :remove or wave == max(needs[id].hold, not_before[id]))
            and if needs[id].has_heir and node.change is :remove { wave >= above }
        }
    }
}

proof fn heirs_are_safe(
  tree: Tree,
  not_before: [Size],
  needs: [Needs],
  waves: [Size?],
  final_source_from: [Size],
  current: Int,
  landed: [Bool],
  id: Int,
) {
  require are_needs(tree, not_before, needs, 0),
    meets_needs(tree, not_before, needs, waves, final_source_from)
  require waves.size == tree.nodes.size, is_stop(waves, current, landed), 0 <= id < waves.size
  claim if current < needs[id].hold { is_untouched(tree, landed, id) }
  claim if current >= final_source_from[id] { is_finished(tree, landed, id) }
  claim if needs[id].has_heir {
    is_untouched(tree, landed, id) or is_finished(tree, landed, id)
  }

  decreases id

  if tree.nodes[id].parent is some(parent) {
    heirs_are_safe(tree, not_before, needs, waves, final_source_from, current, landed, parent)
  }
}

proof fn meeting_needs_is_safe(
  tree: Tree,
  not_before: [Size],
  needs: [Needs],
  waves: [Size?],
  final_source_from: [Size],
) {
  require are_needs(tree, not_before, needs, 0),
    meets_needs(tree, not_before, needs, waves, final_source_from)
  require waves.size == tree.nodes.size
  claim is_safe(tree, waves)

  prove every current: Int {
    every landed: List<Bool> {
      every id, node in tree.nodes {
        if is_stop(waves, current, landed) and node.is_leaf {
          is_untouched(tree, landed, id) or is_finished(tree, landed, id)
        }
      }
    }
  } by {
    heirs_are_safe(tree, not_before, needs, waves, final_source_from, current, landed, id)
  }
}

spec fn is_rising(positions: [Size]) -> Bool {
  every later, at in positions {
    every earlier in 0..later { positions[earlier] < at }
  }
}

// The first `count` positions are in their waves, in order.
spec fn is_gathered(wave_at: [Size?], waves: [List<Size>], count: Int) -> Bool {
  (every number, wave in waves {
    is_rising(wave) and every at in wave { at < count and wave_at.get(at) == some(some(number)) }
  })
    and every at, slot in wave_at {
      if at < count and slot is some(number) { number < waves.size and waves[number].has(at) }
    }
}

// Each position that has a wave is in a part, and the parts are in the order of the waves.
pub spec fn is_grouping(wave_at: [Size?], limit: Int, parts: [List<Size>]) -> Bool {
  are_ordered(wave_at, limit, parts) and every at, slot in wave_at {
    if slot is not none {
      any part in parts { part.has(at) }
    }
  }
}

pub spec fn wave_of(wave_at: [Size?], at: Int) -> Int {
  if wave_at.get(at) is some(some(wave)) { wave } else { -1 }
}

// By wave, and then by position.
spec fn precedes(wave_at: [Size?], at: Int, wave: Int, other: Int) -> Bool {
  wave_of(wave_at, at) < wave or (wave_of(wave_at, at) == wave and at < other)
}

spec fn are_ordered(wave_at: [Size?], limit: Int, parts: [List<Size>]) -> Bool {
  (every part in parts {
    1 <= part.size <= limit
      and is_rising(part)
      and every at in part { wave_of(wave_at, at) == wave_of(wave_at, part[0]) >= 0 }
  })
    and every later, part in parts {
      every earlier in 0..later {
        every at in parts[earlier] {
          every other in part { precedes(wave_at, at, wave_of(wave_at, other), other) }
        }
      }
    }
}

// The parts have just the positions that come before `next` in the given wave.
spec fn is_grouped_before(
  wave_at: [Size?],
  limit: Int,
  parts: [List<Size>],
  wave: Int,
  next: Int,
) -> Bool {
  are_ordered(wave_at, limit, parts)
    and (every part in parts {
      every at in part { precedes(wave_at, at, wave, next) }
    })
    and every at, slot in wave_at {
      if slot is not none and precedes(wave_at, at, wave, next) {
        any part in parts { part.has(at) }
      }
    }
}
