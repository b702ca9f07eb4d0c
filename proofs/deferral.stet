// Why no leaf is harmed when some steps are left until last, on a numbered tree.

part of waves

// A node that declares nothing has its parent's value, and one that keeps its value has just one.
pub spec fn are_values<V: Equal>(tree: Tree, values: [Values<V>]) -> Bool {
  values.size == tree.nodes.size and every id, node in tree.nodes {
    own = values[id]
    (if node.change is :keep { own.now == own.at_end })
      and if node.parent is some(parent) {
        (node.change.declares_now or own.now == values[parent].now)
          and (node.change.declares_at_end or own.at_end == values[parent].at_end)
      } else {
        (node.change.declares_now or own.now is none)
          and (node.change.declares_at_end or own.at_end is none)
      }
  }
}

// The node's value once these steps have landed.
pub spec fn value_after<V>(tree: Tree, values: [Values<V>], landed: [Bool], id: Int) -> V? {
  decreases max(id, 0)

  node = try tree.nodes.get(id)
  own = try values.get(id)
  if landed.get(id) == true {
    if node.change.declares_at_end { return own.at_end }
  } else if node.change.declares_now {
    return own.now
  }

  value_after(tree, values, landed, try node.parent)
}

// The node has its final value if the step at its switch has landed, and otherwise its present one.
pub spec fn follows_switch<V: Equal>(
  tree: Tree,
  values: [Values<V>],
  landed: [Bool],
  id: Int,
) -> Bool {
  own = values.get(id) else return false
  value_after(tree, values, landed, id)
    == if landed.get(switch_of(tree, id)) == true { own.at_end } else { own.now }
}

// Each step has a wave, and wherever the waves stop, each leaf follows its switch.
pub spec fn keeps_values<V: Equal>(tree: Tree, values: [Values<V>], waves: [Size?]) -> Bool {
  has_each_step(tree, waves) and every current: Int {
    every landed: List<Bool> {
      every id, node in tree.nodes {
        if is_stop(waves, current, landed) and node.is_leaf {
          follows_switch(tree, values, landed, id)
        }
      }
    }
  }
}

proof fn sources_decide_values<V: Equal>(tree: Tree, values: [Values<V>], landed: [Bool], id: Int) {
  require are_values(tree, values), 0 <= id < values.size

  spec value = value_after(tree, values, landed, id)
  claim if is_untouched(tree, landed, id) {
    value == values[id].now and follows_switch(tree, values, landed, id)
  }

  claim if is_finished(tree, landed, id) {
    value == values[id].at_end and follows_switch(tree, values, landed, id)
  }

  decreases id

  if tree.nodes[id].parent is some(parent) { sources_decide_values(tree, values, landed, parent) }
}

pub proof fn safe_waves_keep_values<V: Equal>(tree: Tree, values: [Values<V>], waves: [Size?]) {
  require are_values(tree, values), is_safe(tree, waves)
  claim keeps_values(tree, values, waves)

  prove every current: Int {
    every landed: List<Bool> {
      every id, node in tree.nodes {
        if is_stop(waves, current, landed) and node.is_leaf {
          follows_switch(tree, values, landed, id)
        }
      }
    }
  } by {
    sources_decide_values(tree, values, landed, id)
  }
}

spec fn marks_heirs(tree: Tree, needs: [Needs]) -> Bool {
  needs.size == tree.nodes.size and every id, node in tree.nodes {
    (if node.is_leaf { needs[id].has_heir })
      and if needs[id].has_heir and node.change is :nothing and node.parent is some(parent) {
        needs[parent].has_heir
      }
  }
}

// Each of the first `branches.size` nodes is in its parent's branch, unless it ends or starts one.
spec fn are_branches(tree: Tree, branches: [NodeId?]) -> Bool {
  branches.size <= tree.nodes.size and every id, branch in branches {
    node = tree.nodes[id]
    above = if node.parent is some(parent) { branches[parent] } else { none }
    (if branch is some(top) { top <= id })
      and if node.change is :keep {
        branch is none
      } else if node.change.is_step and above is none {
        branch == id
      } else {
        branch == above
      }
  }
}

spec fn is_in_clash(branches: [NodeId?], clashes: [Bool], id: Int) -> Bool {
  branches.get(id) is some(some(branch)) and clashes.get(branch) == true
}

// Like `keeps_values`, but only for the leaves outside the branches with a clash.
spec fn keeps_values_elsewhere<V: Equal>(
  tree: Tree,
  values: [Values<V>],
  waves: [Size?],
  branches: [NodeId?],
  clashes: [Bool],
) -> Bool {
  every current: Int {
    every landed: List<Bool> {
      every id, node in tree.nodes {
        if is_stop(waves, current, landed)
            and node.is_leaf
            and not is_in_clash(branches, clashes, id) {
          follows_switch(tree, values, landed, id)
        }
      }
    }
  }
}

// Wherever the waves stop, the first `courses.size` nodes keep to their courses.
spec fn are_courses<V: Equal>(
  tree: Tree,
  values: [Values<V>],
  waves: [Size?],
  courses: [Course],
) -> Bool {
  courses.size <= values.size and every current: Int {
    every landed: List<Bool> {
      every id, course in courses {
        if is_stop(waves, current, landed) {
          value = value_after(tree, values, landed, id)
          (if current < course.present_until or course.present_until == Int.max_value() {
            value == values[id].now
          })
            and if current >= course.final_from or course.final_from == 0 {
              value == values[id].at_end
            }
        }
      }
    }
  }
}

// Of the first `count` nodes, those with heirs follow their switches, unless their branch has a
// clash.
spec fn heirs_follow_switches<V: Equal>(
  tree: Tree,
  needs: [Needs],
  values: [Values<V>],
  waves: [Size?],
  branches: [NodeId?],
  clashes: [Bool],
  count: Int,
) -> Bool {
  count <= needs.size and every current: Int {
    every landed: List<Bool> {
      every id in 0..count {
        if is_stop(waves, current, landed)
            and needs[id].has_heir
            and not is_in_clash(branches, clashes, id) {
          follows_switch(tree, values, landed, id)
        }
      }
    }
  }
}

// It makes no difference to a node which steps have landed in other branches.
proof fn other_branches_are_ignored<V: Equal>(
  tree: Tree,
  values: [Values<V>],
  branches: [NodeId?],
  landed: [Bool],
  other: [Bool],
  id: Int,
) {
  require branches.size == landed.size == other.size == tree.nodes.size,
    are_branches(tree, branches)
  require 0 <= id < branches.size
  require every at, node in tree.nodes {
    if not node.change.is_step or branches[at] == branches[id] { landed[at] == other[at] }
  }

  claim value_after(tree, values, landed, id) == value_after(tree, values, other, id)
  claim landed.get(switch_of(tree, id)) == other.get(switch_of(tree, id))
  decreases id

  if tree.nodes[id].change is not :keep and tree.nodes[id].parent is some(parent) {
    other_branches_are_ignored(tree, values, branches, landed, other, parent)
  }
}

// A stop of `waves`, which is like `landed` in one branch.
spec fn stop_like(
  waves: [Size?],
  branches: [NodeId?],
  branch: NodeId?,
  current: Int,
  landed: [Bool],
) -> [Bool] {
  range_list(0, waves.size).map(at => {
    if waves.get(at) is some(some(wave)) and branches.get(at) != some(branch) {
      wave < current
    } else {
      landed.get(at) == true
    }
  })
}

// Each branch may take its waves from either order.
proof fn mixing_keeps_values<V: Equal>(
  tree: Tree,
  values: [Values<V>],
  branches: [NodeId?],
  clashes: [Bool],
  without_middle: [Size?],
  with_middle: [Size?],
  schedule: [Size?],
) {
  require branches.size == schedule.size == tree.nodes.size, are_branches(tree, branches)
  require has_each_step(tree, without_middle),
    keeps_values_elsewhere(tree, values, without_middle, branches, clashes)
  require keeps_values(tree, values, with_middle)
  require every id, slot in schedule {
    slot == if is_in_clash(branches, clashes, id) { with_middle[id] } else { without_middle[id] }
  }

  claim keeps_values(tree, values, schedule)

  prove every current: Int {
    every landed: List<Bool> {
      every id, node in tree.nodes {
        if is_stop(schedule, current, landed) and node.is_leaf {
          follows_switch(tree, values, landed, id)
        }
      }
    }
  } by {
    spec own = if is_in_clash(branches, clashes, id) { with_middle } else { without_middle }
    spec other = stop_like(own, branches, branches[id], current, landed)
    other_branches_are_ignored(tree, values, branches, landed, other, id)
  }
}
