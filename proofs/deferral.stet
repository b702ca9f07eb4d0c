// Why no leaf is harmed when some steps are left until last, on a numbered tree.

part of waves

// A node that declares nothing has its parent's value, and one that keeps its value has just one.
pub spec fn are_values<V: Equal>(tree: Tree, values: [Values<V>]) -> Bool {
  values.size == tree.nodes.size and every id, node in tree.nodes {
    own = values[id]
    (if node.change is :keep { own.now == own.at_end })
      and if node.parent is some(parent) {
        (node.change.declares_now or own.now == values[parent].now)
          and (node.change.declares_at_end or own.at_end == values[parent].at_end)
      } else {
        (node.change.declares_now or own.now is none)
          and (node.change.declares_at_end or own.at_end is none)
      }
  }
}

// The node's value once these steps have landed.
pub spec fn value_after<V>(tree: Tree, values: [Values<V>], landed: [Bool], id: Int) -> V? {
  decreases max(id, 0)

  node = try tree.nodes.get(id)
  own = try values.get(id)
  if landed.get(id) == true {
    if node.change.declares_at_end { return own.at_end }
  } else if node.change.declares_now {
    return own.now
  }

  value_after(tree, values, landed, try node.parent)
}

// The node has its final value if the step at its switch has landed, and otherwise its present one.
pub spec fn follows_switch<V: Equal>(
  tree: Tree,
  values: [Values<V>],
  landed: [Bool],
  id: Int,
) -> Bool {
  own = values.get(id) else return false
  value_after(tree, values, landed, id)
    == if landed.get(switch_of(tree, id)) == true { own.at_end } else { own.now }
}

// Each step has a wave, and wherever the waves stop, each leaf follows its switch.
pub spec fn keeps_values<V: Equal>(tree: Tree, values: [Values<V>], waves: [Size?]) -> Bool {
  has_each_step(tree, waves) and every current: Int {
    every landed: List<Bool> {
      every id, node in tree.nodes {
        if is_stop(waves, current, landed) and node.is_leaf {
          follows_switch(tree, values, landed, id)
        }
      }
    }
  }
}

proof fn sources_decide_values<V: Equal>(tree: Tree, values: [Values<V>], landed: [Bool], id: Int) {
  require are_values(tree, values), 0 <= id < values.size

  spec value = value_after(tree, values, landed, id)
  claim if is_untouched(tree, landed, id) {
    value == values[id].now and follows_switch(tree, values, landed, id)
  }

  claim if is_finished(tree, landed, id) {
    value == values[id].at_end and follows_switch(tree, values, landed, id)
  }

  decreases id

  if tree.nodes[id].parent is some(parent) { sources_decide_values(tree, values, landed, parent) }
}

pub proof fn safe_waves_keep_values<V: Equal>(tree: Tree, values: [Values<V>], waves: [Size?]) {
  require are_values(tree, values), is_safe(tree, waves)
  claim keeps_values(tree, values, waves)

  prove every current: Int {
    every landed: List<Bool> {
      every id, node in tree.nodes {
        if is_stop(waves, current, landed) and node.is_leaf {
          follows_switch(tree, values, landed, id)
        }
      }
    }
  } by {
    sources_decide_values(tree, values, landed, id)
  }
}

spec fn marks_heirs(tree: Tree, needs: [Needs]) -> Bool {
  needs.size == tree.nodes.size and every id, node in tree.nodes {
    (if node.is_leaf { needs[id].has_heir })
      and if needs[id].has_heir and node.change is :nothing and node.parent is some(parent) {
        needs[parent].has_heir
      }
  }
}

// The first `courses.size` nodes keep to their courses, and those with heirs follow their switches.
spec fn are_courses<V: Equal>(
  tree: Tree,
  needs: [Needs],
  values: [Values<V>],
  waves: [Size?],
  courses: [Course],
) -> Bool {
  courses.size <= needs.size == values.size and every current: Int {
    every landed: List<Bool> {
      every id, course in courses {
        if is_stop(waves, current, landed) {
          value = value_after(tree, values, landed, id)
          (if current < course.steady or course.steady == Int.max_value() {
            value == values[id].now
          })
            and (if current >= course.settled or course.settled == 0 { value == values[id].at_end })
            and if needs[id].has_heir { follows_switch(tree, values, landed, id) }
        }
      }
    }
  }
}
