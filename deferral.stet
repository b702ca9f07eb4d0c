// Leaves the steps of some listed nodes until last, as far as that's safe. As in README.md, the
// order has three parts: the usual waves, the middle waves and the last wave. Only a branch with a
// clash has steps in the middle waves.

part of waves

// The value that a node has, whether it's declared or inherited, now and at the end.
pub data Values<V> { now: read V?, at_end: read V? }

// No tree that fits in memory comes near this. It keeps the sums of waves from overflowing.
const max_last_wave = Size.largest() / 2

// Where the second and third parts of the order start. Every branch goes by the same timetable,
// which is why they all share the last wave.
type Timetable { first_middle_wave: Size, last_wave: Size }

// The middle waves only have waits that the usual ones have too, so as many again is room enough.
fn timetable_after(usual: [Size?]) -> Timetable {
  count = count_waves(usual)
  Timetable { first_middle_wave: count, last_wave: 2 * count }
}

// Like `earliest`, but the listed steps go in the last wave. In a branch where that would harm a
// leaf, the listed steps that others wait for go in the middle waves, and so do those others. Some
// waves may be left empty.
pub fn put_off<V: Equal>(tree: Tree, values: [Values<V>], is_listed: [Bool]) -> List<Size?> {
  require values.size == tree.nodes.size, is_listed.size == tree.nodes.size
  claim never panics
  claim if are_values(tree, values) { keeps_values(tree, values, result) }

  usual = earliest(tree)
  timetable = timetable_after(usual)
  without_middle = List<Size?>.filled_by(tree.nodes.size, id => {
    if is_listed[id] and usual[id] is not none { timetable.last_wave } else { usual[id] }
  })

  needs = usual_needs(tree)
  branches = find_branches(tree)
  clashes = find_clashes(tree, needs, values, without_middle, branches)
  if not clashes.has(true) { return without_middle }

  with_middle = use_middle_waves(tree, needs, is_listed, timetable)
  schedule = List<Size?>.filled_by(tree.nodes.size, id => {
    has_clash = branches[id] is some(branch) and clashes[branch]
    if has_clash { with_middle[id] } else { without_middle[id] }
  })

  proof if are_values(tree, values) {
    safe_waves_keep_values(tree, values, with_middle)
    mixing_keeps_values(tree, values, branches, clashes, without_middle, with_middle, schedule)
  }

  schedule
}

// Names each node's branch by its top: the highest step at or above the node with no declaration
// that's kept in between. No leaf's value depends on the steps of two branches.
fn find_branches(tree: Tree) -> List<NodeId?> {
  claim never panics
  claim result.size == tree.nodes.size and are_branches(tree, result)

  var branches = List<NodeId?>()
  for id, node in tree.nodes {
    above = if node.parent is some(parent) { branches[parent] } else { none }
    branches.push(match node.change {
      :nothing => above
      :keep => none
      :add | :remove | :replace => above else id
    })
  }

  branches
}

// This meets the `proved require` of `needs_from_below`, which generic code mustn't have to.
fn usual_needs(tree: Tree) -> List<Needs> {
  claim never panics
  claim marks_heirs(tree, result)

  needs_from_below(tree, List.filled(tree.nodes.size, 0))
}

// The order for a branch with a clash. A listed step that others wait for is held back until the
// middle waves, which takes those others there too. Any other listed step goes in the last wave,
// where it can't stall them.
fn use_middle_waves(
  tree: Tree,
  needs: [Needs],
  is_listed: [Bool],
  timetable: Timetable,
) -> List<Size?> {
  require needs.size == is_listed.size == tree.nodes.size
  require timetable.first_middle_wave <= timetable.last_wave <= max_last_wave
  claim never panics
  claim is_safe(tree, result)

  is_awaited = find_awaited(tree, needs)
  not_before = List<Size>.filled_by(tree.nodes.size, id => {
    if not is_listed[id] { return 0 }
    if is_awaited[id] { timetable.first_middle_wave } else { timetable.last_wave }
  })

  earliest_from(tree, not_before)
}

// A node is sure to have its present value in each wave before `present_until`, and its final one
// in each wave from `final_from` on. The defaults are for a value that never changes.
type Course { present_until: Int = Int.max_value(), final_from: Int = 0 }

// An addition hides what its node inherits, so it's late if that may have changed before it lands.
// A removal uncovers it, so it's early if that may not be final yet.
fn is_out_of_turn(change: Change, wave: Size, above: Course) -> Bool {
  (change is :add and wave >= above.present_until)
    or (change is :remove and wave < above.final_from)
}

// Works out each node's course, if the steps go in these waves.
fn find_courses<V: Equal>(tree: Tree, values: [Values<V>], waves: [Size?]) -> List<Course> {
  require values.size == waves.size == tree.nodes.size
  spec is_sound = are_values(tree, values) and has_each_step(tree, waves)
  claim result.size == tree.nodes.size
  claim if is_sound { are_courses(tree, values, waves, result) }

  var courses = List<Course>()
  for id, node in tree.nodes {
    above = if node.parent is some(parent) { courses[parent] } else { Course {} }
    wave = waves[id] else {
      courses.push(if node.change is :keep { Course {} } else { above })
      continue
    }

    Values { now, at_end } = values[id]
    if not is_out_of_turn(node.change, wave, above) {
      courses.push(
        if now == at_end { Course {} } else { Course { present_until: wave, final_from: wave + 1 } }
      )
    } else if node.change is :add {
      // The node follows its parent until the addition lands.
      is_repeat = node.parent is some(parent) and values[parent].at_end == at_end
      final_from = if is_repeat { min(wave + 1, above.final_from) } else { wave + 1 }
      courses.push(Course { ..above, final_from })
    } else {
      // The node follows its parent once the removal has landed.
      is_repeat = node.parent is some(parent) and values[parent].now == now
      present_until = if is_repeat { max(wave, above.present_until) } else { wave }
      courses.push(Course { ..above, present_until })
    }
  }

  courses
}

// Marks the top of each branch that has a clash, where a step with an heir is out of turn. In the
// other branches, each leaf keeps its present value until the step that should change it lands, and
// has its final one from then on. Unlike `earliest`, this lets a leaf pass through another source
// that has the right value, so a copy may go before the copy above it.
fn find_clashes<V: Equal>(
  tree: Tree,
  needs: [Needs],
  values: [Values<V>],
  waves: [Size?],
  branches: [NodeId?],
) -> List<Bool> {
  require needs.size == values.size == waves.size == branches.size == tree.nodes.size
  spec is_sound = are_values(tree, values)
    and marks_heirs(tree, needs)
    and has_each_step(tree, waves)
    and are_branches(tree, branches)
  claim result.size == tree.nodes.size
  claim if is_sound {
    keeps_values_elsewhere(tree, values, waves, branches, result)
  }

  courses = find_courses(tree, values, waves)
  var clashes = List.filled(tree.nodes.size, false)
  for id, node in tree.nodes {
    invariant clashes.size == tree.nodes.size
      and if is_sound {
        heirs_follow_switches(tree, needs, values, waves, branches, clashes, id)
      }

    wave = waves[id] else continue
    parent = node.parent else continue
    if needs[id].has_heir and is_out_of_turn(node.change, wave, courses[parent]) {
      branch = branches[id] else panic("every step is in a branch")
      clashes[branch] = true
    }
  }

  clashes
}

// Says for each step whether `earliest` makes another wait for it.
fn find_awaited(tree: Tree, needs: [Needs]) -> List<Bool> {
  var is_awaited = List.filled(tree.nodes.size, false)

  // A removal with an heir waits for the steps up to its final source.
  for id, node in reverse tree.nodes {
    parent = node.parent else continue
    if node.change.declares_at_end { continue }
    if is_awaited[id] or (needs[id].has_heir and node.change is :remove) {
      is_awaited[parent] = true
    }
  }

  // The steps up to the present source wait for an addition with an heir.
  var meets_step = List<Bool>()  // There's a step at the node, or from there to its present source.
  for id, node in tree.nodes {
    is_step_above = node.parent is some(parent) and meets_step[parent]
    if is_step_above and needs[id].has_heir and node.change is :add { is_awaited[id] = true }
    meets_step.push(if node.change is :nothing { is_step_above } else { node.change.is_step })
  }

  is_awaited
}

fn count_waves(waves: [Size?]) -> Size {
  var count: Size = 0
  for slot in waves {
    if slot is some(wave) { count = max(count, wave + 1) }
  }

  count
}
