// Leaves the steps of some listed nodes until last, as far as that's safe.

part of waves

// Puts the listed steps after all of the `usual` waves. Any step that has to wait for one of them
// follows it, and the others stay where they were. The listed steps that nothing waits for go
// together at the very end, where they can't stall those. Some waves may be left empty.
pub fn put_off_safely(tree: Tree, usual: [Size?], is_listed: [Bool]) -> List<Size?> {
  require is_listed.size == tree.nodes.size

  // Steps that start after the usual waves take no more waves than they usually do.
  count = count_waves(usual)
  is_awaited = find_awaited(tree)
  not_before = List<Size>.filled_by(tree.nodes.size, id => {
    if not is_listed[id] { 0 } else if is_awaited[id] { count } else { 2 * count }
  })

  earliest_from(tree, not_before)
}

// Says for each step whether `earliest` makes another wait for it.
fn find_awaited(tree: Tree) -> List<Bool> {
  needs = needs_from_below(tree, List.filled(tree.nodes.size, 0))
  var is_awaited = List.filled(tree.nodes.size, false)

  // A removal with an heir waits for the steps up to its final source.
  for id, node in reverse tree.nodes {
    parent = node.parent else continue
    if node.change.declares_at_end { continue }
    if is_awaited[id] or (needs[id].has_heir and node.change is :remove) {
      is_awaited[parent] = true
    }
  }

  // The steps up to the present source wait for an addition with an heir.
  var meets_step = List<Bool>()  // There's a step at the node, or from there to its present source.
  for id, node in tree.nodes {
    is_step_above = node.parent is some(parent) and meets_step[parent]
    if is_step_above and needs[id].has_heir and node.change is :add { is_awaited[id] = true }
    meets_step.push(if node.change is :nothing { is_step_above } else { node.change.is_step })
  }

  is_awaited
}

fn count_waves(waves: [Size?]) -> Size {
  var count: Size = 0
  for slot in waves {
    if slot is some(wave) { count = max(count, wave + 1) }
  }

  count
}
