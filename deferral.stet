// Leaves the steps of some listed nodes until last, as far as that's safe.

part of waves

// Puts the listed steps after all of the `usual` waves. Any step that has to wait for one of them
// follows it, and the others stay where they were. Some waves may be left empty.
pub fn put_off_safely(tree: Tree, usual: [Size?], is_listed: [Bool]) -> List<Size?> {
  require is_listed.size == tree.nodes.size

  count = count_waves(usual)
  earliest_from(tree, is_listed.map(it => if it { count } else { 0 }))
}

fn count_waves(waves: [Size?]) -> Size {
  var count: Size = 0
  for slot in waves {
    if slot is some(wave) { count = max(count, wave + 1) }
  }

  count
}
